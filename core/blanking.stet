// Proves that putting spaces for some signs moves no word's inside, so that what's whole in a
// Layout's bare text is whole in the original.

import ./outline { is_sign }
import ./wholeness { after_base, char_at, first_base, is_inside_word, last_base, last_start }

pub spec fn is_blanked(bare: [u8], text: [u8]) -> Bool {
  bare.size == text.size and every at in 0..text.size {
    bare[at] == text[at] or (bare[at] == ' ' and is_sign(text[at]))
  }
}

spec fn are_alike(bare: Char?, original: Char?) -> Bool {
  bare == original or (bare is some(' ') and original is some('\'' | '"' | '`' | '#' | '/' | '*'))
}

pub proof fn keeps_insides(bare: [u8], text: [u8], at: Int) {
  require is_blanked(bare, text)
  claim is_inside_word(bare, at) == is_inside_word(text, at)

  if 0 < at < text.size {
    keeps_last_base(bare[..at], text[..at])
    keeps_first_base(bare[at..], text[at..])
    keeps_first_base(after_base(bare[at..]), after_base(text[at..]))
  }
}

proof fn keeps_char(bare: [u8], text: [u8], at: Int) {
  require is_blanked(bare, text)
  claim are_alike(char_at(bare, at), char_at(text, at))
}

proof fn keeps_first_base(bare: [u8], text: [u8]) {
  require is_blanked(bare, text)
  claim are_alike(first_base(bare), first_base(text))
  claim is_blanked(after_base(bare), after_base(text))
  decreases text.size

  keeps_char(bare, text, 0)
  if char_at(text, 0) is not none {
    keeps_first_base(bare[utf8_width(text[0])..], text[utf8_width(text[0])..])
  }
}

proof fn keeps_last_base(bare: [u8], text: [u8]) {
  require is_blanked(bare, text)
  claim are_alike(last_base(bare), last_base(text))
  decreases text.size

  start = last_start(text)
  if char_at(text, start) is not none { keeps_last_base(bare[..start], text[..start]) }
}
