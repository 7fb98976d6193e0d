// Says where a hump or an underscore joins words into one name.

import unicode

import ./occurrences { Span }
import ./outline { Passage }
import ./phrases
import ./words

// "first_line item_count" and "line.itemCount" are each two names, and neither holds a line item.
pub fn straddles_two(text: Str, passage: Passage?, span: Span, gaps: [Span]) -> Bool {
  proved require span.is_in(text), every gap in gaps { gap.is_in(text) }

  is_loose = gaps.any(gap => {
    text[gap.start..gap.end].chars.any(c => phrases.links_names(c) or c.is_space())
  })

  is_loose
    and (has_hump_before(text, passage, span.start)
      or is_underscored(text, span.start)
      or is_glued(text, span.end)
      or gaps.any(gap => is_glued(text, gap.start)))
}

// Whether a hump joins an occurrence to the word before it. Chinese, Japanese and Thai put no space
// before a term, so only code has a hump after a letter without case.
pub fn has_hump_before(text: Str, passage: Passage?, start: Size) -> Bool {
  proved require text.is_boundary(start)

  phrases.is_hump(text, start)
    and (passage?.part is some(:code) or words.last_kind(text[..start]) is not :caseless)
}

// Whether a hump or underscores join two words at this position.
fn is_glued(text: Str, at: Size) -> Bool {
  proved require text.is_boundary(at)

  phrases.is_hump(text, at) or is_underscored(text, at)
}

fn is_underscored(text: Str, at: Size) -> Bool {
  proved require text.is_boundary(at)

  (before, glue_before) = unicode.split_suffix_where(text[..at], is_in_glue)
  (glue_after, after) = unicode.split_prefix_where(text[at..], is_in_glue)
  if not glue_before.has('_') and not glue_after.has('_') { return false }
  words.last_kind(before) is not :other and words.first_kind(after) is not :other
}

fn is_in_glue(c: Char) -> Bool { c == '_' or words.is_invisible(c) }
