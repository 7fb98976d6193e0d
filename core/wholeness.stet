// Defines what's inside a word in any script, for claims to use. It goes by Unicode's categories,
// and shares nothing with the code that finds edges.

import unicode

// This leaves out words that are joined by an apostrophe, and an acronym's plural, as in "URLs".
pub spec fn is_inside_word(text: [u8], at: Int) -> Bool {
  if not (0 < at < text.size) { return false }
  if not text.is_boundary(at) { return true }
  if char_at(text[at..], 0) is some(c) and is_mark(c) { return true }
  left = last_base(text[..at]) else return false
  right = first_base(text[at..]) else return false
  begins_word = first_base(after_base(text[at..])) is some(c) and is_small(c)
  ((is_small(left) or is_capital(left)) and is_small(right))
    or (is_capital(left) and is_capital(right) and not begins_word)
    or (is_caseless(left) and is_caseless(right))
    or (is_digit(left) and is_digit(right))
}

// Says where a word surely ends: at either end of the text, at a hump, beside a sign, or where
// letters meet digits or another kind of script. It leaves out apostrophes, marks, invisible
// characters and runs of capitals.
pub spec fn is_between_words(text: [u8], at: Int) -> Bool {
  if at == 0 or at == text.size { return true }
  if not text.is_boundary(at) { return false }
  left = char_at(text[..at], last_start(text[..at])) else return false
  right = char_at(text[at..], 0) else return false
  [left, right].all(c => is_base(c) and c is not '\'' | '’')
    and not (is_capital(left) and is_capital(right))
    and not is_inside_word(text, at)
}

pub spec fn is_whole(text: [u8], start: Int, end: Int) -> Bool {
  not is_inside_word(text, start) and not is_inside_word(text, end)
}

// What that comes to in ASCII: a small letter after any letter, a digit after a digit, or a capital
// after a capital, unless a word may begin with it.
pub proof fn ascii_words_have_insides(text: Str, at: Int) {
  require 0 < at < text.size

  spec may_begin_word = at + 1 < text.size and (text[at + 1] is 'a'..='z' or text[at + 1] > 0x7f)
  claim if (text[at - 1] is 'a'..='z' | 'A'..='Z' and text[at] is 'a'..='z')
      or (text[at - 1] is '0'..='9' and text[at] is '0'..='9')
      or (text[at - 1] is 'A'..='Z' and text[at] is 'A'..='Z' and not may_begin_word) {
    is_inside_word(text, at)
  }
}

spec fn category_of(c: Char) -> unicode.Category {
  match c {
    'a'..='z' => :lowercase_letter
    'A'..='Z' => :uppercase_letter
    '0'..='9' => :decimal_number
    '\u{0}'..='\u{7f}' => :other_punctuation  // Or another category that's no part of a word.
    else => unicode.category(c)
  }
}

pub spec fn is_small(c: Char) -> Bool {
  category_of(c) is :lowercase_letter or (category_of(c) is :modifier_letter and c < '\u{300}')
}

pub spec fn is_capital(c: Char) -> Bool { category_of(c) is :uppercase_letter | :titlecase_letter }

pub spec fn is_caseless(c: Char) -> Bool {
  category_of(c) is :other_letter | :modifier_letter and not is_small(c)
}

pub spec fn is_digit(c: Char) -> Bool { category_of(c) is :decimal_number }

pub spec fn is_mark(c: Char) -> Bool {
  category_of(c) is :nonspacing_mark | :spacing_mark | :enclosing_mark
}

// A base is a character that's neither a mark nor invisible. A zero-width space is one, since it's
// there to part words.
pub spec fn is_base(c: Char) -> Bool {
  not is_mark(c) and (category_of(c) is not :format or c == '\u{200b}')
}

pub spec fn char_at(text: [u8], at: Int) -> Char? {
  if not (0 <= at < text.size and utf8_whole(text, at)) { return none }
  Char.of(try u32.of(utf8_point(text, at)))
}

pub spec fn first_base(text: [u8]) -> Char? {
  decreases text.size

  c = try char_at(text, 0)
  if is_base(c) { c } else { first_base(text[utf8_width(text[0])..]) }
}

pub spec fn after_base(text: [u8]) -> [u8] {
  decreases text.size

  c = char_at(text, 0) else return []
  rest = text[utf8_width(text[0])..]
  if is_base(c) { rest } else { after_base(rest) }
}

pub spec fn last_base(text: [u8]) -> Char? {
  decreases text.size

  start = last_start(text)
  c = try char_at(text, start)
  if is_base(c) { c } else { last_base(text[..start]) }
}

// Where the last character begins.
pub spec fn last_start(text: [u8]) -> Int {
  if text.is_boundary(text.size - 1) { return text.size - 1 }
  if text.is_boundary(text.size - 2) { return text.size - 2 }
  if text.is_boundary(text.size - 3) { text.size - 3 } else { text.size - 4 }
}
