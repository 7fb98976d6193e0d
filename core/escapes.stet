// Cuts a text into pieces, where the text may be inside a string. There \' is an apostrophe, so
// won\'t is one piece, as won't is anywhere.

import unicode

import ./wholeness { is_between_words }
import ./words

// A backslash only escapes something inside a string, and only a syntax shows where those are.
pub type Quoting = unquoted | in_string

// Whether a piece begins or ends here. The search asks at every byte, so this is inlined.
pub inline fn Quoting.is_edge(self, text: Str, at: Size) -> Bool {
  claim if result { words.is_edge(text, at) }
  claim if is_between_words(text, at) and not @is_at_escaped_apostrophe(text, at) { result }

  words.is_edge(text, at)
    and not (self is :in_string and at < text.size and is_joined_by_escape(text, at))
}

pub spec fn Quoting.is_at_escaped_apostrophe(self, text: [u8], at: Size) -> Bool {
  self is :in_string and at <= text.size and text[at..].starts_with(`\'`)
}

pub fn Quoting.first_piece(self, text: Str) -> Str {
  for at in 1..text.size {
    if @is_edge(text, at) { return text[..at] }
  }

  text
}

pub fn Quoting.last_piece(self, text: Str) -> Str {
  for at in reverse 0..text.size {
    if @is_edge(text, at) { return text[at..] }
  }

  text
}

// Returns the text with a plain apostrophe for each that's escaped.
pub fn Quoting.unescape(self, take text: Text) -> Text {
  if self is :in_string and text.has('\\') { text.replace(`\'`, "'") } else { text }
}

// Whether a backslash escapes what's at this position of a string.
pub fn is_escaped(text: Str, at: Size) -> Bool {
  proved require text.is_boundary(at)

  unicode.split_suffix_where(text[..at], c => c == '\\').1.size % 2 == 1
}

// Whether this position is inside a \', or beside one where a plain apostrophe would make no edge.
fn is_joined_by_escape(text: Str, at: Size) -> Bool {
  proved require text.is_boundary(at)
  claim if result and at < text.size and is_between_words(text, at) { text[at..].starts_with(`\'`) }

  before = text[..at]
  after = text[at..]
  if after.starts_with("'") and is_escaped(text, at) { return true }
  var left = before, right = after
  if words.next_visible(edit right) is some('\\') and right.strip_prefix("'") is some(ending) {
    return words.is_one_word(before, ending)
  }

  words.next_visible_back(edit left) is some('\'')
    and left.strip_suffix("\\") is some(stem)
    and (words.is_one_word(stem, after) or words.is_contraction(stem, after))
}
