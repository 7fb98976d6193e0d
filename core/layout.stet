// A text as it's searched, with or without a syntax.

import ./blanking { is_blanked }
import ./casing
import ./outline { Outline, Passage, Syntax }
import ./wholeness
import ./words

// `bare` is the text with spaces for the signs that open and close its comments and strings. So a
// quote isn't taken for an apostrophe, and the lines of one comment read as wrapped prose. It has
// a second backslash for the letter of each control escape, which is then in no word.
pub type Layout { pub readonly text: Str, pub readonly bare: Text, outline: Outline? }
  claim is_blanked(@bare, @masked())
  claim if @outline is some(scanned) { scanned.is_of(@text) }

pub fn Layout.new(text: Str, syntax: Syntax? = none) -> Layout {
  claim result.text == text and result.has_syntax() == (syntax is not none)
  claim if syntax is none { result.bare == text and result.masked() == text }

  scanned = outline.scan(text, syntax else return Layout { text, bare: text, outline: none })
  var bare: Text = text
  for at in scanned.controls { bare.replace_range(at + 1, at + 2, "\\") }
  for at in scanned.signs { bare.replace_range(at, at + 1, " ") }

  Layout { text, bare, outline: scanned }
}

pub spec fn Layout.has_syntax(self) -> Bool { @outline is not none }

// The text without the letters of its control escapes.
pub spec fn Layout.masked(self) -> [u8] {
  scanned = @outline else return @text.bytes
  List.filled_by(@text.size, at => {
    if any control in scanned.controls { control + 1 == at } { '\\' } else { @text[at] }
  })
}

// Whether these bytes neither begin nor end inside a word.
pub spec fn Layout.is_whole(self, start: Int, end: Int) -> Bool {
  wholeness.is_whole(@masked(), start, end)
}

// Returns none if there's no syntax, or if these bytes cross an edge.
pub fn Layout.passage_of(self, start: Size, end: Size) -> Passage? {
  claim @has_syntax() or result is none
  claim if result is some(passage) {
    passage.holds(start, end) and passage.is_in(@text) and passage.is_in(@bare)
  }

  (try @outline).passage_of(start, end)
}

// Whether these bytes cross no edge of a comment, a string or code, and hold no control escape.
pub fn Layout.is_unbroken(self, start: Size, end: Size) -> Bool {
  claim result == (not @has_syntax() or @passage_of(start, end) is not none)

  @outline is none or @passage_of(start, end) is not none
}

// Whether this piece is only the letter of a string's escape, as in "\d".
pub fn Layout.is_escape_letter(self, start: Size, end: Size) -> Bool {
  proved require start <= end, @bare.is_boundary(start), @bare.is_boundary(end)
  claim @has_syntax() or not result

  words.is_escaped(@bare, start)
    and casing.only_kind(@bare[start..end]) is some(:lower | :upper | :caseless)
    and @passage_of(start, end)?.part is some(:string)
}

// Returns what to write in place of these bytes, so that it doesn't close a string that holds them.
pub fn Layout.escape(self, written: Str, start: Size, end: Size) -> Text {
  passage = @passage_of(start, end) else return written
  if passage.part is not :string { return written }
  quote = @text[passage.opening..].first_chars(1)
  written.replace(quote, "\\{quote}")
}
