// A text as it's searched, with or without a syntax.

import ./blanking { is_blanked }
import ./outline { Outline, Passage, Syntax }

// `bare` is the text with spaces for the signs that open and close its comments and strings. So a
// quote isn't taken for an apostrophe, and the lines of one comment read as wrapped prose.
pub type Layout { pub readonly text: Str, pub readonly bare: Text, outline: Outline? }
  claim is_blanked(@bare, @text)
  claim if @outline is some(scanned) { scanned.is_of(@text) }

pub fn Layout.new(text: Str, syntax: Syntax? = none) -> Layout {
  claim result.text == text and result.has_syntax() == (syntax is not none)
  claim if syntax is none { result.bare == text }

  scanned = outline.scan(text, syntax else return Layout { text, bare: text, outline: none })
  var bare: Text = text
  for at in scanned.signs { bare.replace_range(at, at + 1, " ") }

  Layout { text, bare, outline: scanned }
}

pub spec fn Layout.has_syntax(self) -> Bool { @outline is not none }

// Returns none if there's no syntax, or if these bytes cross an edge.
pub fn Layout.passage_of(self, start: Size, end: Size) -> Passage? {
  claim @has_syntax() or result is none
  claim if result is some(passage) {
    passage.holds(start, end) and passage.is_in(@text) and passage.is_in(@bare)
  }

  (try @outline).passage_of(start, end)
}

// Whether these bytes cross no edge of a comment, a string or code.
pub fn Layout.is_unbroken(self, start: Size, end: Size) -> Bool {
  claim result == (not @has_syntax() or @passage_of(start, end) is not none)

  @outline is none or @passage_of(start, end) is not none
}

// Returns what to write in place of these bytes, so that it doesn't close a string that holds them.
pub fn Layout.escape(self, written: Str, start: Size, end: Size) -> Text {
  passage = @passage_of(start, end) else return written
  if passage.part is not :string { return written }
  quote = @text[passage.opening..].first_chars(1)
  written.replace(quote, "\\{quote}")
}
