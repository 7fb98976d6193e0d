// A text as it's searched, with or without a syntax.

import ./outline { Outline, Passage, Syntax }

// `bare` is the text with spaces for the signs that open and close its comments and strings. So a
// quote isn't taken for an apostrophe, and the lines of one comment read as wrapped prose.
pub type Layout { pub readonly text: Str, pub readonly bare: Text, outline: Outline? }

pub fn Layout.new(text: Str, syntax: Syntax? = none) -> Layout {
  scanned = outline.scan(text, syntax else return Layout { text, bare: text, outline: none })
  var bare: Text = text
  for at in scanned.signs { bare.replace_range(at, at + 1, " ") }
  Layout { text, bare, outline: scanned }
}

// Returns none if there's no syntax, or if these bytes cross an edge.
pub fn Layout.passage_of(self, start: Size, end: Size) -> Passage? {
  (try @outline).passage_of(start, end)
}

// Whether these bytes cross no edge of a comment, a string or code.
pub fn Layout.is_unbroken(self, start: Size, end: Size) -> Bool {
  @outline is none or @passage_of(start, end) is not none
}
