// A text as it's searched, with or without a syntax.

import ./blanking { is_blanked }
import ./casing
import ./escapes { Quoting }
import ./outline { Outline, Passage, Syntax }
import ./wholeness
import ./words

// `bare` is the text with spaces for the signs that open and close its comments and strings. So a
// quote isn't taken for an apostrophe, and the lines of one comment read as wrapped prose. It has
// a second backslash for the letter of each control escape, which is then in no word.
pub type Layout {
  pub readonly text: Str,
  pub readonly bare: Text,
  outline: Outline?,
  quotings: List<Quoting>,  // One for each byte, since the search asks at every one.
}
  claim @outline is not none or @quotings.is_empty()
  claim is_blanked(@bare, @masked())
  claim if @outline is some(scanned) { scanned.is_of(@text) }

pub fn Layout.new(text: Str, syntax: Syntax? = none) -> Layout {
  claim result.text == text and result.has_syntax() == (syntax is not none)
  claim if syntax is none { result.bare == text and result.masked() == text }

  known = syntax else return Layout { text, bare: text, outline: none, quotings: [] }
  scanned = outline.scan(text, known)
  var bare: Text = text
  for at in scanned.controls { bare.replace_range(at + 1, at + 2, "\\") }
  for at in scanned.signs { bare.replace_range(at, at + 1, " ") }

  Layout { text, bare, outline: scanned, quotings: quotings_of(text, scanned) }
}

fn quotings_of(text: Str, scanned: Outline) -> List<Quoting> {
  proved require scanned.is_of(text)

  var quotings = List.filled(text.size, Quoting.unquoted)
  for stretch in scanned.stretches {
    if scanned.passages[stretch.passage].part is not :string { continue }
    for at in stretch.start..stretch.end { quotings[at] = :in_string }
  }

  quotings
}

pub spec fn Layout.has_syntax(self) -> Bool { @outline is not none }

// The text without the letters of its control escapes.
pub spec fn Layout.masked(self) -> [u8] {
  scanned = @outline else return @text.bytes
  List.filled_by(@text.size, at => {
    if any control in scanned.controls { control + 1 == at } { '\\' } else { @text[at] }
  })
}

// Whether these bytes hold neither the backslash nor the letter of a string's \n, \r or \t.
pub spec fn Layout.has_no_control(self, start: Int, end: Int) -> Bool {
  scanned = @outline else return true
  scanned.has_no_control(start, end)
}

// Whether these bytes neither begin nor end inside a word.
pub spec fn Layout.is_whole(self, start: Int, end: Int) -> Bool {
  wholeness.is_whole(@masked(), start, end)
}

// Returns none if there's no syntax, if these bytes cross an edge of a comment, a string or code,
// or if they hold a byte of a string's \n, \r or \t.
pub fn Layout.passage_of(self, start: Size, end: Size) -> Passage? {
  claim @has_syntax() or result is none
  claim if result is some(passage) {
    passage.holds(start, end) and passage.is_in(@text) and passage.is_in(@bare)
  }

  (try @outline).passage_of(start, end)
}

// Whether these bytes cross no edge of a comment, a string or code, and hold no control escape.
pub fn Layout.is_unbroken(self, start: Size, end: Size) -> Bool {
  claim result == (not @has_syntax() or @passage_of(start, end) is not none)
  claim if result { @has_no_control(start, end) }

  @outline is none or @passage_of(start, end) is not none
}

// Without a syntax, nothing is in a string. Nor is a string's code, or its \n, \r or \t.
pub fn Layout.quoting_at(self, at: Size) -> Quoting {
  claim @has_syntax() or result is :unquoted

  @quotings.get(at) else :unquoted
}

// Whether a piece of the bare text begins or ends here.
pub fn Layout.is_edge(self, at: Size) -> Bool {
  claim if result { words.is_edge(@bare, at) }
  claim if wholeness.is_between_words(@bare, at) {
    result or @quoting_at(at).is_at_escaped_apostrophe(@bare, at)
  }

  @quoting_at(at).is_edge(@bare, at)
}

// Returns the first edge after `start`.
pub fn Layout.piece_end(self, start: Size) -> Size {
  require start < @bare.size
  claim start < result <= @bare.size and @bare.is_boundary(result)
  claim not wholeness.is_inside_word(@bare, result)
  claim every at in start + 1..result { not @is_edge(at) }

  for at in start + 1..@bare.size {
    if @is_edge(at) { return at }
  }

  @bare.size
}

// Returns what this piece is compared by.
pub fn Layout.key_of(self, start: Size, end: Size) -> Text {
  proved require start <= end, @bare.is_boundary(start), @bare.is_boundary(end)

  piece = @bare[start..end]

  // Hardly any piece has a backslash, and the search asks for every one.
  if not piece.has('\\') { return words.key_of(piece) }
  words.key_of(@quoting_at(start).unescape(piece))
}

// Returns these bytes of one occurrence, with a plain apostrophe for each \' of a string.
pub fn Layout.unescaped(self, start: Size, end: Size) -> Text {
  proved require start <= end, @text.is_boundary(start), @text.is_boundary(end)

  @quoting_at(start).unescape(@text[start..end])
}

// Whether this piece is only the letter of a string's escape, as in "\d".
pub fn Layout.is_escape_letter(self, start: Size, end: Size) -> Bool {
  proved require start <= end, @bare.is_boundary(start), @bare.is_boundary(end)
  claim @has_syntax() or not result

  // A long run of backslashes is only counted from the letter after it.
  @quoting_at(start) is :in_string
    and casing.only_kind(@bare[start..end]) is some(:lower | :upper | :caseless)
    and escapes.is_escaped(@bare, start)
}

// Returns what to write in place of these bytes, so that it doesn't close a string that holds them.
pub fn Layout.escape(self, written: Str, start: Size, end: Size) -> Text {
  passage = @passage_of(start, end) else return written
  if passage.part is not :string { return written }
  quote = @text[passage.opening..].first_chars(1)
  written.replace(quote, "\\{quote}")
}
