// Compares each change's place and the preview with a model that works them out from the whole
// text.

import rename { Change }

import ../helpers { renaming }

// What drawn texts are made of. Three runs of `long` or `wide` pass an excerpt's width.
table Piece       | text: Str                      | has_term: Bool {
  word            | " cat "                        | true
  in_name         | "_LINE_ITEMS_"                 | true
  wrapped         | " line\nitem "                 | true
  indented        | " Line\r\n\titem "             | true
  old_mac         | " line\ritem "                 | true
  hyphenated      | " c\u{ad}at "                  | true
  long            | "abcdefghijklmn"               | false
  wide            | "é猫🐈é猫🐈é猫🐈é猫🐈e\u{301}" | false
  letter          | "x"                            | false
  space           | " "                            | false
  tab             | "\t"                           | false
  line_feed       | "\n"                           | false
  carriage_return | "\r"                           | false
  escape          | "\u{1b}"                       | false
  right_to_left   | "\u{202e}"                     | false
  paragraph       | "\u{2029}"                     | false
}

fn is_in_line(c: Char) -> Bool { c is not '\n' | '\r' }

// Works out each field from the whole text, where the package carries a position along.
fn expected_place(text: Str, change: Change) -> Change {
  earlier = text[..change.start].char_list()
  later = text[change.end..].char_list()
  lines = earlier.split_where(c => c == '\n')
  leading = earlier.split_where(c => not is_in_line(c))
  trailing = later.split_where(c => not is_in_line(c))
  Change {
    ..change,
    line: lines.size,
    column: lines[lines.size - 1].size + 1,
    before: text[change.start..change.end],
    leading: Text.from_chars(leading[leading.size - 1].last_items(30)),
    trailing: Text.from_chars(trailing[0].first_items(30)),
  }
}

fn expected_line(change: Change) -> Text {
  var shown = "{change.leading.trim_start()}[{change.before} → {change.after}]{change.trailing}"
  for (raw, safe) in [("\r\n", "⏎"), ("\n", "⏎"), ("\r", "⏎"), ("\t", " ")] {
    shown = shown.replace(raw, safe)
  }

  for control in ["\u{1b}", "\u{202e}", "\u{2029}"] { shown = shown.replace(control, "\u{fffd}") }

  "{change.line}:{change.column}: {shown}{if change.is_guess { "  (a guess)" } else { "" }}\n"
}

fn expect_true_preview(pieces: [Piece]) {
  text = pieces.map(piece => piece.text).join("")
  result = rename.all(text, [renaming("line item", "cart row"), renaming("cat", "guinea pig")])
  expect result.changes.size == pieces.count(piece => piece.has_term)
  expect result.changes == result.changes.map(change => expected_place(text, change))
  expect result.preview() == result.changes.map(expected_line).join("")
}

test "each change has its line, column and excerpts, and the preview shows them" (
  pieces: List<Piece>,
) {
  expect_true_preview(pieces)
}

test "the preview is true with any two things between two changes" {
  (first, second) = (each(Piece.all), each(Piece.all))
  expect_true_preview([:long, :word, :wide, first, second, :in_name, :long, second, first])
}

test "an excerpt is cut at 30 characters" {
  filler = List.filled(each(27..=31), Piece.letter)
  expect_true_preview(filler + [Piece.word] + filler)
}
