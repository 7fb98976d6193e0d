import rename { Change, Renamed }

import ./helpers { renaming }

fn result_for(text: Str) -> Renamed {
  rename.all(text, [renaming("line item", "cart row"), renaming("cat", "guinea pig")])
}

fn preview(text: Str) -> Text { result_for(text).preview() }

test "the preview has a line for each change, placed in the original text" {
  expect preview("Één line item, één cat\r\n\r\n  MAX_LINE_ITEMS = 9\r\n") == """
    1:5: Één [line item → cart row], één cat
    1:20: Één line item, één [cat → guinea pig]  (a guess)
    3:7: MAX_[LINE_ITEMS → CART_ROWS] = 9

    """
}

test "there's nothing to preview if nothing changes" { expect preview("a category") == "" }

test "a change that spans two lines is shown on one, and later ones count both" {
  expect preview("line\r\nitem cat_id") == """
    1:1: [line⏎item → cart⏎row] cat_id
    2:6: item [cat → guinea_pig]_id

    """
}

test "a long line is cut" {
  expect preview("{"é".repeat(99)} lineItem {"é".repeat(99)}")
    == "1:101: {"é".repeat(29)} [lineItem → cartRow] {"é".repeat(29)}\n"
}

test "control characters aren't passed on" {
  expect preview("lineItem\t\u{1b}c") == "1:1: [lineItem → cartRow] \u{fffd}c\n"
}

// What drawn texts are made of. Three runs of `long` or `wide` pass an excerpt's width.
table Piece       | text: Str                      | has_term: Bool {
  word            | " cat "                        | true
  in_name         | "_LINE_ITEMS_"                 | true
  wrapped         | " line\nitem "                 | true
  indented        | " Line\r\n\titem "             | true
  old_mac         | " line\ritem "                 | true
  hyphenated      | " c\u{ad}at "                  | true
  long            | "abcdefghijklmn"               | false
  wide            | "é猫🐈é猫🐈é猫🐈é猫🐈e\u{301}" | false
  letter          | "x"                            | false
  space           | " "                            | false
  tab             | "\t"                           | false
  line_feed       | "\n"                           | false
  carriage_return | "\r"                           | false
  escape          | "\u{1b}"                       | false
  right_to_left   | "\u{202e}"                     | false
  paragraph       | "\u{2029}"                     | false
}

fn is_in_line(c: Char) -> Bool { c is not '\n' | '\r' }

// Works out each field from the whole text, where the package carries a position along.
fn expected_place(text: Str, change: Change) -> Change {
  earlier = text[..change.start].char_list()
  later = text[change.end..].char_list()
  lines = earlier.split_where(c => c == '\n')
  leading = earlier.split_where(c => not is_in_line(c))
  trailing = later.split_where(c => not is_in_line(c))
  Change {
    ..change,
    line: lines.size,
    column: lines[lines.size - 1].size + 1,
    before: text[change.start..change.end],
    leading: Text.from_chars(leading[leading.size - 1].last_items(30)),
    trailing: Text.from_chars(trailing[0].first_items(30)),
  }
}

fn expected_line(change: Change) -> Text {
  var shown = "{change.leading.trim_start()}[{change.before} → {change.after}]{change.trailing}"
  for (raw, safe) in [("\r\n", "⏎"), ("\n", "⏎"), ("\r", "⏎"), ("\t", " ")] {
    shown = shown.replace(raw, safe)
  }

  for control in ["\u{1b}", "\u{202e}", "\u{2029}"] { shown = shown.replace(control, "\u{fffd}") }

  "{change.line}:{change.column}: {shown}{if change.is_guess { "  (a guess)" } else { "" }}\n"
}

fn expect_true_preview(pieces: [Piece]) {
  text = pieces.map(piece => piece.text).join("")
  result = result_for(text)
  expect result.changes.size == pieces.count(piece => piece.has_term)
  expect result.changes == result.changes.map(change => expected_place(text, change))
  expect result.preview() == result.changes.map(expected_line).join("")
}

test "each change has its line, column and excerpts, and the preview shows them" (
  pieces: List<Piece>,
) {
  expect_true_preview(pieces)
}

test "the preview is true with any two things between two changes" {
  (first, second) = (each(Piece.all), each(Piece.all))
  expect_true_preview([:long, :word, :wide, first, second, :in_name, :long, second, first])
}

test "an excerpt is cut at 30 characters" {
  filler = List.filled(each(27..=31), Piece.letter)
  expect_true_preview(filler + [Piece.word] + filler)
}
