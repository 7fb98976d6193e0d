// What each change reports, and how the preview shows it.

import rename

import ./helpers { renaming }

fn preview(text: Str) -> Text {
  rename.all(text, [renaming("line item", "cart row"), renaming("cat", "guinea pig")]).preview()
}

test "each change says what it replaced, where and why" {
  result = rename.all("é cats dog", [renaming("dog", "fox"), renaming("cat", "lion")])
  expect result.changes.map(each => (each.start, each.end, each.before, each.after))
    == [(3, 7, "cats", "lions"), (8, 11, "dog", "fox")]
  expect result.changes.map(each => (each.renaming, each.number)) == [(1, :plural), (0, :singular)]
}

test "the preview has a line for each change, placed in the original text" {
  expect preview("Één line item, één cat\r\n\r\n  MAX_LINE_ITEMS = 9\r\n") == """
    1:5: Één [line item → cart row], één cat
    1:20: Één line item, één [cat → guinea pig]  (a guess)
    3:7: MAX_[LINE_ITEMS → CART_ROWS] = 9

    """
}

test "there's nothing to preview if nothing changes" { expect preview("a category") == "" }

test "a change that spans two lines is shown on one, and later ones count both" {
  expect preview("line\r\nitem cat_id") == """
    1:1: [line⏎item → cart⏎row] cat_id
    2:6: item [cat → guinea_pig]_id

    """
}

test "a long line is cut" {
  expect preview("{"é".repeat(99)} lineItem {"é".repeat(99)}")
    == "1:101: {"é".repeat(29)} [lineItem → cartRow] {"é".repeat(29)}\n"
}

test "control characters aren't passed on" {
  expect preview("lineItem\t\u{1b}c") == "1:1: [lineItem → cartRow] \u{fffd}c\n"
}
