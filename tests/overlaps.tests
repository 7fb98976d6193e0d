// Which term wins where two overlap.

import rename

import ./helpers { renamed, renaming }

test "the term with more words wins, wherever it's listed" {
  short = ("line item", "order entry")
  long = ("item price list", "tariff")
  expect renamed("line item price list, line item", each([short, long], [long, short]))
    == "line tariff, order entry"
}

test "a term that's renamed to itself is protected" {
  result = rename.all("Line_item and item", [
    renaming("item", "product"),
    renaming("line item", "line item"),
  ])
  expect result.text == "Line_item and product"
  expect result.changes.size == 1
}

test "a replacement that equals what was there isn't listed, but still wins its overlaps" {
  result =
    rename.all("line_item, item", [renaming("line item", "LineItem"), renaming("item", "row")])
  expect result.text == "line_item, row"
  expect result.changes.size == 1
}

test "a longer term protects a name with humps, however it's spelled" {
  spelling = each("iPadOS app", "ipados app")
  short = ("iPadOS|iPadOS", "Android|Android")
  long = (spelling, spelling)
  expect renamed("The iPadOS app runs on iPadOS.", each([short, long], [long, short]), :prose)
    == "The iPadOS app runs on Android."
}

test "a name with a dot wins against its field" {
  short = ("lineItemId", "rowId")
  long = ("cart.lineItemId", "basket.key")
  expect renamed(
    "f(cart.lineItemId, lineItemId)",
    each([short, long], [long, short]),
    :camel_case,
    :slash,
  ) == "f(basket.key, rowId)"
}

test "the longer term wins in a comment, while code is left alone" {
  renamings = [renaming("iPadOS|iPadOS", "Android|Android"), renaming("iPadOS app", "tablet tool")]

  text = "iPadOSApp = 1  # The iPadOS app runs on iPadOS"
  expect rename.all(text, renamings, :snake_case, :hash, [:code]).text
    == "iPadOSApp = 1  # The tablet tool runs on Android"
}
