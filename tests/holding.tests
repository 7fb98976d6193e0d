// One occurrence that holds all of another, and more.

import rename

import ./helpers { renamed, renaming }

test "a longer term protects a name with humps, however it's spelled" {
  spelling = each("iPadOS app", "ipados app")
  short = ("iPadOS|iPadOS", "Android|Android")
  long = (spelling, spelling)
  expect renamed("The iPadOS app runs on iPadOS.", each([short, long], [long, short]), :prose)
    == "The iPadOS app runs on Android."
}

test "a name with a dot wins against its field" {
  short = ("lineItemId", "rowId")
  long = ("cart.lineItemId", "basket.key")
  expect renamed(
    "f(cart.lineItemId, lineItemId)",
    each([short, long], [long, short]),
    :camel_case,
    :slash,
  ) == "f(basket.key, rowId)"
}

test "the longer term wins in a comment, while code is left alone" {
  renamings = [renaming("iPadOS|iPadOS", "Android|Android"), renaming("iPadOS app", "tablet tool")]

  text = "iPadOSApp = 1  # The iPadOS app runs on iPadOS"
  expect rename.all(text, renamings, :snake_case, :hash, [:code]).text
    == "iPadOSApp = 1  # The tablet tool runs on Android"
}
