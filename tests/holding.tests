// One occurrence that holds all of another, and more.

import ./helpers { renamed }

test "a longer term protects a name with humps, however it's spelled" {
  spelling = each("iPadOS app", "ipados app")
  short = ("iPadOS|iPadOS", "Android|Android")
  long = (spelling, spelling)
  expect renamed("The iPadOS app runs on iPadOS.", each([short, long], [long, short]), :prose)
    == "The iPadOS app runs on Android."
}

test "a name with a dot wins against its field" {
  short = ("lineItemId", "rowId")
  long = ("cart.lineItemId", "basket.key")
  expect renamed(
    "f(cart.lineItemId, lineItemId)",
    each([short, long], [long, short]),
    :camel_case,
    :slash,
  ) == "f(basket.key, rowId)"
}
