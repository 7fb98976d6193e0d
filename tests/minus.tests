// A hyphen beside an occurrence in source code, which may be a minus or may join a name.

import ./helpers { guesses, renamed }

const count = ("count", "item total")

test "in code, a hyphen before a digit is a minus" {
  text = "a[count-1] + max_count-1"
  expect renamed(text, [count], :snake_case) == "a[item_total-1] + max_item_total-1"
  expect guesses(text, [count], :snake_case) == [true, false]
  expect renamed("a[count-1]", [count], :camel_case) == "a[itemTotal-1]"
  expect renamed("a[count-1]", [count]) == "a[item-total-1]"
}

test "in code, any other hyphen joins the new words, as a guess" {
  text = "end-count; run --count"
  expect renamed(text, [count], :snake_case) == "end-item-total; run --item-total"
  expect guesses(text, [count], :snake_case) == [true, true]
  expect renamed(text, [("count", "total")], :snake_case) == "end-total; run --total"
  expect guesses(text, [("count", "total")], :snake_case) == [false, false]
}
