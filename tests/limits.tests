// The limits that README.md gives.

import ./helpers { renamed }

test "only the term is rewritten, and not an article or an apostrophe beside it" {
  expect renamed("a line item", [("line item", "order entry")]) == "a order entry"
  expect renamed("an owl", [("owl", "hawk")]) == "an hawk"
  expect renamed("the cats' food", [("cat", "mouse|mice")]) == "the mice' food"
}

test "a term's words may be run together, even if that spells another word" {
  expect renamed("lineitem", [("line item", "cart row")]) == "cartrow"
  expect renamed("a carpet", [("car pet", "van dog")]) == "a vandog"
}

test "a dot or a slash may join a term's words, even in a field or a path" {
  expect renamed("x = line.item, line/item", [("line item", "cart row")])
    == "x = cart.row, cart/row"
}

test "an acronym that ends a title is taken for one in a sentence" {
  expect renamed("Change Your URL", [("URL", "web link")]) == "Change Your web link"
}

test "the letter of an escape is part of the next word" {
  text = `"\ncat" C:\table`
  expect renamed(text, [("cat", "dog"), ("able", "fit")]) == text
  expect renamed(text, [("table", "chart")]) == `"\ncat" C:\chart`
}
