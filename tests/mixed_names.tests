// Occurrences and terms that have both humps and separators, such as "m_lineItem".

import ./helpers { renamed }

test "a hump's capital doesn't spread to words that a separator joins" {
  expect renamed("test_lineItem, lineItem_price", [
    ("test line item", "test cart row"),
    ("line item price", "cart row cost"),
  ]) == "test_cart_row, cart_row_cost"
}

test "with a separator in it, a name gets the answer that it would if it had no humps" {
  separator = each("_", "__", "-")
  (first, later) = each(("big", "line"), ("Big", "line"), ("Big", "Line"))
  has_hump = [each(false, true), each(false, true), each(false, true)]
  if has_hump.all(each => each) { return }

  var mixed = Text(first), plain = Text(first)
  for at, rest in ["ine", "oad", "ist"] {
    mixed.add(if has_hump[at] { "L{rest}" } else { "{separator}{later[..1]}{rest}" })
    plain.add("{separator}{later[..1]}{rest}")
  }

  pair = ("big line load list", each("row", "cart row", "new cart row cost", "API key"))
  expect renamed(mixed, [pair]) == renamed(plain, [pair])
}

test "a term that's given with an underscore and a hump keeps its words" {
  expect renamed("m_lineItem, M_LINE_ITEM, mLineItem", [("m_lineItem", "m_cartRow")])
    == "m_cartRow, M_CART_ROW, mCartRow"
}
