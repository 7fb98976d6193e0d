// Occurrences and terms that have both humps and separators, such as "m_lineItem".

import ./helpers { renamed }

test "a hump's capital doesn't spread to words that a separator joins" {
  expect renamed("test_lineItem, lineItem_price", [
    ("test line item", "test cart row"),
    ("line item price", "cart row cost"),
  ]) == "test_cart_row, cart_row_cost"
}

test "with a separator in it, a name gets the answer that it would if it had no humps" {
  separator = each("_", "__", "-")
  (first, later) = each(("big", "line"), ("Big", "line"), ("Big", "Line"))
  has_hump = [each(false, true), each(false, true), each(false, true)]
  if has_hump.all(each => each) { return }

  var mixed = Text(first), plain = Text(first)
  for at, rest in ["ine", "oad", "ist"] {
    mixed.add(if has_hump[at] { "L{rest}" } else { "{separator}{later[..1]}{rest}" })
    plain.add("{separator}{later[..1]}{rest}")
  }

  pair = ("big line load list", each("row", "cart row", "new cart row cost", "API key"))
  expect renamed(mixed, [pair]) == renamed(plain, [pair])
}

test "a term that's given with an underscore and a hump keeps its words" {
  expect renamed("m_lineItem, M_LINE_ITEM, mLineItem", [("m_lineItem", "m_cartRow")])
    == "m_cartRow, M_CART_ROW, mCartRow"
}

const old_names: List<Text> = ["get_line_item", "get_lineItem", "getLine_item", "getLineItem"]
const new_names: List<Text> = ["add_cart_row", "add_cartRow", "addCart_row", "addCartRow"]

test "a term that's given as a name has the same words, however they're joined" {
  text = "get line item, Get Line Items, get_line_item, GET_LINE_ITEM, get-line-item, GetLineItem"
  expect renamed(text, [(each(old_names), each(new_names))])
    == "add cart row, Add Cart Rows, add_cart_row, ADD_CART_ROW, add-cart-row, AddCartRow"
}

test "a mixed name that's spelled as it was given becomes the new name as that was given" {
  from = each("get_lineItem", "getLine_item", "get_userID", "m_bigLineItem")
  to = each("add_cartRow", "addCart_row", "add_accountID", "add_row", "m_newCartRow", "row")
  expect renamed("x.{from}()", [(from, to)]) == "x.{to}()"
}
