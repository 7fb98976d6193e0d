// The new term takes the capitals and separators of an occurrence that shows its own.

import ./helpers { renamed }

const line_item = ("line item", "order entry|order entries")

test "the new term takes each occurrence's capitals, separators and number" {
  (before, after) = each(
    ("line item", "order entry"),
    ("Line items", "Order entries"),
    ("Line Item", "Order Entry"),
    ("LINE ITEMS", "ORDER ENTRIES"),
    ("LineItems", "OrderEntries"),
    ("lineItem", "orderEntry"),
    ("LINE_ITEM_ID", "ORDER_ENTRY_ID"),
    ("get_line_items()", "get_order_entries()"),
    ("Line__Item", "Order__Entry"),
    ("X-Line-Item", "X-Order-Entry"),
    ("app.line.items", "app.order.entries"),
    ("/line/item/7", "/order/entry/7"),
    ("LINEITEM", "ORDERENTRY"),
    ("a Lineitem", "a Orderentry"),
    ("lineitem_id", "orderentry_id"),
  )

  expect renamed(before, [line_item]) == after
}

test "the style that a term is given in doesn't matter to an occurrence that shows its own" {
  from = each("line item", "Line Item", "LineItem", "LINE_ITEM")
  to = each("cart row", "Cart Row", "cartRow", "CART_ROW", "cart-row")

  // In place of a term with spaces, a hyphen is spelling.
  gap = if to == "cart-row" and from.has(' ') { "-" } else { " " }
  expect renamed("a line item, LineItems, LINE_ITEM, line-item, lineitem", [(from, to)])
    == "a cart{gap}row, CartRows, CART_ROW, cart-row, cartrow"
}

test "the new term may have more words or fewer" {
  text = "lineItem Line_item, LINE-ITEM, Line item"
  expect renamed(text, [("line item", "row")]) == "row Row, ROW, Row"
  expect renamed(text, [("line item", "shopping cart row")])
    == "shoppingCartRow Shopping_cart_row, SHOPPING-CART-ROW, Shopping cart row"
}

test "small words stay small in a title, but not in an identifier" {
  expect renamed("Line Item, LineItem, LINE ITEM", [("line item", "bill of sale")])
    == "Bill of Sale, BillOfSale, BILL OF SALE"
  expect renamed("Bill of Sale", [("bill of sale", "sales receipt form")]) == "Sales Receipt Form"
}

test "a term may mix separators" {
  expect renamed("cart.line_item_id, CartLineItem", [("cart.line_item", "cart.row_entry")])
    == "cart.row_entry_id, CartRowEntry"
  expect renamed("a.a_a", [("a.a_a", "row")]) == "row"
}

// Names with both humps and separators, such as "m_lineItem".

test "a hump's capital doesn't spread to words that a separator joins" {
  expect renamed("test_lineItem, lineItem_price", [
    ("test line item", "test cart row"),
    ("line item price", "cart row cost"),
  ]) == "test_cart_row, cart_row_cost"
}

test "with a separator in it, a name gets the answer that it would if it had no humps" {
  separator = each("_", "__", "-")
  (first, later) = each(("big", "line"), ("Big", "line"), ("Big", "Line"))
  has_hump = [each(false, true), each(false, true), each(false, true)]
  if has_hump.all(each => each) { return }

  var mixed = Text(first), plain = Text(first)
  for at, rest in ["ine", "oad", "ist"] {
    mixed.add(if has_hump[at] { "L{rest}" } else { "{separator}{later[..1]}{rest}" })
    plain.add("{separator}{later[..1]}{rest}")
  }

  pair = ("big line load list", each("row", "cart row", "new cart row cost", "API key"))
  expect renamed(mixed, [pair]) == renamed(plain, [pair])
}

test "a term that's given with an underscore and a hump keeps its words" {
  expect renamed("m_lineItem, M_LINE_ITEM, mLineItem", [("m_lineItem", "m_cartRow")])
    == "m_cartRow, M_CART_ROW, mCartRow"
}

const old_names: List<Text> = ["get_line_item", "get_lineItem", "getLine_item", "getLineItem"]
const new_names: List<Text> = ["add_cart_row", "add_cartRow", "addCart_row", "addCartRow"]

test "a term that's given as a name has the same words, however they're joined" {
  text = "get line item, Get Line Items, get_line_item, GET_LINE_ITEM, get-line-item, GetLineItem"
  expect renamed(text, [(each(old_names), each(new_names))])
    == "add cart row, Add Cart Rows, add_cart_row, ADD_CART_ROW, add-cart-row, AddCartRow"
}

test "a mixed name that's spelled as it was given becomes the new name as that was given" {
  from = each("get_lineItem", "getLine_item", "get_userID", "m_bigLineItem")
  to = each("add_cartRow", "addCart_row", "add_accountID", "add_row", "m_newCartRow", "row")
  expect renamed("x.{from}()", [(from, to)]) == "x.{to}()"
}
