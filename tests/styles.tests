import ./helpers { renamed }

const line_item = ("line item", "order entry|order entries")

test "the new term takes each occurrence's capitals, separators and number" {
  (before, after) = each(
    ("line item", "order entry"),
    ("Line items", "Order entries"),
    ("Line Item", "Order Entry"),
    ("LINE ITEMS", "ORDER ENTRIES"),
    ("LineItems", "OrderEntries"),
    ("lineItem", "orderEntry"),
    ("LINE_ITEM_ID", "ORDER_ENTRY_ID"),
    ("get_line_items()", "get_order_entries()"),
    ("Line__Item", "Order__Entry"),
    ("X-Line-Item", "X-Order-Entry"),
    ("app.line.items", "app.order.entries"),
    ("/line/item/7", "/order/entry/7"),
    ("LINEITEM", "ORDERENTRY"),
    ("a Lineitem", "a Orderentry"),
    ("lineitem_id", "orderentry_id"),
  )

  expect renamed(before, [line_item]) == after
}

test "the style that a term is given in doesn't matter to an occurrence that shows its own" {
  from = each("line item", "Line Item", "LineItem", "LINE_ITEM")
  to = each("cart row", "Cart Row", "cartRow", "CART_ROW", "cart-row")

  // In place of a term with spaces, a hyphen is spelling.
  gap = if to == "cart-row" and from.has(' ') { "-" } else { " " }
  expect renamed("a line item, LineItems, LINE_ITEM, line-item, lineitem", [(from, to)])
    == "a cart{gap}row, CartRows, CART_ROW, cart-row, cartrow"
}

test "the new term may have more words or fewer" {
  text = "lineItem Line_item, LINE-ITEM, Line item"
  expect renamed(text, [("line item", "row")]) == "row Row, ROW, Row"
  expect renamed(text, [("line item", "shopping cart row")])
    == "shoppingCartRow Shopping_cart_row, SHOPPING-CART-ROW, Shopping cart row"
}

test "small words stay small in a title, but not in an identifier" {
  expect renamed("Line Item, LineItem, LINE ITEM", [("line item", "bill of sale")])
    == "Bill of Sale, BillOfSale, BILL OF SALE"
  expect renamed("Bill of Sale", [("bill of sale", "sales receipt form")]) == "Sales Receipt Form"
}

test "a term's own punctuation is for prose" {
  expect renamed("line item, line_item", [("line item", "end-user plan")])
    == "end-user plan, end_user_plan"
  expect renamed("end-user plan", [("end-user plan", "big cart row")]) == "big cart row"
  expect renamed("Line Item, LineItem", [("line item", "driver's license")])
    == "Driver's License, DriversLicense"
}

test "a term may mix separators" {
  expect renamed("cart.line_item_id, CartLineItem", [("cart.line_item", "cart.row_entry")])
    == "cart.row_entry_id, CartRowEntry"
  expect renamed("a.a_a", [("a.a_a", "row")]) == "row"
}
