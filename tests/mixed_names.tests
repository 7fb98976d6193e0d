// Occurrences and terms that have both humps and separators, such as "m_lineItem".

import ./helpers { renamed }

test "a hump's capital doesn't spread to words that a separator joins" {
  expect renamed("test_lineItem, lineItem_price", [
    ("test line item", "test cart row"),
    ("line item price", "cart row cost"),
  ]) == "test_cart_row, cart_row_cost"
}
