// With a syntax, a new term's quote doesn't close the string that it's written in.

import rename { Syntax }

import ./helpers { parts, renamed, renaming }

const buyers_row = ("line item", "buyer's row")

test "a quote is escaped in a string that its kind opened, and nowhere else" {
  text = `x = 'One line item' + "One line item"  # One line item`
  result = rename.all(text, [renaming("line item", "buyer's row")], :snake_case, :hash)
  expect result.text == `x = 'One buyer\'s row' + "One buyer's row"  # One buyer's row`
  expect result.changes[0].after == `buyer\'s row`
}

test "each quote of that kind is escaped, so what follows the string is still code" {
  (quote, syntax, after) = each(
    ("'", Syntax.hash, "o\\'a\\'s \"b\" `c` d’s"),
    ("'''", :hash, "o\\'a\\'s \"b\" `c` d’s"),
    ("\"", :slash, "o'a's \\\"b\\\" `c` d’s"),
    ("\"\"\"", :hash, "o'a's \\\"b\\\" `c` d’s"),
    ("`", :slash, "o'a's \"b\" \\`c\\` d’s"),
  )

  text = renamed("{quote}one cat{quote} + x", [("cat", "o'a's \"b\" `c` d’s")], syntax: syntax)
  expect text == "{quote}one {after}{quote} + x"
  expect parts(text, [("one", "two"), ("x", "y")], syntax) == [:string, :code]
}

test "the innermost string decides, and the code in a string isn't escaped" {
  expect renamed(`f"{g('one line item')} line item"`, [buyers_row], syntax: :hash)
    == `f"{g('one buyer\'s row')} buyer's row"`
  expect renamed(`f"{nail} nail"`, [("nail", `9"nail`)], syntax: :hash) == `f"{9"nail} 9\"nail"`
}

test "without a syntax, no quote is escaped" {
  expect renamed("'One line item'", [buyers_row]) == "'One buyer's row'"
}

test "an occurrence that's already the new term isn't changed, with a backslash or without" {
  (text, from) =
    each(("'''one buyer's row'''", "buyer's_row"), (`'one buyer\'s row'`, `buyer\'s row`))
  expect rename.all(text, [renaming(from, "buyer's row")], syntax: :hash).changes.is_empty()
}
