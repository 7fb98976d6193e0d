// An occurrence with a line break inside it in source code, which may span two statements.

import ./helpers { guesses, renamed }

const line_item = ("line item", "row")

test "in code, a change across a line break is a guess, unless it's inside a comment" {
  expect renamed("import line\nitem = 3", [line_item], :snake_case) == "import row = 3"
  expect guesses("import line\nitem = 3", [line_item], :snake_case) == [true]
  expect renamed("# one line\n# item", [line_item], :snake_case) == "# one row"
  expect guesses("# one line\n# item", [line_item], :snake_case) == [false]
}
