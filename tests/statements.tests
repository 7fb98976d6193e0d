// An occurrence with a line break inside it in source code, which may span two statements.

import random

import rename { Convention }

import ./helpers { draw_surroundings, guesses, renamed, renaming }

const line_item = ("line item", "row")

test "in code, a change across a line break is a guess, unless it's inside a comment" {
  expect renamed("import line\nitem = 3", [line_item], :snake_case) == "import row = 3"
  expect guesses("import line\nitem = 3", [line_item], :snake_case) == [true]
  expect renamed("# one line\n# item", [line_item], :snake_case) == "# one row"
  expect guesses("# one line\n# item", [line_item], :snake_case) == [false]
}

// Each has the start of a line, the start of the next, and whether one comment holds the break.
const line_pairs: List<(Text, Text, Bool)> = [
  ("import ", "", false),
  ("  x = ", "\t", false),
  ("x = 1  # a ", "", false),
  ("# a ", "", false),
  ("// a ", "  ", false),
  ("/* a ", "   ", false),
  ("\"\"\"A ", "", false),
  ("*total = ", "  * ", false),
  (" * Tax. */ total = ", "  * ", false),
  ("// a ", "// ", true),
  ("  /// a ", "  /// ", true),
  ("\t# a ", "\t# ", true),
  ("-- a ", "-- ", true),
  ("> a ", "> ", true),
  ("/* a ", " * ", true),
  ("/**\n * a ", " * ", true),
]

test "a line break in any gap of a term makes a guess just in code, and outside a comment" {
  (start, margin, is_comment) = each(line_pairs)
  convention = each(Convention.all)
  is_guess = convention is :snake_case | :camel_case and not is_comment
  for line_break in ["\n", "\r\n", " \n", "\u{feff}\n"] {
    for wrapped in ["big%line item", "big line%item", "Big Line%Items"] {
      text = "x\n{start}{wrapped.replace("%", "{line_break}{margin}")}"
      for to in ["row", "cart row", "cart-row", "cartRow"] {
        expect (text, guesses(text, [("big line item", to)], convention)) == (text, [is_guess])
      }
    }
  }
}

test "in code, one line break outside a comment makes a guess, even if another is inside one" {
  expect guesses("# big\n# line\nitem = 3", [("big line item", "row")], :snake_case) == [true]
}

test "in code, no line of a text without comments is joined to the next without a guess" (
  seed: u64,
) {
  from = each("line item", "lineItem")
  var rng = random.new(seed)
  for line_break in ["\n", "\r\n", "\r", "\n\t", " \n "] {
    text = "{draw_surroundings(edit rng)}line{line_break}item{draw_surroundings(edit rng)}"
    for convention in [Convention.snake_case, :camel_case] {
      result = rename.all(text, [renaming(from, "row")], convention)
      expect (text, result.changes.all(change => change.is_guess)) == (text, true)
    }
  }
}
