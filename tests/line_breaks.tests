// Occurrences that have a line break inside them, without a syntax.

import random

import rename { Convention }

import ./helpers { draw_surroundings, guesses, renamed, renaming }

// Finding them, and keeping the line wrapped.

const order_entry = ("line item", "order entry|order entries")

test "a wrapped line stays wrapped, and a space keeps its kind" {
  expect renamed("line\r\n  item", [order_entry]) == "order\r\n  entry"
  expect renamed("line\u{a0}item", [order_entry]) == "order\u{a0}entry"
  expect renamed("line\nitem", [("line item", "big cart row")]) == "big\ncart row"
  expect renamed("big cart\nrow", [("big cart row", "line item")]) == "line\nitem"
}

test "a term is found across the lines of a comment" {
  sign = each("//", "///", "  #", " *", "--", ">")
  expect renamed("x\n{sign} a line\r\n{sign} item", [order_entry])
    == "x\n{sign} a order\r\n{sign} entry"
}

test "a term isn't found across bullets, or from code into a comment" {
  text = each(
    "* line\n* item",
    "- line\n- item",
    "a line\n// item",
    "# line\n#\n# item",
    "# line\n\n# item",
  )
  expect renamed(text, [order_entry]) == text
}

test "a line break goes with the occurrence if the new term is written with no space" {
  (to, after) = each(("e-mail", "# e-mail"), ("e-mail_id", "# e-mail\n# id"))
  convention = each(Convention.all)
  expect renamed("# line\n# item", [("line item", to)], convention) == after
  expect guesses("# line\n# item", [("line item", to)], convention) == [false]
}

test "a line break doesn't take the place of the new term's own punctuation" {
  expect renamed("a line\nitem", [("line item", "end-user plan")]) == "a end-user\nplan"
  expect renamed("Line\nItem", [("line item", "St. Louis")]) == "St.\nLouis"
}

const new_terms: List<Text> = [
  "cart row",
  "new cart row cost",
  "end-user plan",
  "cheap e-mail",
  "end-user e-mail",
  "node.js app",
  "st. louis",
  "the .net app",
  "read/write lock file",
  "cart_row",
  "cartRow",
]

test "a line break only ever takes the place of a space, and is kept" {
  old_words = each("line item", "big line item", "big line item list").words().list()
  (margin, line_break) = each(("", "\n"), ("", "\r\n  "), ("// ", "\n// "))
  from = old_words.join(" ")
  to = each(new_terms)
  unwrapped = renamed("{margin}{from}", [(from, to)])
  for at in 1..old_words.size {
    text = "{margin}{old_words[..at].join(" ")}{line_break}{old_words[at..].join(" ")}"
    wrapped = renamed(text, [(from, to)])
    expect wrapped.replace(line_break, " ") == unwrapped
    expect wrapped.count(line_break) == 1
  }
}

test "a term is found when it's wrapped from the first line of a comment" {
  pairs = [("line item", "cart row"), ("item", "thing")]
  expect renamed("/* A line\n * item */", pairs) == "/* A cart\n * row */"
  expect renamed("\u{feff}// A line\n// item", pairs) == "\u{feff}// A cart\n// row"
}

// Each has what begins a comment, and what begins its later lines.
const comments: List<(Text, Text)> = [
  ("//", "//"),
  ("///", "///"),
  ("#", "#"),
  ("--", "--"),
  (">", ">"),
  ("/*", " *"),
  ("/**", " *"),
]

test "a term is found across any two lines of a comment, whatever is invisible in them" {
  (opening, margin) = each(comments)
  indent = each("", "  ", "\t")
  start = each("{indent}{opening}", "x\n{indent}{opening}", "{indent}{opening} x\n{indent}{margin}")
  text = "{start} a line\n{indent}{margin} item"
  expected = text.replace("line", "cart").replace("item", "row")
  for at in 0..=text.size {
    hidden = "{text[..at]}\u{feff}{text[at..]}"
    expect renamed(hidden, [("line item", "cart row")]).replace("\u{feff}", "") == expected
  }
}

test "a star after a comment has ended is no margin" {
  text = "/* Tax */ x = line\n  * item"
  expect renamed(text, [("line item", "cart row")]) == text
}

// In source code, one may span two statements.

const line_item = ("line item", "row")

test "in code, a change across a line break is a guess, unless it's inside a comment" {
  expect renamed("import line\nitem = 3", [line_item], :snake_case) == "import row = 3"
  expect guesses("import line\nitem = 3", [line_item], :snake_case) == [true]
  expect renamed("# one line\n# item", [line_item], :snake_case) == "# one row"
  expect guesses("# one line\n# item", [line_item], :snake_case) == [false]
}

// Each has the start of a line, the start of the next, and whether one comment holds the break.
const line_pairs: List<(Text, Text, Bool)> = [
  ("import ", "", false),
  ("  x = ", "\t", false),
  ("x = 1  # a ", "", false),
  ("# a ", "", false),
  ("// a ", "  ", false),
  ("/* a ", "   ", false),
  ("\"\"\"A ", "", false),
  ("*total = ", "  * ", false),
  (" * Tax. */ total = ", "  * ", false),
  ("// a ", "// ", true),
  ("  /// a ", "  /// ", true),
  ("\t# a ", "\t# ", true),
  ("-- a ", "-- ", true),
  ("> a ", "> ", true),
  ("/* a ", " * ", true),
  ("/**\n * a ", " * ", true),
]

test "a line break in any gap of a term makes a guess just in code, and outside a comment" {
  (start, margin, is_comment) = each(line_pairs)
  convention = each(Convention.all)
  is_guess = convention is :snake_case | :camel_case and not is_comment
  for line_break in ["\n", "\r\n", " \n", "\u{feff}\n"] {
    for wrapped in ["big%line item", "big line%item", "Big Line%Items"] {
      text = "x\n{start}{wrapped.replace("%", "{line_break}{margin}")}"
      for to in ["row", "cart row", "cart-row", "cartRow"] {
        expect (text, guesses(text, [("big line item", to)], convention)) == (text, [is_guess])
      }
    }
  }
}

test "in code, one line break outside a comment makes a guess, even if another is inside one" {
  expect guesses("# big\n# line\nitem = 3", [("big line item", "row")], :snake_case) == [true]
}

test "in code, no line of a text without comments is joined to the next without a guess" (
  seed: u64,
) {
  from = each("line item", "lineItem")
  var rng = random.new(seed)
  for line_break in ["\n", "\r\n", "\r", "\n\t", " \n "] {
    text = "{draw_surroundings(edit rng)}line{line_break}item{draw_surroundings(edit rng)}"
    for convention in [Convention.snake_case, :camel_case] {
      result = rename.all(text, [renaming(from, "row")], convention)
      expect (text, result.changes.all(change => change.is_guess)) == (text, true)
    }
  }
}
