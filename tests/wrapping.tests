// Occurrences that have a line break inside them.

import ./helpers { renamed }

test "a line break doesn't take the place of the new term's own punctuation" {
  expect renamed("a line\nitem", [("line item", "end-user plan")]) == "a end-user\nplan"
  expect renamed("Line\nItem", [("line item", "St. Louis")]) == "St.\nLouis"
}

const new_terms: List<Text> = [
  "cart row",
  "new cart row cost",
  "end-user plan",
  "cheap e-mail",
  "end-user e-mail",
  "node.js app",
  "st. louis",
  "the .net app",
  "read/write lock file",
  "cart_row",
  "cartRow",
]

test "a line break only ever takes the place of a space, and is kept" {
  old_words = each("line item", "big line item", "big line item list").words().list()
  (margin, line_break) = each(("", "\n"), ("", "\r\n  "), ("// ", "\n// "))
  from = old_words.join(" ")
  to = each(new_terms)
  unwrapped = renamed("{margin}{from}", [(from, to)])
  for at in 1..old_words.size {
    text = "{margin}{old_words[..at].join(" ")}{line_break}{old_words[at..].join(" ")}"
    wrapped = renamed(text, [(from, to)])
    expect wrapped.replace(line_break, " ") == unwrapped
    expect wrapped.count(line_break) == 1
  }
}

test "a term is found when it's wrapped from the first line of a comment" {
  pairs = [("line item", "cart row"), ("item", "thing")]
  expect renamed("/* A line\n * item */", pairs) == "/* A cart\n * row */"
  expect renamed("\u{feff}// A line\n// item", pairs) == "\u{feff}// A cart\n// row"
}

// Each has what begins a comment, and what begins its later lines.
const comments: List<(Text, Text)> = [
  ("//", "//"),
  ("///", "///"),
  ("#", "#"),
  ("--", "--"),
  (">", ">"),
  ("/*", " *"),
  ("/**", " *"),
]

test "a term is found across any two lines of a comment, whatever is invisible in them" {
  (opening, margin) = each(comments)
  indent = each("", "  ", "\t")
  start = each("{indent}{opening}", "x\n{indent}{opening}", "{indent}{opening} x\n{indent}{margin}")
  text = "{start} a line\n{indent}{margin} item"
  expected = text.replace("line", "cart").replace("item", "row")
  for at in 0..=text.size {
    hidden = "{text[..at]}\u{feff}{text[at..]}"
    expect renamed(hidden, [("line item", "cart row")]).replace("\u{feff}", "") == expected
  }
}

test "a star after a comment has ended is no margin" {
  text = "/* Tax */ x = line\n  * item"
  expect renamed(text, [("line item", "cart row")]) == text
}
