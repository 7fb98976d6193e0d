// Each of these would take minutes if any step were quadratic.

import rename

import ./helpers { renamed, renaming }

const cat = ("cat", "guinea pig")

test "one long name with many occurrences" {
  expect renamed("cat_".repeat(20_000), [cat]) == "guinea_pig_".repeat(20_000)
}

test "a long run of anything between two occurrences" {
  run = each("x", "X", " ", "_", "+", "'", "\u{301}", "\u{ad}", "\u{ad}\u{ad}\u{301}")
    .repeat(100_000)
  expect renamed("cat {run} cat", [("cat", "dog")]) == "dog {run} dog"
}

test "many renamings" {
  renamings = List.filled_by(5000, n => renaming("old {n} name", "new {n} name"))
  text = List.filled_by(5000, n => "old_{n}_name").join(" ")
  expect rename.all(text, renamings).text == text.replace("old", "new")
}

test "many lines of comment signs, with a term that begins with that sign" {
  text = "#\n".repeat(200_000)
  expect renamed(text, [("#todo", "#later")]) == text
}

test "a long run of places where a term might begin, whatever is between them" {
  start = each("#", "*", ">", "a")
  text = "{start}{each(" ", "_", "\n")}".repeat(50_000)
  expect renamed(text, [("{start} b", "c")]) == text
}

test "many wrapped occurrences in code, whatever ends their lines" {
  line_break = each("\r", "\n# ")
  text = "# line{line_break}item ".repeat(20_000)
  expect renamed(text, [("line item", "row")], :snake_case) == "# row ".repeat(20_000)
}

test "many comments and strings, side by side or one inside another" {
  (piece, syntax) = each(
    ("# a cat\n", rename.Syntax.hash),
    ("'cat'", :hash),
    ("f'cat\{", :hash),
    ("/*cat*/", :slash),
    ("/* cat */\n", :slash),
    ("`cat$\{", :slash),
  )

  text = piece.repeat(20_000)
  expect renamed(text, [("cat", "dog")], syntax: syntax) == text.replace("cat", "dog")
}

test "a long run of escapes or invisible characters in a string" {
  run = each(`\n`, `\\`, `\'`, `\d`, `n\'t`, `\\\'`, "\u{ad}").repeat(50_000)
  expect renamed("'cat {run} cat'", [("cat", "dog"), ("d", "e"), (`\\x`, "y")], syntax: :hash)
    == "'dog {run} dog'"
}

test "many articles, on one line or on many" {
  piece = each("a cat ", "A cat. ", "a\n# cat ", "a\rcat ")
  text = "# {piece.repeat(20_000)}"
  expect rename.all(text, [renaming("cat", "owl", :an)]).text
    == text.replace("cat", "owl").replace("a", "an").replace("A", "An")
}

test "a long row of one-letter words, which may be a term" {
  (from, after) = each(("URL", "{"A ".repeat(20_000)}b"), ("A", "{"b ".repeat(20_000)}URL"))
  expect renamed("{"A ".repeat(20_000)}URL", [(from, "b")]).lower_ascii() == after.lower_ascii()
}
