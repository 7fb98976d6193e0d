// With a syntax, a string's escapes stay as they are.

import random

import rename { Convention, Renamer, Syntax }

import ./helpers { pick, renamed, renamer_of, renaming, rewrites }

const letters: List<(Str, Str)> = [("n", "count"), ("x", "left"), ("d", "day")]
const message = ("message", "order note")

test "an escape's letter isn't renamed" {
  expect renamed(`print(n, x, d, "a\n\x41\d")`, letters, :snake_case, :hash)
    == `print(count, left, day, "a\n\x41\d")`
}

test "an escape's letter begins no word, but the letter after two backslashes does" {
  expect renamed(`"a\name b"`, [("name", "title")], :snake_case, :hash) == `"a\name b"`
  expect renamed(`"a\\name b"`, [("name", "title")], :snake_case, :hash) == `"a\\title b"`
}

test "the next word begins after a line break's or a tab's escape" {
  (before, after) = each(
    (`"Done.\nmessage sent"`, `"Done.\norder note sent"`),
    (`"Done.\nMessage sent"`, `"Done.\nOrder note sent"`),
    (`"ID\tMESSAGE\tDATE now"`, `"ID\tORDER NOTE\tDATE now"`),
    (`r'Done.\rmessage sent'`, `r'Done.\rorder note sent'`),
  )

  expect renamed(before, [message], :snake_case, each(Syntax.all)) == after
}

test "any other letter after a backslash may begin a longer word" {
  expect renamed(`"App\Message"`, [message], :snake_case, :hash) == `"App\OrderNote"`
  expect renamed(`"Done.\\nmessage sent"`, [message], :snake_case, :hash)
    == `"Done.\\nmessage sent"`
}

test "a term that holds an escape isn't found, whatever else it has" {
  text = `"a\nb c\x41"`
  from = each(`a\nb`, `a\\b`, `a\`, `\n`, `c\x`, "x41")
  expect renamed(text, [(from, "dog")], syntax: :hash) == text
}

test "outside a string, a backslash escapes nothing" {
  expect renamed(`\n # \n \ncat`, [("n", "m"), ("cat", "dog")], syntax: :hash) == `\m # \m \ncat`
}

test "an escape's letter makes no name of the word after it" {
  expect renamed(`cat = "\nA \tB"`, [("cat", "guinea pig")], syntax: :hash)
    == `guinea_pig = "\nA \tB"`
}

// Each escape, and what it's to be read like. A tilde is in no word and isn't white space, and no
// term has a "q".
const escapes: List<(Text, Text)> = [
  (`\n`, "~~"),
  (`\r`, "~~"),
  (`\t`, "~~"),
  (`\\`, "~~"),
  (`\x41`, "~q41"),
  (`\d `, "~q "),
  (`\T+`, "~Q+"),
  (`\é.`, "~ø."),
]

const pieces: List<Text> = [
  "n",
  "t",
  "x",
  "ame",
  "cat",
  "Cat",
  "CAT",
  "URL",
  "a ",
  "'t",
  " ",
  " ",
  ".",
  "_",
  "(",
  "\u{ad}",
]

test "in any string, an escape is never changed, and what's around it is read as beside a sign" (
  syntax: Syntax,
  convention: Convention,
  seed: u64,
) {
  terms: List<Text> = ["n", "r", "t", "x", "d", "é", "x41", "name", "cat", "n cat", "d cat", "URL"]
  renamer = renamer_of(terms, "old owl", :an)
  choices = escapes + pieces.map(piece => (piece, piece))
  var rng = random.new(seed)
  for _ in 0..10 {
    drawn = List.filled_by(8, _ => pick(edit rng, choices))
    opening = pick(edit rng, ["\"", "r\"", "f\"\{n}"])
    text = opening + drawn.map(each => each.0).join("") + "\" + cat"
    with_signs = opening + drawn.map(each => each.1).join("") + "\" + cat"
    result = renamer.apply(text, convention, syntax)
    expected = renamer.apply(with_signs, convention, syntax)
    expect (text, rewrites(result), result.changes.map(change => change.start))
      == (text, rewrites(expected), expected.changes.map(change => change.start))
  }
}

test "a variable is renamed between escapes that have its letter" {
  renamer = Renamer.new([renaming("n", "count")])
  text = `f"{n}\n{n}\t n"`
  result = renamer.apply(text, :snake_case, :hash)
  expect result.text == `f"{count}\n{count}\t count"`
  expect result.changes.map(change => (change.line, change.column)) == [(1, 4), (1, 9), (1, 14)]
  expect renamer.apply(text, :snake_case, :hash, [:string]).text == `f"{count}\n{count}\t n"`
}
