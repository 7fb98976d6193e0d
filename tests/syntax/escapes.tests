// With a syntax, a string's escapes stay as they are, its \' is an apostrophe, and a new term's
// quote doesn't close it.

import random

import rename { Convention, Renamer, Syntax }

import ../helpers { draw_text, guesses, parts, pick, renamed, renamer_of, renaming, rewrites }

// Escapes such as \n and \x41.

const letters: List<(Str, Str)> = [("n", "count"), ("x", "left"), ("d", "day")]
const message = ("message", "order note")

test "an escape's letter isn't renamed" {
  expect renamed(`print(n, x, d, "a\n\x41\d")`, letters, :snake_case, :hash)
    == `print(count, left, day, "a\n\x41\d")`
}

test "an escape's letter begins no word, but the letter after two backslashes does" {
  expect renamed(`"a\name b"`, [("name", "title")], :snake_case, :hash) == `"a\name b"`
  expect renamed(`"a\\name b"`, [("name", "title")], :snake_case, :hash) == `"a\\title b"`
}

test "the next word begins after a line break's or a tab's escape" {
  (before, after) = each(
    (`"Done.\nmessage sent"`, `"Done.\norder note sent"`),
    (`"Done.\nMessage sent"`, `"Done.\nOrder note sent"`),
    (`"ID\tMESSAGE\tDATE now"`, `"ID\tORDER NOTE\tDATE now"`),
    (`r'Done.\rmessage sent'`, `r'Done.\rorder note sent'`),
  )

  expect renamed(before, [message], :snake_case, each(Syntax.all)) == after
}

test "any other letter after a backslash may begin a longer word" {
  expect renamed(`"App\Message"`, [message], :snake_case, :hash) == `"App\OrderNote"`
  expect renamed(`"Done.\\nmessage sent"`, [message], :snake_case, :hash)
    == `"Done.\\nmessage sent"`
}

test "a term that holds an escape isn't found, whatever else it has" {
  text = `"a\nb c\x41"`
  from = each(`a\nb`, `a\\b`, `a\`, `\n`, `c\x`, "x41")
  expect renamed(text, [(from, "dog")], syntax: :hash) == text
}

test "outside a string, a backslash escapes nothing" {
  expect renamed(`\n # \n \ncat`, [("n", "m"), ("cat", "dog")], syntax: :hash) == `\m # \m \ncat`
}

test "an escape's letter makes no name of the word after it" {
  expect renamed(`cat = "\nA \tB"`, [("cat", "guinea pig")], syntax: :hash)
    == `guinea_pig = "\nA \tB"`
}

// Each escape, and what it's to be read like. A tilde is in no word and isn't white space, and no
// term has a "q".
const escapes: List<(Text, Text)> = [
  (`\n`, "~~"),
  (`\r`, "~~"),
  (`\t`, "~~"),
  (`\\`, "~~"),
  (`\x41`, "~q41"),
  (`\d `, "~q "),
  (`\T+`, "~Q+"),
  (`\é.`, "~ø."),
]

const pieces_beside_escapes: List<Text> = [
  "n",
  "t",
  "x",
  "ame",
  "cat",
  "Cat",
  "CAT",
  "URL",
  "a ",
  "'t",
  " ",
  " ",
  ".",
  "_",
  "(",
  "\u{ad}",
]

test "in any string, an escape is never changed, and what's around it is read as beside a sign" (
  syntax: Syntax,
  convention: Convention,
  seed: u64,
) {
  terms: List<Text> = ["n", "r", "t", "x", "d", "é", "x41", "name", "cat", "n cat", "d cat", "URL"]
  renamer = renamer_of(terms, "old owl", :an)
  choices = escapes + pieces_beside_escapes.map(piece => (piece, piece))
  var rng = random.new(seed)
  for _ in 0..10 {
    drawn = List.filled_by(8, _ => pick(edit rng, choices))
    opening = pick(edit rng, ["\"", "r\"", "f\"\{n}"])
    text = opening + drawn.map(each => each.0).join("") + "\" + cat"
    with_signs = opening + drawn.map(each => each.1).join("") + "\" + cat"
    result = renamer.apply(text, convention, syntax)
    expected = renamer.apply(with_signs, convention, syntax)
    expect (text, rewrites(result), result.changes.map(change => change.start))
      == (text, rewrites(expected), expected.changes.map(change => change.start))
  }
}

test "a variable is renamed between escapes that have its letter" {
  renamer = Renamer.new([renaming("n", "count")])
  text = `f"{n}\n{n}\t n"`
  result = renamer.apply(text, :snake_case, :hash)
  expect result.text == `f"{count}\n{count}\t count"`
  expect result.changes.map(change => (change.line, change.column)) == [(1, 4), (1, 9), (1, 14)]
  expect renamer.apply(text, :snake_case, :hash, [:string]).text == `f"{count}\n{count}\t n"`
}

// The escaped apostrophe.

test "an escaped apostrophe doesn't split a word" {
  pairs = [("won|won", "yen|yen"), ("clock", "timer")]
  expect renamed(`f('You won\'t pay 5 won at 5 o\'clock')`, pairs, :camel_case, :slash)
    == `f('You won\'t pay 5 yen at 5 o\'clock')`
}

test "a term is found across one, and its backslash goes with it" {
  expect renamed(`f('One buyer\'s row')`, [("buyer's row", "line item")], :camel_case, :slash)
    == `f('One line item')`
}

test "one that's beside a term stays" {
  expect renamed(`f('The cat\'s bowl is \'cat\'')`, [("cat", "dog")], :camel_case, :slash)
    == `f('The dog\'s bowl is \'dog\'')`
}

test "outside a string, or after an escaped backslash, an apostrophe isn't escaped" {
  pairs = [("won", "yen"), ("'tis", "it is")]
  expect renamed(`'won\'t'`, pairs) == `'yen\'t'`
  expect renamed(`# won\'t`, pairs, syntax: :hash) == `# yen\'t`
  expect renamed(`"won\\'t \\'tis"`, pairs, syntax: :hash) == `"yen\\'t \\it is"`
}

test "the word beside an acronym is read with its escaped apostrophe" {
  expect renamed(`'DON\'T URL', 'URL ISN\'T set'`, [("URL", "link")], syntax: :hash)
    == `'DON\'T LINK', 'Link ISN\'T set'`
}

const pieces_with_apostrophes: List<Text> =
  "won't|WON'T|Don't|o'clock|O'Brien|buyer's row|Buyer's|cats'|'tis|URL|URL|a|'|'|s|t|o|n".split(
    '|'
  ).map(piece => Text(piece)) + [" ", " ", " ", " ", "_", "\u{ad}", "\u{301}", `\\`, `\n`]

const terms_near_apostrophes: List<Text> = [
  "won", "clock", "s", "t", "o'clock", "O'Brien", "buyer", "buyer's row", "cats'", "'tis", "URL",
]

fn unescaped(text: Str) -> Text { text.replace(`\'`, "'") }

test "in any string, an escaped apostrophe is read as a plain one is" (
  syntax: Syntax,
  convention: Convention,
  seed: u64,
) {
  var rng = random.new(seed)
  to = pick(edit rng, ["old owl", "owl's nest", "MySQL", "O'Brien Inn", "buyer's_row"])
  renamer =
    Renamer.new(terms_near_apostrophes.map(from => renaming("{from}|{from}", "{to}|{to}", :an)))
  for _ in 0..20 {
    inside = draw_text(edit rng, pieces_with_apostrophes, 8)
    plain = renamer.apply("\"{inside}\"", convention, syntax)
    for quote in ["'", "\""] {
      text = quote + inside.replace("'", `\'`) + quote
      changes = renamer.apply(text, convention, syntax).changes
      expect (
        text,
        changes.map(each => (unescaped(each.before), unescaped(each.after), each.is_guess)),
      ) == (text, rewrites(plain))
      expect changes.all(each => each.before.count("'") == each.before.count(`\`))
    }
  }
}

test "two terms with apostrophes can be swapped, escaped in a string and plain in a comment" {
  text = `'The buyer\'s row, the seller\'s row'  # Buyer's row`
  pairs = [("buyer's row", "seller's row"), ("seller's row", "buyer's row")]
  expect renamed(text, pairs, :snake_case, :hash)
    == `'The seller\'s row, the buyer\'s row'  # Seller's row`
  expect guesses(text, pairs, :snake_case, :hash) == [false, false, false]
}

test "an article changes before a term with an escaped apostrophe" {
  renamings = [renaming("buyer's row", "owner's note", :an)]
  expect rename.all(`'Send a buyer\'s row\n'`, renamings, :camel_case, :slash).text
    == `'Send an owner\'s note\n'`
}

test "capitals count past an article to a word with an escaped apostrophe" {
  renamings = [renaming("URL", "address|addresses", :an)]
  expect rename.all(`raise E('DON\'T SEND A URL')`, renamings, :snake_case, :hash).text
    == `raise E('DON\'T SEND AN ADDRESS')`
}

test "the letter after an escaped apostrophe is no article" {
  renamings = [renaming("message", "order note", :an)]
  start = each(`o\'`, `x \'`, `Go. \'`)
  expect rename.all("'{start}a message'", renamings, syntax: :hash).text == "'{start}a order note'"
}

// A new term's quotes.

const buyers_row = ("line item", "buyer's row")

test "a quote is escaped in a string that its kind opened, and nowhere else" {
  text = `x = 'One line item' + "One line item"  # One line item`
  result = rename.all(text, [renaming("line item", "buyer's row")], :snake_case, :hash)
  expect result.text == `x = 'One buyer\'s row' + "One buyer's row"  # One buyer's row`
  expect result.changes[0].after == `buyer\'s row`
}

test "each quote of that kind is escaped, so what follows the string is still code" {
  (quote, syntax, after) = each(
    ("'", Syntax.hash, "o\\'a\\'s \"b\" `c` d’s"),
    ("'''", :hash, "o\\'a\\'s \"b\" `c` d’s"),
    ("\"", :slash, "o'a's \\\"b\\\" `c` d’s"),
    ("\"\"\"", :hash, "o'a's \\\"b\\\" `c` d’s"),
    ("`", :slash, "o'a's \"b\" \\`c\\` d’s"),
  )

  text = renamed("{quote}one cat{quote} + x", [("cat", "o'a's \"b\" `c` d’s")], syntax: syntax)
  expect text == "{quote}one {after}{quote} + x"
  expect parts(text, [("one", "two"), ("x", "y")], syntax) == [:string, :code]
}

test "the innermost string decides, and the code in a string isn't escaped" {
  expect renamed(`f"{g('one line item')} line item"`, [buyers_row], syntax: :hash)
    == `f"{g('one buyer\'s row')} buyer's row"`
  expect renamed(`f"{nail} nail"`, [("nail", `9"nail`)], syntax: :hash) == `f"{9"nail} 9\"nail"`
}

test "without a syntax, no quote is escaped" {
  expect renamed("'One line item'", [buyers_row]) == "'One buyer's row'"
}

test "an occurrence that's already the new term isn't changed, with a backslash or without" {
  (text, from) =
    each(("'''one buyer's row'''", "buyer's_row"), (`'one buyer\'s row'`, `buyer\'s row`))
  expect rename.all(text, [renaming(from, "buyer's row")], syntax: :hash).changes.is_empty()
}
