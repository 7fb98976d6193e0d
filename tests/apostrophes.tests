// With a syntax, a string's \' is an apostrophe.

import random

import rename { Convention, Renamer, Syntax }

import ./helpers { draw_text, guesses, pick, renamed, renaming, rewrites }

test "an escaped apostrophe doesn't split a word" {
  pairs = [("won|won", "yen|yen"), ("clock", "timer")]
  expect renamed(`f('You won\'t pay 5 won at 5 o\'clock')`, pairs, :camel_case, :slash)
    == `f('You won\'t pay 5 yen at 5 o\'clock')`
}

test "a term is found across one, and its backslash goes with it" {
  expect renamed(`f('One buyer\'s row')`, [("buyer's row", "line item")], :camel_case, :slash)
    == `f('One line item')`
}

test "one that's beside a term stays" {
  expect renamed(`f('The cat\'s bowl is \'cat\'')`, [("cat", "dog")], :camel_case, :slash)
    == `f('The dog\'s bowl is \'dog\'')`
}

test "outside a string, or after an escaped backslash, an apostrophe isn't escaped" {
  pairs = [("won", "yen"), ("'tis", "it is")]
  expect renamed(`'won\'t'`, pairs) == `'yen\'t'`
  expect renamed(`# won\'t`, pairs, syntax: :hash) == `# yen\'t`
  expect renamed(`"won\\'t \\'tis"`, pairs, syntax: :hash) == `"yen\\'t \\it is"`
}

test "the word beside an acronym is read with its escaped apostrophe" {
  expect renamed(`'DON\'T URL', 'URL ISN\'T set'`, [("URL", "link")], syntax: :hash)
    == `'DON\'T LINK', 'Link ISN\'T set'`
}

const pieces: List<Text> =
  "won't|WON'T|Don't|o'clock|O'Brien|buyer's row|Buyer's|cats'|'tis|URL|URL|a|'|'|s|t|o|n".split(
    '|'
  ).map(piece => Text(piece)) + [" ", " ", " ", " ", "_", "\u{ad}", "\u{301}", `\\`, `\n`]

const terms: List<Text> = [
  "won", "clock", "s", "t", "o'clock", "O'Brien", "buyer", "buyer's row", "cats'", "'tis", "URL",
]

fn unescaped(text: Str) -> Text { text.replace(`\'`, "'") }

test "in any string, an escaped apostrophe is read as a plain one is" (
  syntax: Syntax,
  convention: Convention,
  seed: u64,
) {
  var rng = random.new(seed)
  to = pick(edit rng, ["old owl", "owl's nest", "MySQL", "O'Brien Inn", "buyer's_row"])
  renamer = Renamer.new(terms.map(from => renaming("{from}|{from}", "{to}|{to}", :an)))
  for _ in 0..20 {
    inside = draw_text(edit rng, pieces, 8)
    plain = renamer.apply("\"{inside}\"", convention, syntax)
    for quote in ["'", "\""] {
      text = quote + inside.replace("'", `\'`) + quote
      changes = renamer.apply(text, convention, syntax).changes
      expect (
        text,
        changes.map(each => (unescaped(each.before), unescaped(each.after), each.is_guess)),
      ) == (text, rewrites(plain))
      expect changes.all(each => each.before.count("'") == each.before.count(`\`))
    }
  }
}

test "two terms with apostrophes can be swapped, escaped in a string and plain in a comment" {
  text = `'The buyer\'s row, the seller\'s row'  # Buyer's row`
  pairs = [("buyer's row", "seller's row"), ("seller's row", "buyer's row")]
  expect renamed(text, pairs, :snake_case, :hash)
    == `'The seller\'s row, the buyer\'s row'  # Seller's row`
  expect guesses(text, pairs, :snake_case, :hash) == [false, false, false]
}

test "an article changes before a term with an escaped apostrophe" {
  renamings = [renaming("buyer's row", "owner's note", :an)]
  expect rename.all(`'Send a buyer\'s row\n'`, renamings, :camel_case, :slash).text
    == `'Send an owner\'s note\n'`
}

test "capitals count past an article to a word with an escaped apostrophe" {
  renamings = [renaming("URL", "address|addresses", :an)]
  expect rename.all(`raise E('DON\'T SEND A URL')`, renamings, :snake_case, :hash).text
    == `raise E('DON\'T SEND AN ADDRESS')`
}

test "the letter after an escaped apostrophe is no article" {
  renamings = [renaming("message", "order note", :an)]
  start = each(`o\'`, `x \'`, `Go. \'`)
  expect rename.all("'{start}a message'", renamings, syntax: :hash).text == "'{start}a order note'"
}
