// With the prose convention, a new term keeps the capitals and hyphens that it was given.

import random
import unicode

import rename { Convention }

import ./helpers { draw_surroundings, renamed }

table Word   | text: Str {
  small      | "york"
  capital    | "New"
  small_word | "Of"
  acronym    | "SQL"
  brand      | "GitHub"
  shouted    | "GITHUB"
  small_head | "iPad"
  letter     | "T"
  accented   | "École"
  possessive | "Joe's"
  number     | "3D"
}

table Gap    | text: Str {
  space      | " "
  hyphen     | "-"
  hump       | ""
  dot        | "."
  stop       | ". "
  slash      | "/"
  underscore | "_"
}

data Drawn { first: Word, rest: List<(Gap, Word)> }

fn Drawn.text(self) -> Text {
  "{@first.text}{@rest.map(((gap, word)) => "{gap.text}{word.text}").join("")}"
}

fn letters_and_hyphens(text: Str) -> List<Char> {
  text.char_list().filter(c => c == '-' or unicode.is_letter(c))
}

test "where an old term stands in a sentence as it was given, no capital or hyphen is lost" (
  old_term: Drawn,
  new_term: Drawn,
  seed: u64,
) {
  (from, to) = (old_term.text().replace("_", " "), new_term.text())
  var rng = random.new(seed)
  for (left, right) in [
    ("", " is"),
    ("on ", " now"),
    ("Our ", " Guide"),
    ("ON ", " NOW"),
    ("(", "),"),
  ] {
    before = "{draw_surroundings(edit rng)} {left}"
    after = "{right} {draw_surroundings(edit rng)}"
    text = renamed("{before}{from}{after}", [("{from}|{from}", "{to}|{to}")], :prose)
    written = letters_and_hyphens(text.trim_prefix(before).trim_suffix(after))
    given = letters_and_hyphens(to)
    expect written.size == given.size
    for at, c in given {
      expect (text, written[at] == c or written[at] == unicode.upper_char(c)) == (text, true)
    }
  }
}

test "an occurrence may have more capitals than the old term was given, but not fewer" {
  (from, before, after) = each(
    ("cat", "a cat", "a Bank Of york"),
    ("cat", "Our Cat Guide", "Our Bank Of York Guide"),
    ("Cat", "THE CAT IS", "THE BANK OF YORK IS"),
    ("Cat", "a cat", "a bank of york"),
    ("AWS", "Aws is", "Bank of york is"),
    ("Line item", "Line\nitems are", "Bank\nOf yorks are"),
    ("Line item", "a line Item", "a bank of York"),
    ("Line Item", "Line item is", "Bank of york is"),
    ("LineItem", "a Line Item", "a Bank Of York"),
    ("Große Ecke", "Grosse Ecke", "Bank Of York"),
    ("Joe's Café Bar", "Joes Cafe\u{301} Bar", "Bank Of York"),
  )

  expect renamed(before, [(from, "Bank Of york")], :prose) == after
}

test "a new term's capitals are only a style in a longer name, or under another convention" {
  pairs = [("cat", "New York"), ("line item", "New York"), ("404", "New York")]
  expect renamed("cat_id, cat-like, line-item, lineitem, http404", pairs, :prose)
    == "new_york_id, new-york-like, new-york, newyork, http_new_york"
  expect renamed("a line item", pairs, each(Convention.inferred, :snake_case, :camel_case))
    == "a new york"
}

test "a term that was given in two spellings stands as given in either" {
  pairs = [("AWS", "Google Cloud"), ("aws", "Google Cloud")]
  expect renamed("on AWS, on aws", pairs, :prose) == "on Google Cloud, on Google Cloud"
}

const spellings: List<Text> = ["line item", "Line Item", "LineItem", "line-item", "Line.item"]

test "another spelling of an old term, in any order, changes nothing where it stands as given" {
  from = each(spellings)
  other = each(spellings + ["LINE_ITEM"])
  text = "Add the {from} now."
  for to in ["New York", "MySQL", "e-mail", "Wi-Fi"] {
    alone = renamed(text, [(from, to)], :prose)
    expect renamed(text, [(other, to), (from, to)], :prose) == alone
    expect renamed(text, [(from, to), (other, to)], :prose) == alone
    expect renamed(text, [("{other}|{from}", "{to}|{to}")], :prose) == alone
  }
}

test "a new term keeps its hyphens if any spelling of the old one was given with spaces" {
  pairs = [("line_item", "e-mail"), ("line item", "e-mail")]
  expect renamed("a line item", pairs, each(Convention.all)) == "a e-mail"
}
