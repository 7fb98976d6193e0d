// Names such as "SQL Server", "GitHub" and "New York", under the prose convention.

import random
import unicode

import rename { Convention }

import ./helpers { draw_surroundings, guesses, pick, renamed }

test "a new term with humps doesn't take the spaces of an old one" {
  text = "We use SQL Server, through SqlServerClient."
  pairs = [("SQL Server", "MySQL")]
  expect renamed(text, pairs, :prose) == "We use MySQL, through MySqlClient."
  expect guesses(text, pairs, :prose) == [false, false]
}

test "an occurrence with spaces gets a new term with humps just as a lone word does" {
  (sentence, spaced, lone) = each(
    ("the % is", "line item", "cat"),
    ("% is here.", "Line items", "Cats"),
    ("Our % Guide", "Line Item", "Cat"),
    ("THE % IS", "LINE ITEM", "CAT"),
    ("the % is", "SQL Server", "URL"),
    ("THE % IS", "SQL SERVER", "URL"),
    ("a %.", "line\nitem", "cat"),
    ("> a %.", "line\n> item", "cat"),
  )

  to = each("MySQL", "iPhone", "OAuth", "BillOfSale", "McDonald's", "éCole")
  pairs = [("line item", to), ("SQL Server", to), ("cat", to), ("URL", to)]
  text = sentence.replace("%", spaced)
  expect renamed(text, pairs, :prose) == renamed(sentence.replace("%", lone), pairs, :prose)
  expect guesses(text, pairs, :prose) == [false]
}

test "a new term with humps takes the spaces under another convention, or if the old one had none" {
  other = each(Convention.inferred, :snake_case, :camel_case)
  expect renamed("on SQL Server", [("SQL Server", "MySQL")], other) == "on My SQL"
  expect renamed("a line item", [("lineItem", "cartRow")], other) == "a cart row"
  expect renamed("a Line Item", [("LineItem", "CartRow")], :prose) == "a Cart Row"
}

test "an occurrence with spaces is part of a name if it touches a letter, but not a hyphen" {
  expect renamed("error404 page", [("404 page", "MySQL")], :prose) == "error my SQL"
  expect renamed("SQL Server-based", [("SQL Server", "MySQL")], :prose) == "MySQL-based"
}

test "an old term with no space is a lone word where it's spelled as it was given" {
  text = "GitHub is on my iPhone, as GitHubClient."
  pairs = [("GitHub", "MySQL"), ("iPhone", "mobile phone")]
  expect renamed(text, pairs, :prose) == "MySQL is on my mobile phone, as MySqlClient."
  expect guesses(text, pairs, :prose) == [true, true, false]
  expect renamed("Use Node.js now.", [("Node.js", "GraalVM")], :prose) == "Use GraalVM now."
}

// Each is a name, and a single word whose capitals say as much.
const names: List<(Text, Text)> = [
  ("GitHub", "Paris"),
  ("MySQL", "Paris"),
  ("Node.js", "Paris"),
  ("Wi-Fi", "Paris"),
  ("McDonald's", "Paris"),
  ("ÉcoleDirecte", "Paris"),
  ("e-mail", "paris"),
  ("read/write.lock", "paris"),
  ("iPhone", "SSH"),
  ("macOS", "SSH"),
  ("OAuth", "SSH"),
  ("TCP/IP", "SSH"),
]

test "in any surroundings, a name that stands alone is renamed just as a single word is" (
  seed: u64,
) {
  var rng = random.new(seed)
  for (name, word) in names {
    before = "{draw_surroundings(edit rng)}{pick(edit rng, ["", "a ", "A ", "("])} "
    after = " {draw_surroundings(edit rng)}"
    for to in ["forge", "code host", "New York", "GraalVM", "iPad", "e-book", "Vue.js"] {
      expect renamed("{before}{name}{after}", [(name, to)], :prose)
        == renamed("{before}{word}{after}", [(word, to)], :prose)
      expect guesses("{before}{name}{after}", [(name, to)], :prose) == [to != "forge"]
    }
  }
}

test "a name's spelling has its capitals and separators, but not how it's encoded" {
  expect renamed("Git\u{ad}Hub, GitHubs", [("GitHub", "MySQL")], :prose) == "MySQL, MySQLs"
  expect renamed("E\u{301}coleJoe’s", [("ÉcoleJoe's", "MySQL")], :prose) == "MySQL"
  expect renamed("gitHub, Github, Git-Hub", [("GitHub", "MySQL")], :prose) == "mySql, Mysql, My-Sql"
}

test "a name isn't a lone word in a longer name, with an underscore, or under another convention" {
  pairs = [("GitHub", "MySQL"), ("3dPrint", "MySQL"), ("line_item", "cart row")]
  text = "myGitHub, GitHub_id, GitHub-based, a3dPrint, line_item"
  expect renamed(text, pairs, :prose) == "myMySql, MySql_id, MySql-based, aMySql, cart_row"
  expect guesses(text, pairs, :prose) == [false, false, false, false, false]
  expect renamed("on GitHub", pairs, each(Convention.inferred, :snake_case, :camel_case))
    == "on MySql"
}

test "a new term keeps its capitals where the occurrence has those of the old one" {
  pairs = [("Paris|Paris", "New York|New York"), ("AWS|AWS", "Google Cloud|Google Cloud")]
  expect renamed("Paris is on AWS now, as paris_office.", pairs, :prose)
    == "New York is on Google Cloud now, as new_york_office."
  expect renamed("Add the line item.", [("Line Item", "Cart Row")], :prose) == "Add the cart row."
}

// A new term keeps the capitals and hyphens that it was given.

table Word   | text: Str {
  small      | "york"
  capital    | "New"
  small_word | "Of"
  acronym    | "SQL"
  brand      | "GitHub"
  shouted    | "GITHUB"
  small_head | "iPad"
  letter     | "T"
  accented   | "École"
  possessive | "Joe's"
  number     | "3D"
}

table Gap    | text: Str {
  space      | " "
  hyphen     | "-"
  hump       | ""
  dot        | "."
  stop       | ". "
  slash      | "/"
  underscore | "_"
}

data Drawn { first: Word, rest: List<(Gap, Word)> }

fn Drawn.text(self) -> Text {
  "{@first.text}{@rest.map(((gap, word)) => "{gap.text}{word.text}").join("")}"
}

fn letters_and_hyphens(text: Str) -> List<Char> {
  text.char_list().filter(c => c == '-' or unicode.is_letter(c))
}

test "where an old term stands in a sentence as it was given, no capital or hyphen is lost" (
  old_term: Drawn,
  new_term: Drawn,
  seed: u64,
) {
  (from, to) = (old_term.text().replace("_", " "), new_term.text())
  var rng = random.new(seed)
  for (left, right) in [
    ("", " is"),
    ("on ", " now"),
    ("Our ", " Guide"),
    ("ON ", " NOW"),
    ("(", "),"),
  ] {
    before = "{draw_surroundings(edit rng)} {left}"
    after = "{right} {draw_surroundings(edit rng)}"
    text = renamed("{before}{from}{after}", [("{from}|{from}", "{to}|{to}")], :prose)
    written = letters_and_hyphens(text.trim_prefix(before).trim_suffix(after))
    given = letters_and_hyphens(to)
    expect written.size == given.size
    for at, c in given {
      expect (text, written[at] == c or written[at] == unicode.upper_char(c)) == (text, true)
    }
  }
}

test "an occurrence may have more capitals than the old term was given, but not fewer" {
  (from, before, after) = each(
    ("cat", "a cat", "a Bank Of york"),
    ("cat", "Our Cat Guide", "Our Bank Of York Guide"),
    ("Cat", "THE CAT IS", "THE BANK OF YORK IS"),
    ("Cat", "a cat", "a bank of york"),
    ("AWS", "Aws is", "Bank of york is"),
    ("Line item", "Line\nitems are", "Bank\nOf yorks are"),
    ("Line item", "a line Item", "a bank of York"),
    ("Line Item", "Line item is", "Bank of york is"),
    ("LineItem", "a Line Item", "a Bank Of York"),
    ("Große Ecke", "Grosse Ecke", "Bank Of York"),
    ("Joe's Café Bar", "Joes Cafe\u{301} Bar", "Bank Of York"),
  )

  expect renamed(before, [(from, "Bank Of york")], :prose) == after
}

test "a new term's capitals are only a style in a longer name, or under another convention" {
  pairs = [("cat", "New York"), ("line item", "New York"), ("404", "New York")]
  expect renamed("cat_id, cat-like, line-item, lineitem, http404", pairs, :prose)
    == "new_york_id, new-york-like, new-york, newyork, http_new_york"
  expect renamed("a line item", pairs, each(Convention.inferred, :snake_case, :camel_case))
    == "a new york"
}

test "a term that was given in two spellings stands as given in either" {
  pairs = [("AWS", "Google Cloud"), ("aws", "Google Cloud")]
  expect renamed("on AWS, on aws", pairs, :prose) == "on Google Cloud, on Google Cloud"
}

const spellings: List<Text> = ["line item", "Line Item", "LineItem", "line-item", "Line.item"]

test "another spelling of an old term, in any order, changes nothing where it stands as given" {
  from = each(spellings)
  other = each(spellings + ["LINE_ITEM"])
  text = "Add the {from} now."
  for to in ["New York", "MySQL", "e-mail", "Wi-Fi"] {
    alone = renamed(text, [(from, to)], :prose)
    expect renamed(text, [(other, to), (from, to)], :prose) == alone
    expect renamed(text, [(from, to), (other, to)], :prose) == alone
    expect renamed(text, [("{other}|{from}", "{to}|{to}")], :prose) == alone
  }
}

test "a new term keeps its hyphens if any spelling of the old one was given with spaces" {
  pairs = [("line_item", "e-mail"), ("line item", "e-mail")]
  expect renamed("a line item", pairs, each(Convention.all)) == "a e-mail"
}
