// Text beyond ASCII.

import random

import rename { Convention, Syntax }

import ./helpers { draw_surroundings, draw_text, pick, renamed, renamer_of, renaming, rewrites }

test "capitals follow Unicode" {
  expect renamed("LINE_ITEM LineItem", [("line item", "große école")]) == "GROSSE_ÉCOLE GroßeÉcole"
  expect renamed("мойКот КОТЫ", [("кот|коты", "пёс|псы")]) == "мойПёс ПСЫ"
  expect renamed("Cat", [("cat", "ως")]) == "Ως"
  expect renamed("MyCat", [("cat", "İlçe")]) == "Myİlçe"
  expect renamed("Cafe\u{301}s", [("café", "bar")]) == "Bars"
}

// An invisible character, such as a byte order mark or a soft hyphen, changes nothing that's seen.

test "a soft hyphen doesn't make a word of part of one" {
  text = "can\u{ad}'t, can'\u{ad}t, cat'\u{ad}s, URL\u{ad}s"
  expect renamed(text, [("can", "tin"), ("s", "z"), ("UR", "EU")]) == text
}

test "an invisible character between two words doesn't hide a term" {
  expect renamed("line\u{ad}Item, line\u{200e} item", [("line item", "order entry|order entries")])
    == "orderEntry, order entry"
  expect renamed("a\u{ad}猫", [("a\u{ad}猫", "row")]) == "row"
}

test "an emoji doesn't hide the start of a sentence" {
  expect renamed("Done. ⚠\u{fe0f} URLs expire.", [("URL", "link")])
    == "Done. ⚠\u{fe0f} Links expire."
}

test "a byte order mark doesn't hide the start of a sentence" {
  expect renamed("\u{feff}Cats eat.", [("cat", "guinea pig")]) == "\u{feff}Guinea pigs eat."
  expect renamed("\u{feff}URLs go here.", [("URL", "link")]) == "\u{feff}Links go here."
}

const fragments: List<Text> = [
  "cat", "Cat", "CATS", "line", "Line", "item", "Items", "URL", "URLs", "ID", "user", "E", "mail",
  "s", "2", " ", " ", "_", "-", ".", ". ", "(", "'", "\n", "\n# ", "# ",
]

fn seen(text: Str, convention: Convention) -> Text {
  renamings = [
    renaming("cat", "guinea pig"),
    renaming("line item", "API key"),
    renaming("URL", "webLink"),
    renaming("user ID", "account ID"),
    renaming("e-mail", "text message"),
  ]

  rename.all(text, renamings, convention).text.replace("\u{ad}", "")
}

test "an invisible character changes nothing, wherever it stands" (
  seed: u64,
  convention: Convention,
) {
  var rng = random.new(seed)
  text = draw_text(edit rng, fragments, 6)
  expected = seen(text, convention)
  for at in 0..=text.size {
    hidden = "{text[..at]}\u{ad}{text[at..]}"
    expect (hidden, seen(hidden, convention)) == (hidden, expected)
  }
}

test "the encoding of an emoji or an accent changes nothing" (seed: u64, convention: Convention) {
  var rng = random.new(seed)
  text = draw_text(edit rng, fragments, 6)
  for (whole, marked) in [("⚠", "⚠\u{fe0f}"), ("é", "e\u{301}")] {
    for at in 0..=text.size {
      with_mark = "{text[..at]}{marked}{text[at..]}"
      expect (with_mark, seen(with_mark, convention).replace(marked, whole))
        == (with_mark, seen("{text[..at]}{whole}{text[at..]}", convention))
    }
  }
}

// Chinese, Japanese and Thai put no space around a term.

const sql_server = ("SQL Server|SQL Server", "MySQL|MySQL")

test "a term with a capital is found after a script without case, and written as prose" {
  pairs = [sql_server, ("server", "host"), ("Paris|Paris", "New York|New York")]
  expect renamed("これはSQL Serverです", pairs, :prose) == "これはMySQLです"
  expect renamed("我在Paris工作", pairs, :prose) == "我在New York工作"
  expect renamed("これはPostgresです", [("Postgres|Postgres", "MySQL|MySQL")], :prose)
    == "これはMySQLです"
}

test "in a syntax's code, such a letter is still part of the name" {
  expect renamed(
    "获取Cat()  # これはSQL Serverです",
    [sql_server, ("cat", "guinea pig")],
    :snake_case,
    :hash,
  ) == "获取GuineaPig()  # これはMySQLです"
}

test "an underscore, or a letter with case, still makes a name" {
  expect renamed(
    "我_SQL Server, 我在CatName, 猫Food",
    [sql_server, ("cat", "big dog"), ("猫", "old owl")],
    :prose,
  ) == "我_SQL Server, 我在BigDogName, oldOwlFood"
}

const occurrences: List<Text> = [
  "cat", "Cat", "CATS", "URL", "GitHub", "SQL Server", "sql server", "Line Item", "LineItem",
  "Line.Item", "LINE_ITEM", "404 Page",
]

const places: List<(Text, Syntax?)> = [("%", none), ("x # %", :hash), ("'% '", :hash)]

test "outside code, an occurrence beside a letter without case is read as if commas parted them" (
  convention: Convention,
  seed: u64,
) {
  var rng = random.new(seed)
  to = pick(edit rng, ["order note", "MySQL", "New York", "e-mail"])
  terms: List<Text> = ["cat", "URL", "GitHub", "SQL Server", "server", "line item", "404 page"]
  renamer = renamer_of(terms, to)
  for occurrence in occurrences {
    letter = pick(edit rng, ["在", "は", "ー", "ที่", "א", "在\u{ad}"])
    start = draw_surroundings(edit rng).replace("\n", "").replace("'", "")
    (place, syntax) = pick(edit rng, places)
    text = place.replace("%", "{start}{letter}{occurrence}{letter}")
    parted = place.replace("%", "{start}{letter},{occurrence},{letter}")
    result = renamer.apply(text, convention, syntax)
    expected = renamer.apply(parted, convention, syntax)
    expect (text, rewrites(result)) == (text, rewrites(expected))
  }
}
