// Chinese, Japanese and Thai put no space around a term.

import random

import rename { Convention, Syntax }

import ./helpers { draw_surroundings, pick, renamed, renamer_of, rewrites }

const sql_server = ("SQL Server|SQL Server", "MySQL|MySQL")

test "a term with a capital is found after a script without case, and written as prose" {
  pairs = [sql_server, ("server", "host"), ("Paris|Paris", "New York|New York")]
  expect renamed("これはSQL Serverです", pairs, :prose) == "これはMySQLです"
  expect renamed("我在Paris工作", pairs, :prose) == "我在New York工作"
  expect renamed("これはPostgresです", [("Postgres|Postgres", "MySQL|MySQL")], :prose)
    == "これはMySQLです"
}

test "in a syntax's code, such a letter is still part of the name" {
  expect renamed(
    "获取Cat()  # これはSQL Serverです",
    [sql_server, ("cat", "guinea pig")],
    :snake_case,
    :hash,
  ) == "获取GuineaPig()  # これはMySQLです"
}

test "an underscore, or a letter with case, still makes a name" {
  expect renamed(
    "我_SQL Server, 我在CatName, 猫Food",
    [sql_server, ("cat", "big dog"), ("猫", "old owl")],
    :prose,
  ) == "我_SQL Server, 我在BigDogName, oldOwlFood"
}

const occurrences: List<Text> = [
  "cat", "Cat", "CATS", "URL", "GitHub", "SQL Server", "sql server", "Line Item", "LineItem",
  "Line.Item", "LINE_ITEM", "404 Page",
]

const places: List<(Text, Syntax?)> = [("%", none), ("x # %", :hash), ("'% '", :hash)]

test "outside code, an occurrence beside a letter without case is read as if commas parted them" (
  convention: Convention,
  seed: u64,
) {
  var rng = random.new(seed)
  to = pick(edit rng, ["order note", "MySQL", "New York", "e-mail"])
  terms: List<Text> = ["cat", "URL", "GitHub", "SQL Server", "server", "line item", "404 page"]
  renamer = renamer_of(terms, to)
  for occurrence in occurrences {
    letter = pick(edit rng, ["在", "は", "ー", "ที่", "א", "在\u{ad}"])
    start = draw_surroundings(edit rng).replace("\n", "").replace("'", "")
    (place, syntax) = pick(edit rng, places)
    text = place.replace("%", "{start}{letter}{occurrence}{letter}")
    parted = place.replace("%", "{start}{letter},{occurrence},{letter}")
    result = renamer.apply(text, convention, syntax)
    expected = renamer.apply(parted, convention, syntax)
    expect (text, rewrites(result)) == (text, rewrites(expected))
  }
}
