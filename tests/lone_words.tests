// An occurrence of one word doesn't show how to join several, so what's around it decides.

import random
import unicode

import rename { Convention }

import ./helpers {
  begins_with_capital, draw_surroundings, only_change, renamed, renamer_of, renaming,
}

const cat = ("cat", "guinea pig")

test "one word takes its separators from the name that it's in" {
  (before, after) = each(
    ("cat_id", "guinea_pig_id"),
    ("MAX_CATS", "MAX_GUINEA_PIGS"),
    ("catId", "guineaPigId"),
    ("myCats", "myGuineaPigs"),
    ("test_catFood", "test_guineaPigFood"),
    ("cat-food", "guinea-pig-food"),
    ("run --cat", "run --guinea-pig"),
    ("X-Cat-Id", "X-Guinea-Pig-Id"),
    ("Cat_food", "Guinea_pig_food"),
  )

  expect renamed(before, [cat]) == after
}

test "one word in prose stays prose" {
  (before, after) = each(
    ("the cat.", "the guinea pig."),
    ("a (cat) or cat(s)", "a (guinea pig) or guinea pig(s)"),
    ("a dog--cats too", "a dog--guinea pigs too"),
    ("Cats eat. Cats sleep.", "Guinea pigs eat. Guinea pigs sleep."),
    ("Pets\n- Cats", "Pets\n- Guinea pigs"),
    ("Look! Cats eat.", "Look! Guinea pigs eat."),
    ("Cat Food", "Guinea Pig Food"),
    ("About\nCats", "About\nGuinea Pigs"),
    ("NO CATS", "NO GUINEA PIGS"),
  )

  expect renamed(before, [cat]) == after
}

test "one word in code follows the text's other names" {
  expect renamed("cat.owner_id", [cat]) == "guinea_pig.owner_id"
  expect renamed("cat.ownerId", [cat]) == "guineaPig.ownerId"
  expect renamed("cat = Cat(CAT)", [cat]) == "guinea_pig = GuineaPig(GUINEA_PIG)"
  expect renamed("cat2, $cat, `cat`", [("cat", "guineaPig")])
    == "guineaPig2, $guineaPig, `guineaPig`"
}

test "each sign of code is enough" {
  place = each(
    "_%",
    "$%",
    "@%",
    "#%",
    "a.%",
    "a/%",
    "<%",
    "`%",
    "a::%",
    "a->%",
    "a(%)",
    "a[%]",
    "2%",
    "%_",
    "%()",
    "%[0]",
    "%/",
    "%`",
    "%::a",
    "%->a",
    "%=1",
    "% = 1",
    "% := 1",
    "%.a",
    "%2",
  )
  expect renamed(place.replace("%", "cat"), [cat]) == place.replace("%", "guinea_pig")
}

test "a new term that's given as an identifier stays one" {
  expect renamed("let cat, Cat, CAT", [("cat", "guineaPig")])
    == "let guineaPig, GuineaPig, GUINEA_PIG"
  expect renamed("let cat, CAT", [("cat", "guinea_pig")]) == "let guinea_pig, GUINEA_PIG"
}

test "the caller may say what a lone word is" {
  (convention, after) = each(
    (rename.Convention.prose, "let guinea pig = guinea_pig_id"),
    (rename.Convention.snake_case, "let guinea_pig = guinea_pig_id"),
    (rename.Convention.camel_case, "let guineaPig = guinea_pig_id"),
  )

  expect rename.all("let cat = cat_id", [renaming("cat", "guinea pig")], convention).text == after
}

test "a guess is marked" {
  renamings = [
    renaming("cat", "guinea pig"),
    renaming("dog", "fox"),
    renaming("sheep|sheep", "goat"),
  ]
  expect rename.all("cat cat_id dog sheep", renamings).changes.map(change => change.is_guess)
    == [true, false, false, true]
}

// New terms that are given with humps and no separator, such as "MySQL".

test "a new term keeps its own capitals if it begins as the lone word does" {
  expect renamed("We run on Postgres today, through PostgresClient.", [
    ("Postgres|Postgres", "MySQL|MySQL"),
  ]) == "We run on MySQL today, through MySqlClient."
}

test "with the prose convention, a new term is written as it was given" {
  phone = renaming("phone", "iPhone")
  expect rename.all("Phones ring. My phone is off. CALL MY PHONE", [phone], :prose).text
    == "iPhones ring. My iPhone is off. CALL MY IPHONE"

  windows = renaming("Windows|Windows", "macOS|macOS")
  expect rename.all("It runs on Windows.", [windows], :prose).text == "It runs on macOS."
}

test "by default, a new term that begins otherwise is taken for a name in code" {
  expect renamed("It runs on Windows.", [("Windows|Windows", "macOS|macOS")]) == "It runs on MacOs."
  expect renamed("for cat in cats: yield Cat, CAT", [("cat", "GuineaPig")])
    == "for guineaPig in guineaPigs: yield GuineaPig, GUINEA_PIG"
}

const old_terms: List<Text> = ["cat", "SQL", "x"]

// Each has one lone word, and says whether its style is all capitals.
const sentences: List<(Text, Bool)> = [
  ("the cat is", false),
  ("Cat is here.", false),
  ("the Cat is", false),
  ("Our Cat Guide", false),
  ("THE CAT IS", true),
  ("the CAT is", true),
  ("the SQL is", false),
  ("the sql is", false),
  ("Done. SQL is here.", false),
  ("THE SQL IS", true),
  ("an X is", false),
  ("AN X IS", true),
]

const new_terms: List<Text> = [
  "MySQL", "GitHub", "OAuth", "IPv6", "XMLHttpRequest", "BillOfSale", "McDonald's", "ÉcoleDirecte",
  "macOS", "iPhone", "guineaPig", "éCole",
]

fn change_to(text: Str, to: Str, convention: Convention) -> rename.Change {
  only_change(renamer_of(old_terms, to).apply(text, convention))
}

test "with the prose convention, no lone word costs a new term a capital or adds a separator" {
  (sentence, is_all_capitals) = each(sentences)
  to = each(new_terms)
  change = change_to(sentence, to, :prose)
  expect change.after == if is_all_capitals { unicode.upper(to) } else { to }
  expect change.is_guess
}

test "the prose convention outranks the signs of code" {
  expect rename.all("cat/dog, `Cat`, CAT = 1", [renaming("cat", "macOS")], :prose).text
    == "macOS/dog, `macOS`, MACOS = 1"
}

test "by default, a lone word in prose gets the new term as given, or else as in camel-case code" {
  (sentence, is_all_capitals) = each(sentences)
  to = each(new_terms)
  change = change_to(sentence, to, :inferred)
  is_alike = begins_with_capital(change.before) == begins_with_capital(to)
  in_code = change_to(sentence, to, :camel_case).after
  expect change.after == if is_alike and not is_all_capitals { to } else { in_code }
  expect change.is_guess
}

test "in a longer name, a new term with humps takes the name's style" {
  renamings = [renaming("cat", "MySQL"), renaming("line item", "MySQL")]
  expect rename.all("CatId cat_id CAT_ID Cat-based LineItem", renamings, each(Convention.all)).text
    == "MySqlId my_sql_id MY_SQL_ID My-sql-based MySql"
}

test "in place of a lone word in code, a new term with humps follows the convention" {
  expect renamed("cat.name = Cat(CAT)", [("cat", "MySQL")]) == "mySql.name = MySql(MY_SQL)"
  expect rename.all("a Cat, a cat", [renaming("cat", "MySQL")], :snake_case).text
    == "a MySql, a my_sql"
}

table Syllable | text: Str {
  small        | "mac"
  letter       | "i"
  word         | "Book"
  capital      | "X"
  acronym      | "SQL"
  accented     | "École"
  small_word   | "Of"
  plural       | "Pads"
  possessive   | "Joe's"
  number       | "3"
}

test "with the prose convention, that holds for any term with humps, in any surroundings" (
  syllables: List<Syllable>,
  seed: u64,
) {
  to = syllables.map(each => each.text).join("") + "aZed"
  var rng = random.new(seed)
  for word in ["cat", "Cat", "CAT", "SQL", "Sql", "x", "X"] {
    text = "{draw_surroundings(edit rng)}{word}{draw_surroundings(edit rng)}"
    result = rename.all(text, old_terms.map(from => renaming("{from}|{from}", "{to}|{to}")), :prose)

    // A guess is a change whose occurrence didn't show how to join words, so it's a lone word.
    for change in result.changes.filter(change => change.is_guess) {
      expect change.after == to or change.after == unicode.upper(to)
      if change.before != unicode.upper(change.before) { expect change.after == to }
    }
  }
}
