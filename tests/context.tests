import rename

import ./helpers { renamed, renaming }

const cat = ("cat", "guinea pig")

test "one word takes its separators from the name that it's in" {
  (before, after) = each(
    ("cat_id", "guinea_pig_id"),
    ("MAX_CATS", "MAX_GUINEA_PIGS"),
    ("catId", "guineaPigId"),
    ("myCats", "myGuineaPigs"),
    ("test_catFood", "test_guineaPigFood"),
    ("cat-food", "guinea-pig-food"),
    ("run --cat", "run --guinea-pig"),
    ("X-Cat-Id", "X-Guinea-Pig-Id"),
    ("Cat_food", "Guinea_pig_food"),
  )

  expect renamed(before, [cat]) == after
}

test "one word in prose stays prose" {
  (before, after) = each(
    ("the cat.", "the guinea pig."),
    ("a (cat) or cat(s)", "a (guinea pig) or guinea pig(s)"),
    ("a dog--cats too", "a dog--guinea pigs too"),
    ("Cats eat. Cats sleep.", "Guinea pigs eat. Guinea pigs sleep."),
    ("Pets\n- Cats", "Pets\n- Guinea pigs"),
    ("Look! Cats eat.", "Look! Guinea pigs eat."),
    ("Cat Food", "Guinea Pig Food"),
    ("About\nCats", "About\nGuinea Pigs"),
    ("NO CATS", "NO GUINEA PIGS"),
  )

  expect renamed(before, [cat]) == after
}

test "one word in code follows the text's other names" {
  expect renamed("cat.owner_id", [cat]) == "guinea_pig.owner_id"
  expect renamed("cat.ownerId", [cat]) == "guineaPig.ownerId"
  expect renamed("cat = Cat(CAT)", [cat]) == "guinea_pig = GuineaPig(GUINEA_PIG)"
  expect renamed("cat2, $cat, `cat`", [("cat", "guineaPig")])
    == "guineaPig2, $guineaPig, `guineaPig`"
}

test "each sign of code is enough" {
  place = each(
    "_%",
    "$%",
    "@%",
    "#%",
    "a.%",
    "a/%",
    "<%",
    "`%",
    "a::%",
    "a->%",
    "a(%)",
    "a[%]",
    "2%",
    "%_",
    "%()",
    "%[0]",
    "%/",
    "%`",
    "%::a",
    "%->a",
    "%=1",
    "% = 1",
    "% := 1",
    "%.a",
    "%2",
  )
  expect renamed(place.replace("%", "cat"), [cat]) == place.replace("%", "guinea_pig")
}

test "a new term that's given as an identifier stays one" {
  expect renamed("let cat, Cat, CAT", [("cat", "guineaPig")])
    == "let guineaPig, GuineaPig, GUINEA_PIG"
  expect renamed("let cat, CAT", [("cat", "guinea_pig")]) == "let guinea_pig, GUINEA_PIG"
}

test "the caller may say what a lone word is" {
  (convention, after) = each(
    (rename.Convention.prose, "let guinea pig = guinea_pig_id"),
    (rename.Convention.snake_case, "let guinea_pig = guinea_pig_id"),
    (rename.Convention.camel_case, "let guineaPig = guinea_pig_id"),
  )

  expect rename.all("let cat = cat_id", [renaming("cat", "guinea pig")], convention).text == after
}

test "the old term's own hyphen isn't a style" {
  expect renamed("an e-mail, an email, e_mail, emailId", [("e-mail", "text message")])
    == "an text message, an text message, text_message, textMessageId"
  expect renamed("line-item", [("line-item", "cart-row")]) == "cart-row"
}

test "a guess is marked" {
  renamings = [
    renaming("cat", "guinea pig"),
    renaming("dog", "fox"),
    renaming("sheep|sheep", "goat"),
  ]
  expect rename.all("cat cat_id dog sheep", renamings).changes.map(change => change.is_guess)
    == [true, false, false, true]
}
