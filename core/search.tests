fn index_of(terms: [Str]) -> Index {
  all = terms.map(term => phrases.parse(term) else panic("a test's terms are valid"))
  Index.new(all, all.map(phrase => List.filled(1, phrase)))
}

fn found(terms: [Str], text: Str) -> List<Text> {
  index_of(terms).find_all(Layout(text)).map(each => Text(text[each.start..each.end]))
}

test "a term is found in every spelling" {
  text = each(
    "line item",
    "Line  Item",
    "LINE_ITEM",
    "line__item",
    "line-item",
    "line\u{2010}item",
    "lineItem",
    "lineitem",
    "line.item",
    "line/item",
    "line\u{a0}item",
    "line \r\n\t item",
  )
  expect found([each("line item", "LineItem", "LINE_ITEM")], text) == [text]
}

test "a term is found inside identifiers" {
  expect found(["line item"], "getLineItemId(MAX_LINE_ITEM_ID, lineItem2)")
    == ["LineItem", "LINE_ITEM", "lineItem"]
  expect found(["username"], "userName") == ["userName"]
}

test "a term isn't found inside a longer word" {
  expect found(["cat"], "category bobcat CATEGORY Cats concatenate cat\u{301}").is_empty()
  expect found(["line item"], "airline item, line itemize").is_empty()
}

test "separators stand only between a term's words" {
  expect found(["therapist"], "the rapist, the_rapist").is_empty()
  expect found(["line item"], "li neitem, line it em").is_empty()
}

test "punctuation, columns and paragraphs keep words apart" {
  gap = each(". ", ", ", " - ", "--", "\t", "\n\n", "\r\n\r\n", "_ ", "..", "—", "::")
  expect found(["line item"], "line{gap}item").is_empty()
}

test "a term doesn't straddle two identifiers" {
  expect found(["line item"], "first_line item, line.itemCount, myLine item, line item_id")
    .is_empty()
  expect found(["line item"], "line/itemCount").is_empty()
  expect found(["line item"], "line item2") == ["line item"]
  expect found(["line item price"], "line item_price, Line itemPrice").is_empty()
  expect found(["line item"], "_line item_, line item-level, cart__line-item").size == 3
}

test "a term's own punctuation is matched" {
  expect found(["St. Louis"], "St. Louis, ST_LOUIS") == ["St. Louis", "ST_LOUIS"]
  expect found(["C++"], "C, C+, C++") == ["C++"]
  expect found(["driver's license"], "driver’s license, driversLicense")
    == ["driver’s license", "driversLicense"]
  expect found(["we'll"], "well").is_empty()
}

test "occurrences that overlap are all found" {
  expect found(["item", "line item", "item price"], "line item price")
    == ["line item", "item", "item price"]
}

test "of two terms with the same letters, the one that's written is found" {
  index = index_of(["log in", "login"])
  expect index.find_all(Layout("login, log in, LogIn")).map(each => each.phrase) == [1, 0, 0]
}
