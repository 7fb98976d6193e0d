fn words_of(text: Str) -> List<Text> { parse(text)?.words else [] }

test "a term may be given in any style" {
  expect parse(" line \t item\n") == Phrase { words: ["line", "item"], gaps: [" "] }
  expect parse("LINE_ITEM") == Phrase { words: ["LINE", "ITEM"], gaps: ["_"] }
  expect parse("lineItem") == Phrase { words: ["line", "Item"], gaps: [""] }
  expect parse("m_lineItem") == Phrase { words: ["m", "line", "Item"], gaps: ["_", ""] }
  expect parse("end-user plan") == Phrase { words: ["end", "user", "plan"], gaps: ["-", " "] }
  expect parse("St. Louis") == Phrase { words: ["St", "Louis"], gaps: [". "] }
}

test "digits, symbols and a brand's capitals stay in their word" {
  expect words_of("S3Bucket") == ["S3", "Bucket"]
  expect words_of("B2Bs") == ["B2Bs"]
  expect words_of("R&D") == ["R&D"]
  expect words_of("driver's license") == ["driver's", "license"]
  expect words_of("GitHub account") == ["GitHub", "account"]
}

test "a term begins and ends with a word" {
  expect parse(each("", " ", "_", "_id", "id_", ".NET", "++", "\u{ad}")) is none
}
