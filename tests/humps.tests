// New terms that are given with humps and no separator, such as "MySQL", in place of a lone word.

import rename

import ./helpers { renamed, renaming }

test "a new term keeps its own capitals if it begins as the lone word does" {
  expect renamed("We run on Postgres today, through PostgresClient.", [
    ("Postgres|Postgres", "MySQL|MySQL"),
  ]) == "We run on MySQL today, through MySqlClient."
}

test "with the prose convention, a new term is written as it was given" {
  phone = renaming("phone", "iPhone")
  expect rename.all("Phones ring. My phone is off. CALL MY PHONE", [phone], :prose).text
    == "iPhones ring. My iPhone is off. CALL MY IPHONE"

  windows = renaming("Windows|Windows", "macOS|macOS")
  expect rename.all("It runs on Windows.", [windows], :prose).text == "It runs on macOS."
}

test "by default, a new term that begins otherwise is taken for a name in code" {
  expect renamed("It runs on Windows.", [("Windows|Windows", "macOS|macOS")]) == "It runs on MacOs."
  expect renamed("for cat in cats: yield Cat, CAT", [("cat", "GuineaPig")])
    == "for guineaPig in guineaPigs: yield GuineaPig, GUINEA_PIG"
}
