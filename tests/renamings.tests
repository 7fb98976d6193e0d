// Giving terms, applying them all at once, and refusing them.

import rename { Renamer }

import ./helpers { renamed, renaming }

test "each occurrence keeps its number" {
  expect renamed("a person, two people", [("person|people", "user")]) == "a user, two users"
}

test "a term is never matched inside a longer word" {
  expect renamed("the cat's category of bobcats", [("cat", "dog")])
    == "the dog's category of bobcats"
  expect renamed("a can can't", [("can", "tin")]) == "a tin can't"
}

test "two terms can be swapped" {
  expect renamed("cats chase a dog", [("cat", "dog"), ("dog", "cat")]) == "dogs chase a cat"
}

test "a replacement is never replaced again" {
  expect renamed("ant bee", [("ant", "bee"), ("bee", "cow")]) == "bee cow"
  expect renamed("one line item", [("line item", "line item row")]) == "one line item row"
  expect renamed("row item", [("row", "line"), ("line item", "entry")]) == "line item"
}

test "a term whose plural is its singular is taken as singular" {
  expect renamed("the sheep", [("sheep|sheep", "goat")]) == "the goat"
  expect renamed("goat, goats", [("goat", "sheep|sheep")]) == "sheep, sheep"
}

test "there may be no text, or no renamings" {
  expect renamed("", [("cat", "dog")]) == ""
  expect renamed("cat", []) == "cat"
}

test "a term without a word at each end is refused" {
  expect Renamer.new([renaming("cat|", "dog")]) fails :invalid_term("")
  expect Renamer.new([renaming("cat", "_dog")]) fails :invalid_term("_dog")
}

test "one term can't be renamed to two things" {
  expect Renamer.new([
    renaming("line item", "row"),
    renaming("LineItem", "entry|entries"),
  ]) fails :conflict("LineItem")
  expect Renamer.new([renaming("axe", "hatchet"), renaming("axis|axes", "line")]) fails :conflict(
    "axes"
  )
}

test "a refusal names the term" {
  expect "{rename.Problem.invalid_term("_id")}"
    == `the term "_id" needs a letter or a digit, and no separator at either end`
  expect "{rename.Problem.conflict("cat")}" == `the term "cat" is renamed to two different things`
}

test "a renaming may be repeated" {
  expect renamed("cats", [("cat", "dog"), ("Cat", "dog")]) == "dogs"
  expect renamed("sheep", [("sheep|sheep", "goat"), ("sheep|sheep", "goat")]) == "goat"
}

test "a term whose plural is its singular may be repeated in another spelling" {
  expect renamed("sheep", [("sheep|sheep", "goat"), ("Sheep|Sheep", "goat")]) == "goat"
  expect renamed("sheep", [("sheep|sheeps", "goat"), ("sheep|sheep", "goat")]) == "goat"
}

test "the order of two renamings makes no difference to the answer, or to a refusal" {
  old_terms: List<Text> = ["sheep|sheep", "Sheep|SHEEP", "sheep|sheeps", "ewe|sheep"]
  new_terms: List<Text> = ["goat|goats", "goat|goat", "doe|goat", "doe|goats"]
  a = renaming(each(old_terms), each(new_terms))
  b = renaming(each(old_terms), each(new_terms))
  expect preview_or_refusal([a, b]) == preview_or_refusal([b, a])
}

fn preview_or_refusal(renamings: [rename.Renaming]) -> Text {
  rename.all("sheep, sheeps, ewe", renamings).preview() catch :conflict(_) { "refused" }
}
