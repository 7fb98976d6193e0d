// Terms with digits that were given apart, as in "1.0".

import rename { Convention }

import ./helpers { guesses, renamed, renaming }

test "another number isn't changed" {
  expect renamed(
    "See Section 1.2 and Section 12.",
    [("Section 1.2|Section 1.2", "Section 1.3|Section 1.3")],
    :prose,
  ) == "See Section 1.3 and Section 12."
  expect renamed(`version = "1.0"; retries = 10`, [("1.0|1.0", "2.0|2.0")], :snake_case, :hash)
    == `version = "2.0"; retries = 10`
}

test "digits are found run together where a letter of the term touches them, as a guess" {
  text = "Android44Dir is not for Android 44."
  pairs = [("Android 4.4|Android 4.4", "Android 5.1|Android 5.1")]
  expect renamed(text, pairs, :prose) == "Android51Dir is not for Android 44."
  expect guesses(text, pairs, :prose) == [true]
}

test "digits that were given apart by an apostrophe aren't taken for one number either" {
  pairs = [("size 5'10|size 5'10", "tall|tall")]
  expect renamed("size 5'10, size 510, size510", pairs) == "tall, size 510, tall"
}

test "a number that isn't the term blocks no other" {
  expect renamed("10 or 1.0", [("1.0|1.0", "2.0|2.0"), ("10|10", "11|11")], :prose) == "11 or 2.0"
  expect renamed("Section 12", [("Section 1.2", "Annex"), ("section", "part")]) == "Part 12"
}

// What stands between each word and the next in the text. A term is given with signs or spaces.
fn all_gaps(count: Int) -> List<List<Text>> {
  var all: List<List<Text>> = [[]]
  for _ in 0..count {
    all = all.flat_map(gaps => ["", "-"].map(gap => gaps + [Text(gap)]))
  }

  all
}

fn is_number(word: Str) -> Bool { word is "1" | "20" | "٣" }

test "however a term's words are joined, numbers only run together in a name, and that's a guess" {
  words =
    each("1 20", "1 20 ٣", "v 1 20", "1 20 v", "v 1 20 ٣", "1 20 版 ٣ 1", "1 v 20").words().list()
  from = words.join(each(".", " ", "_", "-", ". "))
  around = each("", "x", "_")
  convention = each(Convention.all)
  for gaps in all_gaps(words.size - 1) {
    text = words[0] + List.filled_by(gaps.size, at => gaps[at] + words[at + 1]).join("")

    // Each name is some of the term's words with nothing between them.
    var names: List<List<Str>> = [[words[0]]]
    for at, gap in gaps {
      if not gap.is_empty() { names.push([]) }
      names[names.size - 1].push(words[at + 1])
    }

    is_other_number = names.any(name => name.size > 1 and name.all(is_number))
    is_guess = names.any(name => {
      List.filled_by(name.size - 1, at => is_number(name[at]) and is_number(name[at + 1])).has(true)
    })

    // A letter that isn't the term's makes no difference.
    placed = "{if is_number(words[0]) { around } else { "" }}{text}"
    changes = rename.all(placed, [renaming("{from}|{from}", "z|z")], convention).changes
    expect (placed, changes.map(change => (change.before[..], change.is_guess)))
      == (placed, if is_other_number { [] } else { [(text[..], is_guess)] })
  }
}
