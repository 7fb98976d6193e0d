// An invisible character, such as a byte order mark or a soft hyphen, changes nothing that's seen.

import random

import rename { Convention }

import ./helpers { draw_text, renamed, renaming }

test "a byte order mark doesn't hide the start of a sentence" {
  expect renamed("\u{feff}Cats eat.", [("cat", "guinea pig")]) == "\u{feff}Guinea pigs eat."
  expect renamed("\u{feff}URLs go here.", [("URL", "link")]) == "\u{feff}Links go here."
}

const fragments: List<Text> = [
  "cat", "Cat", "CATS", "line", "Line", "item", "Items", "URL", "URLs", "ID", "user", "E", "mail",
  "s", "2", " ", " ", "_", "-", ".", ". ", "(", "'", "\n", "\n# ", "# ",
]

fn seen(text: Str, convention: Convention) -> Text {
  renamings = [
    renaming("cat", "guinea pig"),
    renaming("line item", "API key"),
    renaming("URL", "webLink"),
    renaming("user ID", "account ID"),
    renaming("e-mail", "text message"),
  ]

  rename.all(text, renamings, convention).text.replace("\u{ad}", "")
}

test "an invisible character changes nothing, wherever it stands" (
  seed: u64,
  convention: Convention,
) {
  var rng = random.new(seed)
  text = draw_text(edit rng, fragments, 6)
  expected = seen(text, convention)
  for at in 0..=text.size {
    hidden = "{text[..at]}\u{ad}{text[at..]}"
    expect (hidden, seen(hidden, convention)) == (hidden, expected)
  }
}

test "the encoding of an emoji or an accent changes nothing" (seed: u64, convention: Convention) {
  var rng = random.new(seed)
  text = draw_text(edit rng, fragments, 6)
  for (whole, marked) in [("⚠", "⚠\u{fe0f}"), ("é", "e\u{301}")] {
    for at in 0..=text.size {
      with_mark = "{text[..at]}{marked}{text[at..]}"
      expect (with_mark, seen(with_mark, convention).replace(marked, whole))
        == (with_mark, seen("{text[..at]}{whole}{text[at..]}", convention))
    }
  }
}
