// Builds texts and terms from awkward fragments, and checks what has to hold for any input.

import unicode

import rename { Renamer, Renaming, Term }

const fragments: List<Text> = [
  "a",
  "s",
  "t",
  "n",
  "o",
  "A",
  "I",
  "S",
  "ß",
  "İ",
  "Σ",
  "ς",
  "ǅ",
  "é",
  "猫",
  "2",
  "\u{301}",
  "\u{ad}",
  " ",
  "_",
  "-",
  ".",
  "'",
  "’",
  "+",
  "#",
  "\n",
  "\r",
  "\u{a0}",
  "🐈",
]

fn text_of(picks: [u8]) -> Text {
  picks.map(pick => fragments[Int(pick) % fragments.size]).join("")
}

fn is_small_letter(c: Char?) -> Bool {
  c is some(letter) and unicode.category(letter) is :lowercase_letter
}

fn is_inside_word(text: Str, at: Size) -> Bool {
  is_small_letter(text[..at].char_list().last()) and is_small_letter(text[at..].char_list().first())
}

test "the changes are exactly what was done, whatever the text and terms" (
  around: List<List<u8>>,
  from: [u8; 3],
  to: [u8; 4],
  convention: rename.Convention,
) {
  old_term = Term(text_of(from), "{text_of(from)}s")
  new_term = Term(text_of(to), "{text_of(to)}s")
  renamer = Renamer.new([Renaming { from: old_term, to: new_term }]) catch :invalid_term(_) {
    return
  }

  text = around.map(picks => text_of(picks)).join(old_term.singular)
  result = renamer.apply(text, convention)

  var edited = copy text
  for change in reverse result.changes {
    expect edited[change.start..change.end] == change.before
    expect not is_inside_word(text, change.start) and not is_inside_word(text, change.end)
    expect change.line == text[..change.start].count("\n") + 1
    edited.replace_range(change.start, change.end, change.after)
  }

  expect edited == result.text
  expect result.preview().count("\n") == result.changes.size
}

test "any term that's accepted is found as it was given" (picks: List<u8>) {
  // Whitespace in a term stands for a space, and an empty line in a text ends a term.
  term = unicode.words(text_of(picks)).list().join(" ")
  renaming = Renaming { from: Term(term, term), to: Term("xyz", "xyz") }
  result = rename.all(term, [renaming]) catch :invalid_term(_) { return }

  expect result.text.lower_ascii().replace("\u{ad}", "") == "xyz"
}
