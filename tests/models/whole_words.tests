// Puts a term between characters of many scripts, and checks that it's found exactly when it's a
// whole word. The characters are classed by hand, so this doesn't share the package's tables.

import rename

import ../helpers { renaming }

type Class = small | capital | caseless | digit | mark | invisible | sign

table Neighbor     | text: Str  | class: Class {
  small_latin      | "b"        | :small
  small_accented   | "é"        | :small
  small_greek      | "ς"        | :small
  small_deseret    | "𐐨"        | :small
  okina            | "ʻ"        | :small
  capital_latin    | "B"        | :capital
  capital_accented | "É"        | :capital
  capital_deseret  | "𐐀"        | :capital
  digraph          | "ǅ"        | :capital
  han              | "很"       | :caseless
  hebrew           | "א"        | :caseless
  long_vowel       | "ー"       | :caseless
  digit_latin      | "2"        | :digit
  digit_devanagari | "७"        | :digit
  accent           | "\u{301}"  | :mark
  vowel_sign       | "\u{93e}"  | :mark
  keycap           | "\u{20e3}" | :mark
  soft_hyphen      | "\u{ad}"   | :invisible
  joiner           | "\u{200d}" | :invisible
  space            | " "        | :sign
  zero_width_space | "\u{200b}" | :sign
  dash             | "—"        | :sign
  emoji            | "🐈"       | :sign
}

// An occurrence, with the classes of its first two characters and of its last.
table Sample  | text: Str | first: Class | second: Class | last: Class {
  lower       | "кот"     | :small       | :small        | :small
  title       | "Кот"     | :capital     | :small        | :small
  upper       | "КОТ"     | :capital     | :capital      | :capital
  ascii       | "cat"     | :small       | :small        | :small
  ascii_upper | "CAT"     | :capital     | :capital      | :capital
  thai        | "แมว"     | :caseless    | :caseless     | :caseless
  number      | "٣٤"      | :digit       | :digit        | :digit
}

// `then` follows `right`. A capital before a small letter begins a word, as in "HTTPServer".
table are_joined(left: Class, right: Class, then: Class) -> Bool {
  :small or :capital | :small    | _      => true
  :capital           | :capital  | :small => false
  :capital           | :capital  | _      => true
  :caseless          | :caseless | _      => true
  :digit             | :digit    | _      => true
  _                  | _         | _      => false
}

fn is_whole(before: [Neighbor], sample: Sample, after: [Neighbor]) -> Bool {
  left = before.map(each => each.class).filter(class => class is not :mark | :invisible)
  shown = after.map(each => each.class).filter(class => class is not :invisible)
  right = shown.filter(class => class is not :mark)
  not are_joined(left.last() else :sign, sample.first, sample.second)
    and shown.first() is not some(:mark)
    and not are_joined(sample.last, right.first() else :sign, right.get(1) else :sign)
}

fn text_of(neighbors: [Neighbor]) -> Text { neighbors.map(each => each.text).join("") }

fn expect_found_if_whole(before: [Neighbor], sample: Sample, after: [Neighbor]) {
  start = text_of(before).size
  text = "{text_of(before)}{sample.text}{text_of(after)}"
  changes = rename.all(text, [renaming("{sample.text}|{sample.text}", "x|x")]).changes
  expect changes.map(change => (change.start, change.end))
    == if is_whole(before, sample, after) { [(start, start + sample.text.size)] } else { [] }
}

test "a term is found exactly when it's a whole word, in any script" (
  before: List<Neighbor>,
  sample: Sample,
  after: List<Neighbor>,
) {
  expect_found_if_whole(before, sample, after)
}

test "the same holds with any two characters on either side" {
  sample = each(Sample.all)
  for first in Neighbor.all {
    for second in Neighbor.all {
      expect_found_if_whole([first, second], sample, [])
      expect_found_if_whole([], sample, [first, second])
    }
  }
}
