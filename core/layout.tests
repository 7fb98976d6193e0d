import random

const signs: List<Text> = [
  "a",
  "é",
  " ",
  "\n",
  "'",
  "\"",
  "`",
  "f'",
  "\{",
  "$\{",
  "}",
  "#",
  "//",
  "\\",
  "n",
]

test "a byte's quoting is that of the passage that it's in" (syntax: Syntax?, seed: u64) {
  var rng = random.new(seed)
  text = List.filled_by(40, _ => rng.choice(signs) else panic("there are signs")).join("")
  layout = Layout(text, syntax)
  for at in 0..=text.size {
    is_in_string = layout.passage_of(at, at + 1)?.part is some(:string)
    expect (text, at, layout.quoting_at(at) is :in_string) == (text, at, is_in_string)
  }
}
