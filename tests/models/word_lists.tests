// Compares the package with a model that never reads text. The model renames lists of words, and
// only then writes them in a style.

import rename { Renaming, Term }

// There are few words, so that terms often overlap, and some of them contain others.
type Word = cat | cats | category | bobcat | line | lines
type Noun = cat | line
type Style = snake | constant | kebab | header | camel | pascal | prose | sentence | title | shouted

// Every name has two words or more, so that it shows its style.
data Name { style: Style, first: Word, second: Word, more: List<Word> }
data Phrase { first: Word?, second: Word?, noun: Noun }
data Pair { from: Phrase, to: Phrase }
data Rule { from: List<Text>, to: List<Text> }

fn Name.words(self) -> List<Text> { ([@first, @second][..] + @more).map(word => Text(word.name)) }

fn Phrase.words(self, ending: Str) -> List<Text> {
  [@first, @second].filter_map(word => word.map(each => Text(each.name))) + ["{@noun.name}{ending}"]
}

fn Phrase.term(self) -> Term { Term(@words("").join(" "), @words("s").join(" ")) }

fn capitalized(word: Str) -> Text { word[..1].upper_ascii() + word[1..] }

fn Style.write(self, words: [Text]) -> Text {
  capitals = words.map(word => capitalized(word))
  match self {
    :snake => words.join("_")
    :constant => words.join("_").upper_ascii()
    :kebab => words.join("-")
    :header => capitals.join("-")
    :camel => words[0] + capitals[1..].join("")
    :pascal => capitals.join("")
    :prose => words.join(" ")
    :sentence => capitalized(words.join(" "))
    :title => capitals.join(" ")
    :shouted => words.join(" ").upper_ascii()
  }
}

// Replaces the leftmost of the longest matches, and then does the same on each side of it.
fn renamed_words(words: [Text], rules: [Rule]) -> List<Text> {
  for size in reverse 1..4 {
    for start in 0..words.size - size + 1 {
      rule = rules.first_where(rule => rule.from == words[start..start + size]) else continue
      return renamed_words(words[..start], rules)
        + rule.to
        + renamed_words(words[start + size..], rules)
    }
  }

  copy words
}

fn expect_agreement(names: [Name], pairs: [Pair]) {
  rules = pairs.flat_map(pair => {
    ["", "s"].map(ending => Rule { from: pair.from.words(ending), to: pair.to.words(ending) })
  })

  text = names.map(name => name.style.write(name.words())).join(". ")
  renamings = pairs.map(pair => Renaming { from: pair.from.term(), to: pair.to.term() })
  if rules.any(a => rules.any(b => a.from == b.from and a.to != b.to)) {
    expect rename.all(text, renamings) fails :conflict(_)
  } else {
    expect rename.all(text, renamings).text
      == names.map(name => name.style.write(renamed_words(name.words(), rules))).join(". ")
  }
}

test "it agrees with a model that renames lists of words" (
  names: List<Name>,
  a: Pair,
  b: Pair?,
  c: Pair?,
) {
  expect_agreement(names, [some(a), b, c].filter_map(pair => pair))
}

test "it agrees with the model on every name of three words, in every style" {
  cat = Phrase { first: none, second: none, noun: :cat }
  cat_line = Phrase { first: none, second: :cat, noun: :line }
  line_line = Phrase { first: none, second: :line, noun: :line }
  long = Phrase { first: :bobcat, second: :line, noun: :cat }
  pairs = [
    Pair { from: cat, to: long },
    Pair { from: long, to: cat },
    Pair { from: cat_line, to: line_line },
    Pair { from: line_line, to: cat_line },
  ]

  style = each(Style.all)
  for first in Word.all {
    for second in Word.all {
      expect_agreement(Word.all.map(third => Name { style, first, second, more: [third] }), pairs)
    }
  }
}
