// What the tests share.

import random
import unicode

import rename { Article, Change, Convention, Part, Renamed, Renamer, Renaming, Syntax, Term }

// A term is "singular|plural", or just a singular whose plural adds an s.
pub fn term(forms: Str) -> Term {
  (singular, plural) = forms.cut('|')
  Term { singular, plural: plural else "{singular}s" }
}

pub fn renaming(from: Str, to: Str, article: Article? = none) -> Renaming {
  Renaming { from: term(from), to: Term { ..term(to), article } }
}

pub fn renamed(
  text: Str,
  pairs: [(Str, Str)],
  convention: Convention = :inferred,
  syntax: Syntax? = none,
) -> Text {
  rename.all(text, pairs.map(((from, to)) => renaming(from, to)), convention, syntax).text
}

// Returns whether each change is a guess.
pub fn guesses(
  text: Str,
  pairs: [(Str, Str)],
  convention: Convention = :inferred,
  syntax: Syntax? = none,
) -> List<Bool> {
  changes =
    rename.all(text, pairs.map(((from, to)) => renaming(from, to)), convention, syntax).changes
  changes.map(change => change.is_guess)
}

// Returns the part that each change is in.
pub fn parts(text: Str, pairs: [(Str, Str)], syntax: Syntax) -> List<Part> {
  changes = rename.all(text, pairs.map(((from, to)) => renaming(from, to)), syntax: syntax).changes
  changes.map(change => change.part else panic("with a syntax, each change has a part"))
}

// Renames each of the old terms to the same new one.
pub fn renamer_of(old_terms: [Text], to: Str, article: Article? = none) -> Renamer {
  Renamer.new(old_terms.map(from => renaming(from, to, article)))
}

// Returns each change's text before and after, and whether it's a guess.
pub fn rewrites(result: Renamed) -> List<(Text, Text, Bool)> {
  result.changes.map(change => (change.before, change.after, change.is_guess))
}

pub fn only_change(result: Renamed) -> Change {
  [change] = result.changes else panic("there's exactly one change")
  change
}

pub fn begins_with_capital(text: Str) -> Bool {
  unicode.category(text.char_list()[0]) is :uppercase_letter
}

pub fn pick<T: Copy>(edit rng: random.Rng, choices: [T]) -> T { choices[rng.below(choices.size)] }

pub fn draw_text(edit rng: random.Rng, pieces: [Text], count: Size) -> Text {
  List.filled_by(count, _ => pick(edit rng, pieces)).join("")
}

const surroundings: List<Text> = [
  "the",
  "The",
  "THE",
  "API",
  "é",
  "猫",
  "2",
  "s",
  " ",
  " ",
  " ",
  ". ",
  ", ",
  "_",
  "-",
  "--",
  ".",
  "/",
  "(",
  ")",
  "'",
  "\"",
  "`",
  " = ",
  "\n",
  "\n\n",
  "# ",
  "\u{feff}",
]

// Returns up to three words, signs or spaces, to put beside an occurrence.
pub fn draw_surroundings(edit rng: random.Rng) -> Text {
  count = rng.below(4)
  draw_text(edit rng, surroundings, count)
}
