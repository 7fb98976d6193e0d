import random

import rename { Article, Convention, Part, Renaming, Syntax, Term }

// A term is "singular|plural", or just a singular whose plural adds an s.
pub fn term(forms: Str) -> Term {
  (singular, plural) = forms.cut('|')
  Term { singular, plural: plural else "{singular}s" }
}

pub fn renaming(from: Str, to: Str, article: Article? = none) -> Renaming {
  Renaming { from: term(from), to: Term { ..term(to), article } }
}

pub fn renamed(
  text: Str,
  pairs: [(Str, Str)],
  convention: Convention = :inferred,
  syntax: Syntax? = none,
) -> Text {
  rename.all(text, pairs.map(((from, to)) => renaming(from, to)), convention, syntax).text
}

// Returns whether each change is a guess.
pub fn guesses(
  text: Str,
  pairs: [(Str, Str)],
  convention: Convention = :inferred,
  syntax: Syntax? = none,
) -> List<Bool> {
  changes =
    rename.all(text, pairs.map(((from, to)) => renaming(from, to)), convention, syntax).changes
  changes.map(change => change.is_guess)
}

// Returns the part that each change is in.
pub fn parts(text: Str, pairs: [(Str, Str)], syntax: Syntax) -> List<Part> {
  changes = rename.all(text, pairs.map(((from, to)) => renaming(from, to)), syntax: syntax).changes
  changes.map(change => change.part else panic("with a syntax, each change has a part"))
}

const surroundings: List<Text> = [
  "the",
  "The",
  "THE",
  "API",
  "é",
  "猫",
  "2",
  "s",
  " ",
  " ",
  " ",
  ". ",
  ", ",
  "_",
  "-",
  "--",
  ".",
  "/",
  "(",
  ")",
  "'",
  "\"",
  "`",
  " = ",
  "\n",
  "\n\n",
  "# ",
  "\u{feff}",
]

// Returns up to three words, signs or spaces, to put beside an occurrence.
pub fn draw_surroundings(edit rng: random.Rng) -> Text {
  List.filled_by(rng.below(4), _ => surroundings[rng.below(surroundings.size)]).join("")
}
