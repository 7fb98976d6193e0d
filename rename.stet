// Replaces a term throughout a text in all its spellings, even inside longer identifiers.

pub module

import ./core/inference
import ./core/overlaps
import ./core/phrases { Phrase }
import ./core/search { Index }
import ./core/words

// If a term has no plural of its own, give the singular twice.
pub data Term { singular: Text, plural: Text }

pub fn Term.new(singular: Str, plural: Str) -> Term { Term { singular, plural } }

pub data Renaming { from: Term, to: Term }

pub type Number = singular | plural

pub data Change {
  start: Size,  // Where `before` begins in the original text, in bytes.
  end: Size,
  before: Text,
  after: Text,
  renaming: Size,  // Its position in the list of renamings.
  number: Number,
}

// The changes are in the order of the text.
pub data Renamed { text: Text, changes: List<Change> }

pub type Problem = invalid_term(Text) | conflict(Text)

Problem is Shown {
  fn text(self) -> Text {
    match self {
      :invalid_term(term) => "the term \"{term}\" has to begin and end with a word"
      :conflict(term) => "the term \"{term}\" is renamed to two different things"
    }
  }
}

// Applies all the renamings to the text at once.
pub fn all(text: Str, renamings: [Renaming]) -> Renamed fails Problem {
  Renamer.new(renamings).apply(text)
}

// One number of one renaming.
type Rule { from: Phrase, to: Phrase, renaming: Size, number: Number }

// Renamings that have been checked and indexed, for use on many texts.
pub type Renamer { rules: List<Rule>, index: Index }

pub fn Renamer.new(renamings: [Renaming]) -> Renamer fails Problem {
  var by_words = Map<List<Text>, Rule>()
  for position, renaming in renamings {
    for number in Number.all {
      rule = Rule {
        from: renaming.from.phrase(number),
        to: renaming.to.phrase(number),
        renaming: position,
        number,
      }

      // A term whose plural is its singular, such as "sheep", keeps the singular's rule.
      earlier = by_words.get_or_insert(rule.from.words.map(word => words.key_of(word)), rule)
      is_repeat = earlier.to == rule.to or renamings[earlier.renaming] == renaming
      if not is_repeat { fail :conflict(renaming.from.form(number)) }
    }
  }

  rules = by_words.values()
  Renamer { rules, index: Index.new(rules.map(rule => rule.from)) }
}

fn Term.form(self, number: Number) -> Str {
  match number {
    :singular => @singular
    :plural => @plural
  }
}

fn Term.phrase(self, number: Number) -> Phrase {
  phrases.parse(@form(number)) else fail Problem.invalid_term(@form(number))
}

// Everything is found in the original text before anything is written, so a replacement is never
// replaced again.
pub fn Renamer.apply(self, text: Str) -> Renamed {
  changes = @changes_to(text)
  Renamed { text: splice(text, changes), changes }
}

fn Renamer.changes_to(self, text: Str) -> List<Change> {
  var changes = List<Change>()
  for found in overlaps.winners(@index.find_all(text), text.size) {
    rule = @rules[found.phrase]
    before = text[found.start..found.end]

    // Renaming a term to itself protects it from shorter terms, in whatever way it's spelled.
    if rule.from == rule.to { continue }
    after = inference.style_of(text, found, rule.from).write(rule.to)
    if after == before { continue }
    changes.push(Change {
      start: found.start,
      end: found.end,
      before,
      after,
      renaming: rule.renaming,
      number: rule.number,
    })
  }

  changes
}

fn splice(text: Str, changes: [Change]) -> Text {
  var spliced = "", done: Size = 0
  for change in changes {
    spliced.add(text[done..change.start])
    spliced.add(change.after)
    done = change.end
  }

  spliced.add(text[done..])
  spliced
}
