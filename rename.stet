// Replaces a term throughout a text in all its spellings, even inside longer identifiers.
//
// This file has all that a user calls, and what's claimed of it. Its parts in renamer/ have the
// steps, each followed by the definitions that those claims use.

pub module

must not panic
must terminate

part renamer/rules, renamer/changes, renamer/splicing

import ./core/articles { Correction }
import ./core/conventions
import ./core/documents { Document }
import ./core/excerpts { Position }
import ./core/guesses
import ./core/inference
import ./core/layout { Layout }
import ./core/occurrences { Occurrence }
import ./core/outline
import ./core/overlaps
import ./core/phrases { Phrase }
import ./core/samples { Sample }
import ./core/search { Index }
import ./core/words

// Applies all the renamings to the text at once. Only a text with a syntax has parts to leave
// alone.
pub fn all(
  text: Str,
  renamings: [Renaming],
  convention: Convention = :inferred,
  syntax: Syntax? = none,
  leave_alone: [Part] = [],
) -> Renamed fails Problem {
  claim if succeeds { is_faithful(result, text) }

  // So all that's claimed of `apply` holds here too.
  claim if succeeds {
    result == Renamer.new(renamings).apply(text, convention, syntax, leave_alone)
  }

  Renamer.new(renamings).apply(text, convention, syntax, leave_alone)
}

// If a term has no plural of its own, give the singular twice. Give a new term's article to have an
// "a" or "an" before it agree. An old term's is ignored.
pub data Term { singular: Text, plural: Text, article: Article? = none }

pub fn Term.new(singular: Str, plural: Str, article: Article? = none) -> Term {
  Term { singular, plural, article }
}

// It's `a` or `an`.
pub type Article = articles.Article

pub data Renaming { from: Term, to: Term }

// A term's grammatical number.
pub type Number = singular | plural

// How to join the new term's words where a single word stands alone. With `inferred`, it's taken
// for code if the signs around it say so. For source code, name `snake_case` or `camel_case`.
pub type Convention = conventions.Convention

// How source code marks its comments and strings: `hash` as in Python, or `slash` as in JavaScript.
pub type Syntax = outline.Syntax

// It's `code`, `comment` or `string`. Code inside a string counts as code.
pub type Part = outline.Part

pub data Change {
  start: Size,  // Where `before` begins in the original text, in bytes.
  end: Size,
  line: Int,  // The same place, counting lines and characters from 1.
  column: Int,
  before: Text,
  after: Text,
  leading: Text,  // Up to 30 characters of the original line on each side.
  trailing: Text,
  renaming: Size,  // Its position in the list of renamings.
  number: Number,
  is_guess: Bool,      // Whether a person should check it. README.md lists the reasons.
  part: Part? = none,  // It's none without a syntax.
}

// The changes are in the order of the text.
pub data Renamed { text: Text, changes: List<Change> }

// Writes one line, such as "2:5: max[LineItems → OrderEntries] = 9".
Change is Shown {
  fn text(self) -> Text {
    excerpt = excerpts.printable("{@leading.trim_start()}[{@before} → {@after}]{@trailing}")
    place = match @part {
      some(:comment) => "  (in a comment)"
      some(:string) => "  (in a string)"
      some(:code) | none => ""
    }

    "{@line}:{@column}: {excerpt}{place}{if @is_guess { "  (a guess)" } else { "" }}"
  }
}

// Returns a line for each change.
pub fn Renamed.preview(self) -> Text { @changes.map(change => "{change}\n").join("") }

pub type Problem = invalid_term(Text) | conflict(Text)

Problem is Shown {
  fn text(self) -> Text {
    match self {
      :invalid_term(term) =>
        "the term \"{term}\" needs a letter or a digit, and no separator at either end"
      :conflict(term) => "the term \"{term}\" is renamed to two different things"
    }
  }
}

// Renamings that have been checked and indexed, for use on many texts.
pub type Renamer { rules: List<Rule>, index: Index }
  claim @index.phrases.size == @rules.size
  claim every at, rule in @rules { @index.phrases[at] == rule.from }

pub fn Renamer.new(renamings: [Renaming]) -> Renamer fails Problem {
  // A singular is renamed to the singular that was given with it, and a plural to the plural.
  claim if succeeds {
    every rule in result.rules { rule.is_from(renamings) }
  }

  // No renaming is dropped, and they're refused exactly when there's a reason.
  claim if succeeds { serve_all(result.rules, renamings) }
  claim fails == any renaming in renamings {
    any number: Number { renaming.has_problem(number, renamings) }
  }

  rules = merged_rules(renamings)
  Renamer {
    rules,
    index: Index.new(rules.map(rule => rule.from), rules.map(rule => rule.spellings)),
  }
}

// Does what `all` does. Everything is found in the original text before anything is written, so a
// replacement is never replaced again.
pub fn Renamer.apply(
  self,
  text: Str,
  convention: Convention = :inferred,
  syntax: Syntax? = none,
  leave_alone: [Part] = [],
) -> Renamed {
  spec source = Document.new(text, convention, syntax)
  spec found = @index.find_all(source.layout)
  spec chosen = overlaps.winners(found, text.size)
  spec in_every_part = @changes_to(source, chosen)

  claim is_faithful(result, text)
  claim every change in result.changes { source.layout.is_whole(change.start, change.end) }

  // A string's \n, \r and \t stay as they were.
  claim every change in result.changes { source.layout.has_no_control(change.start, change.end) }

  // These lead from the text to its occurrences, to their winners, and to the changes.
  claim @index.finds_words(found, source.layout)
    and overlaps.are_winners(chosen, found)
    and @changes_every_winner(chosen, in_every_part, source)
    and @has_no_stray_change(chosen, in_every_part, source)

  // Leaving a part alone never keeps an article's change without its occurrence's.
  claim @has_no_stray_change(chosen, result.changes, source)

  // Leaving a part alone drops its changes, and does nothing to any other.
  claim result.changes == in_every_part.filter(change => not change.is_in(leave_alone))
  claim every change in result.changes {
    every part in leave_alone { change.part != some(part) }
  }

  // With a syntax, each change lies within one passage, and says which part that is.
  claim every change in result.changes {
    match source.layout.passage_of(change.start, change.end) {
      some(passage) => change.part == some(passage.part) and passage.holds(change.start, change.end)
      none => change.part is none
    }
  }

  claim every change in result.changes { (change.part is none) == (syntax is none) }

  document = Document.new(text, convention, syntax)
  winners = overlaps.winners(@index.find_all(document.layout), text.size)
  changes = outside(leave_alone, @changes_to(document, winners))
  proof articles_stay_with_occurrences(self, winners, in_every_part, changes, leave_alone, document)
  prove every change in changes { document.layout.is_unbroken(change.start, change.end) }
  Renamed { text: splice(text, changes), changes }
}

// The new text is the original with the listed changes and no others. Each replaces bytes of
// the original and says where they are, and no two replace the same bytes.
pub spec fn is_faithful(renamed: Renamed, original: [u8]) -> Bool {
  renamed.text == edited(original, renamed.changes)
    and are_in_order(renamed.changes)
    and every change in renamed.changes {
      is_cut_from(change, original) and is_placed(change, original)
    }
}
