// Writes a phrase in a given style.

import ./casing { Case }
import ./phrases { Phrase }
import ./search
import ./words

pub type Join =
  | spaces(List<Text>)  // Holds the whitespace that was between the old words.
  | separator(Text)
  | humps
  | run_together
  | as_given

// `first` is the case of the first word, and `rest` is that of the others.
pub data Style { join: Join, first: Case, rest: Case }

// These stay small in the middle of a title, as in "Bill of Lading".
const small_words: List<Text> = [
  "a", "an", "and", "at", "by", "for", "in", "of", "on", "or", "per", "the", "to",
]

pub fn Style.write(self, phrase: Phrase) -> Text {
  var written = @word(phrase, 0)
  for at in 0..phrase.gaps.size {
    written.add(@gap(phrase, at))
    written.add(@word(phrase, at + 1))
  }

  written
}

pub fn Join.is_prose(self) -> Bool { self is :spaces(_) or self is :as_given }

fn Style.word(self, phrase: Phrase, at: Size) -> Text {
  word = phrase.words[at]
  case = if at == 0 { @first } else { @rest }
  if not @join.is_prose() {
    return case.write(Text.from_chars(word.char_list().filter(c => not words.is_apostrophe(c))))
  }

  is_inside = 0 < at < phrase.gaps.size and phrase.gaps[at] != ""
  is_small = is_inside and case is :title and small_words.has(word.lower_ascii())
  if is_small { word.lower_ascii() } else { case.write(word) }
}

fn Style.gap(self, phrase: Phrase, at: Size) -> Text {
  match @join {
    :spaces(old_gaps) => space(old_gaps, at, phrase)
    :separator(separator) => separator
    :humps | :run_together => ""
    :as_given => phrase.gaps[at]
  }
}

// A line that was wrapped inside the old term is wrapped at the nearest gap of the new one.
fn space(old_gaps: [Text], at: Size, phrase: Phrase) -> Text {
  own = phrase.gaps[at]
  is_last = at == phrase.gaps.size - 1
  nearest = old_gaps[min(at, old_gaps.size)..]
  wrap = nearest.first_items(if is_last { nearest.size } else { 1 }).first_where(is_wrap)
  if wrap is some(line_break) { return line_break }
  if own != " " and phrase.has_spaces() { return own }
  nearest.first() else " "
}

fn is_wrap(gap: Text) -> Bool { gap.chars.any(search.is_line_break) }
