// Writes a phrase in a given style.

import ./casing { Case }
import ./lines
import ./phrases { Phrase }
import ./words

pub type Join =
  | spaces(List<Text>)  // Holds the spaces and line breaks that were between the old words.
  | separator(Text)
  | humps
  | run_together
  | as_given

pub data Style {
  join: Join,
  first: Case,  // The case of the first word.
  rest: Case,
  acronyms: List<Text>,       // A new word that's one of these is written just as it is here.
  keeps_own_capitals: Bool,   // Whether a word such as "API" is written as it was given.
  has_small_s: Bool,          // Whether a plural in capitals is written like "URLs".
  has_own_s: Bool,            // Whether a final "s" is no plural's, as that of "news" isn't.
  keeps_signs: Bool,          // Whether a hyphen, a dot or a slash is kept in place of a space.
  keeps_every_capital: Bool,  // Whether "New York" keeps its capitals in any case.
  is_in_sentence: Bool,       // Whether it's written outside code and longer names.
  lead: Text,                 // What's written before the first word.
}

// These stay small in the middle of a title, as in "Bill of Lading".
const small_words: List<Text> = [
  "a", "an", "and", "at", "by", "for", "in", "of", "on", "or", "per", "the", "to",
]

pub fn Style.write(self, phrase: Phrase) -> Text {
  var written = @lead + @word(phrase, 0)
  for at in 0..phrase.gaps.size {
    written.add(@gap(phrase, at))
    written.add(@word(phrase, at + 1))
  }

  written
}

// Returns what parts a phrase from a word right before it. With humps, its first capital does.
pub fn Join.lead(self) -> Text {
  match self {
    :separator(separator) => separator
    :spaces(_) => " "
    :as_given => "_"
    :humps | :run_together => ""
  }
}

pub fn Join.is_prose(self) -> Bool { self is :spaces(_) or self is :as_given }

pub fn Join.is_hyphen(self) -> Bool {
  self is :separator(separator) and separator.chars.all(phrases.is_hyphen)
}

fn Style.word(self, phrase: Phrase, at: Size) -> Text {
  require at < phrase.words.size

  word = @cased_word(phrase, at)
  given = phrase.words[at]
  if @keeps_every_capital and not casing.has_capitals_of(word, given) { return given }
  if @gains_no_capital(phrase, at) and not casing.has_capitals_of(given, word) { return given }
  if @join.is_prose() { return word }
  Text.from_chars(word.char_list().filter(c => not words.is_apostrophe(c)))
}

// The "js" of "Node.js" is no word of a title.
fn Style.gains_no_capital(self, phrase: Phrase, at: Size) -> Bool {
  require at < phrase.words.size

  if at == 0 or not phrase.gaps[at - 1].ends_with(".") { return false }
  keeps_dot = @join.is_prose() and @gap(phrase, at - 1).ends_with(".")
  keeps_dot and @is_in_sentence and @rest is not :upper
}

fn Style.cased_word(self, phrase: Phrase, at: Size) -> Text {
  require at < phrase.words.size

  word = phrase.words[at]
  case = if at == 0 { @first } else { @rest }
  is_last = at == phrase.gaps.size
  if case is :upper {
    is_plain_plural = word.ends_with("s") and not word.ends_with("es") and not @has_own_s
    if not (@has_small_s and is_plain_plural and is_last) { return case.write(word) }
    return "{case.write(word.trim_suffix("s"))}s"
  }

  // In prose, the humps of "macOS" are one word's spelling.
  if @join is :as_given and phrase.has_only_humps() { return word }

  // Only its capital parts the "Item" of "m_lineItem" from the word before it.
  if @join is :as_given and at > 0 and phrase.gaps[at - 1].is_empty() { return word }

  // A name in camel case begins with a small letter, even if that's part of an acronym.
  if case is :lower and @join is :humps { return case.write(word) }
  key = words.key_of(word)
  if @acronyms.first_where(acronym => words.key_of(acronym) == key) is some(same) {
    is_false_plural = is_last and @has_own_s and casing.is_plural_acronym(same) and same != word
    return if is_false_plural { Case.upper.write(word) } else { same }
  }

  if @keeps_own_capitals and phrase.has_own_capitals(at) { return word }

  is_inside = @join.is_prose() and 0 < at < phrase.gaps.size
  if is_inside and small_words.has(key) { key } else { case.write(word) }
}

fn Style.gap(self, phrase: Phrase, at: Size) -> Text {
  require at < phrase.gaps.size

  match @join {
    :spaces(old_gaps) => space(old_gaps, at, @spaced_gaps(phrase))
    :separator(separator) => separator
    :humps | :run_together => ""
    :as_given => phrase.gaps[at]
  }
}

// In a term that has spaces, the rest of a gap is spelling. In any other, each gap is a space,
// apart from signs that are kept.
fn Style.spaced_gaps(self, phrase: Phrase) -> List<Text> {
  if phrase.has_spaces() { return phrase.gaps }
  phrase.gaps.map(
    gap => Text(if @keeps_signs and gap.chars.any(is_spelling_sign) { gap } else { " " })
  )
}

fn is_spelling_sign(c: Char) -> Bool { phrases.links_names(c) or phrases.is_hyphen(c) }

// A line that was wrapped inside the old term is wrapped at the nearest space of the new one.
fn space(old_gaps: [Text], at: Size, gaps: [Text]) -> Text {
  require at < gaps.size

  (before, rest) = gaps[at].cut_last(' ')
  after = rest else return gaps[at]

  is_last = not gaps[at + 1..].any(gap => gap.has(' '))
  nearest = old_gaps[min(gaps[..at].count(gap => gap.has(' ')), old_gaps.size)..]
  wrap = nearest.first_items(if is_last { nearest.size } else { 1 })
    .first_where(gap => lines.has_line_break(gap))
  "{before}{wrap else nearest.first() else " "}{after}"
}
