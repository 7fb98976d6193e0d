// Reads and writes the capitals of one word.

import unicode

import ./words

pub type Case = lower | title | upper

// Returns none if the word doesn't tell, because it has no case or is one capital, as in "plan B".
pub fn case_of(word: Str) -> Case? {
  letters = cased_letters(word)
  if (try letters.first()) is :lower { return :lower }
  if letters.size == 1 { return none }
  if letters.has(:lower) and not is_plural_acronym(word) { :title } else { :upper }
}

// As in "URLs".
pub fn is_plural_acronym(word: Str) -> Bool {
  letters = cased_letters(word.strip_suffix("s") else return false)
  letters.size > 1 and not letters.has(:lower)
}

// Whether a word has capitals that starting a sentence wouldn't explain, as "API", "GitHub" and
// "S3" do.
pub fn has_own_capitals(word: Str) -> Bool {
  letters = cased_letters(word)
  letters.has(:upper) and (letters.size == 1 or letters[1..].has(:upper))
}

// Whether a text has every capital of another spelling of its letters.
pub fn has_capitals_of(text: Str, other: Str) -> Bool {
  capital_positions(text).has_all(capital_positions(other))
}

// Only letters are counted, and "ß" counts as the "ss" that may stand for it.
fn capital_positions(text: Str) -> Set<Int> {
  var positions = Set<Int>(), letters = List<words.Kind>()
  for c in text.chars {
    if words.kind_of(c) is :upper { positions.add(letters.size) }
    letters.append(cased_letters(words.key_of("{c}")))
  }

  positions
}

// Returns the kind of a word's only character, not counting marks and invisible characters.
pub fn only_kind(word: Str) -> words.Kind? {
  [kind] = word.char_list().map(words.kind_of).filter(each => each is not :mark | :invisible)
    else return none
  kind
}

fn cased_letters(word: Str) -> List<words.Kind> {
  word.char_list().map(words.kind_of).filter(kind => kind is :lower | :upper)
}

pub fn Case.write(self, word: Str) -> Text {
  match self {
    :lower => unicode.lower(word)
    :upper => unicode.upper(word)
    :title => {
      first = words.first_char(word) else return ""

      // The word is lowered as a whole, since that's what tells a final sigma from another.
      lowered = unicode.lower(word)
      rest = lowered[lowered.first_chars(unicode.lower("{first}").char_count()).size..]
      "{unicode.title_char(first)}{rest}"
    }
  }
}
