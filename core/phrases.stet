// Reads the singular or the plural of a term, which may be given as prose or as an identifier.

import unicode

import ./casing
import ./words

// `gaps[i]` is what stands between `words[i]` and the next word. It's empty at a hump.
pub data Phrase { words: List<Text>, gaps: List<Text> } where words.size == gaps.size + 1

pub fn is_hyphen(c: Char) -> Bool { c is '-' | '\u{2010}' | '\u{2011}' }

// As in the field "cart.total" and the path "cart/total".
pub fn links_names(c: Char) -> Bool { c is '.' | '/' }

pub fn is_separator(c: Char) -> Bool { c == '_' or links_names(c) or is_hyphen(c) or c.is_space() }

// Returns none unless the text has a letter or a digit, and begins and ends with a word, apart from
// whitespace.
pub fn parse(text: Str) -> Phrase? {
  if not text.chars.any(c => unicode.is_letter(c) or unicode.is_digit(c)) { return none }

  var rest = unicode.trim(text), found = List<Text>(), gaps = List<Text>()
  loop {
    decreases rest.size

    (word, after_word) = unicode.split_prefix_where(rest, c => not is_separator(c))
    if word.is_empty() or words.key_of(word).is_empty() { return none }
    found.push(word)
    if after_word.is_empty() { break }
    (gap, after_gap) = unicode.split_prefix_where(after_word, is_separator)
    gaps.push(if gap.chars.all(c => c.is_space()) { " " } else { gap })
    rest = after_gap
  }

  // Beside any other separator, as in "GitHub account", a hump is only part of a word's spelling.
  phrase = Phrase { words: found, gaps }
  is_name = phrase.gaps.all(gap => gap.chars.all(c => c == '_'))
  if is_name { phrase.split_at_humps() } else { phrase }
}

fn Phrase.split_at_humps(self) -> Phrase {
  var found = List<Text>(), gaps = List<Text>()
  for position, word in @words {
    invariant found.size == gaps.size + if position == @words.size { 1 } else { 0 }

    var start: Size = 0
    for at in 1..word.size {
      if is_hump(word, at) {
        found.push(word[start..at])
        gaps.push("")
        start = at
      }
    }

    found.push(word[start..])
    if position < @gaps.size { gaps.push(@gaps[position]) }
  }

  Phrase { words: found, gaps }
}

// Whether a capital begins a new word here, right after another word. None does in "B2B".
pub fn is_hump(text: Str, at: Size) -> Bool {
  if not words.is_edge(text, at) or words.first_kind(text[at..]) is not :upper { return false }
  match words.last_kind(text[..at]) {
    :other => false
    :digit => words.starts_word_after_acronym(text[at..])
    else => true
  }
}

pub fn has_hump(text: Str) -> Bool {
  for at in 1..text.size {
    if is_hump(text, at) { return true }
  }

  false
}

// Two phrases with one key are the same term.
pub fn Phrase.key(self) -> List<Text> { @words.map(word => words.key_of(word)) }

// A phrase with spaces is prose, so its hyphens and other punctuation belong to its spelling.
pub fn Phrase.has_spaces(self) -> Bool { @gaps.any(gap => gap.has(' ')) }

pub fn Phrase.has_underscores(self) -> Bool { @gaps.any(gap => gap.has('_')) }

// Whether code could have it as it was given, with no white space or hyphen to part it.
pub fn Phrase.is_one_name(self) -> Bool {
  @gaps.all(gap => gap.chars.all(c => c == '_' or links_names(c)))
}

// Whether it has humps and no separator.
pub fn Phrase.has_only_humps(self) -> Bool { @gaps.has("") and @gaps.all(gap => gap.is_empty()) }

// Whether a final "s" of this form is also in the singular, as that of "news" is. That of "OSs"
// isn't.
pub fn Phrase.has_own_s(self, singular: Phrase) -> Bool {
  last = words.key_of(singular.words[singular.gaps.size])
  last.ends_with("s") and words.key_of(@words[@gaps.size]) != "{last}s"
}

// In a phrase with underscores, such as "LINE_ITEM", capitals are only a style.
pub fn Phrase.has_own_capitals(self, at: Size) -> Bool {
  require at < @words.size

  casing.has_own_capitals(@words[at]) and not @has_underscores()
}
