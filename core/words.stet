// Says where words begin and end, in sentences and inside identifiers.
//
// An edge is a position that isn't inside a word. The text between two edges is a piece: a word, a
// number, or one other character. A backslash is a sign like any other here, so to cut a text that
// may be inside a string, use escapes.stet.

import unicode

import ./wholeness {
  after_base, char_at, first_base, is_base, is_between_words, is_capital, is_caseless, is_digit,
  is_inside_word, is_mark, is_small, last_base, last_start,
}

// A mark, such as an accent, belongs to the character before it. An invisible character, such as a
// soft hyphen, neither makes an edge nor hides one.
pub type Kind = upper | lower | caseless | digit | mark | invisible | other

const zero_width_space: Char = '\u{200b}'

pub fn kind_of(c: Char) -> Kind {
  claim (result is :lower) == is_small(c) and (result is :upper) == is_capital(c)
  claim (result is :caseless) == is_caseless(c) and (result is :digit) == is_digit(c)
  claim (result is :mark) == is_mark(c) and (result is :mark | :invisible) != is_base(c)

  match c {
    'a'..='z' => :lower
    'A'..='Z' => :upper
    '0'..='9' => :digit
    '\u{0}'..='\u{7f}' => :other
    else => match unicode.category(c) {
      :uppercase_letter | :titlecase_letter => :upper
      :lowercase_letter => :lower
      // Latin words have some of these in them, as "Hawaiʻi" does.
      :modifier_letter => if c < '\u{300}' { :lower } else { :caseless }
      :other_letter => :caseless
      :decimal_number => :digit
      :nonspacing_mark | :spacing_mark | :enclosing_mark => :mark
      :format if c != zero_width_space => :invisible
      else => :other
    }
  }
}

pub fn first_char(text: Str) -> Char? {
  var rest = text
  rest.next_char()
}

pub fn last_char(text: Str) -> Char? {
  var rest = text
  rest.next_back()
}

// Removes the first character that's neither a mark nor invisible, and returns its kind.
fn next_kind(edit text: Str) -> Kind {
  claim result == kind_or_other(first_base(old text))
  claim text == after_base(old text)

  while text.next_char() is some(c) {
    invariant first_base(text) == first_base(old text) and after_base(text) == after_base(old text)

    kind = kind_of(c)
    if kind is not :mark | :invisible { return kind }
  }

  :other
}

pub fn first_kind(text: Str) -> Kind {
  claim result == kind_or_other(first_base(text))

  var rest = text
  next_kind(edit rest)
}

pub fn last_kind(text: Str) -> Kind {
  claim result == kind_or_other(last_base(text))

  var rest = text
  while rest.next_back() is some(c) {
    invariant last_base(rest) == last_base(text)

    kind = kind_of(c)
    if kind is not :mark | :invisible { return kind }
  }

  :other
}

pub fn is_apostrophe(c: Char) -> Bool { c is '\'' | '’' }

pub fn is_invisible(c: Char) -> Bool { kind_of(c) is :invisible }

pub fn is_in_name(c: Char) -> Bool { c == '_' or kind_of(c) is not :other }

pub fn visible(text: Str) -> Text {
  if text.bytes.is_ascii() { return text }
  Text.from_chars(text.char_list().filter(c => not is_invisible(c)))
}

pub fn is_edge(text: Str, at: Size) -> Bool {
  claim if result { text.is_boundary(at) and not is_inside_word(text, at) }
  claim if is_between_words(text, at) { result }

  if not text.is_boundary(at) { return false }
  before = text[..at]
  after = text[at..]
  last = last_char(before) else return true
  first = first_char(after) else return true

  // Most positions are between two small letters.
  if last is 'a'..='z' and first is 'a'..='z' { return false }

  // These come before the rest, so that a long run of marks and invisible characters is only read
  // at its ends.
  if is_invisible(last) and is_invisible(first) { return false }
  var stem = before, ending = after
  next = next_visible(edit ending) else return true
  if kind_of(next) is :mark { return false }

  match (last_kind(before), kind_of(next)) {
    (:lower, :lower) | (:upper, :lower) | (:caseless, :caseless) | (:digit, :digit) => false
    (:upper, :upper) => starts_word_after_acronym(after)
    (_, :other) if is_apostrophe(next) => not is_one_word(before, ending)
    (:other, _) if next_visible_back(edit stem) is some(c) and is_apostrophe(c) =>
      not is_one_word(stem, after) and not is_contraction(stem, after)
    else => true
  }
}

// Removes the first character that isn't invisible, and returns it.
pub fn next_visible(edit text: Str) -> Char? {
  claim if char_at(old text, 0) is some(c) and is_mark(c) { result == c }
  claim if char_at(old text, 0) is some(c) and is_base(c) { result == c }
  claim if (old text).starts_with("\\") { text == (old text)[1..] }
  claim if not (result is some(c) and is_mark(c)) { result == first_base(old text) }

  while text.next_char() is some(c) {
    if not is_invisible(c) { return c }
  }

  none
}

pub fn next_visible_back(edit text: Str) -> Char? {
  claim if char_at(old text, last_start(old text)) is some(c) and is_base(c) { result == c }
  claim if (old text).size == 0 { result is none }

  while text.next_back() is some(c) {
    invariant text == old text
      or not (char_at(old text, last_start(old text)) is some(last) and is_base(last))

    if not is_invisible(c) { return c }
  }

  none
}

fn starts_with_mark(text: Str) -> Bool {
  var rest = text
  next_visible(edit rest) is some(c) and kind_of(c) is :mark
}

// Returns what follows some ASCII letters, if the text starts with them in any case. A letter with
// an accent is another letter.
fn strip_letters(text: Str, small_letters: Str) -> Str? {
  var rest = text
  for letter in small_letters.chars {
    if (try next_visible(edit rest)).lower_ascii() != letter { return none }
  }

  if starts_with_mark(rest) { none } else { rest }
}

// In "HTTPServer" the last capital begins a word, but in "URLs" it doesn't.
pub fn starts_word_after_acronym(text: Str) -> Bool {
  claim if result { first_base(after_base(text)) is some(c) and is_small(c) }

  var rest = text
  _ = next_kind(edit rest)
  if first_kind(rest) is not :lower { return false }
  rest = unicode.split_prefix_where(rest, c => kind_of(c) is :mark | :invisible).1
  after_s = strip_letters(rest, "s") else return true
  match first_kind(after_s) {
    :lower => true
    // As in "URLIsValid".
    :upper => strip_letters(text, "is") is not none or strip_letters(text, "as") is not none
    else => false
  }
}

// Whether an apostrophe between these texts is in the middle of a word, as in "can't" or "o'clock".
pub fn is_one_word(stem: Str, ending: Str) -> Bool {
  claim if result { stem.size > 0 }

  var rest = stem
  match next_visible_back(edit rest) {
    some('n' | 'N') => starts_with_word(ending, "t")
    some('o' | 'O') => last_kind(rest) is :other and first_kind(ending) is :lower | :upper
    else => false
  }
}

const contractions: List<Text> = ["s", "d", "m", "ll", "re", "ve"]

// The "cat" of "cat's" is a word, but its "s" isn't. Other letters may follow a quote, as in
// f'cat'.
pub fn is_contraction(stem: Str, ending: Str) -> Bool {
  last_kind(stem) is not :other and contractions.any(word => starts_with_word(ending, word))
}

fn starts_with_word(text: Str, word: Str) -> Bool {
  strip_letters(text, word) is some(rest) and first_kind(rest) is not :lower | :upper
}

// Returns what a piece is compared by, which ignores its case, how its accents are encoded, the
// shape of its apostrophes, and invisible characters.
pub fn key_of(piece: Str) -> Text {
  if piece.bytes.is_ascii() { return piece.lower_ascii() }
  visible(unicode.nfd(unicode.fold_full(unicode.nfd(piece)))).replace("’", "'")
}

// Returns a piece's key with the case left in.
pub fn cased_key_of(piece: Str) -> Text { visible(unicode.nfd(piece)).replace("’", "'") }

spec fn kind_or_other(base: Char?) -> Kind {
  if base is some(c) { kind_of(c) } else { :other }
}
