// Works out the case of the new words from that of the old ones.
//
// The capitals of an acronym are its spelling and not a style: "the URL" is in lower case, and
// "parseURL" is in camel case. So an acronym's case comes from the words around it.

import unicode

import ./casing { Case }
import ./context { Context }
import ./phrases { Phrase }
import ./style { Join }

// A one-letter first word that the text has as a capital. That's a style if the term was given as
// "e-mail", and spelling if it was given as "T-shirt".
type Initial = style | spelling

fn initial_of(parts: [Text], from: Phrase) -> Initial? {
  require parts.size > 0

  if parts.size == 1 or casing.only_kind(parts[0]) is not some(:upper) { return none }
  if casing.only_kind(from.words[0]) is some(:lower) { :style } else { :spelling }
}

pub type Capitals {
  first: Case?,
  later: Case?,
  initial: Initial?,
  pub readonly literal: Case,  // The first word's case if it's taken at face value.
  pub readonly acronyms: List<Text>,
  pub readonly has_small_s: Bool,  // As in "URLs".
  is_respelled: Bool,  // An acronym of the term is written another way, as "url" is for "URL".
}

// `parts` are the occurrence's words, of which some may be run together, and `gaps` are what's
// between them.
pub fn Capitals.read(parts: [Text], gaps: [Text], from: Phrase) -> Capitals {
  require parts.size == gaps.size + 1

  var cases = parts.map(casing.case_of), acronyms = List<Text>(), is_respelled = false
  var literal = cases[0] else if parts[0] == unicode.lower(parts[0]) { :lower } else { :upper }
  is_mixed = cases.any(case => case is some(:lower | :title))
  for at, part in parts {
    has_spelling = parts.size == from.words.size and from.has_own_capitals(at)
    if (has_spelling and part == from.words[at]) or (is_mixed and cases[at] is some(:upper)) {
      acronyms.push(part)
      cases[at] = none
    } else if has_spelling {
      is_respelled = true
    }
  }

  // The capital of "test_lineItem" is only there to make a hump, which a separator will replace.
  if gaps.any(gap => not gap.is_empty()) {
    for at, gap in gaps {
      if gap.is_empty() and cases[at + 1] is some(:title) { cases[at + 1] = none }
    }
  }

  // One capitalized word is enough, since a title has small words too.
  later = if cases[1..].has(some(:title)) {
    some(Case.title)
  } else {
    cases[1..].filter_map(case => case).first()
  }

  // One capital could begin "E-MAIL" as well as "E-mail", so the later words tell which it is.
  initial = initial_of(parts, from)
  if initial is some(:style) and later is some(:lower) { literal = :title }

  has_small_s = casing.is_plural_acronym(parts[parts.size - 1])
  Capitals { first: cases[0], later, initial, literal, acronyms, has_small_s, is_respelled }
}

// In a name such as "GitHub" or "iPhone", later capitals are spelling, and so is a small letter
// before them.
pub fn Capitals.take_as_one_word(edit self, name: Str) {
  if @first is some(:lower) and name != unicode.lower(name) { @first = none }

  // The small word of "T-shirt" still shows that it isn't in a title.
  if @initial is none or @later is not some(:lower) { @later = none }
}

pub fn Capitals.first_case(self, join: Join, context: Context, to: Phrase) -> Case {
  // "parseURL" may become "parseURI", but not "parseWEBAddress".
  is_acronym = @first is some(:upper) and to.words.size > 1 and (join is :humps or @has_small_s)
  if @first is some(case) and not is_acronym { case } else { @first_from(join, context) }
}

pub fn Capitals.rest_case(self, first: Case, join: Join, context: Context) -> Case {
  if join is :humps { :title } else { @later else rest_after(first, join, context) }
}

// Whether a new word such as "API" may be written as it was given.
pub fn Capitals.allow_own_capitals(self, join: Join) -> Bool {
  not @is_respelled and (join.is_prose() or not @acronyms.is_empty())
}

// Returns the case for a first word that didn't show one.
fn Capitals.first_from(self, join: Join, context: Context) -> Case {
  if join is :humps {
    return if @literal is :lower { :lower } else { :title }
  }

  around = @later else @case_around(join, context)
  if around is not :lower { return around }
  if @initial is some(:style) { return :title }

  // The hyphen of "T-shirt" doesn't make it an identifier, though what's around it may.
  is_hyphenated = @initial is some(:spelling) and join.is_hyphen()
  is_prose =
    join.is_prose() or (is_hyphenated and context.join() is none and not context.is_identifier())
  if is_prose and context.starts_sentence() { :title } else { :lower }
}

fn Capitals.case_around(self, join: Join, context: Context) -> Case {
  if not join.is_prose() {
    return context.previous_case(join) else context.next_case(join) else @literal
  }

  match context.prose_cases() {
    (some(:upper), some(:upper) | none) | (none, some(:upper)) => :upper
    (some(:title), some(:title)) => :title
    else => :lower
  }
}

// One capital may begin a sentence, as in "Cat food", or be one of many, as in "Fresh Cat Food".
fn rest_after(first: Case, join: Join, context: Context) -> Case {
  if join is :run_together and first is :title { return :lower }
  if first is not :title { return first }
  next = context.next_case(join)
  is_sentence = if join.is_prose() {
    context.starts_sentence() and next != some(:title)
  } else {
    next == some(:lower) and context.previous_case(join) is none
  }

  if is_sentence { :lower } else { :title }
}
