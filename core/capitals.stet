// Works out the case of the new words from that of the old ones.
//
// The capitals of an acronym are its spelling and not a style: "the URL" is in lower case, and
// "parseURL" is in camel case. So an acronym's case comes from the words around it.

import unicode

import ./casing { Case }
import ./context { Context }
import ./phrases { Phrase }
import ./style { Join, Style }

pub type Capitals {
  first: Case?,
  later: Case?,
  pub readonly literal: Case,  // The first word's case if it's taken at face value.
  acronyms: List<Text>,
  has_small_s: Bool,   // As in "URLs".
  is_respelled: Bool,  // An acronym of the term is written another way, as "url" is for "URL".
}

// `parts` are the occurrence's words, of which some may be run together.
pub fn Capitals.read(parts: [Str], from: Phrase) -> Capitals {
  require parts.size > 0

  var cases = parts.map(casing.case_of), acronyms = List<Text>(), is_respelled = false
  literal = cases[0] else if parts[0] == unicode.lower(parts[0]) { :lower } else { :upper }
  is_mixed = cases.any(case => case is some(:lower | :title))
  for at, part in parts {
    has_spelling = parts.size == from.words.size and from.has_own_capitals(at)
    if (has_spelling and part == from.words[at]) or (is_mixed and cases[at] is some(:upper)) {
      acronyms.push(part)
      cases[at] = none
    } else if has_spelling {
      is_respelled = true
    }
  }

  // One capitalized word is enough, since a title has small words too.
  later = if cases[1..].has(some(:title)) {
    some(Case.title)
  } else {
    cases[1..].filter_map(case => case).first()
  }

  has_small_s = casing.is_plural_acronym(parts[parts.size - 1])
  Capitals { first: cases[0], later, literal, acronyms, has_small_s, is_respelled }
}

pub fn Capitals.style(self, join: Join, context: Context, to: Phrase) -> Style {
  // "parseURL" may become "parseURI", but not "parseWEBAddress".
  is_acronym = @first is some(:upper) and to.words.size > 1 and (join is :humps or @has_small_s)
  first = if @first is some(case) and not is_acronym { case } else { @first_from(join, context) }
  Style {
    join,
    first,
    rest: if join is :humps { :title } else { @later else rest_after(first, join, context) },
    acronyms: @acronyms,
    keeps_own_capitals: not @is_respelled and (join.is_prose() or not @acronyms.is_empty()),
    has_small_s: @has_small_s,
  }
}

// Returns the case for a first word that didn't show one.
fn Capitals.first_from(self, join: Join, context: Context) -> Case {
  if join is :humps {
    return if @literal is :lower { :lower } else { :title }
  }

  previous = context.previous_case(join)
  next = context.next_case(join)
  if not join.is_prose() { return @later else previous else next else @literal }

  around = @later else match (previous, next) {
    (some(:upper), some(:upper) | none) | (none, some(:upper)) => :upper
    (some(:title), some(:title)) => :title
    else => :lower
  }

  if around is :lower and context.starts_sentence() { :title } else { around }
}

// One capital may begin a sentence, as in "Cat food", or be one of many, as in "Fresh Cat Food".
fn rest_after(first: Case, join: Join, context: Context) -> Case {
  if join is :run_together and first is :title { return :lower }
  if first is not :title { return first }
  next = context.next_case(join)
  is_sentence = if join.is_prose() {
    context.starts_sentence() and next != some(:title)
  } else {
    next == some(:lower) and context.previous_case(join) is none
  }

  if is_sentence { :lower } else { :title }
}
