// Works out how an occurrence is styled.

import ./documents { Document }
import ./joins { Evidence }
import ./lines
import ./margins
import ./occurrences { Occurrence }
import ./phrases { Phrase }
import ./samples { Sample }
import ./style { Style }
import ./words

// `is_guess` says that the text didn't settle how to join the new words, or that the old ones
// belong together. `is_shouted` says that the style is all capitals, and that no underscore makes
// the occurrence a constant's name.
pub data Inferred { style: Style, is_guess: Bool, is_shouted: Bool }

// `has_own_s` is as in Style.
pub fn infer(
  document: Document,
  found: Occurrence,
  sample: Sample,
  to: Phrase,
  has_own_s: Bool,
) -> Inferred {
  proved require found.is_in(document.layout.text)

  context = sample.context
  capitals = sample.capitals
  (join, evidence) = joins.choose(document, sample, to)
  first = capitals.first_case(join, context, to)

  // A digit needs nothing to part it from the word before it, as in "show404Page", but a letter in
  // its place does.
  is_set_off = context.runs_on() and words.first_kind(to.words[0]) is :lower | :upper
  needs_hump = is_set_off and join is :humps
  style = Style {
    lead: if is_set_off { join.lead() } else { "" },
    first: if needs_hump { :title } else { first },
    rest: capitals.rest_case(first, join, context),
    acronyms: capitals.acronyms,
    keeps_own_capitals: capitals.allow_own_capitals(join)
      and not (needs_hump and context.runs_on_from_capital()),
    keeps_every_capital: keeps_every_capital(sample, evidence),
    has_small_s: capitals.has_small_s,
    has_own_s,
    keeps_signs: sample.is_given_with_spaces(),
    is_in_sentence: sample.is_in_sentence(document.convention),
    join,
  }

  // With a convention for code, the hyphen of "end-count" may be a minus too.
  has_code_convention = document.convention.is_code()
  is_join_guessed = match evidence {
    :occurrence => false
    :longer_name => has_code_convention and style.join.is_hyphen()
    :nothing => not (has_code_convention and context.part is some(:code))
  }

  // A line break may end a statement, or be part of a string's value.
  is_wrap_guessed = match context.part {
    none => has_code_convention
      and found.gaps.any(gap => margins.may_end_statement(document.layout.text, gap))
    some(:string) => lines.has_line_break(sample.whole)
    some(:code | :comment) => false
  }

  has_underscore = sample.whole.has('_') or context.touches_underscore()
  Inferred {
    is_guess: (is_join_guessed and to.words.size > 1) or is_wrap_guessed or found.joins_numbers,
    is_shouted: style.first is :upper and style.rest is :upper and not has_underscore,
    style,
  }
}

// In prose, "Paris" becomes "New York", since it has every capital that it was given.
fn keeps_every_capital(sample: Sample, evidence: Evidence) -> Bool {
  sample.context.is_in_prose()
    and (sample.has_spaces() or evidence is :nothing)
    and sample.has_given_capitals()
}
