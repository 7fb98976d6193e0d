// Works out how an occurrence is styled.

import ./documents { Document }
import ./joins { Evidence }
import ./phrases { Phrase }
import ./samples { Sample }
import ./style { Style }
import ./words

// `is_shouted` says that the style is all capitals, and that no underscore makes the occurrence a
// constant's name.
pub data Inferred { style: Style, evidence: Evidence, is_shouted: Bool }

// `has_own_s` is as in Style.
pub fn infer(document: Document, sample: Sample, to: Phrase, has_own_s: Bool) -> Inferred {
  context = sample.context
  capitals = sample.capitals
  (join, evidence) = joins.choose(document, sample, to)
  first = capitals.first_case(join, context, to)

  // A digit needs nothing to part it from the word before it, as in "show404Page", but a letter in
  // its place does.
  is_set_off = context.runs_on() and words.first_kind(to.words[0]) is :lower | :upper
  needs_hump = is_set_off and join is :humps
  style = Style {
    lead: if is_set_off { join.lead() } else { "" },
    first: if needs_hump { :title } else { first },
    rest: capitals.rest_case(first, join, context),
    acronyms: capitals.acronyms,
    keeps_own_capitals: capitals.allow_own_capitals(join)
      and not (needs_hump and context.runs_on_from_capital()),
    keeps_every_capital: keeps_every_capital(sample, evidence),
    has_small_s: capitals.has_small_s,
    has_own_s,
    keeps_signs: sample.is_given_with_spaces(),
    is_in_sentence: sample.is_in_sentence(document.convention),
    join,
  }

  has_underscore = sample.whole.has('_') or context.touches_underscore()
  is_shouted = style.first is :upper and style.rest is :upper and not has_underscore
  Inferred { style, evidence, is_shouted }
}

// In prose, "Paris" becomes "New York", since it has every capital that it was given.
fn keeps_every_capital(sample: Sample, evidence: Evidence) -> Bool {
  sample.context.is_in_prose()
    and (sample.has_spaces() or evidence is :nothing)
    and sample.has_given_capitals()
}
