// Chooses how to join the new term's words in place of an occurrence.

import unicode

import ./conventions { identifier_join }
import ./documents { Document }
import ./phrases { Phrase }
import ./samples { Sample }
import ./style { Join }
import ./words

// What showed the join. Nothing does for a lone word.
pub type Evidence = occurrence | longer_name | nothing

pub fn choose(document: Document, sample: Sample, to: Phrase) -> (Join, Evidence) {
  if own_join(sample, to) is some(join) { return (join, :occurrence) }
  if sample.context.join() is some(join) { return (join, :longer_name) }
  (lone_join(document, sample, to), :nothing)
}

// Returns none if the occurrence doesn't show how words are joined, as a single word doesn't.
fn own_join(sample: Sample, to: Phrase) -> Join? {
  if sample.is_lone_name { return none }
  if sample.has_spaces() { return spaced_join(sample, to) }

  // No one separator would turn "cart.line_item" into "cart.order_entry".
  from = sample.from
  is_mixed = sample.gaps == from.gaps and sample.gaps.any(gap => gap != sample.gaps[0])
  would_split = to.has_spaces() or (sample.context.part is some(:code) and not to.is_one_name())
  if is_mixed and not would_split and not to.has_only_humps() { return :as_given }

  // When "e-mail" becomes "text message", neither "e-mail" nor "email" shows a style.
  is_prose = from.has_spaces() or to.has_spaces()
  punctuation = from.gaps.filter(gap => is_prose and gap is not " " | "_" | "")
  for at, gap in sample.gaps {
    is_own = punctuation.has(gap) and gap == from.gaps[at]
    if not gap.is_empty() and not is_own { return :separator(gap) }
  }

  if phrases.has_hump(sample.whole) { return :humps }
  if sample.parts.size + punctuation.size < from.words.size { :run_together } else { none }
}

fn spaced_join(sample: Sample, to: Phrase) -> Join {
  // The spaces of "SQL Server" are no reason to split "MySQL".
  if sample.context.is_in_prose() and sample.is_given_with_spaces() and to.has_only_humps() {
    return :as_given
  }

  // The old term's own signs go with it, but a comment's margin stays.
  :spaces(sample.gaps.map(gap => {
    has_margin = gap.has('\n') or (gap.has('\r') and not sample.from.gaps.has(gap))
    Text(if has_margin or unicode.trim(gap).is_empty() { gap } else { " " })
  }))
}

fn lone_join(document: Document, sample: Sample, to: Phrase) -> Join {
  context = sample.context
  if context.is_in_prose() { return :as_given }
  case = sample.capitals.literal

  // The capitals of "enable2FA" or "S3URL" don't make it a constant, as they do "ENABLE2FA".
  if context.touches_letter() and case is :upper and not context.runs_on_from_capital() {
    return :humps
  }

  match document.convention {
    :snake_case | :camel_case => identifier_join(document.convention, case)
    :inferred | :prose if context.is_identifier() or context.touches_letter() =>
      identifier_join(document.usage.convention(to), case)
    :inferred if to.has_only_humps() => {
      // Nothing tells a brand such as "macOS" from a name in code such as "guineaPig". So the term
      // is only kept as given where that would suit both.
      is_all_capitals = sample.capitals.first_case(:as_given, context, to) is :upper
      is_kept = begin_alike(sample.parts[0], to.words[0]) and not is_all_capitals
      if is_kept { :as_given } else { identifier_join(:camel_case, case) }
    }
    :inferred | :prose => :as_given
  }
}

fn begin_alike(a: Str, b: Str) -> Bool {
  (words.first_kind(a), words.first_kind(b)) is (:upper, :upper) | (:lower, :lower)
}
