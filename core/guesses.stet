// Says whether the change of an occurrence is a guess. Every reason for one is here.

import ./conventions { Convention }
import ./documents { Document }
import ./inference { Inferred }
import ./lines
import ./margins
import ./occurrences { Occurrence }
import ./outline { Part }
import ./phrases { Phrase }
import ./words

// `written` is `to` in the inferred style. The number isn't known if the old term's plural is its
// singular, and the new term's isn't.
pub fn is_guess(
  document: Document,
  found: Occurrence,
  inferred: Inferred,
  to: Phrase,
  written: Str,
  is_number_known: Bool,
) -> Bool {
  proved require found.is_in(document.layout.text)

  part = document.layout.passage_of(found.start, found.end)?.part
  not is_number_known
    or (to.words.size > 1 and is_join_unsettled(inferred, document.convention, part))
    or line_break_may_matter(document, found, part)
    or found.joins_numbers
    or may_break_name(written, part)
}

fn is_join_unsettled(inferred: Inferred, convention: Convention, part: Part?) -> Bool {
  match inferred.evidence {
    :occurrence => false
    // The hyphen of "end-count" may be a minus.
    :longer_name => convention.is_code() and inferred.style.join.is_hyphen()
    // A lone word is only settled where a syntax shows code, and the caller has said how to write
    // that.
    :nothing => not (convention.is_code() and part is some(:code))
  }
}

// A line break inside an occurrence may end a statement, or be part of a string's value.
fn line_break_may_matter(document: Document, found: Occurrence, part: Part?) -> Bool {
  proved require found.is_in(document.layout.text)

  text = document.layout.text
  match part {
    none =>
      document.convention.is_code() and found.gaps.any(gap => margins.may_end_statement(text, gap))
    some(:string) => lines.has_line_break(text[found.start..found.end])
    some(:code | :comment) => false
  }
}

// As the sign in "r&d_team_id" does.
fn may_break_name(written: Str, part: Part?) -> Bool {
  part is some(:code)
    and written.chars.any(c => not words.is_in_name(c) and not phrases.links_names(c))
}
