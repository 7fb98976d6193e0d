// Works out how an occurrence is styled.

import ./casing { Case }
import ./phrases { Phrase }
import ./search { Occurrence }
import ./style { Join, Style }

// An occurrence, cut where the text shows the breaks between its words.
type Sample { parts: List<Str>, gaps: List<Str> } where parts.size == gaps.size + 1

fn Sample.new(text: Str, found: Occurrence) -> Sample {
  var parts = List<Str>(), gaps = List<Str>(), start = found.start
  for gap in found.gaps {
    parts.push(text[start..gap.start])
    gaps.push(text[gap.start..gap.end])
    start = gap.end
  }

  parts.push(text[start..found.end])
  Sample { parts, gaps }
}

pub fn style_of(text: Str, found: Occurrence, from: Phrase) -> Style {
  sample = Sample.new(text, found)
  join = sample.join(text[found.start..found.end], from) else :as_given
  cases = sample.parts.map(casing.case_of)
  later = later_case(cases)
  first = cases[0] else later else :lower
  Style { join, first, rest: if join is :humps { :title } else { later else first } }
}

// Returns none if the occurrence doesn't show how words are joined, as a single word doesn't.
fn Sample.join(self, whole: Str, from: Phrase) -> Join? {
  if @gaps.any(gap => gap.chars.any(c => c.is_space())) {
    return :spaces(@gaps.map(gap => Text(if gap.chars.all(c => c.is_space()) { gap } else { " " })))
  }

  if @gaps.first_where(gap => not gap.is_empty()) is some(gap) { return :separator(gap) }
  if phrases.has_hump(whole) { return :humps }
  if @parts.size < from.words.size { :run_together } else { none }
}

// One capitalized word is enough, since a title has small words too.
fn later_case(cases: [Case?]) -> Case? {
  if cases[1..].has(some(:title)) { :title } else { cases[1..].filter_map(case => case).first() }
}
