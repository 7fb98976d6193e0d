// Tells a spelling of a term's numbers from another number, as "Android44" is from "Android 44".

import ./words

// A run of digits. `first` and `size` only count digits, so they're the same in any spelling.
data Run { first: Size, size: Size, touches_letter: Bool }

fn runs_of(text: Str) -> List<Run> {
  kinds = text.char_list().map(words.kind_of).filter(kind => kind is not :mark | :invisible)
  var runs = List<Run>(), first: Size = 0, size: Size = 0
  for at, kind in kinds {
    invariant first + size <= at

    if kind is not :digit { continue }
    size += 1
    if kinds.get(at + 1) is some(:digit) { continue }
    touches_letter = is_letter(kinds.get(at - size)) or is_letter(kinds.get(at + 1))
    runs.push(Run { first, size, touches_letter })
    first += size
    size = 0
  }

  runs
}

fn is_letter(kind: words.Kind?) -> Bool { kind is some(:lower | :upper | :caseless) }

// The `first` and `size` of each run of digits in a term, as it was given.
pub type Digits { runs: Set<(Size, Size)> }

pub fn Digits.of(term: Str) -> Digits {
  Digits { runs: Set.of(runs_of(term).map(run => (run.first, run.size))) }
}

// Numbers that are run together are in a name if a letter of the term touches them.
pub type Reading = as_given | in_name | other_number

// `occurrence` has the term's letters and digits.
pub fn Digits.read(self, occurrence: Str) -> Reading {
  if @runs.size < 2 { return :as_given }
  joined = runs_of(occurrence).filter(run => not @runs.has((run.first, run.size)))
  if joined.is_empty() { return :as_given }
  if joined.all(run => run.touches_letter) { :in_name } else { :other_number }
}
