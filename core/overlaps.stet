// Decides which occurrences are renamed when some of them overlap.

import ./search { Occurrence }

// Returns the winners in the order of the text. The term with more words wins, then the one that
// begins first, and then the longer one. An occurrence that has lost doesn't block any other.
pub fn winners(found: [Occurrence], text_size: Size) -> List<Occurrence> {
  var is_taken = List.filled(text_size, false), chosen = List<Occurrence>()
  for each in found.sorted_by(each => (-each.word_count, each.start, -each.end)) {
    if is_taken[each.start..each.end].has(true) { continue }
    for at in each.start..each.end { is_taken[at] = true }
    chosen.push(each)
  }

  chosen.sort_by(each => each.start)
  chosen
}
