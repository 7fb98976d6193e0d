// Decides which occurrences are renamed when some of them overlap.

import ./search { Occurrence }

// Returns the winners in the order of the text. The term with more words wins, then the one that
// begins first, and then the longer one. An occurrence that has lost doesn't block any other.
pub fn winners(found: [Occurrence], text_size: Size) -> List<Occurrence> {
  proved require every each in found { each.end <= text_size }
  claim are_winners(result, found)

  ranked = found.sorted_by(each => (-each.word_count, each.start, -each.end))
  var is_taken = List.filled(text_size, false), chosen = List<Occurrence>()
  for rank, each in ranked {
    invariant every winner in chosen {
      every later in ranked[rank..] { is_no_weaker(winner, later) }
    }

    invariant every at in 0..text_size {
      is_taken[at] == any winner in chosen { winner.start <= at < winner.end }
    }

    invariant every i in 0..chosen.size {
      every j in 0..i { not overlap(chosen[i], chosen[j]) }
    }

    invariant every done in ranked[..rank] {
      any winner in chosen { covers(winner, done) }
    }

    if is_taken[each.start..each.end].has(true) { continue }
    prove every winner in chosen { not overlap(winner, each) } by {
      prove if overlap(winner, each) { is_taken[max(winner.start, each.start)] }
    }

    is_taken[each.start..each.end].fill(true)
    chosen.push(each)
  }

  chosen.sort_by(each => each.start)
  chosen
}

// The winners were found, and none overlaps the next. An occurrence is only left behind for one
// that overlaps it and is no weaker, and never for a shorter one inside it.
pub spec fn are_winners(chosen: [Occurrence], found: [Occurrence]) -> Bool {
  (every winner in chosen { found.has(winner) })
    and (every at in 1..chosen.size { chosen[at - 1].end <= chosen[at].start })
    and every each in found {
      any winner in chosen { covers(winner, each) and not lies_inside(winner, each) }
    }
}

spec fn lies_inside(inner: Occurrence, outer: Occurrence) -> Bool {
  outer.start <= inner.start
    and inner.end <= outer.end
    and inner.end - inner.start < outer.end - outer.start
}

spec fn overlap(a: Occurrence, b: Occurrence) -> Bool { a.start < b.end and b.start < a.end }

// A winner also covers itself.
spec fn covers(winner: Occurrence, other: Occurrence) -> Bool {
  overlap(winner, other) and is_no_weaker(winner, other)
}

spec fn is_no_weaker(a: Occurrence, b: Occurrence) -> Bool {
  if a.word_count != b.word_count { return a.word_count > b.word_count }
  if a.start != b.start { a.start < b.start } else { a.end >= b.end }
}
