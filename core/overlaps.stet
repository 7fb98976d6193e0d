// Decides which occurrences are renamed when some of them overlap.

import ./occurrences { Occurrence }

// An occurrence, and how many words it counts as.
data Contender { occurrence: Occurrence, word_count: Size }

// Returns the winners in the order of the text. The term with more words wins, then the one that
// begins first, and then the longer one. An occurrence that has lost doesn't block any other.
pub fn winners(found: [Occurrence], text_size: Size) -> List<Occurrence> {
  proved require every each in found { each.end <= text_size }
  claim are_winners(result, found)

  ranked = contenders(found)
    .sorted_by(each => (-each.word_count, each.occurrence.start, -each.occurrence.end))
    .map(each => each.occurrence)
  prove every each in found { ranked.has(each) }

  var is_taken = List.filled(text_size, false), chosen = List<Occurrence>()
  for rank, each in ranked {
    invariant every winner in chosen {
      every later in ranked[rank..] { is_no_weaker(winner, later, found) }
    }

    invariant every at in 0..text_size {
      is_taken[at] == any winner in chosen { winner.start <= at < winner.end }
    }

    invariant every i in 0..chosen.size {
      every j in 0..i { not overlap(chosen[i], chosen[j]) }
    }

    invariant every done in ranked[..rank] {
      any winner in chosen { covers(winner, done, found) }
    }

    if is_taken[each.start..each.end].has(true) { continue }
    prove every winner in chosen { not overlap(winner, each) } by {
      prove if overlap(winner, each) { is_taken[max(winner.start, each.start)] }
    }

    is_taken[each.start..each.end].fill(true)
    chosen.push(each)
  }

  chosen.sort_by(each => each.start)
  chosen
}

// A hump parts words in "iPadOS" but not in "iPadOS app". So an occurrence counts as no more words
// than one that it lies inside, which then wins the tie.
fn contenders(found: [Occurrence]) -> List<Contender> {
  claim every each in result {
    found.has(each.occurrence) and each.word_count == words_of(each.occurrence, found)
  }

  claim every each in found {
    any counted in result { counted.occurrence == each }
  }

  sorted = found.sorted_by(each => (each.start, -each.end, -each.word_count))
  var counted = List<Contender>(), furthest_ends = Map<Size, Size>()
  for at, each in sorted {
    invariant counted.size == at and every i, done in counted {
      done.occurrence == sorted[i] and done.word_count == words_of(sorted[i], found)
    }

    invariant every done in sorted[..at] {
      furthest_ends.get(done.word_count) is some(end) and done.end <= end
    }

    invariant every count, end in furthest_ends {
      any done in sorted[..at] { done.word_count == count and done.end == end }
    }

    // Those before it begin no later, so it lies inside any with fewer words that ends no sooner.
    word_count = fewest_words(each, furthest_ends)
    prove word_count <= words_of(each, found)
    prove word_count >= words_of(each, found)
    counted.push(Contender { occurrence: each, word_count })
    furthest_ends[each.word_count] = max(each.end, furthest_ends.get(each.word_count) else 0)
  }

  counted
}

// `furthest_ends` has, for each count of words, the furthest that an occurrence has reached.
fn fewest_words(each: Occurrence, furthest_ends: Map<Size, Size>) -> Size {
  claim result <= each.word_count
  claim every count, end in furthest_ends { end < each.end or result <= count }
  claim result == each.word_count or (furthest_ends.get(result) is some(end) and each.end <= end)

  var fewest = each.word_count
  for count, end in furthest_ends {
    if each.end <= end { fewest = min(fewest, count) }
  }

  fewest
}

// The winners were found, and none overlaps the next. An occurrence is only left behind for one
// that overlaps it and is no weaker, and never for a shorter one inside it.
pub spec fn are_winners(chosen: [Occurrence], found: [Occurrence]) -> Bool {
  (every winner in chosen { found.has(winner) })
    and (every at in 1..chosen.size { chosen[at - 1].end <= chosen[at].start })
    and every each in found {
      any winner in chosen {
        covers(winner, each, found) and not lies_inside(winner, each)
      }
    }
}

spec fn lies_inside(inner: Occurrence, outer: Occurrence) -> Bool {
  outer.start <= inner.start
    and inner.end <= outer.end
    and inner.end - inner.start < outer.end - outer.start
}

spec fn overlap(a: Occurrence, b: Occurrence) -> Bool { a.start < b.end and b.start < a.end }

// A winner also covers itself.
spec fn covers(winner: Occurrence, other: Occurrence, found: [Occurrence]) -> Bool {
  overlap(winner, other) and is_no_weaker(winner, other, found)
}

spec fn is_no_weaker(a: Occurrence, b: Occurrence, found: [Occurrence]) -> Bool {
  if words_of(a, found) != words_of(b, found) { return words_of(a, found) > words_of(b, found) }
  if a.start != b.start { a.start < b.start } else { a.end >= b.end }
}

// The fewest words of an occurrence and those that it lies inside.
spec fn words_of(each: Occurrence, found: [Occurrence]) -> Int {
  claim result <= each.word_count
  claim every outer in found { not lies_inside(each, outer) or result <= outer.word_count }
  claim result == each.word_count
    or any outer in found { lies_inside(each, outer) and result == outer.word_count }

  last = found.last() else return each.word_count
  fewest = words_of(each, found[..found.size - 1])
  if lies_inside(each, last) { min(fewest, last.word_count) } else { fewest }
}
