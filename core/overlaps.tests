// Takes and returns (start, end, word count) for each occurrence.
fn winners_of(found: [(Size, Size, Size)]) -> List<(Size, Size, Size)> {
  occurrences = found.map(((start, end, word_count)) => {
    Occurrence { start, end, phrase: 0, word_count, gaps: [] }
  })

  winners(occurrences, 20).map(each => (each.start, each.end, each.word_count))
}

test "more words win, even if they begin later or have fewer letters" {
  expect winners_of([(0, 10, 2), (8, 13, 3)]) == [(8, 13, 3)]
}

test "in a tie the first wins, and then the longer" {
  expect winners_of([(2, 9, 2), (0, 3, 2)]) == [(0, 3, 2)]
  expect winners_of([(0, 4, 1), (0, 8, 1)]) == [(0, 8, 1)]
}

test "a loser blocks nothing" {
  expect winners_of([(0, 2, 1), (0, 5, 2), (3, 9, 3)]) == [(0, 2, 1), (3, 9, 3)]
}

test "occurrences that only touch all win" {
  expect winners_of([(4, 8, 2), (0, 4, 1), (8, 20, 1)]) == [(0, 4, 1), (4, 8, 2), (8, 20, 1)]
}

test "one that holds another wins, whatever their counts of words" {
  expect winners_of([each((0, 6, 3), (2, 6, 3), (4, 10, 3)), (0, 10, 2)]) == [(0, 10, 2)]
  expect winners_of([(2, 4, 3), (2, 8, 4), (0, 8, 1)]) == [(0, 8, 1)]
}

test "it gains nothing against a third, and blocks nothing if it loses to that" {
  expect winners_of([(0, 6, 3), (0, 10, 2), (7, 20, 3)]) == [(0, 6, 3), (7, 20, 3)]
}
