// An "a" or "an" agrees with a new term whose article was given.

import rename { Article, Renamer, Renaming, Term }

import ./helpers { renaming }

test "an article is part of the new term in a conflict" {
  with_a = renaming("error", "user fault", :a)
  other = renaming("error", "user fault", each(some(Article.an), none))
  expect Renamer.new(each([with_a, other], [other, with_a])) fails :conflict("error")
  expect Renamer.new([with_a, with_a]).apply("the error").text == "the user fault"
}

test "articles conflict even where only the plurals are shared" {
  expect Renamer.new([
    renaming("axe", "ox|oxen", :an),
    renaming("axis|axes", "bull|oxen", :a),
  ]) fails :conflict("axes")
}

test "an old term's article causes no conflict" {
  to = Term("fault", "faults", :a)
  renamer = Renamer.new([
    Renaming { from: Term("error", "errors", :an), to },
    Renaming { from: Term("error", "errors"), to },
  ])
  expect renamer.apply("the error").text == "the fault"
}
