// Occurrences that have a line break inside them.

import ./helpers { renamed }

test "a line break doesn't take the place of the new term's own punctuation" {
  expect renamed("a line\nitem", [("line item", "end-user plan")]) == "a end-user\nplan"
  expect renamed("Line\nItem", [("line item", "St. Louis")]) == "St.\nLouis"
}
