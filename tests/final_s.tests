// A plural acronym, such as "URLs", whose new term ends with an "s" of its own.

import ./helpers { renamed }

test "a new term that's its own plural isn't written as a plural acronym" {
  expect renamed("URLs, IDs", [("url", "news|news"), ("id", "status|status")]) == "NEWS, STATUS"
  expect renamed("URLs", [("url", "uri")]) == "URIs"
}
