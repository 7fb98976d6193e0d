// A plural acronym, such as "URLs", whose new term ends with an "s" of its own.

import random

import rename { Convention }

import ./helpers { draw_surroundings, renamed, renaming }

test "a new term that's its own plural isn't written as a plural acronym" {
  expect renamed("URLs, IDs", [("url", "news|news"), ("id", "status|status")]) == "NEWS, STATUS"
  expect renamed("URLs", [("url", "uri")]) == "URIs"
}

// Each is a new term, and how its plural ends in capitals.
const endings: List<(Text, Text)> = [
  ("news|news", "NEWS"),
  ("NEWS|news", "NEWS"),
  ("hot news|hot news", "NEWS"),
  ("bill of goods|bills of goods", "GOODS"),
  ("access|access", "ACCESS"),
  ("status|statuses", "STATUSES"),
  ("uri|uris", "URIs"),
  ("os|oss", "OSs"),
  ("news link|news links", "LINKs"),
]

test "in capitals, a final s is only small if the plural added it" (
  seed: u64,
  convention: Convention,
) {
  var rng = random.new(seed)
  for (to, ending) in endings {
    for place in ["%", "ALL % NOW", "MAX_%", "parse%", "%.size"] {
      text = place.replace("%", "URLs")
      around = "{draw_surroundings(edit rng)}{text}{draw_surroundings(edit rng)}"
      for change in rename.all(around, [renaming("url", to)], convention).changes {
        written = change.after.last_bytes(ending.size)
        stem = ending[..ending.size - 1]
        if written.starts_with(stem) { expect written == ending }
      }
    }

    expect renamed("MAX_URLs", [("url", to)], convention).ends_with(ending)
  }
}

test "a singular never gets a small s, even where the old one has it" {
  expect renamed("DNs", [("dns|dns", "bus|busses")]) == "BUS"
}

test "an acronym that both terms have doesn't keep a small s that's the new singular's" {
  expect renamed("userIDs", [("user id", "host IDS|host IDS")]) == "hostIDS"
  expect renamed("userIDs", [("user id", "host IDs|host IDs")]) == "hostIDs"
}

test "if two renamings share their plurals, the s of either singular is kept, in either order" {
  axe = ("axe|axes", "new|news")
  axis = ("axis|axes", "news|news")
  expect renamed("AXEs", each([axe, axis], [axis, axe])) == "NEWS"
}
