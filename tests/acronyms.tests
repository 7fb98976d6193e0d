// The capitals of an acronym are its spelling, and not a style.

import random

import rename { Convention }

import ./helpers { draw_surroundings, renamed, renaming }

test "an old acronym's capitals don't spread to the new term" {
  (before, after) = each(
    ("the URL is", "the web link is"),
    ("Done. URLs go here", "Done. Web links go here"),
    ("THE URL IS", "THE WEB LINK IS"),
    ("Our URL Guide", "Our Web Link Guide"),
    ("parseURL", "parseWebLink"),
    ("URLParser", "WebLinkParser"),
    ("allURLsFor", "allWebLinksFor"),
    ("BASE_URL", "BASE_WEB_LINK"),
    ("base_url", "base_web_link"),
    ("URL-based", "web-link-based"),
    ("URL = 1", "WEB_LINK = 1"),
  )

  expect renamed(before, [("URL", "web link")]) == after
}

test "a new acronym keeps its capitals in prose, and follows the style of an identifier" {
  expect renamed("an access token, accessToken, AccessTokens, access_token", [
    ("access token", "API key"),
  ]) == "an API key, apiKey, ApiKeys, api_key"
  expect renamed("Line items, LINE_ITEM", [("line item", "GitHub issue")])
    == "GitHub issues, GITHUB_ISSUE"
}

test "one acronym replaces another letter for letter" {
  expect renamed("URL URLs url parseURL parseUrl BASE_URLS URLIsValid", [
    each(("URL", "URI"), ("url", "uri")),
  ]) == "URI URIs uri parseURI parseUri BASE_URIS URIIsValid"
}

test "an acronym is noticed even if the term was given in lower case" {
  expect renamed("HTTPServer, the HTTP server", [("http server", "web host")])
    == "WebHost, the web host"
  expect renamed("parseURL, the URLs", [("url", "web link")]) == "parseWebLink, the web links"
}

test "an acronym that both terms have is left as it was" {
  expect renamed("userID UserID userId userIDs USER_ID", [("user id", "account id")])
    == "accountID AccountID accountId accountIDs ACCOUNT_ID"
}

test "an acronym doesn't begin a sentence as the letter of T-shirt does" {
  expect renamed("API-key", [("API key", "access token")]) == "access-token"
}

test "terms that are given in capitals still match each occurrence's case" {
  expect renamed("cat Cat CAT", [("CAT|CATS", "DOG|DOGS")]) == "dog Dog DOG"
}

test "a single capital or a number doesn't set the case" {
  expect renamed("our plan B, PLAN_B, planB", [("plan b", "last resort")])
    == "our last resort, LAST_RESORT, lastResort"
  expect renamed("an S3 bucket, s3_bucket, myS3Bucket", [("S3 bucket", "blob store")])
    == "an blob store, blob_store, myBlobStore"
}

test "an acronym beside another isn't taken for shouting" {
  expect renamed("Set the API URL. URL IDs are unique.", [("URL", "link")])
    == "Set the API link. Link IDs are unique."
}

test "one or two acronyms beside another make no difference, in a sentence or in shouting" {
  (before, after) = (each("", "API ", "REST API "), each("", " ID", " ID TTL"))
  (sentence, expected) = each(
    ("Set the <URL>.", "web link"),
    ("the <URLs>, then", "web links"),
    ("set the <URL> now", "web link"),
    ("so, <URL> is set", "web link"),
    ("SET THE <URL>.", "WEB LINK"),
    ("so, <URL> IS SET", "WEB LINK"),
    ("we said: SET THE <URL> NOW, and left", "WEB LINK"),
  )

  text = sentence.replace("<", before).replace(">", after)
  changes = rename.all(text, [renaming("URL", "web link")]).changes
  expect (text, changes.map(change => change.after)) == (text, [expected])
}

test "a one-letter word before an acronym doesn't hide the capitals before it" {
  (before, after) = each(
    ("PLEASE ENTER A URL", "PLEASE ENTER AN ADDRESS"),
    ("A URL is a URL.", "An address is an address."),
    ("Read the Plan A URL", "Read the Plan A address"),
  )

  expect rename.all(before, [renaming("URL", "address|addresses", :an)], :prose).text == after
}

test "in any sentence, capitals count past one-letter words, and nothing else does" {
  (start, is_shouted) = each(
    ("PLEASE ENTER ", true),
    ("so, SET ", true),
    ("GO, ", false),
    ("Enter ", false),
    ("set the REST ", false),
  )

  end = each("", ".", " NOW", " Now", " now", " ID is set")
  acronym = each("URL", "URLs", "S3")
  renamer = rename.Renamer.new([renaming("URL", "web link"), renaming("S3", "blob store")])
  expected = renamer.apply("{if is_shouted { start } else { "x, " }}{acronym}{end}", :prose)
  for letters in ["A", "É", "I A", "A B C D"] {
    text = "{start}{letters} {acronym}{end}"
    expect (text, renamer.apply(text, :prose).changes[0].after) == (text, expected.changes[0].after)
  }
}

// A plural acronym, such as "URLs", whose new term ends with an "s" of its own.

test "a new term that's its own plural isn't written as a plural acronym" {
  expect renamed("URLs, IDs", [("url", "news|news"), ("id", "status|status")]) == "NEWS, STATUS"
  expect renamed("URLs", [("url", "uri")]) == "URIs"
}

// Each is a new term, and how its plural ends in capitals.
const endings: List<(Text, Text)> = [
  ("news|news", "NEWS"),
  ("NEWS|news", "NEWS"),
  ("hot news|hot news", "NEWS"),
  ("bill of goods|bills of goods", "GOODS"),
  ("access|access", "ACCESS"),
  ("status|statuses", "STATUSES"),
  ("uri|uris", "URIs"),
  ("os|oss", "OSs"),
  ("news link|news links", "LINKs"),
]

test "in capitals, a final s is only small if the plural added it" (
  seed: u64,
  convention: Convention,
) {
  var rng = random.new(seed)
  for (to, ending) in endings {
    for place in ["%", "ALL % NOW", "MAX_%", "parse%", "%.size"] {
      text = place.replace("%", "URLs")
      around = "{draw_surroundings(edit rng)}{text}{draw_surroundings(edit rng)}"
      for change in rename.all(around, [renaming("url", to)], convention).changes {
        written = change.after.last_bytes(ending.size)
        stem = ending[..ending.size - 1]
        if written.starts_with(stem) { expect written == ending }
      }
    }

    expect renamed("MAX_URLs", [("url", to)], convention).ends_with(ending)
  }
}

test "a singular never gets a small s, even where the old one has it" {
  expect renamed("DNs", [("dns|dns", "bus|busses")]) == "BUS"
}

test "an acronym that both terms have doesn't keep a small s that's the new singular's" {
  expect renamed("userIDs", [("user id", "host IDS|host IDS")]) == "hostIDS"
  expect renamed("userIDs", [("user id", "host IDs|host IDs")]) == "hostIDs"
}

test "if two renamings share their plurals, the s of either singular is kept, in either order" {
  axe = ("axe|axes", "new|news")
  axis = ("axis|axes", "news|news")
  expect renamed("AXEs", each([axe, axis], [axis, axe])) == "NEWS"
}
