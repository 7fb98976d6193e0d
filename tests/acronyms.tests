import rename

import ./helpers { renamed, renaming }

test "an old acronym's capitals don't spread to the new term" {
  (before, after) = each(
    ("the URL is", "the web link is"),
    ("Done. URLs go here", "Done. Web links go here"),
    ("THE URL IS", "THE WEB LINK IS"),
    ("Our URL Guide", "Our Web Link Guide"),
    ("parseURL", "parseWebLink"),
    ("URLParser", "WebLinkParser"),
    ("allURLsFor", "allWebLinksFor"),
    ("BASE_URL", "BASE_WEB_LINK"),
    ("base_url", "base_web_link"),
    ("URL-based", "web-link-based"),
    ("URL = 1", "WEB_LINK = 1"),
  )

  expect renamed(before, [("URL", "web link")]) == after
}

test "a new acronym keeps its capitals in prose, and follows the style of an identifier" {
  expect renamed("an access token, accessToken, AccessTokens, access_token", [
    ("access token", "API key"),
  ]) == "an API key, apiKey, ApiKeys, api_key"
  expect renamed("Line items, LINE_ITEM", [("line item", "GitHub issue")])
    == "GitHub issues, GITHUB_ISSUE"
}

test "one acronym replaces another letter for letter" {
  expect renamed("URL URLs url parseURL parseUrl BASE_URLS URLIsValid", [
    each(("URL", "URI"), ("url", "uri")),
  ]) == "URI URIs uri parseURI parseUri BASE_URIS URIIsValid"
}

test "an acronym is noticed even if the term was given in lower case" {
  expect renamed("HTTPServer, the HTTP server", [("http server", "web host")])
    == "WebHost, the web host"
  expect renamed("parseURL, the URLs", [("url", "web link")]) == "parseWebLink, the web links"
}

test "an acronym that both terms have is left as it was" {
  expect renamed("userID UserID userId userIDs USER_ID", [("user id", "account id")])
    == "accountID AccountID accountId accountIDs ACCOUNT_ID"
}

test "an acronym doesn't begin a sentence as the letter of T-shirt does" {
  expect renamed("API-key", [("API key", "access token")]) == "access-token"
}

test "terms that are given in capitals still match each occurrence's case" {
  expect renamed("cat Cat CAT", [("CAT|CATS", "DOG|DOGS")]) == "dog Dog DOG"
}

test "a single capital or a number doesn't set the case" {
  expect renamed("our plan B, PLAN_B, planB", [("plan b", "last resort")])
    == "our last resort, LAST_RESORT, lastResort"
  expect renamed("an S3 bucket, s3_bucket, myS3Bucket", [("S3 bucket", "blob store")])
    == "an blob store, blob_store, myBlobStore"
}

test "an acronym beside another isn't taken for shouting" {
  expect renamed("Set the API URL. URL IDs are unique.", [("URL", "link")])
    == "Set the API link. Link IDs are unique."
}

test "one or two acronyms beside another make no difference, in a sentence or in shouting" {
  (before, after) = (each("", "API ", "REST API "), each("", " ID", " ID TTL"))
  (sentence, expected) = each(
    ("Set the <URL>.", "web link"),
    ("the <URLs>, then", "web links"),
    ("set the <URL> now", "web link"),
    ("so, <URL> is set", "web link"),
    ("SET THE <URL>.", "WEB LINK"),
    ("so, <URL> IS SET", "WEB LINK"),
    ("we said: SET THE <URL> NOW, and left", "WEB LINK"),
  )

  text = sentence.replace("<", before).replace(">", after)
  changes = rename.all(text, [renaming("URL", "web link")]).changes
  expect (text, changes.map(change => change.after)) == (text, [expected])
}

test "a one-letter word before an acronym doesn't hide the capitals before it" {
  (before, after) = each(
    ("PLEASE ENTER A URL", "PLEASE ENTER AN ADDRESS"),
    ("A URL is a URL.", "An address is an address."),
    ("Read the Plan A URL", "Read the Plan A address"),
  )

  expect rename.all(before, [renaming("URL", "address|addresses", :an)], :prose).text == after
}

test "in any sentence, capitals count past one-letter words, and nothing else does" {
  (start, is_shouted) = each(
    ("PLEASE ENTER ", true),
    ("so, SET ", true),
    ("GO, ", false),
    ("Enter ", false),
    ("set the REST ", false),
  )

  end = each("", ".", " NOW", " Now", " now", " ID is set")
  acronym = each("URL", "URLs", "S3")
  renamer = rename.Renamer.new([renaming("URL", "web link"), renaming("S3", "blob store")])
  expected = renamer.apply("{if is_shouted { start } else { "x, " }}{acronym}{end}", :prose)
  for letters in ["A", "É", "I A", "A B C D"] {
    text = "{start}{letters} {acronym}{end}"
    expect (text, renamer.apply(text, :prose).changes[0].after) == (text, expected.changes[0].after)
  }
}
