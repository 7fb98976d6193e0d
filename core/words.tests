// Returns the text with a bar at each edge inside it.
fn marked(text: Str) -> Text {
  var pieces = List<Text>(), at: Size = 0
  for end in 1..=text.size {
    if not is_edge(text, end) { continue }
    pieces.push(text[at..end])
    at = end
  }

  pieces.join("|")
}

test "words end at separators, humps and digits" {
  expect marked("") == ""
  expect marked("a category.") == "a| |category|."
  expect marked("LINE_ITEM__ID") == "LINE|_|ITEM|_|_|ID"
  expect marked("getLineItems") == "get|Line|Items"
  expect marked("item20b") == "item|20|b"
}

test "an acronym is a word, with its plural" {
  expect marked("HTTPServer") == "HTTP|Server"
  expect marked("getAUser") == "get|A|User"
  expect marked("URLs") == "URLs"
  expect marked("APIs") == "APIs"
  expect marked("userIDsByName") == "user|IDs|By|Name"
  expect marked("URLIsValid") == "URL|Is|Valid"
  expect marked("PDFAsset") == "PDF|Asset"
}

test "an apostrophe doesn't make words of a word's parts" {
  expect marked("can't CAN’T") == "can't| |CAN’T"
  expect marked("o'clock O'CLOCK") == "o'clock| |O'CLOCK"
  expect marked("F'STOP'") == "F|'|STOP|'"
  expect marked("cat's we’re") == "cat|'s| |we|’re"
  expect marked("f'cat' 's'") == "f|'|cat|'| |'|s|'"
  expect marked("zoo'cat'") == "zoo|'|cat|'"
}

test "other scripts have words too" {
  expect marked("caféÉclair") == "café|Éclair"
  expect marked("мойКот") == "мой|Кот"
  expect marked("这个cat很") == "这个|cat|很"
  expect marked("Hawaiʻi") == "Hawaiʻi"
}

test "marks and invisible characters don't end a word" {
  expect marked("cafe\u{301}s") == "cafe\u{301}s"
  expect marked("XE\u{301}clair") == "X|E\u{301}clair"
  expect marked("cat\u{ad}egory") == "cat\u{ad}egory"
  expect marked("\u{feff}cat\u{200e} ") == "\u{feff}|cat|\u{200e}| "
  expect marked("cat\u{200b}dog") == "cat|\u{200b}|dog"
}

test "a key ignores case and encoding, but not accents" {
  expect key_of("Straße") == key_of("STRASSE")
  expect key_of("CAFÉ") == key_of("cafe\u{301}")
  expect key_of("ΟΔΟΣ") == key_of("οδος")
  expect key_of("cate\u{ad}gory") == "category"
  expect key_of("’s") == "'s"
  expect key_of("café") != "cafe"
}

test "any text is the sum of its pieces" (text: Text) {
  expect marked(text).replace("|", "") == text.replace("|", "")
}

// These have all the places where particular letters decide an edge.
const lettered: List<Text> = [
  "can't CAN’T can'tx",
  "o'clock zoo'cat",
  "cat's we’ll we'llx f'cat' 's'",
  "URLs URLsFor URLIsValid URLAsText PDFAsset",
]

test "an invisible character neither makes an edge nor hides one" {
  text = each(lettered)
  for at in 0..=text.size {
    if not text.is_boundary(at) { continue }
    hidden = marked("{text[..at]}\u{ad}{text[at..]}")
    expect hidden.replace("\u{ad}", "").replace("||", "|").trim_chars("|") == marked(text)
  }
}

test "the encoding of an accent doesn't move an edge" {
  accent = each("\u{301}", "\u{307}")
  text = each(lettered)
  for at in 1..=text.size {
    if not text[at - 1].is_letter() { continue }
    accented = "{text[..at]}{accent}{text[at..]}"
    expect unicode.nfc(marked(accented)) == marked(unicode.nfc(accented))
  }
}
