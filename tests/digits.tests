// Terms with digits in them.

import rename { Convention }

import ./helpers { guesses, renamed, renaming }

// A digit at either end of an old term may touch a letter without making a hump.

test "a new term doesn't run into the word that a digit followed" {
  expect renamed("show404Page", [("404 page", "error screen")]) == "showErrorScreen"
  expect renamed("my3dModel", [("3D model", "mesh file")]) == "myMeshFile"
  expect renamed("HTTP404_PAGE", [("404 page", "error screen")]) == "HTTP_ERROR_SCREEN"
}

test "a term that touches a letter is part of a name, and gets no space" {
  expect renamed("enable2FA", [("2FA", "second factor")]) == "enableSecondFactor"
  expect renamed("enable2fa", [("2FA", "second factor")]) == "enable_second_factor"
  expect renamed("s3URL", [("S3", "blob store")]) == "blobStoreURL"
}

test "the word before is parted in the occurrence's own way, and only from a letter" {
  expect renamed("ENABLE2FA, HTTP404, my_show404", [("2FA", "zip code"), ("404", "miss")])
    == "ENABLE_ZIP_CODE, HTTP_MISS, my_show_miss"
  expect renamed("error404 page, my404.page_id", [("404 page", "hint"), ("404.page_id", "a.b_c")])
    == "error hint, my_a.b_c"
  expect renamed("my3dmodel", [("3D model", "mesh file")]) == "mymeshfile"
  expect renamed("get2FA, my_get2FA, HTTP2FANow", [("2FA", "3FA")])
    == "get3FA, my_get3FA, HTTP3FANow"
  expect renamed("get2FA", [("2FA", "MFA")]) == "getMFA"
}

// Each is an old term, and one of its spellings in a name.
const spellings: List<(Text, Text)> = [
  ("2FA", "2FA"),
  ("2FA", "2fa"),
  ("2fa", "2FA"),
  ("404", "404"),
  ("404 page", "404Page"),
  ("404 page", "404page"),
  ("404 page", "404_page"),
  ("404 page", "404-PAGE"),
  ("3D model", "3dModel"),
  ("3D model", "3DModel"),
  ("3D model", "3d_model"),
  ("猫", "猫"),
]

const starts: List<Text> = ["show", "Show", "HTTP", "x", "é", "my_show", "MY_SHOW", "myShow", "a-b"]

// Whether a reader would see a word begin at `at`.
fn begins_word(name: Str, at: Size) -> Bool {
  previous = name[..at].char_list().last() else return true
  is_hump = name[at] is 'A'..='Z' and (previous is not 'A'..='Z' or name[at + 1] is 'a'..='z')
  previous is '_' | '-' or is_hump
}

test "in any name, the new term begins a word of its own and brings no space" {
  (from, spelling) = each(spellings)
  to = each("zip", "zip code", "ZIP code", "zipCode", "zip-code")
  convention = each(Convention.all)
  for start in starts {
    for end in ["", "Now", "_now", "-now"] {
      name = "{start}{spelling}{end}"
      result = rename.all(name, [renaming(from, to)], convention)
      at = result.text.lower_ascii().find_bytes("zip") else panic("{name} is renamed")
      expect (result.text, begins_word(result.text, at)) == (result.text, true)
      expect (result.text, result.text.has(' ')) == (result.text, false)
    }
  }
}

test "a name gets no space if a letter follows the term's last digit" {
  name = "{each("s3", "S3")}{each("URL", "X", "bucket", "Bucket", "é")}"
  result = rename.all(name, [renaming(each("s3", "S3"), "blob store")], each(Convention.all))
  expect result.changes.size == 1 and not result.text.has(' ')
}

// Digits that were given apart, as in "1.0".

test "another number isn't changed" {
  expect renamed(
    "See Section 1.2 and Section 12.",
    [("Section 1.2|Section 1.2", "Section 1.3|Section 1.3")],
    :prose,
  ) == "See Section 1.3 and Section 12."
  expect renamed(`version = "1.0"; retries = 10`, [("1.0|1.0", "2.0|2.0")], :snake_case, :hash)
    == `version = "2.0"; retries = 10`
}

test "digits are found run together where a letter of the term touches them, as a guess" {
  text = "Android44Dir is not for Android 44."
  pairs = [("Android 4.4|Android 4.4", "Android 5.1|Android 5.1")]
  expect renamed(text, pairs, :prose) == "Android51Dir is not for Android 44."
  expect guesses(text, pairs, :prose) == [true]
}

test "digits that were given apart by an apostrophe aren't taken for one number either" {
  pairs = [("size 5'10|size 5'10", "tall|tall")]
  expect renamed("size 5'10, size 510, size510", pairs) == "tall, size 510, tall"
}

test "a number that isn't the term blocks no other" {
  expect renamed("10 or 1.0", [("1.0|1.0", "2.0|2.0"), ("10|10", "11|11")], :prose) == "11 or 2.0"
  expect renamed("Section 12", [("Section 1.2", "Annex"), ("section", "part")]) == "Part 12"
}

// What stands between each word and the next in the text. A term is given with signs or spaces.
fn all_gaps(count: Int) -> List<List<Text>> {
  var all: List<List<Text>> = [[]]
  for _ in 0..count {
    all = all.flat_map(gaps => ["", "-"].map(gap => gaps + [Text(gap)]))
  }

  all
}

fn is_number(word: Str) -> Bool { word is "1" | "20" | "٣" }

test "however a term's words are joined, numbers only run together in a name, and that's a guess" {
  words =
    each("1 20", "1 20 ٣", "v 1 20", "1 20 v", "v 1 20 ٣", "1 20 版 ٣ 1", "1 v 20").words().list()
  from = words.join(each(".", " ", "_", "-", ". "))
  around = each("", "x", "_")
  convention = each(Convention.all)
  for gaps in all_gaps(words.size - 1) {
    text = words[0] + List.filled_by(gaps.size, at => gaps[at] + words[at + 1]).join("")

    // Each name is some of the term's words with nothing between them.
    var names: List<List<Str>> = [[words[0]]]
    for at, gap in gaps {
      if not gap.is_empty() { names.push([]) }
      names[names.size - 1].push(words[at + 1])
    }

    is_other_number = names.any(name => name.size > 1 and name.all(is_number))
    is_guess = names.any(name => {
      List.filled_by(name.size - 1, at => is_number(name[at]) and is_number(name[at + 1])).has(true)
    })

    // A letter that isn't the term's makes no difference.
    placed = "{if is_number(words[0]) { around } else { "" }}{text}"
    changes = rename.all(placed, [renaming("{from}|{from}", "z|z")], convention).changes
    expect (placed, changes.map(change => (change.before[..], change.is_guess)))
      == (placed, if is_other_number { [] } else { [(text[..], is_guess)] })
  }
}
