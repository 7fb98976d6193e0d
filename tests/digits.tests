// Old terms that begin or end with a digit, which may touch a letter without making a hump.

import rename { Convention }

import ./helpers { renamed, renaming }

test "a new term doesn't run into the word that a digit followed" {
  expect renamed("show404Page", [("404 page", "error screen")]) == "showErrorScreen"
  expect renamed("my3dModel", [("3D model", "mesh file")]) == "myMeshFile"
  expect renamed("HTTP404_PAGE", [("404 page", "error screen")]) == "HTTP_ERROR_SCREEN"
}

test "a term that touches a letter is part of a name, and gets no space" {
  expect renamed("enable2FA", [("2FA", "second factor")]) == "enableSecondFactor"
  expect renamed("enable2fa", [("2FA", "second factor")]) == "enable_second_factor"
  expect renamed("s3URL", [("S3", "blob store")]) == "blobStoreURL"
}

test "the word before is parted in the occurrence's own way, and only from a letter" {
  expect renamed("ENABLE2FA, HTTP404, my_show404", [("2FA", "zip code"), ("404", "miss")])
    == "ENABLE_ZIP_CODE, HTTP_MISS, my_show_miss"
  expect renamed("error404 page, my404.page_id", [("404 page", "hint"), ("404.page_id", "a.b_c")])
    == "error hint, my_a.b_c"
  expect renamed("my3dmodel", [("3D model", "mesh file")]) == "mymeshfile"
  expect renamed("get2FA, my_get2FA, HTTP2FANow", [("2FA", "3FA")])
    == "get3FA, my_get3FA, HTTP3FANow"
  expect renamed("get2FA", [("2FA", "MFA")]) == "getMFA"
}

// Each is an old term, and one of its spellings in a name.
const spellings: List<(Text, Text)> = [
  ("2FA", "2FA"),
  ("2FA", "2fa"),
  ("2fa", "2FA"),
  ("404", "404"),
  ("404 page", "404Page"),
  ("404 page", "404page"),
  ("404 page", "404_page"),
  ("404 page", "404-PAGE"),
  ("3D model", "3dModel"),
  ("3D model", "3DModel"),
  ("3D model", "3d_model"),
  ("猫", "猫"),
]

const starts: List<Text> = ["show", "Show", "HTTP", "x", "é", "my_show", "MY_SHOW", "myShow", "a-b"]

// Whether a reader would see a word begin at `at`.
fn begins_word(name: Str, at: Size) -> Bool {
  previous = name[..at].char_list().last() else return true
  is_hump = name[at] is 'A'..='Z' and (previous is not 'A'..='Z' or name[at + 1] is 'a'..='z')
  previous is '_' | '-' or is_hump
}

test "in any name, the new term begins a word of its own and brings no space" {
  (from, spelling) = each(spellings)
  to = each("zip", "zip code", "ZIP code", "zipCode", "zip-code")
  convention = each(Convention.all)
  for start in starts {
    for end in ["", "Now", "_now", "-now"] {
      name = "{start}{spelling}{end}"
      result = rename.all(name, [renaming(from, to)], convention)
      at = result.text.lower_ascii().find_bytes("zip") else panic("{name} is renamed")
      expect (result.text, begins_word(result.text, at)) == (result.text, true)
      expect (result.text, result.text.has(' ')) == (result.text, false)
    }
  }
}

test "a name gets no space if a letter follows the term's last digit" {
  name = "{each("s3", "S3")}{each("URL", "X", "bucket", "Bucket", "é")}"
  result = rename.all(name, [renaming(each("s3", "S3"), "blob store")], each(Convention.all))
  expect result.changes.size == 1 and not result.text.has(' ')
}
