// Terms with digits that were given apart, as in "1.0".

import ./helpers { guesses, renamed }

test "another number isn't changed" {
  expect renamed(
    "See Section 1.2 and Section 12.",
    [("Section 1.2|Section 1.2", "Section 1.3|Section 1.3")],
    :prose,
  ) == "See Section 1.3 and Section 12."
  expect renamed(`version = "1.0"; retries = 10`, [("1.0|1.0", "2.0|2.0")], :snake_case, :hash)
    == `version = "2.0"; retries = 10`
}

test "digits are found run together where a letter of the term touches them, as a guess" {
  text = "Android44Dir is not for Android 44."
  pairs = [("Android 4.4|Android 4.4", "Android 5.1|Android 5.1")]
  expect renamed(text, pairs, :prose) == "Android51Dir is not for Android 44."
  expect guesses(text, pairs, :prose) == [true]
}
