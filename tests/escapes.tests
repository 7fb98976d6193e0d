// With a syntax, a string's escapes stay as they are.

import rename { Syntax }

import ./helpers { renamed }

const letters: List<(Str, Str)> = [("n", "count"), ("x", "left"), ("d", "day")]
const message = ("message", "order note")

test "an escape's letter isn't renamed" {
  expect renamed(`print(n, x, d, "a\n\x41\d")`, letters, :snake_case, :hash)
    == `print(count, left, day, "a\n\x41\d")`
}

test "an escape's letter begins no word, but the letter after two backslashes does" {
  expect renamed(`"a\name b"`, [("name", "title")], :snake_case, :hash) == `"a\name b"`
  expect renamed(`"a\\name b"`, [("name", "title")], :snake_case, :hash) == `"a\\title b"`
}

test "the next word begins after a line break's or a tab's escape" {
  (before, after) = each(
    (`"Done.\nmessage sent"`, `"Done.\norder note sent"`),
    (`"Done.\nMessage sent"`, `"Done.\nOrder note sent"`),
    (`"ID\tMESSAGE\tDATE now"`, `"ID\tORDER NOTE\tDATE now"`),
    (`r'Done.\rmessage sent'`, `r'Done.\rorder note sent'`),
  )

  expect renamed(before, [message], :snake_case, each(Syntax.all)) == after
}

test "any other letter after a backslash may begin a longer word" {
  expect renamed(`"App\Message"`, [message], :snake_case, :hash) == `"App\OrderNote"`
  expect renamed(`"Done.\\nmessage sent"`, [message], :snake_case, :hash)
    == `"Done.\\nmessage sent"`
}
