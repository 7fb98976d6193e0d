// With a syntax, a string's \' is an apostrophe.

import ./helpers { renamed }

test "an escaped apostrophe doesn't split a word" {
  pairs = [("won|won", "yen|yen"), ("clock", "timer")]
  expect renamed(`f('You won\'t pay 5 won at 5 o\'clock')`, pairs, :camel_case, :slash)
    == `f('You won\'t pay 5 yen at 5 o\'clock')`
}

test "a term is found across one, and its backslash goes with it" {
  expect renamed(`f('One buyer\'s row')`, [("buyer's row", "line item")], :camel_case, :slash)
    == `f('One line item')`
}

test "one that's beside a term stays" {
  expect renamed(`f('The cat\'s bowl is \'cat\'')`, [("cat", "dog")], :camel_case, :slash)
    == `f('The dog\'s bowl is \'dog\'')`
}
