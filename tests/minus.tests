// A hyphen beside an occurrence in source code, which may be a minus or may join a name.

import random

import rename { Convention }

import ./helpers { draw_surroundings, guesses, pick, renamed, renamer_of, rewrites }

const count = ("count", "item total")

test "in code, a hyphen before a digit is a minus" {
  text = "a[count-1] + max_count-1"
  expect renamed(text, [count], :snake_case) == "a[item_total-1] + max_item_total-1"
  expect guesses(text, [count], :snake_case) == [true, false]
  expect renamed("a[count-1]", [count], :camel_case) == "a[itemTotal-1]"
  expect renamed("a[count-1]", [count]) == "a[item-total-1]"
}

test "in code, any other hyphen joins the new words, as a guess" {
  text = "end-count; run --count"
  expect renamed(text, [count], :snake_case) == "end-item-total; run --item-total"
  expect guesses(text, [count], :snake_case) == [true, true]
  expect renamed(text, [("count", "total")], :snake_case) == "end-total; run --total"
  expect guesses(text, [("count", "total")], :snake_case) == [false, false]
}

const old_terms: List<Text> = ["count", "URL", "e-mail", "line item"]
const new_terms: List<Text> = ["total", "item total", "itemTotal", "item-total", "API key"]

test "in code, subtracting a number from a word is renamed just as adding one is" (seed: u64) {
  var rng = random.new(seed)
  for word in ["count", "Counts", "COUNT", "URLs", "email"] {
    (before, after) = (draw_surroundings(edit rng), draw_surroundings(edit rng))
    for number in ["1", "0x1f", "٣"] {
      for convention in [Convention.snake_case, :camel_case] {
        renamer = renamer_of(old_terms, pick(edit rng, new_terms))
        text = "{before}{word}-{number}{after}"
        expect (text, rewrites(renamer.apply(text, convention)))
          == (text, rewrites(renamer.apply("{before}{word}+{number}{after}", convention)))
      }
    }
  }
}

test "in code, hyphens that an occurrence didn't have are never written without a guess" (
  seed: u64,
) {
  var rng = random.new(seed)
  for word in ["count", "Counts", "URL", "email", "lineItem", "line_item"] {
    for (left, right) in [("", ""), ("-", ""), ("--", ""), ("", "-"), ("-", "-")] {
      text = "{draw_surroundings(edit rng)}{left}{word}{right}{draw_surroundings(edit rng)}"
      for convention in [Convention.snake_case, :camel_case] {
        renamer = renamer_of(old_terms, pick(edit rng, new_terms))
        for (_, after, is_guess) in rewrites(renamer.apply(text, convention)) {
          expect (text, after.has('-') and not is_guess) == (text, false)
        }
      }
    }
  }
}

test "in code, a hyphen that's no minus is read as by default, and is a guess if it's all there is" {
  (text, after, is_guess) = each(
    ("count-x", "item-total-x", true),
    ("end-count-1", "end-item-total-1", true),
    ("1-count", "1-item-total", true),
    ("--count-1", "--item-total-1", true),
    ("e-mail-1", "item-total-1", true),
    ("line-item-1", "item-total-1", false),
    ("end-count_id", "end-item_total_id", false),
    ("end-countId", "end-itemTotalId", false),
  )

  pairs = [count, ("e-mail", "item total"), ("line item", "item total")]
  convention = each(Convention.all)
  expect renamed(text, pairs, convention) == after
  expect guesses(text, pairs, convention) == [is_guess and convention is :snake_case | :camel_case]
}
