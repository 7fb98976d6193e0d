// With a syntax, how a term is found and written in code.

import rename { Convention, Syntax }

import ../helpers { guesses, renamed, renaming }

const message = ("message", "order note")

test "spaces, hyphens and other signs part two names, and block no shorter term" {
  text = "Line item = end-item + line.item + line_item; // one line item"
  pairs = [("line item", "row"), ("item", "cart part")]
  expect renamed(text, pairs, :snake_case, :slash)
    == "Line cart_part = end-cart_part + line.cart_part + row; // one row"
  expect guesses(text, pairs, :snake_case, :slash) == [false, false, false, false, false]
}

test "two lines of code are never joined" {
  text = each("import line\nitem = 3", "x = (tax\n  * line\n  * item)", "// line\n// item")
  expect renamed(text, [("line item", "row")], each(Convention.all), :hash) == text
}

test "a dot or a slash joins the words that it was given between, but a hyphen never does" {
  (from, before, after) = each(
    ("line.item", "line.item + line/item", "cart_row + line/item"),
    ("line/item", "line.item + line/item", "line.item + cart_row"),
    ("line-item", "line-item + line__item", "line-item + cart__row"),
    ("my.line_item", "my.line_item + my.line.item", "cart_row + my.line.item"),
    ("St. Louis", "St. Louis + ST_LOUIS", "St. Louis + CART_ROW"),
  )

  expect renamed(before, [(from, "cart row")], :snake_case, each(Syntax.all)) == after
}

test "a dot counts if any spelling of the term was given with it" {
  (first, second) = each(("line item", "line.item"), ("line.item", "line item"))
  expect renamed("line.item", [(first, "row"), (second, "row")], syntax: :hash) == "row"
}

test "a term that a sign parts doesn't hide another with the same letters" {
  pairs = [("log in page", "door"), ("login.page", "gate")]
  expect renamed("LOG_IN.PAGE + LOGIN.PAGE", pairs, syntax: :hash) == "LOG_IN.PAGE + GATE"
}

test "a lone word follows the convention, and is only a guess if its number is" {
  text = "let message, Message, MESSAGE, --message, message-x"
  expect renamed(text, [message], :camel_case, :slash)
    == "let orderNote, OrderNote, ORDER_NOTE, --orderNote, orderNote-x"
  expect not guesses(text, [message], :camel_case, :slash).has(true)
  expect guesses("let sheep", [("sheep|sheep", "goat")], :camel_case, :slash) == [true]
}

test "by default or with the prose convention, a lone word follows the text's names, as a guess" {
  convention = each(Convention.inferred, :prose)
  (name, after) = each(("getText", "orderNote"), ("get_text", "order_note"))
  text = "let message, end-message, message_id, {name}, {name}, {name}"
  expect renamed(text, [message], convention, :slash)
    .starts_with("let {after}, end-{after}, order_note_id,")
  expect guesses(text, [message], convention, :slash) == [true, true, false]
  expect guesses("let message", [("message", "note")], convention, :slash) == [false]
}

test "a new term is only written as it was given if that keeps it one name" {
  (to, after) = each(
    ("shop.cart_row", "shop.cart_row"),
    ("cart-row", "cart_row"),
    ("cart.\nrow", "cart_row"),
    ("cart_\u{a0}row", "cart_row"),
  )

  expect renamed("m_lineItem", [("m_lineItem", to)], syntax: :slash) == after
}

test "a change that writes a sign in a name is a guess" {
  (to, after, is_guess) = each(
    ("R&D team", "r&d_team_id = 1", true),
    ("C#", "c#_id = 1", true),
    ("guinea pig", "guinea_pig_id = 1", false),
  )

  expect renamed("dog_id = 1", [("dog", to)], :snake_case, :hash) == after
  expect guesses("dog_id = 1", [("dog", to)], :snake_case, :hash) == [is_guess]
}

// Whether the new terms of the next test leave this a name or a path.
fn is_plain(written: Str) -> Bool {
  written.chars.all(c => c is 'a'..='z' | 'A'..='Z' | '_' | '.' | '/' | 'é' | 'É' | '2' | '猫')
}

test "whatever a new term holds, a change is only a guess for it if it writes a sign in code" {
  inside = each("& # + $ , : ( \" ' ’ ` \\ € 🐈 - _ . / é 2 猫".words().list())
  to = each("a{inside}b", "my a{inside}b", "my.a{inside}b_c")
  text = `dog, getDog, DOG_ID, m_dogId, f"{Dog}", "dog_id" # dog_id`
  renamings = [renaming("dog", to), renaming("m_dogId", to)]
  changes = rename.all(text, renamings, each(Convention.snake_case, :camel_case), :hash).changes
  expect changes.size == 7
  for change in changes {
    expect (change.after, change.is_guess)
      == (change.after, change.part is some(:code) and not is_plain(change.after))
  }

  expect guesses("dog_id", [("dog", to)], :snake_case) == [false]
}
