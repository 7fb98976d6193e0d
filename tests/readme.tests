// The two examples at the top of README.md.

import rename { Renamer, Renaming, Term }

import ./helpers { renamed }

test "the example for prose" {
  renamings = [
    Renaming {
      from: Term("line item", "line items"),
      to: Term("order entry", "order entries", :an),
    },
  ]

  result = rename.all("Line items are billed. Add a line item.", renamings, :prose)
  expect result.text == "Order entries are billed. Add an order entry."
  expect result.preview() == """
    1:1: [Line items → Order entries] are billed. Add a line item.
    1:28: Line items are billed. Add [a → an] line item.
    1:30: Line items are billed. Add a [line item → order entry].

    """
}

test "the example for source code, which leaves a stored key alone" {
  renamings = [
    Renaming { from: Term("message", "messages"), to: Term("order note", "order notes") },
  ]

  source = `d["message"] = message  # The message`
  result = rename.all(source, renamings, :snake_case, :hash, leave_alone: [:string])
  expect result.text == `d["message"] = order_note  # The order note`
  expect result.preview() == """
    1:16: d["message"] = [message → order_note]  # The message
    1:31: d["message"] = message  # The [message → order note]  (in a comment)  (a guess)

    """
  expect Renamer.new(renamings).apply(source, :snake_case, :hash, leave_alone: [:string]) == result
}

test "source code needs a convention" {
  expect renamed("let message", [("message", "order note")]) == "let order note"
}
