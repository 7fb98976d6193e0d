// Leaving code, comments or strings as they are.

import rename { Part, Renamer }

import ./helpers { renaming }

const source = `d["message"] = f"Bad message #{message}" + "No %(message)s here"`

test "code inside a string is still renamed when strings are left alone" {
  result = rename.all(source, [renaming("message", "order note")], :snake_case, :hash, [:string])
  expect result.text == `d["message"] = f"Bad message #{order_note}" + "No %(message)s here"`
  expect result.changes.map(change => change.column) == [32]
}

test "a stored key can be left alone, as README.md shows" {
  renamer = Renamer.new([renaming("message", "order note")])
  text = `d["message"] = message  # The message`
  expect renamer.apply(text, :snake_case, :hash, leave_alone: [:string]).text
    == `d["message"] = order_note  # The order note`
}

test "nothing changes if all three parts are left alone" {
  renamer = Renamer.new([renaming("message", "order note")])
  result = renamer.apply("{source} # message", :snake_case, :hash, leave_alone: Part.all)
  expect result.text == "{source} # message"
  expect result.changes.is_empty()
}

test "without a syntax, a text has no parts to leave alone" {
  renamer = Renamer.new([renaming("message", "order note")])
  expect renamer.apply(source, leave_alone: Part.all) == renamer.apply(source)
}
