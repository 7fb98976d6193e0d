// With a syntax, each occurrence is in code, one comment or one string, and any of those may be
// left alone.

import rename { Convention, Part, Renamer, Syntax }

import ../helpers { parts, renamed, renaming }

const line_item = ("line item", "cart row")

test "each change says which part it's in, and so does the preview" {
  text = `sheep(f"sheep{sheep}") # sheep`
  expect parts(text, [("sheep", "goat")], :hash) == [:code, :string, :code, :comment]
  expect rename.all(text, [renaming("sheep", "goat")]).changes.all(change => change.part is none)
  expect rename.all("ox 'ox' // ox", [renaming("ox|ox", "cow")], syntax: :slash).preview() == """
    1:1: [ox → cow] 'ox' // ox  (a guess)
    1:5: ox '[ox → cow]' // ox  (in a string)  (a guess)
    1:12: ox 'ox' // [ox → cow]  (in a comment)  (a guess)

    """
}

test "no occurrence crosses an edge, or blocks a shorter term there" {
  (text, syntax) = each(
    ("# one line\nitem = 3", Syntax.hash),
    ("x  # one line\n# item", :hash),
    ("line\n# item", :hash),
    ("'line' 'item'", :hash),
    ("'open line\nitem", :hash),
    ("line/**/item", :slash),
    ("/* line */\n// item", :slash),
  )

  expect renamed(text, [line_item, ("item", "part")], each(Convention.all), syntax)
    == text.replace("item", "part")
}

test "a sign that opens or closes a comment or a string is no part of a term" {
  pairs = [("#todo", "later"), ("C#", "Java"), ("A*", "search"), ("driver's id", "pass")]
  text = "#todo\n#todo\nC# x\ndriver's id'"
  expect renamed(text, pairs, syntax: :hash) == text
  expect renamed("/* A*/\n/* A*/", pairs, syntax: :slash) == "/* A*/\n/* A*/"
}

test "a string's quote isn't an apostrophe, but one inside it is" {
  pairs = [("S3", "store"), ("can", "tin")]
  expect renamed(`f's3_key' + "can't"`, pairs, syntax: :hash) == `f'store_key' + "can't"`
}

test "a term is found across the lines of one comment, and keeps their signs" {
  (opening, gap, closing, syntax) = each(
    ("#", "\n  # ", "", Syntax.hash),
    ("#", "\r\n#", "", :hash),
    ("#", "\r# ", "", :hash),
    ("##", "\n## ", "", :hash),
    ("//", "\n// ", "", :slash),
    ("///", "\n/// ", "", :slash),
    ("/*", "\n   ", " */", :slash),
    ("x /*", "\n * ", " */", :slash),
    ("/**\n *", "\n * ", "\n */", :slash),
    ("/*", " */\n/* ", " */", :slash),
  )

  text = "{opening} a line{gap}item{closing}"
  expect renamed(text, [line_item], syntax: syntax) == "{opening} a cart{gap}row{closing}"
  expect renamed(text, [("line item", "row")], syntax: syntax) == "{opening} a row{closing}"
}

test "an empty line or a bullet in a comment still parts two words" {
  text = each("# line\n#\n# item", "# * line\n# * item", "# - line\n# - item")
  expect renamed(text, [line_item], syntax: :hash) == text
}

const source = `d["message"] = f"Bad message #{message}" + "No %(message)s here"`

test "code inside a string is still renamed when strings are left alone" {
  result = rename.all(source, [renaming("message", "order note")], :snake_case, :hash, [:string])
  expect result.text == `d["message"] = f"Bad message #{order_note}" + "No %(message)s here"`
  expect result.changes.map(change => change.column) == [32]
}

test "nothing changes if all three parts are left alone" {
  renamer = Renamer.new([renaming("message", "order note")])
  result = renamer.apply("{source} # message", :snake_case, :hash, leave_alone: Part.all)
  expect result.text == "{source} # message"
  expect result.changes.is_empty()
}

test "without a syntax, a text has no parts to leave alone" {
  renamer = Renamer.new([renaming("message", "order note")])
  expect renamer.apply(source, leave_alone: Part.all) == renamer.apply(source)
}
