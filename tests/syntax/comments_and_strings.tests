// With a syntax, how a term is written in comments and strings.

import random

import rename { Convention, Syntax }

import ../helpers {
  draw_surroundings, guesses, parts, pick, renamed, renamer_of, renaming, rewrites,
}

const message = ("message", "order note")

test "a comment is prose, unless the signs around a word say that it's code" {
  text = "def send(message):  # Message goes to message.log()"
  expect renamed(text, [message], :snake_case, :hash)
    == "def send(order_note):  # Order note goes to order_note.log()"
  expect parts(text, [message], :hash) == [:code, :comment, :comment]
  expect guesses(text, [message], :snake_case, :hash) == [false, true, true]
}

test "the sign that opens a comment isn't a sign of code" {
  renamings = [renaming("message", "order note")]
  expect rename.all("message = 1 #message", renamings, :snake_case, :hash).preview() == """
    1:1: [message → order_note] = 1 #message
    1:14: message = 1 #[message → order note]  (in a comment)  (a guess)

    """
}

test "a key and a placeholder are written as code" {
  text = `d["message"] = f"Bad message #{message}" + "No %(message)s here"`
  expect renamed(text, [message], :snake_case, :hash)
    == `d["order_note"] = f"Bad order note #{order_note}" + "No %(order_note)s here"`
  expect parts(text, [message], :hash) == [:string, :string, :code, :string]
  expect guesses(text, [message], :snake_case, :hash) == [true, true, false, true]
}

test "a documented parameter and the code in backticks are written as code" {
  text = "/** @param message the message */ let message = `One message: $\{ f(\"}\", message) }`;"
  expect renamed(text, [message], :camel_case, :slash)
    == "/** @param orderNote the order note */ "
      + "let orderNote = `One order note: $\{ f(\"}\", orderNote) }`;"
  expect parts(text, [message], :slash) == [:comment, :comment, :code, :string, :code]
}

test "an escaped quote closes no string, and what's unclosed is still prose" {
  text = "s = \"a \\\" // message here\" + message\nt = 'open message\nmessage /* last message"
  expect renamed(text, [message], :snake_case, :slash)
    == "s = \"a \\\" // order note here\" + order_note\n"
      + "t = 'open order note\norder_note /* last order note"
  expect parts(text, [message], :slash) == [:string, :code, :string, :code, :comment]
}

test "with a syntax the prose convention is the default, and without one a comment is code" {
  text = "let message = getText() // the message"
  convention = each(Convention.inferred, :prose)
  expect renamed(text, [message], convention, :slash)
    == "let orderNote = getText() // the order note"
  expect guesses(text, [message], convention, :slash) == [true, true]
  expect renamed(text, [message], :camel_case) == "let orderNote = getText() // the orderNote"
}

test "what's written as code is in the convention, or else in the text's" {
  place = each("# a ?()", `"a {?} b"`, `f"a {{?}}"`, "# :param ?: a", "# @param ?", `f"{a + b}:?"`)
  (convention, after) =
    each((Convention.snake_case, "order_note"), (:inferred, "orderNote"), (:prose, "orderNote"))

  text = "getText {place}"
  expect renamed(text.replace("?", "message"), [message], convention, :hash)
    == text.replace("?", after)
}

test "what only looks like those is prose" {
  place = each(`"a { ? }"`, "# param ?", "# :param  ?", "# a (?)", `f"{a} ?"`, "'\t?'", "#a\n#?")
  expect renamed(place.replace("?", "message"), [message], each(Convention.all), :hash)
    == place.replace("?", "order note")
}

test "an occurrence with spaces is prose whatever is around it, and a name may be either" {
  pairs = [("SQL Server", "MySQL"), ("GitHub", "MySQL"), ("Java", "Node.js")]
  expect renamed("# `SQL Server`, GitHub, `GitHub`, on Java, `Java`", pairs, :snake_case, :hash)
    == "# `MySQL`, MySQL, `MySql`, on Node.js, `NodeJs`"
}

test "a hyphen beside an occurrence is read as the convention reads it" {
  text = "# a message-1, a message-id"
  expect renamed(text, [message], :snake_case, :hash) == "# a order note-1, a order-note-id"
  expect guesses(text, [message], :snake_case, :hash) == [true, true]
  expect renamed(text, [message], syntax: :hash) == "# a order-note-1, a order-note-id"
  expect guesses(text, [message], syntax: :hash) == [false, false]
}

test "a sentence begins with its comment or string, and runs over lines and past code" {
  (text, after) = each(
    ("x = y # URL here", "Web link"),
    ("x = y + 'URL here'", "Web link"),
    ("x # see the\n# URL here", "Web link"),
    ("# See the\n#\n# URL here", "Web link"),
    ("# See the\n# URL here", "web link"),
    (`f"{n} URL here"`, "web link"),
  )

  expect renamed(text, [("URL", "web link")], each(Convention.all), :hash)
    == text.replace("URL", after)
}

test "a change across a line break is a guess in a string, but not in a comment" {
  (text, after, is_guess) = each(
    ("# one line\n# item", "# one row", false),
    ("\"\"\"One line\nitem.\"\"\"", `"""One row."""`, true),
    ("\"\"\"# One line\n# item\"\"\"", `"""# One row"""`, true),
  )

  pairs = [("line item", "row")]
  convention = each(Convention.all)
  expect renamed(text, pairs, convention, :hash) == after
  expect guesses(text, pairs, convention, :hash) == [is_guess]
  expect guesses("/* a line\nitem */", pairs, convention, :slash) == [false]
}

const containers: List<(Text, Syntax)> = [
  ("X.y#%", :hash),
  ("a = \"\"\"% \"\"\".B", :hash),
  ("THE //%", :slash),
  ("f(/*%*/)", :slash),
]

test "between spaces, an occurrence is written as it would be in the inside alone, as prose" (
  seed: u64,
  convention: Convention,
) {
  var rng = random.new(seed)
  for occurrence in ["cat", "Cats", "URL", "GitHub", "T-shirt", "Line Item", "line_item"] {
    drawn = "{draw_surroundings(edit rng)} {occurrence} {draw_surroundings(edit rng)}"
    inside = drawn.replace("\n", "").replace("\"", "")
    to = pick(edit rng, ["order note", "MySQL", "Node.js", "New York", "e-mail"])
    renamer = renamer_of(["cat", "URL", "GitHub", "T-shirt", "line item"], to)
    for (container, syntax) in containers {
      text = container.replace("%", inside)
      expect (text, rewrites(renamer.apply(text, convention, syntax)))
        == (text, rewrites(renamer.apply(inside, :prose)))
    }
  }
}
