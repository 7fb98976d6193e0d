// An "a" or "an" agrees with a new term whose article was given.

import rename { Article, Convention, Renamed, Renamer, Renaming, Syntax, Term }

import ./helpers { renaming }

fn with_an(text: Str, convention: Convention = :prose, syntax: Syntax? = none) -> Renamed {
  rename.all(text, [renaming("message", "order note", :an)], convention, syntax)
}

test "the article is a change of its own, and never a guess" {
  result = with_an("Send a message.")
  expect result.text == "Send an order note."
  expect result.preview() == """
    1:6: Send [a → an] message.
    1:8: Send a [message → order note].  (a guess)

    """
}

test "no article changes unless one was given" {
  expect rename.all("Send a message.", [renaming("message", "order note")], :prose).text
    == "Send a order note."
}

test "the article's change has the occurrence's renaming and number" {
  renamings = [renaming("error", "fault", :a), renaming("message", "order note", :an)]
  result = rename.all("a messages tab, an error", renamings)
  expect result.text == "an order notes tab, a fault"
  expect result.changes.map(change => (change.before[..], change.renaming, change.number))
    == [("a", 1, :plural), ("messages", 1, :plural), ("an", 0, :singular), ("error", 0, :singular)]
}

test "spaces or one line break may come between, as between a term's words" {
  expect with_an("It is a\nmessage.").text == "It is an\norder note."
  (start, gap) = each(
    ("", "   "),
    ("", "\u{a0}"),
    ("", " \r\n\t"),
    ("", "\r"),
    ("// ", "\n// "),
    ("> ", "\n> "),
    ("/* ", "\n * "),
  )

  expect with_an("{start}It is a{gap}message").text == "{start}It is an{gap}order note"
}

test "nothing else may come between" {
  gap = each("\n\n", "\t", "_", "-", ".", ", ", " \"", " (", " new ", " _", "\n# ", "\n* ", " 🐈 ")
  expect with_an("It is a{gap}message").changes.map(change => change.before) == ["message"]
}

test "an empty line parts an article from an occurrence" {
  expect with_an("It is a\n\nmessage.").text == "It is a\n\norder note."
}

test "an article begins the text, or follows white space, a parenthesis or a double quote" {
  start = each("", "x ", "x\t", "x\n", "x\u{a0}", "f(", "x\"")
  expect with_an("{start}a message").text == "{start}an order note"
}

test "any other a is no article" {
  word =
    each("-a", "x.a", "x_a", "'a", "[a", "`a", "//a", "2a", "sofa", "猫a", "à", "a\u{300}", "an")
  expect with_an("{word} message").text == "{word} order note"
  expect with_an("Run it with -a message, or a new message.").text
    == "Run it with -a order note, or a new order note."
}

test "invisible characters neither hide an article nor make one" {
  renamings = [renaming("error", "fault", :a)]
  expect rename.all("\u{feff}a\u{ad}n\u{ad} \u{ad}error", renamings).text
    == "\u{feff}a\u{ad} \u{ad}fault"
  expect with_an("so\u{ad}f\u{ad}a message").changes.size == 1
}

test "an article stays before an occurrence that isn't changed" {
  expect rename.all("a owl", [renaming("owl", "owl", :an)]).changes.is_empty()
  expect rename.all("a end_user", [renaming("end user", "EndUser", :an)]).changes.is_empty()
}

test "an a that's part of another occurrence goes with that one" {
  (from, to, after) = each(
    ("a", "the", "plan the order note"),
    ("plan a", "backup", "backup order note"),
    ("plan a", "plan a", "plan a order note"),
  )

  renamings = [renaming(from, to), renaming("message", "order note", :an)]
  expect rename.all("plan a message", renamings, :prose).text == after
}

test "two terms can be swapped with their articles" {
  renamings = [renaming("owl", "hawk", :a), renaming("hawk", "owl", :an)]
  expect rename.all("an owl, a hawk", renamings).text == "a hawk, an owl"
}

test "an article changes before any spelling, and keeps a sentence's capital" {
  result = with_an("A message came. Keep a MessageQueue (a message_id each), and an  message.")
  expect result.text
    == "An order note came. Keep an OrderNoteQueue (an order_note_id each), and an  order note."
  expect result.changes.size == 7
}

test "An and AN become A, wherever they stand" {
  renamings = [renaming("error", "user fault", :a)]
  expect rename.all("An error is an error. SEND AN ERROR NOW", renamings, :prose).text
    == "A user fault is a user fault. SEND A USER FAULT NOW"
  expect rename.all("set An error, AN ERROR_ID, aN error", renamings, :prose).text
    == "set A user fault, A USER_FAULT_ID, aN user fault"
}

test "A becomes AN before a style of all capitals, with no underscore" {
  (text, after) = each(
    ("SEND A MESSAGE NOW", "SEND AN ORDER NOTE NOW"),
    ("A MESSAGE-ID", "AN ORDER-NOTE-ID"),
    ("a MESSAGE", "an ORDER NOTE"),
    ("A MESSAGE_ID is set.", "An ORDER_NOTE_ID is set."),
    ("SET A MESSAGE\u{ad}_ID", "SET A ORDER_NOTE\u{ad}_ID"),
    ("A LINE ITEM", "AN ENTRY"),
    ("A LINE_ITEM", "An ENTRY"),
    ("A URL is a URL.", "An address is an address."),
    ("SEND A URL NOW", "SEND AN ADDRESS NOW"),
    ("A LINEITEMQueue", "AN ENTRYQueue"),
    ("A TASKQueue", "An EVENTQueue"),
  )

  renamings = [
    renaming("message", "order note", :an),
    renaming("line item", "entry|entries", :an),
    renaming("task", "event", :an),
    renaming("URL", "address|addresses", :an),
  ]

  expect rename.all(text, renamings, :prose).text == after
}

test "otherwise A only counts where it begins a sentence" {
  start = each("", "\u{feff}", "Go. ", "Go? (", "Go\n\n", "Go\n- ", "# ", "\"")
  expect with_an("{start}A message came").text == "{start}An order note came"
  expect with_an("Read the Plan A message.").text == "Read the Plan A order note."
  expect with_an("Read the Plan\nA message.").text == "Read the Plan\nA order note."
}

test "a sentence begins with its comment or string, and runs on over a comment's lines" {
  expect with_an("x = 'A message' # A message", :snake_case, :hash).text
    == "x = 'An order note' # An order note"
  expect with_an("# Plan\n# A message", :snake_case, :hash).text == "# Plan\n# A order note"
}

test "with a syntax, only comments and strings have articles" {
  result = with_an(`func f(a Message) { log("a message came") }`, :camel_case, :slash)
  expect result.text == `func f(a OrderNote) { log("an order note came") }`
  expect result.changes.map(change => (change.after[..], change.part))
    == [("OrderNote", some(:code)), ("an", some(:string)), ("order note", some(:string))]
  expect with_an("// Send a\n// message", :camel_case, :slash).text == "// Send an\n// order note"
  expect with_an("f(a Message)", each(Convention.all), :slash).text == "f(a OrderNote)"
}

test "with a convention for code and no syntax, nothing has" {
  expect with_an("// Send a message", :camel_case).text == "// Send a orderNote"
  expect with_an("// Send a message", :snake_case).text == "// Send a order_note"
}

test "an article may begin a comment or a string" {
  (start, syntax) =
    each(("x#", Syntax.hash), ("#x\n#", :hash), ("o'", :hash), ("x/*", :slash), ("x`", :slash))
  expect with_an("{start}a message", each(Convention.all), syntax).text == "{start}an order note"
}

test "an article is in the same comment or string as its occurrence" {
  text = each(
    "a # message",
    "x # a\n# message",
    "# a\nmessage",
    `"a" " message"`,
    `f"a {message}"`,
    `f"{a} message"`,
    `f"{x}a message"`,
    `"\a message"`,
  )

  expect with_an(text, :snake_case, :hash).changes.map(change => change.before) == ["message"]
}

test "an article is left alone with its part" {
  renamings = [renaming("message", "order note", :an)]
  expect rename.all("'a message' # a message", renamings, :snake_case, :hash, [:string]).text
    == "'a message' # an order note"
}

test "an article is part of the new term in a conflict" {
  with_a = renaming("error", "user fault", :a)
  other = renaming("error", "user fault", each(some(Article.an), none))
  expect Renamer.new(each([with_a, other], [other, with_a])) fails :conflict("error")
  expect Renamer.new([with_a, with_a]).apply("the error").text == "the user fault"
}

test "articles conflict even where only the plurals are shared" {
  expect Renamer.new([
    renaming("axe", "ox|oxen", :an),
    renaming("axis|axes", "bull|oxen", :a),
  ]) fails :conflict("axes")
}

test "an old term's article causes no conflict" {
  to = Term("fault", "faults", :a)
  renamer = Renamer.new([
    Renaming { from: Term("error", "errors", :an), to },
    Renaming { from: Term("error", "errors"), to },
  ])
  expect renamer.apply("the error").text == "the fault"
}

test "an article and its term may both be wrapped in a comment" {
  renamings = [renaming("line item", "order entry|order entries", :an)]
  result =
    rename.all("// Send a\r\n// line\r\n// item\r\nlineItem()", renamings, :camel_case, :slash)
  expect result.text == "// Send an\r\n// order\r\n// entry\r\norderEntry()"
  expect result.changes.map(change => (change.line, change.column, change.is_guess))
    == [(1, 9, false), (2, 4, false), (4, 1, false)]
}
