// The limits that README.md gives.

import rename { Convention }

import ./helpers { guesses, renamed, renaming }

test "a hyphen is only taken for a minus before a digit, and with a convention for code" {
  pairs = [("count", "item total")]
  expect renamed("count-1", pairs, each(Convention.inferred, :prose)) == "item-total-1"
  expect renamed("end-count, --count", pairs, each(Convention.all))
    == "end-item-total, --item-total"
}

test "in code, a hyphen before a digit is a minus even in a style sheet's name" {
  expect renamed(".col-2", [("col", "grid cell")], :snake_case) == ".grid_cell-2"
}

test "in code, a hyphen between a term's own words is never a minus" {
  expect renamed("x = line-item", [("line item", "row")], :snake_case) == "x = row"
  expect guesses("x = line-item", [("line item", "row")], :snake_case) == [false]
}

test "a term is found across a line break, even in code" {
  result = rename.all("import line\nitem = 3", [renaming("line item", "row")], :snake_case)
  expect result.text == "import row = 3"
  expect guesses("import line\nitem = 3", [("line item", "row")]) == [false]
}

test "a comment is only known by the signs that begin its lines" {
  pairs = [("line item", "row")]
  expect guesses("\"\"\"One line\nitem.\"\"\"", pairs, :snake_case) == [true]
  expect guesses("x = tax\n  * line\n  * item", pairs, :snake_case) == [false]
}

test "by default, a new term with humps takes the spaces of an old one" {
  expect renamed("on SQL Server", [("SQL Server", "MySQL")]) == "on My SQL"
}

test "a new term with no space loses its underscores to the spaces of an old one" {
  expect renamed("on Apache Tomcat", [("Apache Tomcat", "node_js")], :prose) == "on Node Js"
}

test "a name is only a lone word where it's spelled as it was given, and has no hyphen beside it" {
  pairs = [("GitHub", "MySQL"), ("e-mail", "WhatsApp")]
  expect renamed("E-mail is not GitHub-based", pairs, :prose) == "Whats-app is not MySql-based"
}

test "by default, a capital that begins a new word is taken for a style" {
  expect renamed("Paris is big", [("Paris", "New York")]) == "New york is big"
}

test "with the prose convention, a capital that was only a style may be kept" {
  expect renamed("a line item", [("line_item", "cartRow")], :prose) == "a cart Row"
}

test "beside a space or a dot, a term's hump doesn't part two words" {
  expect renamed("line_item_list", [("LineItem list", "cart")]) == "line_item_list"
  expect renamed("cart_line_item", [("cart.lineItem", "row")]) == "cart_line_item"
}

test "the order of one term's spellings can decide what's found and changed" {
  plain = ("St Louis", "Chicago")
  dotted = ("St. Louis", "Chicago")
  expect renamed("to St. Louis", [plain, dotted], :prose) == "to St. Louis"
  expect renamed("to St. Louis", [dotted, plain], :prose) == "to Chicago"
  expect renamed("the api", [("API", "API"), ("api", "API")], :prose) == "the api"
  expect renamed("the api", [("api", "API"), ("API", "API")], :prose) == "the API"
}

test "an acronym's plural in es may be cut in two" {
  expect renamed("send_text_messages", [("text message", "SMS|SMSes")]) == "send_sm_ses"
}

test "mixed capitals aren't copied word by word" {
  expect renamed("LINE item, lineITEM", [("line item", "cart row")]) == "Cart row, cartRow"
}

test "capitals that end with a small s are the plural of one acronym" {
  expect renamed("savePDFAs", [("PDF", "file")]) == "savePDFAs"
}

test "a term isn't found if its line is wrapped at its own punctuation" {
  expect renamed("St.\nLouis", [("St. Louis", "Chicago")]) == "St.\nLouis"
}

test "a new term's signs are written even in a name" {
  expect renamed("lab_id", [("lab", "R&D team")]) == "r&d_team_id"
}

test "a one-word term is found across a hump" {
  expect renamed("isLand", [("island", "isle")]) == "isle"
}

test "an apostrophe beside a term isn't rewritten, and nor is an article unless one was given" {
  expect renamed("a line item", [("line item", "order entry")]) == "a order entry"
  expect renamed("an owl", [("owl", "hawk")]) == "an hawk"
  expect renamed("the cats' food", [("cat", "mouse|mice")]) == "the mice' food"
}

test "some articles are missed" {
  text = each(
    `a new message, a "message", a *message*, f"a {message}"`,
    "a\tmessage, a\n\nmessage, a\\\nmessage",
    `[a message], "\na message", 'a message', //a message`,
    "send_a_message, sendAMessage",
    "Note: A message, Send A Message, SET A MESSAGE_ID",
  )

  expect rename.all(text, [renaming("message", "order note", :an)], :prose).text
    == renamed(text, [("message", "order note")], :prose)
}

test "a letter that only looks like an article is changed" {
  text = "plan a message, PLAN A MESSAGE, func f(a Message)"
  expect rename.all(text, [renaming("message", "event", :an)]).text
    == "plan an event, PLAN AN EVENT, func f(an Event)"
}

test "a term's words may be run together, even if that spells another word" {
  expect renamed("lineitem", [("line item", "cart row")]) == "cartrow"
  expect renamed("a carpet", [("car pet", "van dog")]) == "a vandog"
}

test "a dot or a slash may join a term's words, even in a field or a path" {
  expect renamed("x = line.item, line/item", [("line item", "cart row")])
    == "x = cart.row, cart/row"
}

test "an acronym that ends a title is taken for one in a sentence" {
  expect renamed("Change Your URL", [("URL", "web link")]) == "Change Your web link"
}

test "without a syntax, the letter of an escape is part of the next word" {
  text = `"\ncat" C:\table`
  expect renamed(text, [("cat", "dog"), ("able", "fit")]) == text
  expect renamed(text, [("table", "chart")]) == `"\ncat" C:\chart`
}

test "a word that begins with the letter of a control escape is missed, even in a raw string" {
  expect renamed(`r"C:\table"`, [("table", "chart")], syntax: :hash) == `r"C:\table"`
}

test "only an escape's first letter is safe, and a new word after a backslash may make an escape" {
  expect renamed(`"\xFF App\message"`, [("FF", "GG"), ("message", "note")], syntax: :hash)
    == `"\xGG App\note"`
}

test "a term that's given with an escaped apostrophe isn't found in a string" {
  text = `'One buyer\'s row'`
  expect renamed(text, [(`buyer\'s row`, "line item")], syntax: :hash) == text
}

test "with a syntax, a quote in a regular expression or a format opens a string" {
  pairs = [("cat", "guinea pig")]
  expect renamed(`/"/.test(a, cat)`, pairs, :camel_case, :slash) == `/"/.test(a, guinea pig)`
  expect renamed("f\"\{n:'>9}\"\n# a cat", pairs, :snake_case, :hash).ends_with("# a guinea_pig")
}

test "a new term's quote is escaped even in a raw string, and its other signs never are" {
  expect renamed("r'One line item'", [("line item", "buyer's row")], syntax: :hash)
    == `r'One buyer\'s row'`
  expect renamed("f'One line item'", [("line item", `{a\b} row`)], syntax: :hash)
    == `f'One {a\b} row'`
}

test "a string's prefix is a name in code" {
  expect renamed("f'a'", [("f", "file")], syntax: :hash) == "file'a'"
}

test "a string of one word is a key, and a name with no sign beside it is prose" {
  text = `"Cat", "SELECT cat FROM log" // @param {string} cat`
  expect renamed(text, [("cat", "guinea pig")], :camel_case, :slash)
    == `"GuineaPig", "SELECT guinea pig FROM log" // @param {string} guinea pig`
}

test "a number is read as a name" {
  expect renamed("mask = 0xFF & x", [("x", "left")], :snake_case, :hash) == "mask = 0leftFF & left"
}

test "a new name may be taken already, or begin with a digit, and neither is a guess" {
  pairs = [("message", "order note"), ("model", "3D model")]
  text = "message = 1; order_note = 2"
  expect renamed(text, pairs, :snake_case, :hash) == "order_note = 1; order_note = 2"
  expect guesses(text, pairs, :snake_case, :hash) == [false]
  expect renamed("let model", pairs, :camel_case, :slash) == "let 3dModel"
  expect guesses("let model", pairs, :camel_case, :slash) == [false]
}

test "a version may lose its dot" {
  pairs = [("Python 3.9|Python 3.9", "Python 3.12|Python 3.12")]
  expect renamed("python-3.9.tar.gz", pairs) == "python-3-12.tar.gz"
}

test "an acronym isn't found before small letters" {
  expect renamed("newAPIv2Client", [("API", "service")], :camel_case, :slash) == "newAPIv2Client"
}
