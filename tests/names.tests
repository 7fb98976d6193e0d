// Names such as "SQL Server", "GitHub" and "New York", under the prose convention.

import rename { Convention }

import ./helpers { guesses, renamed }

test "a new term with humps doesn't take the spaces of an old one" {
  text = "We use SQL Server, through SqlServerClient."
  pairs = [("SQL Server", "MySQL")]
  expect renamed(text, pairs, :prose) == "We use MySQL, through MySqlClient."
  expect guesses(text, pairs, :prose) == [false, false]
}

test "an occurrence with spaces gets a new term with humps just as a lone word does" {
  (sentence, spaced, lone) = each(
    ("the % is", "line item", "cat"),
    ("% is here.", "Line items", "Cats"),
    ("Our % Guide", "Line Item", "Cat"),
    ("THE % IS", "LINE ITEM", "CAT"),
    ("the % is", "SQL Server", "URL"),
    ("THE % IS", "SQL SERVER", "URL"),
    ("a %.", "line\nitem", "cat"),
    ("> a %.", "line\n> item", "cat"),
  )

  to = each("MySQL", "iPhone", "OAuth", "BillOfSale", "McDonald's", "éCole")
  pairs = [("line item", to), ("SQL Server", to), ("cat", to), ("URL", to)]
  text = sentence.replace("%", spaced)
  expect renamed(text, pairs, :prose) == renamed(sentence.replace("%", lone), pairs, :prose)
  expect guesses(text, pairs, :prose) == [false]
}

test "a new term with humps takes the spaces under another convention, or if the old one had none" {
  other = each(Convention.inferred, :snake_case, :camel_case)
  expect renamed("on SQL Server", [("SQL Server", "MySQL")], other) == "on My SQL"
  expect renamed("a line item", [("lineItem", "cartRow")], other) == "a cart row"
  expect renamed("a Line Item", [("LineItem", "CartRow")], :prose) == "a Cart Row"
}

test "an occurrence with spaces is part of a name if it touches a letter, but not a hyphen" {
  expect renamed("error404 page", [("404 page", "MySQL")], :prose) == "error my SQL"
  expect renamed("SQL Server-based", [("SQL Server", "MySQL")], :prose) == "MySQL-based"
}

test "an old term with no space is a lone word where it's spelled as it was given" {
  text = "GitHub is on my iPhone, as GitHubClient."
  pairs = [("GitHub", "MySQL"), ("iPhone", "mobile phone")]
  expect renamed(text, pairs, :prose) == "MySQL is on my mobile phone, as MySqlClient."
  expect guesses(text, pairs, :prose) == [true, true, false]
  expect renamed("Use Node.js now.", [("Node.js", "GraalVM")], :prose) == "Use GraalVM now."
}
