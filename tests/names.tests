// Names such as "SQL Server", "GitHub" and "New York", under the prose convention.

import ./helpers { guesses, renamed }

test "a new term with humps doesn't take the spaces of an old one" {
  text = "We use SQL Server, through SqlServerClient."
  pairs = [("SQL Server", "MySQL")]
  expect renamed(text, pairs, :prose) == "We use MySQL, through MySqlClient."
  expect guesses(text, pairs, :prose) == [false, false]
}
