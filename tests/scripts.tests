// Chinese, Japanese and Thai put no space around a term.

import ./helpers { renamed }

const sql_server = ("SQL Server|SQL Server", "MySQL|MySQL")

test "a term with a capital is found after a script without case, and written as prose" {
  pairs = [sql_server, ("server", "host"), ("Paris|Paris", "New York|New York")]
  expect renamed("これはSQL Serverです", pairs, :prose) == "これはMySQLです"
  expect renamed("我在Paris工作", pairs, :prose) == "我在New York工作"
  expect renamed("これはPostgresです", [("Postgres|Postgres", "MySQL|MySQL")], :prose)
    == "これはMySQLです"
}

test "in a syntax's code, such a letter is still part of the name" {
  expect renamed(
    "获取Cat()  # これはSQL Serverです",
    [sql_server, ("cat", "guinea pig")],
    :snake_case,
    :hash,
  ) == "获取GuineaPig()  # これはMySQLです"
}
