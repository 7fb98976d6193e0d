import system { FakeLog, FakeStdout }

test "the demo prints its preview and then the new text" {
  var stdout = FakeStdout.new()
  code = with Console = edit stdout, Log = FakeLog.new() { main() }
  expect code == 0
  printed = stdout.out.utf8_lossy()
  expect printed.starts_with("1:4: // [Line items → Order entries] are billed to the customer.\n")
  expect printed.ends_with("""

    // Order entries are billed to the client.
    const MAX_ORDER_ENTRIES = 50
    const addOrderEntry = (client, item) => client.orderEntries.push(item)

    """)
}
