// A program that uses the package. It renames two terms, and prints the preview and the new text.
import rename { Renaming, Term }

const source = """
  // Line items are billed to the customer.
  const MAX_LINE_ITEMS = 50
  const addLineItem = (customer, item) => customer.lineItems.push(item)
  """

fn main() {
  renamed = rename.all(source, [
    Renaming { from: Term("line item", "line items"), to: Term("order entry", "order entries") },
    Renaming { from: Term("customer", "customers"), to: Term("client", "clients") },
  ])

  Console.print(renamed.preview())
  Console.print(renamed.text)
}
