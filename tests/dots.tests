// The word after a new term's own dot, such as the "js" of "Node.js".

import rename { Convention }

import ./helpers { renamed }

test "the word after a new term's dot gains no capital, unless the style is all capitals" {
  pairs = [("Apache Tomcat", "Node.js"), ("Java", "Node.js")]
  convention = each(Convention.prose, :inferred)
  expect renamed("We run Apache Tomcat and Java today, in apache_tomcat_home.", pairs, convention)
    == "We run Node.js and Node.js today, in node_js_home."
  expect renamed("We like Java", pairs, convention) == "We like Node.js"
  expect renamed("WE LIKE JAVA", pairs, convention) == "WE LIKE NODE.JS"
}

test "in a title, the word after the dot is as it was given, whatever the old term is" {
  from = each("Java", "JS", "Plain JS", "Apache Tomcat")
  to = each("Node.js", "Node.Js", "ASP.NET", "Node.js App", "Big .net App", "Www.example.com")
  expect renamed("Our {from} Guide", [(from, to)], each(Convention.prose, :inferred))
    == "Our {to} Guide"
}

test "an occurrence with spaces is outside code under any convention" {
  expect renamed("Apache Tomcat-based", [("Apache Tomcat", "node.js app")], each(Convention.all))
    == "Node.js App-based"
}

test "in code and in longer names, the word after a dot is written as any other" {
  pairs = [("Java", "Node.js"), ("line item", "Node.js"), ("cart.line_id", "shop.row")]
  expect renamed("JavaHome, Java.run(), X-Java-Id, Line.Item, Cart.Line_Id", pairs)
    == "NodeJsHome, NodeJs.run(), X-Node-Js-Id, Node.Js, Shop.Row"
}

test "an old term with two kinds of signs is only code if its surroundings or the caller say so" {
  pairs = [("Wi-Fi.Direct", "Node.js")]
  expect renamed("Use Wi-Fi.Direct or Wi-Fi.Direct()", pairs) == "Use Node.js or Node.Js()"
  expect renamed("Wi-Fi.Direct", pairs, :snake_case) == "Node.Js"
}

test "a word gains a capital after a slash, after a space, or where the dot isn't kept" {
  (from, to, after) = each(
    ("line item", "read/write", "Read/Write"),
    ("line item", "st. louis", "St. Louis"),
    ("line_item", "node.js", "Node Js"),
  )

  expect renamed("Line Item", [(from, to)]) == after
}
