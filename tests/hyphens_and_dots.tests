// Hyphens, dots and slashes, in a term or beside an occurrence.

import random

import rename { Convention }

import ./helpers {
  draw_surroundings, guesses, only_change, pick, renamed, renamer_of, renaming, rewrites,
}

// A term's own signs, as in "e-mail".

test "a term's own punctuation is for prose" {
  expect renamed("line item, line_item", [("line item", "end-user plan")])
    == "end-user plan, end_user_plan"
  expect renamed("end-user plan", [("end-user plan", "big cart row")]) == "big cart row"
  expect renamed("Line Item, LineItem", [("line item", "driver's license")])
    == "Driver's License, DriversLicense"
}

test "the old term's own hyphen isn't a style" {
  expect renamed("an e-mail, an email, e_mail, emailId", [("e-mail", "text message")])
    == "an text message, an text message, text_message, textMessageId"
  expect renamed("line-item", [("line-item", "cart-row")]) == "cart-row"
}

test "a new term keeps its hyphen where the occurrence has spaces" {
  expect renamed("Electronic mail is slow. Use electronic\nmail, or electronic_mail_id.", [
    ("electronic mail", "e-mail"),
  ]) == "E-mail is slow. Use e-mail, or e_mail_id."
}

test "a new term keeps its dots and slashes where it keeps its hyphens" {
  expect renamed("The build pipeline runs.", [("build pipeline", "CI/CD")], each(Convention.all))
    == "The CI/CD runs."
  expect renamed("APACHE TOMCAT", [("Apache Tomcat", "Node.js")], :prose) == "NODE.JS"
}

table Gap     | text: Str {
  hyphen      | "-"
  hard_hyphen | "\u{2011}"
  two_hyphens | "--"
  dot         | "."
  slash       | "/"
  space       | " "
}

test "any new term of signs and spaces is spelled as given, whatever its case and surroundings" (
  gaps: List<Gap>,
  seed: u64,
  convention: Convention,
) {
  to = "up" + gaps.map(gap => "{gap.text}to").join("")
  var rng = random.new(seed)
  for occurrence in ["line item", "Line item", "Line Item", "LINE ITEM", "line\nitem"] {
    text = "{draw_surroundings(edit rng)} {occurrence} {draw_surroundings(edit rng)}"
    change = only_change(rename.all(text, [renaming("line item", to)], convention))
    expect change.after.lower_ascii().replace("\n", " ") == to
  }
}

test "if both terms were given as names, the new one's signs are only a style" {
  from = each("line-item", "line_item", "lineItem")
  to = each("cart-row", "cart.row", "cart/row")
  expect renamed("a line item", [(from, to)], each(Convention.all)) == "a cart row"
}

// The word after a new term's own dot, such as the "js" of "Node.js".

test "the word after a new term's dot gains no capital, unless the style is all capitals" {
  pairs = [("Apache Tomcat", "Node.js"), ("Java", "Node.js")]
  convention = each(Convention.prose, :inferred)
  expect renamed("We run Apache Tomcat and Java today, in apache_tomcat_home.", pairs, convention)
    == "We run Node.js and Node.js today, in node_js_home."
  expect renamed("We like Java", pairs, convention) == "We like Node.js"
  expect renamed("WE LIKE JAVA", pairs, convention) == "WE LIKE NODE.JS"
}

test "in a title, the word after the dot is as it was given, whatever the old term is" {
  from = each("Java", "JS", "Plain JS", "Apache Tomcat")
  to = each("Node.js", "Node.Js", "ASP.NET", "Node.js App", "Big .net App", "Www.example.com")
  expect renamed("Our {from} Guide", [(from, to)], each(Convention.prose, :inferred))
    == "Our {to} Guide"
}

test "an occurrence with spaces is outside code under any convention" {
  expect renamed("Apache Tomcat-based", [("Apache Tomcat", "node.js app")], each(Convention.all))
    == "Node.js App-based"
}

test "in code and in longer names, the word after a dot is written as any other" {
  pairs = [("Java", "Node.js"), ("line item", "Node.js"), ("cart.line_id", "shop.row")]
  expect renamed("JavaHome, Java.run(), X-Java-Id, Line.Item, Cart.Line_Id", pairs)
    == "NodeJsHome, NodeJs.run(), X-Node-Js-Id, Node.Js, Shop.Row"
}

test "an old term with two kinds of signs is only code if its surroundings or the caller say so" {
  pairs = [("Wi-Fi.Direct", "Node.js")]
  expect renamed("Use Wi-Fi.Direct or Wi-Fi.Direct()", pairs) == "Use Node.js or Node.Js()"
  expect renamed("Wi-Fi.Direct", pairs, :snake_case) == "Node.Js"
}

test "a word gains a capital after a slash, after a space, or where the dot isn't kept" {
  (from, to, after) = each(
    ("line item", "read/write", "Read/Write"),
    ("line item", "st. louis", "St. Louis"),
    ("line_item", "node.js", "Node Js"),
  )

  expect renamed("Line Item", [(from, to)]) == after
}

// A hyphen beside an occurrence in source code may be a minus, or may join a name.

const count = ("count", "item total")

test "in code, a hyphen before a digit is a minus" {
  text = "a[count-1] + max_count-1"
  expect renamed(text, [count], :snake_case) == "a[item_total-1] + max_item_total-1"
  expect guesses(text, [count], :snake_case) == [true, false]
  expect renamed("a[count-1]", [count], :camel_case) == "a[itemTotal-1]"
  expect renamed("a[count-1]", [count]) == "a[item-total-1]"
}

test "in code, any other hyphen joins the new words, as a guess" {
  text = "end-count; run --count"
  expect renamed(text, [count], :snake_case) == "end-item-total; run --item-total"
  expect guesses(text, [count], :snake_case) == [true, true]
  expect renamed(text, [("count", "total")], :snake_case) == "end-total; run --total"
  expect guesses(text, [("count", "total")], :snake_case) == [false, false]
}

const old_terms: List<Text> = ["count", "URL", "e-mail", "line item"]
const new_terms: List<Text> = ["total", "item total", "itemTotal", "item-total", "API key"]

test "in code, subtracting a number from a word is renamed just as adding one is" (seed: u64) {
  var rng = random.new(seed)
  for word in ["count", "Counts", "COUNT", "URLs", "email"] {
    (before, after) = (draw_surroundings(edit rng), draw_surroundings(edit rng))
    for number in ["1", "0x1f", "٣"] {
      for convention in [Convention.snake_case, :camel_case] {
        renamer = renamer_of(old_terms, pick(edit rng, new_terms))
        text = "{before}{word}-{number}{after}"
        expect (text, rewrites(renamer.apply(text, convention)))
          == (text, rewrites(renamer.apply("{before}{word}+{number}{after}", convention)))
      }
    }
  }
}

test "in code, hyphens that an occurrence didn't have are never written without a guess" (
  seed: u64,
) {
  var rng = random.new(seed)
  for word in ["count", "Counts", "URL", "email", "lineItem", "line_item"] {
    for (left, right) in [("", ""), ("-", ""), ("--", ""), ("", "-"), ("-", "-")] {
      text = "{draw_surroundings(edit rng)}{left}{word}{right}{draw_surroundings(edit rng)}"
      for convention in [Convention.snake_case, :camel_case] {
        renamer = renamer_of(old_terms, pick(edit rng, new_terms))
        for (_, after, is_guess) in rewrites(renamer.apply(text, convention)) {
          expect (text, after.has('-') and not is_guess) == (text, false)
        }
      }
    }
  }
}

test "in code, a hyphen that's no minus is read as by default, and is a guess if it's all there is" {
  (text, after, is_guess) = each(
    ("count-x", "item-total-x", true),
    ("end-count-1", "end-item-total-1", true),
    ("1-count", "1-item-total", true),
    ("--count-1", "--item-total-1", true),
    ("e-mail-1", "item-total-1", true),
    ("line-item-1", "item-total-1", false),
    ("end-count_id", "end-item_total_id", false),
    ("end-countId", "end-itemTotalId", false),
  )

  pairs = [count, ("e-mail", "item total"), ("line item", "item total")]
  convention = each(Convention.all)
  expect renamed(text, pairs, convention) == after
  expect guesses(text, pairs, convention) == [is_guess and convention is :snake_case | :camel_case]
}
