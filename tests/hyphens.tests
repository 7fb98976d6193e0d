// New terms with hyphens, dots or slashes, such as "e-mail", in place of an occurrence with spaces.

import random

import rename { Convention }

import ./helpers { draw_surroundings, only_change, renamed, renaming }

test "a new term keeps its hyphen where the occurrence has spaces" {
  expect renamed("Electronic mail is slow. Use electronic\nmail, or electronic_mail_id.", [
    ("electronic mail", "e-mail"),
  ]) == "E-mail is slow. Use e-mail, or e_mail_id."
}

test "a new term keeps its dots and slashes where it keeps its hyphens" {
  expect renamed("The build pipeline runs.", [("build pipeline", "CI/CD")], each(Convention.all))
    == "The CI/CD runs."
  expect renamed("APACHE TOMCAT", [("Apache Tomcat", "Node.js")], :prose) == "NODE.JS"
}

table Gap     | text: Str {
  hyphen      | "-"
  hard_hyphen | "\u{2011}"
  two_hyphens | "--"
  dot         | "."
  slash       | "/"
  space       | " "
}

test "any new term of signs and spaces is spelled as given, whatever its case and surroundings" (
  gaps: List<Gap>,
  seed: u64,
  convention: Convention,
) {
  to = "up" + gaps.map(gap => "{gap.text}to").join("")
  var rng = random.new(seed)
  for occurrence in ["line item", "Line item", "Line Item", "LINE ITEM", "line\nitem"] {
    text = "{draw_surroundings(edit rng)} {occurrence} {draw_surroundings(edit rng)}"
    change = only_change(rename.all(text, [renaming("line item", to)], convention))
    expect change.after.lower_ascii().replace("\n", " ") == to
  }
}

test "if both terms were given as names, the new one's signs are only a style" {
  from = each("line-item", "line_item", "lineItem")
  to = each("cart-row", "cart.row", "cart/row")
  expect renamed("a line item", [(from, to)], each(Convention.all)) == "a cart row"
}
