// Builds source code from pieces whose parts are known, so the model never has to read it.

import random

import rename { Convention, Part, Syntax }

import ../helpers { draw_text, pick, renamer_of, renaming }

// Some source code, what it's to become, and the part that each change is in.
data Source { before: Text = "", after: Text = "", parts: List<Part> = [] }

type Writer { syntax: Syntax, leave_alone: List<Part>, rng: random.Rng, source: Source = Source {} }

fn Writer.add(edit self, text: Str) {
  @source.before.add(text)
  @source.after.add(text)
}

fn Writer.add_one_of(edit self, choices: [Str]) {
  choice = pick(edit @rng, choices)
  @add(" {choice} ")
}

fn Writer.add_term(edit self, part: Part) {
  new_term = if part is :code { "guinea_pig" } else { "guinea pig" }
  @source.before.add(", cat")
  @source.after.add(", {if @leave_alone.has(part) { "cat" } else { new_term }}")
  if not @leave_alone.has(part) { @source.parts.push(part) }
}

// `depth` is how many strings hold the code.
fn Writer.add_code(edit self, depth: Int) {
  for _ in 0..@rng.below(6) {
    match @rng.below(5) {
      0 if depth < 3 => @add_string(depth)
      1 if depth == 0 => @add_comment()
      1 => @add_one_of(["#", "//", "/*", "\{ \{} }"])
      2 => @add_one_of(["x", "é", "\n", "\\", "*/", if @syntax is :hash { "// `" } else { "#" }])
      else => @add_term(:code)
    }
  }
}

fn Writer.add_comment(edit self) {
  opening = pick(edit @rng, if @syntax is :hash { ["#", "##"] } else { ["//", "/*"] })
  @add(opening)
  for _ in 0..@rng.below(3) {
    @add_one_of(["'", "\"", "'''", "`", "#", "//", "/*", "\\", "f'\{"])
    @add_term(:comment)
  }

  closing = pick(edit @rng, if opening == "/*" { ["*/", "*/\n"] } else { ["\n", "\r\n"] })
  @add(closing)
}

fn Writer.add_string(edit self, depth: Int) {
  is_hash = @syntax is :hash
  quote =
    pick(edit @rng, if is_hash { ["'", "\"", "'''", "\"\"\""] } else { ["'", "\"", "`", "`"] })
  name = pick(edit @rng, ["", "if", "f", "Rf"])
  holds_code = quote == "`" or (is_hash and name is "f" | "Rf")
  brace = if is_hash { "\{" } else { "$\{" }
  plain_brace = if holds_code { "\{\{" } else { brace }
  other_quote = if quote == "'" { "\"" } else { "'" }
  @add(" {name}{quote}")
  for _ in 0..@rng.below(6) {
    match @rng.below(3) {
      0 if holds_code => {
        @add(brace)
        @add_code(depth + 1)
        @add("}")
      }
      1 => @add_one_of([
        "#",
        "//",
        "/*",
        "}",
        "\\\\",
        "\\\r\n",
        "\\{quote}",
        plain_brace,
        other_quote,
      ])
      else => @add_term(:string)
    }
  }

  closing = pick(edit @rng, [quote, if quote is "'" | "\"" { "\n" } else { quote }])
  @add(closing)
}

test "it agrees with a model that builds source code from its parts" (
  syntax: Syntax,
  left: Part?,
  seed: u64,
) {
  leave_alone = Part.all.filter(part => some(part) == left)
  var writer = Writer { syntax, leave_alone, rng: random.new(seed) }
  for _ in 0..8 { writer.add_code(0) }

  source = writer.source
  result =
    rename.all(source.before, [renaming("cat", "guinea pig")], :snake_case, syntax, leave_alone)
  expect result.text == source.after
  expect result.changes.filter_map(change => change.part) == source.parts
}

const old_terms: List<Text> = ["line item", "item", "m_lineItem", "St. Louis", "404", "C#"]
const letters: List<Text> = ["line", "Line", "ITEM", "f", "s", "é", "\u{301}", "\u{ad}"]
const spaces: List<Text> = [" ", "\n", "\r", "\t", "\u{a0}"]

const signs: List<Text> =
  "_ - . ' \" ''' ` # // /* */ * \\ \{ $\{ }".words().map(sign => Text(sign))

fn white_space(text: Str) -> List<Char> { text.char_list().filter(c => c.is_space()) }

test "in any text, code keeps its white space, and leaving a part alone only drops its changes" (
  syntax: Syntax,
  convention: Convention,
  seed: u64,
) {
  var rng = random.new(seed)
  pieces = old_terms + letters + spaces + signs
  text = draw_text(edit rng, pieces, 60)
  for to in ["row", "cart row", "cartRow", "e-mail", "St. Paul", "a.\nb"] {
    renamer = renamer_of(old_terms, to)
    changes = renamer.apply(text, convention, syntax).changes
    expect changes.all(change => change.part is not none)
    for change in changes.filter(each => each.part is some(:code)) {
      expect (text, white_space(change.before + change.after).size) == (text, 0)
    }

    for part in Part.all {
      expect renamer.apply(text, convention, syntax, [part]).changes
        == changes.filter(change => change.part != some(part))
    }
  }
}
