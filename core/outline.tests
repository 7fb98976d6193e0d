// Has "c" for each byte of code, "#" for one of a comment, "s" for one of a string, and "." for a
// sign between them.
fn picture(text: Str, syntax: Syntax) -> Text {
  outline = scan(text, syntax)
  List
    .filled_by(text.size, at => Text(match outline.passage_of(at, at + 1)?.part {
      some(:code) => "c"
      some(:comment) => "#"
      some(:string) => "s"
      none => "."
    }))
    .join("")
}

fn insides(text: Str, syntax: Syntax, part: Part) -> List<Text> {
  passages = scan(text, syntax).passages.filter(passage => passage.part == part)
  passages.map(passage => Text(text[passage.start..passage.end]))
}

test "each syntax has its own comments and strings" {
  expect picture("a#b\nc'd'\"e\"", :hash) == "c.#cc.s..s."
  expect picture("'''a'\n'''b\"\"\"c\"\"\"", :hash) == "...sss...c...s..."
  expect picture("a//b/*`c`", :hash) == "ccccccccc"
  expect picture("a//b\r\nc/*\n*/`\n`'d'", :slash) == "c..#ccc..#...s..s."
  expect picture("#'''a'b", :slash) == "c...s.c"
}

test "nothing opens inside a comment or a string" {
  expect picture("#'\n'#\"'a", :hash) == ".#c.ss.c"
  expect picture("/*/*'*/a'//'//`/*\nb", :slash) == "..###..c.ss...###cc"
  expect picture("/*/a", :slash) == "..##"
}

test "a backslash escapes a character or a line break, but only in a string" {
  expect picture(`'\'\\'a\'b`, each(Syntax.all)) == ".ssss.cc.s"
  expect picture("'\\\n\\\r\n\\é'a", each(Syntax.all)) == ".ssssssss.c"
  expect picture("#\\\na", :hash) == ".#cc"
  expect picture(`f'\{a}'`, :hash) == "c.ssss."
}

test "what's unclosed ends with the text, or with its line if one quote opened it" {
  expect picture("'a\nb\"c\rd'\\", each(Syntax.all)) == ".scc.scc.s"
  expect picture("'''a\nb", :hash) == "...sss"
  expect picture("`a\n$\{b\nc", :slash) == ".ss..ccc"
  expect picture("/*a\nb", :slash) == "..###"
}

test "only the names f, fr and rf make braces hold code" {
  for name in ["f", "F", "fR", "Rf", "a.f", "\u{feff}f"] {
    expect picture(name + `'{a}'`, :hash).ends_with("c..c..")
    expect picture(name + `'{a}'`, :slash).ends_with("c.sss.")
  }

  for name in ["r", "if", "_f", "éf", "2f", "ff", "f "] {
    expect picture(name + `'{a}'`, :hash).ends_with("c.sss.")
  }
}

test "code in a string ends at its matching brace, and holds strings but no comments" {
  expect picture(`f'{{a}}{{{b}}}'`, :hash) == "c.sssssss.c.ss."
  expect picture(`f'{ {a}#'}' }b'`, :hash) == "c..ccccc.s.c.s."
  expect picture("`$\{a//`$\{b}c`}\{d}`", :slash) == "...ccc...c.s..sss."
  expect picture("f'\{a\nb}c\nd", :hash) == "c..ccc.scc"
}

test "a string includes its code, but that code's spaces aren't its own" {
  expect insides(`f"a{ ' ' }b"`, :hash, :string) == [`a{ ' ' }b`, " "]
  strings = scan(`f"a{ ' ' }b" f"{a} " "\n"`, :hash).passages.filter(each => each.part is :string)
  expect strings.map(string => string.is_key) == [true, false, false, true]
}

test "comments of one kind that fill consecutive lines are one comment" {
  line_break = each("\n", "\r\n", "\r", "\n\t ")
  expect insides("\u{feff}#a{line_break}#b", :hash, :comment) == ["a{line_break}#b"]
  expect insides("//a{line_break}//\n//b", :slash, :comment) == ["a{line_break}//\n//b"]
  expect insides("/*a*/ {line_break}/*b*/", :slash, :comment) == ["a*/ {line_break}/*b"]
}

test "other comments stay apart" {
  text = each("x//a\n//b", "//a\nx//b", "//a\n\n//b", "//a\n''\n//b", "/*a*/\n//b", "/*a*/\n/*b*/x")
  expect insides(text, :slash, :comment) == ["a", "b"]
}
