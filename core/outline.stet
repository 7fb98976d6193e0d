// Reads source code from left to right, to tell its code, comments and strings apart.

import unicode

import ./lines { is_line_break, line_breaks }
import ./words

pub type Syntax = hash | slash

pub type Part = code | comment | string

// One comment, one string with any code that it holds, or one run of code. `start` and `end` leave
// out its signs, and `opening` is where the first of those begins.
pub data Passage {
  part: Part,
  opening: Size,
  start: Size,
  end: Size,
  is_key: Bool = false,  // Whether it's a string with no white space outside its code.
}

// Bytes that an occurrence may span. A string has one on each side of any code or control escape
// that it holds.
pub data Stretch { start: Size, end: Size, passage: Size }

pub data Outline {
  passages: List<Passage> = [],
  stretches: List<Stretch> = [],  // These are in the order of the text.
  signs: List<Size> = [],         // Where each byte is that opens or closes a comment or a string.
  controls: List<Size> = [],      // Where each control escape begins: a string's \n, \r or \t.
}

// Whether its passages can be cut from the text, and its signs and escapes are there.
pub spec fn Outline.is_of(self, text: [u8]) -> Bool {
  @is_nested()
    and @skips_controls()
    and (every passage in @passages { passage.is_in(text) })
    and (every at in @signs { at < text.size and is_sign(text[at]) })
    and every at in @controls { is_control(text, at) }
}

pub spec fn is_control(text: [u8], at: Size) -> Bool {
  at + 1 < text.size and text[at] == '\\' and text[at + 1] is 'n' | 'r' | 't'
}

spec fn Outline.is_nested(self) -> Bool {
  every stretch in @stretches {
    stretch.passage < @passages.size
      and @passages[stretch.passage].holds(stretch.start, stretch.end)
  }
}

spec fn Outline.skips_controls(self) -> Bool {
  every stretch in @stretches { @has_no_control(stretch.start, stretch.end) }
}

pub spec fn Outline.has_no_control(self, start: Int, end: Int) -> Bool {
  every at in @controls { end <= at or at + 2 <= start }
}

pub spec fn Passage.is_in(self, text: [u8]) -> Bool {
  @opening <= @start
    and text.is_boundary(@opening)
    and text.is_boundary(@start)
    and text.is_boundary(@end)
}

pub spec fn Passage.holds(self, start: Int, end: Int) -> Bool { @start <= start and end <= @end }

pub spec fn is_sign(byte: u8) -> Bool { byte is '\'' | '"' | '`' | '#' | '/' | '*' }

// Returns none if these bytes cross an edge of a comment, a string or code, or hold a byte of a
// string's \n, \r or \t.
pub fn Outline.passage_of(self, start: Size, end: Size) -> Passage? {
  proved require @is_nested(), @skips_controls()
  claim if result is not none { @has_no_control(start, end) }
  claim if result is some(passage) { @passages.has(passage) and passage.holds(start, end) }

  stretch = try @stretches.get(@stretches.partition_point(each => each.end <= start))
  if stretch.start <= start and end <= stretch.end { @passages[stretch.passage] } else { none }
}

// Three quotes come before one, since the first that fits is taken.
table Quote     | sign: Str | only_in: Syntax? | ends_with_line: Bool {
  three_singles | "'''"     | :hash            | false
  three_doubles | "\"\"\""  | :hash            | false
  single        | "'"       | none             | true
  double        | "\""      | none             | true
  backtick      | "`"       | :slash           | false
}

table Comment | syntax: Syntax | opening: Str | closing: Str {
  hash        | :hash          | "#"          | ""
  slashes     | :slash         | "//"         | ""
  block       | :slash         | "/*"         | "*/"
}

type OpenString {
  quote: Quote,
  is_formatted: Bool,  // As f"…" is.
  passage: Size,
  braces: Size = 0,  // How many are open in its code, counting the one that began that code.
}

type Scanner {
  text: Str,
  syntax: Syntax,
  outline: Outline = Outline {},
  start: Size = 0,                 // Where the stretch that's being read begins.
  strings: List<OpenString> = [],  // Each is in the code of the one before.
  line_filler: Comment? = none,    // The comment that ends at `start`, if it fills its line.
}
  claim @outline.is_of(@text) and @text.is_boundary(@start)
  claim every stretch in @outline.stretches { stretch.end <= @start }
  claim every passage in @outline.passages { passage.start <= @start }
  claim every string in @strings { string.passage < @outline.passages.size }
  claim every at in @outline.controls { at + 2 <= @start }
  claim @line_filler is none or @outline.stretches.size > 0
  claim @line_filler is none or every at in @outline.controls {
    at + 2 <= @outline.stretches[@outline.stretches.size - 1].start
  }

// Whether it has read no further than this. No more braces are open than bytes have been read.
spec fn Scanner.is_at(self, at: Int) -> Bool {
  @start <= at and every string in @strings { string.braces <= at }
}

pub fn scan(text: Str, syntax: Syntax) -> Outline {
  claim result.is_of(text)

  var scanner = Scanner { text, syntax }, at: Size = 0
  while at < text.size {
    decreases text.size - at

    at = if scanner.is_in_string() { scanner.read_string(at) } else { scanner.read_code(at) }
  }

  scanner.end_stretch(text.size, next: text.size)
  scanner.outline
}

fn Scanner.is_in_string(self) -> Bool { @strings.last() is some(string) and string.braces == 0 }

fn Scanner.has(self, sign: Str, at: Size) -> Bool {
  proved require at <= @text.size

  @text.bytes[at..].starts_with(sign)
}

// Each method that reads from `at` returns where to go on.
fn Scanner.read_code(edit self, at: Size) -> Size {
  proved require at < @text.size, @is_at(at), not @is_in_string()
  claim at < result and @is_at(result)

  if @quote_at(at) is some(quote) { return @open_string(at, quote) }
  if @strings.is_empty() {
    comment = Comment.all.first_where(each => each.syntax == @syntax and @has(each.opening, at))
    return if comment is some(kind) { @read_comment(at, kind) } else { at + 1 }
  }

  last = @strings.size - 1
  if @text[at] == '{' { @strings[last].braces += 1 }
  if @text[at] == '}' {
    if @strings[last].braces == 1 { @end_stretch(at, next: at + 1) }
    @strings[last].braces -= 1
  }

  at + 1
}

fn Scanner.quote_at(self, at: Size) -> Quote? {
  proved require at <= @text.size
  claim if result is some(quote) { @has(quote.sign, at) }

  Quote.all.first_where(quote => (quote.only_in else @syntax) == @syntax and @has(quote.sign, at))
}

fn Scanner.open_string(edit self, at: Size, quote: Quote) -> Size {
  proved require at < @text.size, @is_at(at), @has(quote.sign, at)
  claim at < result and @is_at(result)

  name = unicode.split_suffix_where(@text[@start..at], words.is_in_name).1
  is_formatted = @syntax is :hash and words.visible(name).lower_ascii() is "f" | "fr" | "rf"
  start = at + quote.sign.size
  @end_stretch(at, next: start)
  @outline.add_sign(at, start)
  @strings.push(OpenString { quote, is_formatted, passage: @outline.passages.size })
  @outline.passages.push(Passage { part: :string, opening: at, start, end: start, is_key: true })

  start
}

fn Scanner.read_string(edit self, at: Size) -> Size {
  proved require at < @text.size, @is_at(at), @is_in_string()
  claim at < result and @is_at(result)

  string = @strings[@strings.size - 1]
  if @has("\\\r\n", at) { return at + 3 }
  if @text[at] == '\\' and @text.get(at + 1) is some('n' | 'r' | 't') {
    @end_stretch(at, next: at + 2)
    @outline.controls.push(at)
    return at + 2
  }

  if @text[at] == '\\' or (string.is_formatted and @has("\{\{", at)) { return at + 2 }
  if string.is_formatted and @text[at] == '{' { return @open_code(at, at + 1) }
  if string.quote is :backtick and @has("$\{", at) { return @open_code(at, at + 2) }
  if @has(string.quote.sign, at) {
    @close_string(at, at + string.quote.sign.size)
    return @start
  }

  if string.quote.ends_with_line and line_breaks.has(@text[at]) { @close_string(at, at) }
  at + 1
}

fn Scanner.open_code(edit self, at: Size, start: Size) -> Size {
  proved require @can_cut(at, start), @is_in_string()

  @end_stretch(at, next: start)
  @strings[@strings.size - 1].braces = 1
  start
}

fn Scanner.close_string(edit self, end: Size, next: Size) {
  proved require @can_cut(end, next), @is_in_string(), are_signs(@text, end, next)

  @end_stretch(end, next)
  @outline.add_sign(end, next)
  _ = @strings.pop()
}

fn Scanner.read_comment(edit self, at: Size, comment: Comment) -> Size {
  proved require at < @text.size, @is_at(at), @has(comment.opening, at)
  claim at < result and @is_at(result)

  start = at + comment.opening.size
  (end, next) = comment.ends(@text, start)
  fills_line = is_whole_line(@text, at, next)
  if fills_line and @line_filler == some(comment) and leads_to_next_line(@text[@start..at]) {
    edit stretch = @outline.stretches[@outline.stretches.size - 1]
    stretch.end = end
    @outline.passages[stretch.passage].end = end
  } else {
    @end_stretch(at, next: start)
    @outline.add(Passage { part: :comment, opening: at, start, end })
  }

  @outline.add_sign(at, start)
  @outline.add_sign(end, next)
  @start = next
  @line_filler = if fills_line { comment } else { none }
  next
}

// Returns where a comment's inside ends, and where its closing sign does.
fn Comment.ends(self, text: Str, start: Size) -> (Size, Size) {
  proved require text.is_boundary(start)
  claim start <= result.0 <= result.1 and are_signs(text, result.0, result.1)
  claim text.is_boundary(result.0) and text.is_boundary(result.1)

  rest = text[start..]
  found = if @closing.is_empty() { rest.find_in(line_breaks) } else { rest.find_bytes(@closing) }
  size = found else return (text.size, text.size)
  (start + size, start + size + @closing.size)
}

fn is_whole_line(text: Str, start: Size, end: Size) -> Bool {
  proved require start <= end, text.is_boundary(start), text.is_boundary(end)

  before = unicode.split_suffix_where(text[..start], is_padding).0
  after = unicode.split_prefix_where(text[end..], is_padding).1
  ends_line(words.last_char(before))
    and ends_line(words.first_char(after))
    and text[start..end].find_in(line_breaks) is none
}

// Either end of the text does too.
fn ends_line(neighbor: Char?) -> Bool { is_line_break(neighbor else return true) }

fn leads_to_next_line(gap: Str) -> Bool {
  lines.is_one_line_break(unicode.trim_where(gap, is_padding))
}

fn is_padding(c: Char) -> Bool {
  (c.is_space() and not is_line_break(c)) or words.is_invisible(c)
}

// Ends the code or the string's text that's being read. The next stretch begins at `next`.
fn Scanner.end_stretch(edit self, end: Size, next: Size) {
  proved require @can_cut(end, next)

  if @is_in_string() {
    passage = @strings[@strings.size - 1].passage
    @outline.stretches.push(Stretch { start: @start, end, passage })
    @outline.passages[passage].end = end
    if @text[@start..end].chars.any(c => c.is_space()) { @outline.passages[passage].is_key = false }
  } else if @start < end {
    @outline.add(Passage { part: :code, opening: @start, start: @start, end })
  }

  @start = next
  @line_filler = none
}

fn Outline.add_sign(edit self, start: Size, end: Size) {
  claim every at in @signs { (old @signs).has(at) or start <= at < end }

  for at in start..end { @signs.push(at) }
}

// Adds a passage that's all one stretch.
fn Outline.add(edit self, passage: Passage) {
  @stretches.push(Stretch { start: passage.start, end: passage.end, passage: @passages.size })
  @passages.push(passage)
}

spec fn Scanner.can_cut(self, end: Int, next: Int) -> Bool {
  @start <= end <= next and @text.is_boundary(end) and @text.is_boundary(next)
}

spec fn are_signs(text: [u8], start: Int, end: Int) -> Bool {
  0 <= start and end <= text.size and every at in start..end { is_sign(text[at]) }
}
