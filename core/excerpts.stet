// Places a change in its text, for a person to read.

import unicode

import ./lines { is_line_break }

// How many characters of its line are shown on each side of a change. Showing all of it would make
// the preview of a minified file quadratic in size.
const width = 30

// Lines and columns count from 1, and a column counts characters. Lines end at a line feed.
pub data Position { offset: Size = 0, line: Int = 1, column: Int = 1 }

pub spec fn Position.is_in(self, text: [u8]) -> Bool {
  text.is_boundary(@offset)
    and @line == line_after(text[..@offset])
    and @column == column_after(text[..@offset])
}

pub spec fn line_after(before: [u8]) -> Int {
  claim 1 <= result <= before.size + 1

  1 + before.count(byte => byte == '\n')
}

pub spec fn column_after(before: [u8]) -> Int {
  claim 1 <= result <= before.size + 1

  if before.size == 0 or before[before.size - 1] == '\n' { return 1 }
  column_after(before[..before.size - 1]) + before[before.size - 1..].char_count()
}

proof fn columns_add_up(text: [u8], start: Int, end: Int) {
  require 0 <= start <= end <= text.size, not text[start..end].has('\n')
  claim column_after(text[..end]) == column_after(text[..start]) + text[start..end].char_count()
  decreases end

  if start < end { columns_add_up(text, start, end - 1) }
}

pub fn Position.advance(edit self, text: Str, offset: Size) {
  proved require @is_in(text), @offset <= offset, text.is_boundary(offset)
  claim @is_in(text) and @offset == offset

  passed = text[@offset..offset]
  (earlier_lines, last_line) = passed.cut_last('\n')
  if last_line is some(line) {
    @line += earlier_lines.bytes.count(byte => byte == '\n') + 1
    proof columns_add_up(text, offset - line.size, offset)
    @column = line.char_count() + 1
  } else {
    proof columns_add_up(text, @offset, offset)
    @column += passed.char_count()
  }

  @offset = offset
}

// Returns the end of the last line of `before`.
pub fn leading(before: Str) -> Str {
  claim before.ends_with(result)

  var rest = before
  for _ in 0..width {
    var shorter = rest
    if shorter.next_back() is some(c) and not is_line_break(c) { rest = shorter } else { break }
  }

  before[rest.size..]
}

// Returns the start of the first line of `after`.
pub fn trailing(after: Str) -> Str {
  claim after.starts_with(result)

  unicode.split_prefix_where(after.first_chars(width), c => not is_line_break(c)).0
}

// Keeps a text on one line, and keeps it from sending commands to a terminal.
pub fn printable(text: Str) -> Text {
  Text.from_chars(text.replace("\r\n", "\n").char_list().map(c => match c {
    _ if is_line_break(c) => '⏎'
    '\t' => ' '
    else => if c.is_unsafe_to_print() { '\u{fffd}' } else { c }
  }))
}
