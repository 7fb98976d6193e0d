// Places a change in its text, for a person to read.

import unicode

import ./search

// How many characters of its line are shown on each side of a change. Showing all of it would make
// the preview of a minified file quadratic in size.
const width = 30

// Lines and columns count from 1, and a column counts characters. Lines end at a line feed.
pub data Position { offset: Size = 0, line: Int = 1, column: Int = 1 }

pub spec fn Position.is_in(self, text: [u8]) -> Bool {
  text.is_boundary(@offset) and 1 <= @line <= @offset + 1 and 1 <= @column <= @offset + 1
}

pub fn Position.advance(edit self, text: Str, offset: Size) {
  proved require @is_in(text), @offset <= offset, text.is_boundary(offset)
  claim @is_in(text) and @offset == offset

  passed = text[@offset..offset]
  @offset = offset
  (earlier_lines, last_line) = passed.cut_last('\n')
  if last_line is some(line) {
    @line += earlier_lines.count("\n") + 1
    @column = line.char_count() + 1
  } else {
    @column += passed.char_count()
  }
}

// Returns the end of the last line of `before`.
pub fn leading(before: Str) -> Str {
  var rest = before
  for _ in 0..width {
    invariant before.is_boundary(rest.size) and rest == before.bytes[..rest.size]

    var shorter = rest
    if shorter.next_back() is some(c) and not search.is_line_break(c) {
      rest = shorter
    } else {
      break
    }
  }

  before[rest.size..]
}

// Returns the start of the first line of `after`.
pub fn trailing(after: Str) -> Str {
  unicode.split_prefix_where(after.first_chars(width), c => not search.is_line_break(c)).0
}

// Keeps a text on one line, and keeps it from sending commands to a terminal.
pub fn printable(text: Str) -> Text {
  Text.from_chars(text.replace("\r\n", "\n").char_list().map(c => match c {
    '\n' | '\r' => '⏎'
    '\t' => ' '
    else => if c.is_unsafe_to_print() { '\u{fffd}' } else { c }
  }))
}
