// Knows a comment's margin, which is the sign that begins each of its lines, such as "//" or " *".

import ./layout { Layout }
import ./lines
import ./occurrences { Span }
import ./outline { Passage }
import ./words

// Whether a term is found across this gap, because it's only a line break and a margin that's still
// there in the bare text.
pub fn can_join_lines(layout: Layout, passage: Passage?, span: Span) -> Bool {
  proved require span.is_in(layout.bare)
  proved require if passage is some(around) {
    around.start <= span.start and around.is_in(layout.text) and around.is_in(layout.bare)
  }

  gap = words.visible(layout.bare[span.start..span.end])
  inside = passage else return repeats_margin(layout.bare[..span.start], gap)
  if inside.part is :comment and (gap.has('*') or gap.has('/')) {
    // Only the comment's own signs tell "///" or " *" from a path or a bullet.
    with_signs = words.visible(layout.text[span.start..span.end])
    repeats_margin(layout.text[inside.opening..span.start], with_signs)
  } else {
    repeats_margin(layout.bare[inside.start..span.start], gap)
  }
}

// Whether this gap has a line break that no margin shows to be in a comment. It's for source code
// without a syntax.
pub fn may_end_statement(text: Str, span: Span) -> Bool {
  proved require span.is_in(text)

  before = text[..span.start]
  gap = words.visible(text[span.start..span.end])
  lines.has_line_break(gap) and (not repeats_margin(before, gap) or star_multiplies(before, gap))
}

// Whether the gap leads from one line of a comment or a quotation to the next. A star that isn't
// indented is taken for a list's bullet.
fn repeats_margin(before: Str, gap: Str) -> Bool {
  (line_end, next_line) = gap.cut('\n')
  margin = next_line else return false
  sign = margin.trim()
  is_sign = sign is "//" | "///" | "#" | "--" | ">" or (sign == "*" and not margin.starts_with("*"))
  if not is_sign or not line_end.is_blank() or margin.has('\n') { return false }
  line = last_line(before)
  opens_block = sign == "*" and line.trim_start().starts_with("/*") and not line.contains("*/")
  opens_block or line.trim_start().starts_with(sign)
}

// After a line such as "*total = line" or " */ line", a star only looks like a margin.
fn star_multiplies(before: Str, gap: Str) -> Bool {
  line = last_line(before)
  gap.has('*') and (line.starts_with("*") or line.contains("*/"))
}

fn last_line(text: Str) -> Text { words.visible(text.cut_last('\n').1 else text) }
