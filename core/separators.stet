// Says what may stand between two words of a term.

import unicode

import ./layout { Layout }
import ./lines
import ./margins
import ./occurrences { Span }
import ./outline { Passage }
import ./phrases
import ./words

// Measures the separators that a text starts with. After a line break, they may include the margin
// of a comment. That ends with its line, or each of many lines of "#" would measure all the rest.
pub fn gap_size(text: Str) -> Size {
  claim text.is_boundary(result)

  (separators, rest) = unicode.split_prefix_where(text, is_in_gap)
  if not separators.has('\n') { return separators.size }
  separators.size + unicode.split_prefix_where(rest, is_in_margin).0.size
}

fn is_in_margin(c: Char) -> Bool { c is '#' | '*' | '>' or (is_in_gap(c) and c != '\n') }

fn is_in_gap(c: Char) -> Bool { phrases.is_separator(c) or words.is_invisible(c) }

// Whether these separators can stand between two words of one term. A full stop with a space, a
// dash, a tab between columns and an empty line can't.
pub fn can_join(gap: Str) -> Bool {
  gap.chars.all(c => c == '_')
    or gap.chars.all(is_blank)
    or (gap.char_count() == 1 and gap.chars.all(c => not c.is_space()))
    or lines.is_one_line_break(unicode.trim_where(gap, c => is_blank(c) or c == '\t'))
}

fn is_blank(c: Char) -> Bool { unicode.category(c) is :space_separator }

// Whether this gap is only spaces or one line break, as may stand between two words of a term.
pub fn is_spacing(layout: Layout, passage: Passage?, span: Span) -> Bool {
  proved require span.is_in(layout.bare)
  proved require if passage is some(around) {
    around.start <= span.start and around.is_in(layout.text) and around.is_in(layout.bare)
  }

  gap = words.visible(layout.bare[span.start..span.end])
  (can_join(gap) and gap.chars.any(c => c.is_space()))
    or margins.can_join_lines(layout, passage, span)
}
