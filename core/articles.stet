// Makes the "a" or "an" before an occurrence agree with the new term.

import unicode

import ./context
import ./conventions { Convention }
import ./layout { Layout }
import ./search { Occurrence, Span }
import ./words

pub type Article = a | an

// What to write in place of an article.
pub data Correction { span: Span, after: Text }

// Returns none unless the other article comes right before the occurrence. `is_shouted` is as in
// Inferred.
pub fn correct(
  given: Article,
  layout: Layout,
  found: Occurrence,
  convention: Convention,
  is_shouted: Bool,
) -> Correction? {
  proved require found.is_in(layout.text)

  passage = layout.passage_of(found.start, found.end)
  is_code = if passage is some(around) { around.part is :code } else { convention.is_code() }
  if is_code { return none }

  text = layout.bare[..]
  inside = passage?.start else 0
  span = try word_before(text, found.start)
  if span.start < inside { return none }
  before = text[inside..span.start]
  after = match (given, words.visible(text[span.start..span.end])[..]) {
    (:a, "an") => "a"
    (:a, "An" | "AN") => "A"
    (:an, "a") => "an"
    (:an, "A") if is_shouted => "AN"
    // Anywhere else it may be a name, as in "Plan A".
    (:an, "A") if context.starts_sentence_after(before) => "An"
    else => return none
  }

  is_article = can_precede_article(before)
    and search.is_spacing(layout, passage, Span { start: span.end, end: found.start })
  if is_article { Correction { span, after } } else { none }
}

// Returns the last word before this position, past any signs and white space.
fn word_before(text: Str, at: Size) -> Span? {
  proved require text.is_boundary(at)

  end = unicode.split_suffix_where(text[..at], c => words.kind_of(c) is :other | :invisible).0.size
  if end == 0 { return none }
  Span { start: end - words.last_piece(text[..end]).size, end }
}

// So the "a" of "-a" or "x.a" is no article.
fn can_precede_article(before: Str) -> Bool {
  last = words.last_char(unicode.split_suffix_where(before, words.is_invisible).0) else return true
  last.is_space() or last is '(' | '"'
}
