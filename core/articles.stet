// Makes the "a" or "an" before an occurrence agree with the new term.

import unicode

import ./blanking
import ./context
import ./conventions { Convention }
import ./escapes { Quoting }
import ./layout { Layout }
import ./occurrences { Occurrence, Span }
import ./outline { Part }
import ./separators
import ./wholeness { is_capital, is_caseless, is_digit, is_small }
import ./words

pub type Article = a | an

// What to write in place of an article.
pub data Correction { span: Span, after: Text }

// Returns none unless the other article comes right before the occurrence. `is_shouted` is as in
// Inferred.
pub fn correct(
  given: Article,
  layout: Layout,
  found: Occurrence,
  convention: Convention,
  is_shouted: Bool,
) -> Correction? {
  proved require found.is_in(layout.text)
  claim if result is some(article) {
    article.span.is_in(layout.text)
      and article.span.start < article.span.end
      and layout.is_whole(article.span.start, article.span.end)
  }

  claim if result is some(article) {
    is_right_before(layout, article.span.end, found.start)
      and layout.passage_of(article.span.start, article.span.end)
        == layout.passage_of(found.start, found.end)
  }

  claim if result is some(article) {
    turns_to(given, words.visible(layout.text[article.span.start..article.span.end]), article.after)
  }

  passage = layout.passage_of(found.start, found.end)
  if not has_articles(passage?.part, convention) { return none }

  text = layout.bare[..]
  quoting = layout.quoting_at(found.start)
  span = try word_before(text, found.start, quoting)
  if layout.passage_of(span.start, span.end) != passage { return none }

  // Both ends are whole in the bare text, so they are in the original.
  proof blanking.keeps_insides(text, layout.masked(), span.start)
  proof blanking.keeps_insides(text, layout.masked(), span.end)

  before = text[(passage?.start else 0)..span.start]
  after = match (given, words.visible(layout.text[span.start..span.end])[..]) {
    (:a, "an") => "a"
    (:a, "An" | "AN") => "A"
    (:an, "a") => "an"
    (:an, "A") if is_shouted => "AN"
    // Anywhere else it may be a name, as in "Plan A".
    (:an, "A") if context.starts_sentence_after(before, quoting) => "An"
    else => return none
  }

  is_article = can_precede_article(before)
    and separators.is_spacing(layout, passage, Span { start: span.end, end: found.start })
  if is_article { Correction { span, after } } else { none }
}

// Code has none. Without a syntax, a convention for code says that the whole text is code.
fn has_articles(part: Part?, convention: Convention) -> Bool {
  if part is some(known) { known is not :code } else { not convention.is_code() }
}

// Returns the last word before this position, past any signs and white space.
fn word_before(text: Str, at: Size, quoting: Quoting) -> Span? {
  proved require text.is_boundary(at)
  claim if result is some(span) {
    span.is_in(text)
      and span.start < span.end <= at
      and wholeness.is_whole(text, span.start, span.end)
  }

  claim if result is some(span) { has_no_word(text[span.end..at]) }

  end = unicode.split_suffix_where(text[..at], is_sign_or_space).0.size
  prove has_no_word(text[end..at])
  start = end - quoting.last_piece(text[..end]).size
  is_word = start < end and quoting.is_edge(text, start) and quoting.is_edge(text, end)
  if is_word { Span { start, end } } else { none }
}

fn is_sign_or_space(c: Char) -> Bool { words.kind_of(c) is :other | :invisible }

// So the "a" of "-a" or "x.a" is no article.
fn can_precede_article(before: Str) -> Bool {
  last = words.last_char(unicode.split_suffix_where(before, words.is_invisible).0) else return true
  last.is_space() or last is '(' | '"'
}

// Whether this changes the other article to the given one, and keeps the case of its first letter.
pub spec fn turns_to(given: Article, before: [u8], after: [u8]) -> Bool {
  match given {
    :a => (before == "an" and after == "a") or ((before == "An" or before == "AN") and after == "A")
    :an => (before == "a" and after == "an") or (before == "A" and (after == "An" or after == "AN"))
  }
}

// Whether what ends at `end` comes before `start`, with no letter or digit between them.
pub spec fn is_right_before(layout: Layout, end: Size, start: Size) -> Bool {
  end <= start
    and layout.bare.is_boundary(end)
    and layout.bare.is_boundary(start)
    and has_no_word(layout.bare[end..start])
}

spec fn has_no_word(text: Str) -> Bool {
  text.chars.all(c => not (is_small(c) or is_capital(c) or is_caseless(c) or is_digit(c)))
}
