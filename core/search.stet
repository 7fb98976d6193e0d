// Finds every occurrence of some phrases in a text, including those that overlap.
//
// An occurrence runs from one edge to another. It has a phrase's letters in any case, and has
// separators only between the phrase's words.

import unicode

import ./blanking
import ./layout { Layout }
import ./lines
import ./numbers { Numbers }
import ./outline { Passage }
import ./phrases { Phrase }
import ./wholeness
import ./words

// The bytes of a text from `start` up to but not including `end`.
pub data Span { start: Size, end: Size } where start <= end

pub data Occurrence {
  start: Size,
  end: Size,
  phrase: Size,  // Its position among the phrases of the Index.
  word_count: Size,  // How many words the phrase has, even if the text runs them together.
  gaps: List<Span>,  // Where the text shows that one of those words ends and the next begins.
  joins_numbers: Bool = false,  // As "Android44" does those of "Android 4.4".
} where start < end

// Whether the occurrence and its gaps can be cut from the text, one after another.
pub spec fn Occurrence.is_in(self, text: [u8]) -> Bool {
  text.is_boundary(@start)
    and text.is_boundary(@end)
    and @gaps.size < @word_count
    and are_in(@gaps, text, @start, @end)
}

spec fn are_in(gaps: [Span], text: [u8], start: Int, end: Int) -> Bool {
  every at, gap in gaps {
    gap.is_in(text)
      and start <= gap.start
      and gap.end <= end
      and (at == 0 or gaps[at - 1].end <= gap.start)
  }
}

pub spec fn Span.is_in(self, text: [u8]) -> Bool {
  text.is_boundary(@start) and text.is_boundary(@end)
}

// A phrase, as it's looked up. `key` is its words' keys, run together.
type Spelling { key: Text, breaks: List<Break>, numbers: Numbers, phrase: Size }
  claim every i in 0..@breaks.size {
    every j in 0..i { @breaks[j].offset <= @breaks[i].offset }
  }

// A phrase has `gap` after the first `offset` bytes of its key. `signs` has what was there in each
// way that the term was given.
type Break { offset: Size, gap: Text, signs: Text }

// In code, only underscores and a term's own dots and slashes keep its words in one name.
fn Break.parts_names(self, gap: Str) -> Bool {
  gap.chars.any(c => c != '_' and not (c is '.' | '/' and @signs.chars.any(sign => sign == c)))
}

// A text has an edge, and perhaps separators, after the first `offset` bytes of a key.
type Joint { offset: Size, gap: Span }

// Whether the joints are in order, both in the text and in the key.
spec fn are_joints_of(joints: [Joint], text: [u8], start: Int, end: Int) -> Bool {
  every at, joint in joints {
    joint.gap.is_in(text)
      and start <= joint.gap.start
      and joint.gap.end <= end
      and (at == 0
        or (joints[at - 1].gap.end <= joint.gap.start and joints[at - 1].offset < joint.offset))
  }
}

// The spellings are sorted by key, and a phrase of one word has one under that word's key.
pub type Index { spellings: List<Spelling>, pub readonly phrases: ProofOnly<List<Phrase>> }
  claim every spelling in @spellings { spelling.is_of(@phrases) }
  claim every i in 0..@spellings.size {
    every j in 0..i { @spellings[j].key <= @spellings[i].key }
  }
  claim every phrase in @phrases {
    if words.key_of(phrase.words[0]) returns key {
      phrase.words.size > 1
        or any spelling in @spellings { spelling.key == key and spelling.breaks.size == 0 }
    }
  }

spec fn Spelling.is_of(self, all: [Phrase]) -> Bool {
  @phrase < all.size and @breaks.size == all[@phrase].gaps.size
}

pub spec fn Occurrence.is_of(self, all: [Phrase]) -> Bool {
  @phrase < all.size and @word_count == all[@phrase].words.size
}

// `given` has, for each phrase, all the ways that it was given.
pub fn Index.new(all: [Phrase], given: [List<Phrase>]) -> Index {
  proved require given.size == all.size
  claim result.phrases == all

  exact = List.filled_by(all.size, at => spelling_of(all[at], given[at], at, words.key_of))

  // An identifier leaves out the apostrophe of "driver's license". But "well" isn't "we'll".
  var spellings = exact
  for at, phrase in all {
    bare = spelling_of(phrase, given[at], at, word => words.key_of(word).replace("'", ""))
    if phrase.words.size > 1 and bare.key != exact[at].key { spellings.push(bare) }
  }

  spellings.sort_by(spelling => spelling.key[..])
  Index { spellings, phrases: proof_only(all) }
}

fn spelling_of(
  phrase: Phrase,
  given: [Phrase],
  position: Size,
  key_of: fn(Str) -> Text,
) -> Spelling {
  claim result.phrase == position and result.breaks.size == phrase.gaps.size
  claim if phrase.words.size == 1 { result.key == key_of(phrase.words[0]) }

  var key = key_of(phrase.words[0]), breaks = List<Break>()
  for at, gap in phrase.gaps {
    signs = given.filter_map(each => each.gaps.get(at)).join("")
    breaks.push(Break { offset: key.size, gap, signs })
    key.add(key_of(phrase.words[at + 1]))
  }

  Spelling { key, breaks, numbers: Numbers.of(phrase.words.join(" ")), phrase: position }
}

pub fn Index.find_all(self, layout: Layout) -> List<Occurrence> {
  claim every each in result { layout.is_whole(each.start, each.end) }
  claim every each in result { each.is_in(layout.text) and each.is_of(@phrases) }
  claim every each in result { layout.is_unbroken(each.start, each.end) }

  claim @finds_words(result, layout)

  text = layout.bare[..]
  var found = List<Occurrence>(), start: Size = 0
  while start < text.size {
    invariant every at in 0..start {
      if layout.is_edge(at) { @finds_word(found, layout, at) }
    }

    found.append(@find_at(layout, start))
    start = layout.piece_end(start)
  }

  // Both ends are whole in the bare text, so they are in the original.
  prove every each in found { layout.is_whole(each.start, each.end) } by {
    blanking.keeps_insides(text, layout.masked(), each.start)
    blanking.keeps_insides(text, layout.masked(), each.end)
  }

  found
}

// Every word of the text that's a phrase of one word has been found.
pub spec fn Index.finds_words(self, found: [Occurrence], layout: Layout) -> Bool {
  every at in 0..layout.bare.size {
    if layout.is_edge(at) { @finds_word(found, layout, at) }
  }
}

// If the piece that begins at `start` is a phrase of one word, in any case, then it's been found.
spec fn Index.finds_word(self, found: [Occurrence], layout: Layout, start: Size) -> Bool {
  text = layout.bare
  if start >= text.size or not text.is_boundary(start) { return true }
  end = layout.piece_end(start)
  key = layout.key_of(start, end)
  is_phrase = any phrase in @phrases {
    phrase.words.size == 1 and words.key_of(phrase.words[0]) == key
  }

  is_free = layout.is_unbroken(start, end) and not layout.is_escape_letter(start, end)
  if is_phrase and key.size > 0 and is_free {
    any each in found { each.start == start and each.end == end }
  } else {
    true
  }
}

// Reads one piece after another, for as long as some key begins with what has been read.
fn Index.find_at(self, layout: Layout, start: Size) -> List<Occurrence> {
  proved require layout.bare.is_boundary(start)
  claim @finds_word(result, layout, start)
  claim every each in result { layout.is_unbroken(each.start, each.end) }
  claim every each in result { each.is_in(layout.bare) and each.is_of(@phrases) }
  claim every each in result {
    each.start == start and not wholeness.is_inside_word(layout.bare, each.end)
  }

  text = layout.bare[..]
  var found = List<Occurrence>(), key = "", joints = List<Joint>(), at = start
  while at < text.size {
    decreases text.size - at
    invariant start <= at and text.is_boundary(at) and are_joints_of(joints, text, start, at)
    invariant every joint in joints { joint.offset <= key.size }
    invariant if at == start {
      key.size == 0 and joints.size == 0
    } else {
      @finds_word(found, layout, start)
    }

    end = layout.piece_end(at)
    piece = layout.key_of(at, end)
    key.add(piece)
    candidates = @spellings[@spellings.partition_point(spelling => spelling.key < key)..]
    if piece.is_empty() or candidates.is_empty() or not candidates[0].key.starts_with(key) { break }
    if not layout.is_unbroken(start, end) or layout.is_escape_letter(at, end) { break }

    equal = candidates[..candidates.partition_point(spelling => spelling.key == key)]
    if best_fit(equal, layout, Span { start, end }, joints) is some(fit) { found.push(fit) }

    at = end + gap_size(text[end..])
    joints.push(Joint { offset: key.size, gap: Span { start: end, end: at } })
  }

  found
}

// Measures the separators that a text starts with. After a line break, they may include the margin
// of a comment. That ends with its line, or each of many lines of "#" would measure all the rest.
fn gap_size(text: Str) -> Size {
  claim text.is_boundary(result)

  (separators, rest) = unicode.split_prefix_where(text, is_in_gap)
  if not separators.has('\n') { return separators.size }
  separators.size + unicode.split_prefix_where(rest, is_in_margin).0.size
}

fn is_in_margin(c: Char) -> Bool { c is '#' | '*' | '>' or (is_in_gap(c) and c != '\n') }

fn is_in_gap(c: Char) -> Bool { phrases.is_separator(c) or words.is_invisible(c) }

// Chooses among phrases that have the same letters. One whose words all show comes first, so that
// "login" isn't taken for "log in" when both are being renamed.
fn best_fit(spellings: [Spelling], layout: Layout, span: Span, joints: [Joint]) -> Occurrence? {
  proved require span.start < span.end,
    span.is_in(layout.bare),
    are_joints_of(joints, layout.bare, span.start, span.end)
  claim if result is some(fit) {
    fit.start == span.start and fit.end == span.end and fit.is_in(layout.bare)
  }

  claim if result is some(fit) {
    any spelling in spellings {
      fit.phrase == spelling.phrase and fit.word_count == spelling.breaks.size + 1
    }
  }

  claim if joints.size == 0 and any spelling in spellings { spelling.breaks.size == 0 } {
    result is not none
  }

  var fits = List<Occurrence>()
  for at, spelling in spellings {
    invariant if joints.size == 0 and any done in spellings[..at] { done.breaks.size == 0 } {
      fits.size > 0
    }

    if spelling.fit(layout, span, joints) is some(fit) { fits.push(fit) }
  }

  fits.min_by(fit => (fit.gaps.size + 1 < fit.word_count, -fit.word_count))
}

fn Spelling.fit(self, layout: Layout, span: Span, joints: [Joint]) -> Occurrence? {
  proved require span.start < span.end,
    span.is_in(layout.bare),
    are_joints_of(joints, layout.bare, span.start, span.end)
  claim if result is some(fit) {
    fit.start == span.start and fit.end == span.end and fit.is_in(layout.bare)
  }

  claim if result is some(fit) { fit.phrase == @phrase and fit.word_count == @breaks.size + 1 }
  claim if joints.size == 0 and @breaks.size == 0 { result is not none }

  text = layout.bare[..]
  passage = layout.passage_of(span.start, span.end)
  var gaps = List<Span>(), is_as_given = @breaks.any(each => each.gap != " ")
  for done, joint in joints {
    invariant if gaps.size > 0 { @breaks[gaps.size - 1].offset <= joints[done - 1].offset }
    invariant if done > 0 { are_in(gaps, text, span.start, joints[done - 1].gap.end) }

    gap = words.visible(text[joint.gap.start..joint.gap.end])
    at = @breaks.partition_point(each => each.offset < joint.offset)
    if @breaks.get(at) is some(own) and own.offset == joint.offset {
      is_allowed = gap == own.gap or can_join(gap) or wraps_at_margin(layout, passage, joint.gap)
      if not is_allowed or (passage?.part is some(:code) and own.parts_names(gap)) { return none }
      if gap != own.gap { is_as_given = false }
      gaps.push(joint.gap)
    } else if not gap.is_empty() {
      return none
    }
  }

  // A term that's given as "cart.line_item" is meant to span two names.
  if not is_as_given and straddles_identifiers(text, passage, span, gaps) { return none }

  // One word has no separator to lose.
  reading: numbers.Reading = if @breaks.is_empty() {
    :as_given
  } else {
    @numbers.read(text[span.start..span.end])
  }

  if reading is :other_number { return none }
  Occurrence {
    start: span.start,
    end: span.end,
    phrase: @phrase,
    word_count: @breaks.size + 1,
    gaps,
    joins_numbers: reading is :in_name,
  }
}

fn is_blank(c: Char) -> Bool { unicode.category(c) is :space_separator }

// Whether these separators can stand between two words of one term. A full stop with a space, a
// dash, a tab between columns and an empty line can't.
pub fn can_join(gap: Str) -> Bool {
  gap.chars.all(c => c == '_')
    or gap.chars.all(is_blank)
    or (gap.char_count() == 1 and gap.chars.all(c => not c.is_space()))
    or lines.is_one_line_break(unicode.trim_where(gap, c => is_blank(c) or c == '\t'))
}

// Whether this gap is only spaces or one line break, as may stand between two words of a term.
pub fn is_spacing(layout: Layout, passage: Passage?, span: Span) -> Bool {
  proved require span.is_in(layout.bare)
  proved require if passage is some(around) {
    around.start <= span.start and around.is_in(layout.text) and around.is_in(layout.bare)
  }

  gap = words.visible(layout.bare[span.start..span.end])
  (can_join(gap) and gap.chars.any(c => c.is_space())) or wraps_at_margin(layout, passage, span)
}

// Whether a line is wrapped at this gap, with a margin that's still there in the bare text.
fn wraps_at_margin(layout: Layout, passage: Passage?, span: Span) -> Bool {
  proved require span.is_in(layout.bare)
  proved require if passage is some(around) {
    around.start <= span.start and around.is_in(layout.text) and around.is_in(layout.bare)
  }

  gap = words.visible(layout.bare[span.start..span.end])
  inside = passage else return wraps_comment(layout.bare[..span.start], gap)
  if inside.part is :comment and (gap.has('*') or gap.has('/')) {
    // Only the comment's own signs tell "///" or " *" from a path or a bullet.
    with_signs = words.visible(layout.text[span.start..span.end])
    wraps_comment(layout.text[inside.opening..span.start], with_signs)
  } else {
    wraps_comment(layout.bare[inside.start..span.start], gap)
  }
}

// Whether the gap leads from one line of a comment or a quotation to the next. A star that isn't
// indented is taken for a list's bullet.
fn wraps_comment(before: Str, gap: Str) -> Bool {
  (line_end, next_line) = gap.cut('\n')
  margin = next_line else return false
  sign = margin.trim()
  is_sign = sign is "//" | "///" | "#" | "--" | ">" or (sign == "*" and not margin.starts_with("*"))
  if not is_sign or not line_end.is_blank() or margin.has('\n') { return false }
  line = last_line(before)
  opens_block = sign == "*" and line.trim_start().starts_with("/*") and not line.contains("*/")
  opens_block or line.trim_start().starts_with(sign)
}

fn last_line(text: Str) -> Text { words.visible(text.cut_last('\n').1 else text) }

pub fn Occurrence.wraps_outside_comment(self, text: Str) -> Bool {
  proved require @is_in(text)

  @gaps.any(span => {
    gap = words.visible(text[span.start..span.end])
    lines.has_line_break(gap) and not is_in_comment(text[..span.start], gap)
  })
}

// A term is also found from a line such as "*total = line" or " */ line" to one with a star, but
// that star multiplies.
fn is_in_comment(before: Str, gap: Str) -> Bool {
  if not wraps_comment(before, gap) { return false }
  line = last_line(before)
  multiplies = gap.has('*') and (line.starts_with("*") or line.contains("*/"))
  not multiplies
}

// "first_line item_count" and "line.itemCount" are each two names, and neither holds a line item.
fn straddles_identifiers(text: Str, passage: Passage?, span: Span, gaps: [Span]) -> Bool {
  proved require span.is_in(text), every gap in gaps { gap.is_in(text) }

  is_loose = gaps.any(gap => {
    text[gap.start..gap.end].chars.any(c => c is '.' | '/' or c.is_space())
  })

  is_loose
    and (has_hump_before(text, passage, span.start)
      or is_underscored(text, span.start)
      or is_glued(text, span.end)
      or gaps.any(gap => is_glued(text, gap.start)))
}

// Whether a hump joins an occurrence to the word before it. Chinese, Japanese and Thai put no space
// before a term, so only code has a hump after a letter without case.
pub fn has_hump_before(text: Str, passage: Passage?, start: Size) -> Bool {
  proved require text.is_boundary(start)

  phrases.is_hump(text, start)
    and (passage?.part is some(:code) or words.last_kind(text[..start]) is not :caseless)
}

// Whether a hump or underscores join two words at this position.
fn is_glued(text: Str, at: Size) -> Bool {
  proved require text.is_boundary(at)

  phrases.is_hump(text, at) or is_underscored(text, at)
}

fn is_underscored(text: Str, at: Size) -> Bool {
  proved require text.is_boundary(at)

  (before, glue_before) = unicode.split_suffix_where(text[..at], is_in_glue)
  (glue_after, after) = unicode.split_prefix_where(text[at..], is_in_glue)
  if not glue_before.has('_') and not glue_after.has('_') { return false }
  words.last_kind(before) is not :other and words.first_kind(after) is not :other
}

fn is_in_glue(c: Char) -> Bool { c == '_' or words.is_invisible(c) }
