// Finds every occurrence of some phrases in a text, including those that overlap.
//
// An occurrence runs from one edge to another. It has a phrase's letters in any case, and has
// separators only between the phrase's words.

import ./blanking
import ./layout { Layout }
import ./margins
import ./names
import ./digits { Digits }
import ./occurrences { Occurrence, Span, are_in }
import ./phrases { Phrase }
import ./separators
import ./wholeness
import ./words

// A phrase, as the index looks it up. `key` is its words' keys, run together.
type Entry { key: Text, breaks: List<Break>, digits: Digits, phrase: Size }
  claim every i in 0..@breaks.size {
    every j in 0..i { @breaks[j].offset <= @breaks[i].offset }
  }

// A phrase has `gap` after the first `offset` bytes of its key. `signs` has what was there in each
// way that the term was given.
type Break { offset: Size, gap: Text, signs: Text }

// In code, only underscores and a term's own dots and slashes keep its words in one name.
fn Break.parts_names(self, gap: Str) -> Bool {
  gap.chars.any(
    c => c != '_' and not (phrases.links_names(c) and @signs.chars.any(sign => sign == c))
  )
}

// A text has an edge, and perhaps separators, after the first `offset` bytes of a key.
type Joint { offset: Size, gap: Span }

// Whether the joints are in order, both in the text and in the key.
spec fn are_joints_of(joints: [Joint], text: [u8], start: Int, end: Int) -> Bool {
  every at, joint in joints {
    joint.gap.is_in(text)
      and start <= joint.gap.start
      and joint.gap.end <= end
      and (at == 0
        or (joints[at - 1].gap.end <= joint.gap.start and joints[at - 1].offset < joint.offset))
  }
}

// The entries are sorted by key, and a phrase of one word has one under that word's key.
pub type Index { entries: List<Entry>, pub readonly phrases: ProofOnly<List<Phrase>> }
  claim every entry in @entries { entry.is_of(@phrases) }
  claim every i in 0..@entries.size {
    every j in 0..i { @entries[j].key <= @entries[i].key }
  }
  claim every phrase in @phrases {
    if words.key_of(phrase.words[0]) returns key {
      phrase.words.size > 1 or any entry in @entries { entry.key == key and entry.breaks.size == 0 }
    }
  }

spec fn Entry.is_of(self, all: [Phrase]) -> Bool {
  @phrase < all.size and @breaks.size == all[@phrase].gaps.size
}

// `spellings` has, for each phrase, all the ways that it was given.
pub fn Index.new(all: [Phrase], spellings: [List<Phrase>]) -> Index {
  proved require spellings.size == all.size
  claim result.phrases == all

  exact = List.filled_by(all.size, at => entry_of(all[at], spellings[at], at, words.key_of))

  // An identifier leaves out the apostrophe of "driver's license". But "well" isn't "we'll".
  var entries = exact
  for at, phrase in all {
    bare = entry_of(phrase, spellings[at], at, word => words.key_of(word).replace("'", ""))
    if phrase.words.size > 1 and bare.key != exact[at].key { entries.push(bare) }
  }

  entries.sort_by(entry => entry.key[..])
  Index { entries, phrases: proof_only(all) }
}

fn entry_of(phrase: Phrase, spellings: [Phrase], position: Size, key_of: fn(Str) -> Text) -> Entry {
  claim result.phrase == position and result.breaks.size == phrase.gaps.size
  claim if phrase.words.size == 1 { result.key == key_of(phrase.words[0]) }

  var key = key_of(phrase.words[0]), breaks = List<Break>()
  for at, gap in phrase.gaps {
    signs = spellings.filter_map(each => each.gaps.get(at)).join("")
    breaks.push(Break { offset: key.size, gap, signs })
    key.add(key_of(phrase.words[at + 1]))
  }

  Entry { key, breaks, digits: Digits.of(phrase.words.join(" ")), phrase: position }
}

pub fn Index.find_all(self, layout: Layout) -> List<Occurrence> {
  claim every each in result { layout.is_whole(each.start, each.end) }
  claim every each in result { each.is_in(layout.text) and each.is_of(@phrases) }
  claim every each in result { layout.is_unbroken(each.start, each.end) }

  claim @finds_words(result, layout)

  text = layout.bare[..]
  var found = List<Occurrence>(), start: Size = 0
  while start < text.size {
    // No edge has been passed over.
    invariant every at in 0..start {
      if layout.is_edge(at) { @finds_word(found, layout, at) }
    }

    found.append(@find_at(layout, start))
    start = layout.piece_end(start)
  }

  // Both ends are whole in the bare text, so they are in the original.
  prove every each in found { layout.is_whole(each.start, each.end) } by {
    blanking.keeps_insides(text, layout.masked(), each.start)

    // The same lemma serves for the end.
    blanking.keeps_insides(text, layout.masked(), each.end)
  }

  found
}

// Every word of the text that's a phrase of one word has been found.
pub spec fn Index.finds_words(self, found: [Occurrence], layout: Layout) -> Bool {
  every at in 0..layout.bare.size {
    if layout.is_edge(at) { @finds_word(found, layout, at) }
  }
}

// If the piece that begins at `start` is a phrase of one word, in any case, then it's been found.
spec fn Index.finds_word(self, found: [Occurrence], layout: Layout, start: Size) -> Bool {
  text = layout.bare
  if start >= text.size or not text.is_boundary(start) { return true }
  end = layout.piece_end(start)
  key = layout.key_of(start, end)
  is_phrase = any phrase in @phrases {
    phrase.words.size == 1 and words.key_of(phrase.words[0]) == key
  }

  is_free = layout.is_unbroken(start, end) and not layout.is_escape_letter(start, end)
  if is_phrase and key.size > 0 and is_free {
    any each in found { each.start == start and each.end == end }
  } else {
    true
  }
}

// Reads one piece after another, for as long as some key begins with what has been read.
fn Index.find_at(self, layout: Layout, start: Size) -> List<Occurrence> {
  proved require layout.bare.is_boundary(start)
  claim @finds_word(result, layout, start)
  claim every each in result { layout.is_unbroken(each.start, each.end) }
  claim every each in result { each.is_in(layout.bare) and each.is_of(@phrases) }
  claim every each in result {
    each.start == start and not wholeness.is_inside_word(layout.bare, each.end)
  }

  text = layout.bare[..]
  var found = List<Occurrence>(), key = "", joints = List<Joint>(), at = start
  while at < text.size {
    decreases text.size - at
    invariant start <= at and text.is_boundary(at) and are_joints_of(joints, text, start, at)
    invariant every joint in joints { joint.offset <= key.size }
    invariant if at == start {
      key.size == 0 and joints.size == 0
    } else {
      @finds_word(found, layout, start)
    }

    end = layout.piece_end(at)
    piece = layout.key_of(at, end)
    key.add(piece)
    candidates = @entries[@entries.partition_point(entry => entry.key < key)..]
    if piece.is_empty() or candidates.is_empty() or not candidates[0].key.starts_with(key) { break }
    if not layout.is_unbroken(start, end) or layout.is_escape_letter(at, end) { break }

    equal = candidates[..candidates.partition_point(entry => entry.key == key)]
    if best_fit(equal, layout, Span { start, end }, joints) is some(fit) { found.push(fit) }

    at = end + separators.gap_size(text[end..])
    joints.push(Joint { offset: key.size, gap: Span { start: end, end: at } })
  }

  found
}

// Chooses among phrases that have the same letters. One whose words all show comes first, so that
// "login" isn't taken for "log in" when both are being renamed.
fn best_fit(entries: [Entry], layout: Layout, span: Span, joints: [Joint]) -> Occurrence? {
  proved require span.start < span.end,
    span.is_in(layout.bare),
    are_joints_of(joints, layout.bare, span.start, span.end)
  claim if result is some(fit) {
    fit.start == span.start and fit.end == span.end and fit.is_in(layout.bare)
  }

  claim if result is some(fit) {
    any entry in entries {
      fit.phrase == entry.phrase and fit.word_count == entry.breaks.size + 1
    }
  }

  claim if joints.size == 0 and any entry in entries { entry.breaks.size == 0 } {
    result is not none
  }

  var fits = List<Occurrence>()
  for at, entry in entries {
    invariant if joints.size == 0 and any done in entries[..at] { done.breaks.size == 0 } {
      fits.size > 0
    }

    if entry.fit(layout, span, joints) is some(fit) { fits.push(fit) }
  }

  fits.min_by(fit => (fit.gaps.size + 1 < fit.word_count, -fit.word_count))
}

fn Entry.fit(self, layout: Layout, span: Span, joints: [Joint]) -> Occurrence? {
  proved require span.start < span.end,
    span.is_in(layout.bare),
    are_joints_of(joints, layout.bare, span.start, span.end)
  claim if result is some(fit) {
    fit.start == span.start and fit.end == span.end and fit.is_in(layout.bare)
  }

  claim if result is some(fit) { fit.phrase == @phrase and fit.word_count == @breaks.size + 1 }
  claim if joints.size == 0 and @breaks.size == 0 { result is not none }

  text = layout.bare[..]
  passage = layout.passage_of(span.start, span.end)
  var gaps = List<Span>(), is_as_given = @breaks.any(each => each.gap != " ")
  for done, joint in joints {
    invariant if gaps.size > 0 { @breaks[gaps.size - 1].offset <= joints[done - 1].offset }
    invariant if done > 0 { are_in(gaps, text, span.start, joints[done - 1].gap.end) }

    gap = words.visible(text[joint.gap.start..joint.gap.end])
    at = @breaks.partition_point(each => each.offset < joint.offset)
    if @breaks.get(at) is some(own) and own.offset == joint.offset {
      is_allowed = gap == own.gap
        or separators.can_join(gap)
        or margins.can_join_lines(layout, passage, joint.gap)
      if not is_allowed or (passage?.part is some(:code) and own.parts_names(gap)) { return none }
      if gap != own.gap { is_as_given = false }
      gaps.push(joint.gap)
    } else if not gap.is_empty() {
      return none
    }
  }

  // A term that's given as "cart.line_item" is meant to span two names.
  if not is_as_given and names.straddles_two(text, passage, span, gaps) { return none }

  // One word has no separator to lose.
  reading: digits.Reading = if @breaks.is_empty() {
    :as_given
  } else {
    @digits.read(text[span.start..span.end])
  }

  if reading is :other_number { return none }
  Occurrence {
    start: span.start,
    end: span.end,
    phrase: @phrase,
    word_count: @breaks.size + 1,
    gaps,
    joins_numbers: reading is :in_name,
  }
}
