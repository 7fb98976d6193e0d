// Reads one occurrence as a sample of a style: its words, its capitals and what's around it.

import ./capitals { Capitals }
import ./casing
import ./context { Context }
import ./conventions { Convention }
import ./documents { Document }
import ./occurrences { Occurrence }
import ./phrases { Phrase }
import ./words

pub data Sample {
  whole: Str,
  parts: List<Text>,  // What's visible of it, cut where the text shows breaks between its words.
  gaps: List<Text>,
  from: read Phrase,
  spellings: [Phrase],  // All the ways that `from` was given.
  context: Context,
  capitals: Capitals,
  is_lone_name: Bool,
} where parts.size == gaps.size + 1 and gaps.size <= from.gaps.size

pub fn Sample.new(
  document: Document,
  found: Occurrence,
  from: Phrase,
  spellings: [Phrase],
) -> Sample {
  proved require found.is_in(document.layout.text), found.word_count == from.words.size
  claim result.gaps.size == found.gaps.size

  layout = document.layout
  var parts = List<Text>(), gaps = List<Text>(), start = found.start
  for gap in found.gaps {
    parts.push(words.visible(layout.unescaped(start, gap.start)))
    gaps.push(words.visible(layout.text[gap.start..gap.end]))
    start = gap.end
  }

  parts.push(words.visible(layout.unescaped(start, found.end)))
  whole = layout.text[found.start..found.end]
  context = Context.new(layout, found, document.convention)
  is_lone_name = spellings.any(spelling => stands_as_name(parts, gaps, spelling, context))
  var capitals = Capitals.read(parts, gaps, from)
  if is_lone_name { capitals.take_as_one_word(whole) }

  Sample { whole, parts, gaps, from, spellings, context, capitals, is_lone_name }
}

// In prose, a name such as "GitHub" or "Node.js" is one word, if it's spelled as it was given.
fn stands_as_name(parts: [Text], gaps: [Text], given: Phrase, context: Context) -> Bool {
  context.is_in_prose()
    and context.join() is none
    and not given.has_spaces()
    and not given.has_underscores()
    and gaps == given.gaps
    and parts.map(part => words.cased_key_of(part))
      == given.words.map(word => words.cased_key_of(word))
}

pub fn Sample.has_spaces(self) -> Bool { @gaps.any(gap => gap.chars.any(c => c.is_space())) }

pub fn Sample.is_given_with_spaces(self) -> Bool { @spellings.any(each => each.has_spaces()) }

pub fn Sample.has_given_capitals(self) -> Bool {
  @spellings.any(each => casing.has_capitals_of(@whole, each.words.join(" ")))
}

// Whether it's outside code and longer names.
pub fn Sample.is_in_sentence(self, convention: Convention) -> Bool {
  if @context.touches_letter() { return false }
  if @has_spaces() { return true }
  if @context.join() is not none or @gaps.any(gap => gap.has('_')) { return false }
  @context.is_in_prose() or not (convention.is_code() or @context.is_identifier())
}
