// Reads what surrounds an occurrence, for the parts of its style that it doesn't show itself.
//
// Three things here have to do with code. `Convention.is_code` says that the caller named a
// convention for code. The part `:code` is what a syntax reads as neither comment nor string. And
// an occurrence that's taken for a name in code, wherever it stands, is called an identifier.

import unicode

import ./casing { Case }
import ./conventions { Convention }
import ./escapes { Quoting }
import ./layout { Layout }
import ./lines
import ./names
import ./occurrences { Occurrence }
import ./outline { Part, Passage }
import ./phrases
import ./separators
import ./style { Join }
import ./words

// The nearest word on one side, which is empty if there's none, what's visible in between, and the
// text past that word.
data Neighbor { word: Str, gap: Text, beyond: Str, side: Side, quoting: Quoting }

type Side = before | after

fn neighbor_before(text: Str, quoting: Quoting) -> Neighbor {
  // Marks that come right after the word are its own accents.
  outside = unicode.split_suffix_where(text, is_outside_words).1
  gap = unicode.split_prefix_where(outside, c => words.kind_of(c) is :mark | :invisible).1
  rest = unicode.split_suffix_where(text.trim_suffix(gap), words.is_invisible).0
  word = quoting.last_piece(rest)
  Neighbor { word, gap: words.visible(gap), beyond: rest.trim_suffix(word), side: :before, quoting }
}

fn neighbor_after(text: Str, quoting: Quoting) -> Neighbor {
  (gap, rest) = unicode.split_prefix_where(text, is_outside_words)
  word = quoting.first_piece(rest)
  Neighbor { word, gap: words.visible(gap), beyond: rest.trim_prefix(word), side: :after, quoting }
}

// Goes on to the next word on the same side.
fn Neighbor.move_outward(edit self) {
  claim @word.size + @beyond.size <= (old @beyond).size

  self = match @side {
    :before => neighbor_before(@beyond, @quoting)
    :after => neighbor_after(@beyond, @quoting)
  }
}

// A sign may have a mark, as many emoji do.
fn is_outside_words(c: Char) -> Bool { words.kind_of(c) is :other | :invisible | :mark }

// What an occurrence is taken for. If that's unknown, the signs around it decide.
type Setting = prose | identifier | unknown

pub type Context {
  pub readonly part: Part?,
  previous: Neighbor,
  next: Neighbor,
  has_hump_before: Bool,
  has_hump_after: Bool,
  has_minus_after: Bool,  // As "count-1" has, with a convention for code.
  is_only_letters: Bool,  // Whether each word of the occurrence is one capital.
  setting: Setting,
}

pub fn Context.new(layout: Layout, found: Occurrence, convention: Convention) -> Context {
  proved require found.is_in(layout.text)

  text = layout.bare[..]
  passage = layout.passage_of(found.start, found.end)
  quoting = layout.quoting_at(found.start)
  next = neighbor_after(text[found.end..(passage?.end else text.size)], quoting)
  may_be_operand = convention.is_code() and found.gaps.is_empty()
  var context = Context {
    part: passage?.part,
    previous: neighbor_before(text[(passage?.start else 0)..found.start], quoting),
    next,
    has_hump_before: names.has_hump_before(text, passage, found.start),
    has_hump_after: phrases.is_hump(text, found.end),
    has_minus_after: may_be_operand and next.gap == "-" and words.first_kind(next.word) is :digit,
    is_only_letters: text[found.start..found.end].split(' ').all(is_one_capital),
    setting: if convention is :prose { :prose } else { :unknown },
  }

  if passage is some(around) {
    context.setting = context.setting_in(around, text[found.start..found.end])
  }

  context
}

// A comment or a string is prose, except where it names something in the code.
fn Context.setting_in(self, passage: Passage, occurrence: Str) -> Setting {
  if passage.part is :code { return :identifier }
  if occurrence.chars.any(c => c.is_space()) { return :prose }
  is_identifier = passage.is_key or @has_identifier_signs() or @names_parameter()
  if is_identifier { :identifier } else { :prose }
}

fn Context.names_parameter(self) -> Bool {
  follows_tag = @previous.word == "param"
    and @previous.gap == " "
    and words.last_char(@previous.beyond) is some(':' | '@')
  follows_tag or @previous.gap.ends_with("\{") or @previous.gap.ends_with("%(")
}

// Returns how the longer name that the occurrence is part of joins its words, if there is one.
pub fn Context.join(self) -> Join? {
  if @has_hump_before or @has_hump_after { return :humps }
  if @previous.is_joined_by("_") or @next.is_joined_by("_") { return :separator("_") }
  if @part is some(:code) { return none }
  if @previous.is_joined_by("-") or (@next.is_joined_by("-") and not @has_minus_after) {
    return :separator("-")
  }

  is_flag = @previous.gap == "--" and @previous.word.is_empty() or @previous.gap.ends_with(" --")
  if is_flag { :separator("-") } else { none }
}

fn Neighbor.is_joined_by(self, separator: Str) -> Bool {
  not @word.is_empty() and (@gap == separator or (separator == "_" and @gap == "__"))
}

// Whether a letter comes right before the occurrence, and no hump parts them, as in "show404".
pub fn Context.runs_on(self) -> Bool { @previous.is_adjacent_letter() and not @has_hump_before }

pub fn Context.runs_on_from_capital(self) -> Bool {
  @runs_on() and words.last_kind(@previous.word) is :upper
}

pub fn Context.touches_letter(self) -> Bool {
  @previous.is_adjacent_letter() or @next.is_adjacent_letter()
}

pub fn Context.touches_underscore(self) -> Bool {
  @previous.gap.ends_with("_") or @next.gap.starts_with("_")
}

// Even with the prose convention, an occurrence that touches a letter is part of a name.
pub fn Context.is_in_prose(self) -> Bool { @setting is :prose and not @touches_letter() }

fn Neighbor.is_adjacent_letter(self) -> Bool {
  @gap.is_empty() and words.first_kind(@word) is :lower | :upper
}

const signs_before: List<Text> = ["_", "$", "@", "#", ".", "/", "<", "`", "::", "->"]
const signs_after: List<Text> = ["_", "(", "[", "/", "`", "::", "->", "=", " =", " :="]

pub fn Context.is_identifier(self) -> Bool {
  @setting is :identifier or (@setting is :unknown and @has_identifier_signs())
}

// Whether the occurrence is written as only code would be, as in "cat.name" or "feed(cat)".
fn Context.has_identifier_signs(self) -> Bool {
  is_optional_plural = @next.gap == "(" and @next.word == "s"  // As in "cat(s)".
  signs_before.any(sign => @previous.gap.ends_with(sign))
    or (signs_after.any(sign => @next.gap.starts_with(sign)) and not is_optional_plural)
    or (@previous.gap is "(" | "[" and not @previous.word.is_empty())
    or (@next.gap == "." and not @next.word.is_empty())
    or @previous.is_adjacent_number()
    or @next.is_adjacent_number()
}

fn Neighbor.is_adjacent_number(self) -> Bool {
  @gap.is_empty() and words.first_kind(@word) is :digit
}

pub fn Context.starts_sentence(self) -> Bool { @previous.ends_sentence() }

pub fn starts_sentence_after(text: Str, quoting: Quoting) -> Bool {
  neighbor_before(text, quoting).ends_sentence()
}

// A heading or a list's item counts as a sentence, but a line that's only wrapped doesn't.
fn Neighbor.ends_sentence(self) -> Bool {
  starts_line = lines.has_line_break(@gap) and not separators.can_join(@gap.trim_prefix(","))
  @word.is_empty() or starts_line or @gap.chars.any(c => c is '.' | '!' | '?')
}

// These return none unless the word is in the same name or the same run of prose.
pub fn Context.previous_case(self, join: Join) -> Case? {
  if @runs_on() { casing.case_of(@previous.word) } else { @previous.case(join) }
}

pub fn Context.next_case(self, join: Join) -> Case? { @next.case(join) }

fn Neighbor.case(self, join: Join) -> Case? {
  is_joined = if join is :separator(separator) { @gap == separator } else { @gap == " " }
  if is_joined { casing.case_of(@word) } else { none }
}

// Returns the case of the prose before the occurrence and after it.
pub fn Context.prose_cases(self) -> (Case?, Case?) {
  before = @previous.prose_case()
  (
    if before is none and @follows_capitals_past_letters() { :upper } else { before },
    @next.prose_case(),
  )
}

// The "A" of "PLEASE ENTER A URL" has no case to tell, but the words before it have.
fn Context.follows_capitals_past_letters(self) -> Bool {
  // Each of a long row of such occurrences would read all the rest.
  if @is_only_letters { return false }

  var previous = copy @previous
  while previous.gap == " " and is_one_capital(previous.word) {
    decreases previous.beyond.size + previous.word.size

    previous.move_outward()
  }

  previous.prose_case() is some(:upper)
}

fn is_one_capital(word: Str) -> Bool { casing.only_kind(word) is some(:upper) }

// More words in capitals than this are taken for shouting, whatever comes past them.
const max_acronyms_in_a_row = 2

// Words in capitals are only acronyms if the prose goes on without them, as in "the REST API URL".
fn Neighbor.prose_case(self) -> Case? {
  var case = @case(:as_given), outermost = copy self
  for _ in 0..max_acronyms_in_a_row {
    if case is not some(:upper) { break }
    outermost.move_outward()
    case = outermost.case(:as_given) else break
  }

  case
}
