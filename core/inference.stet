// Works out how an occurrence is styled.

import unicode

import ./capitals { Capitals }
import ./casing
import ./context { Context }
import ./conventions { Convention, Usage, identifier_join }
import ./layout { Layout }
import ./lines
import ./margins
import ./occurrences { Occurrence }
import ./outline { Syntax }
import ./phrases { Phrase }
import ./style { Join, Style }
import ./words

// What's visible of an occurrence, cut where the text shows the breaks between its words.
type Sample { parts: List<Text>, gaps: List<Text> } where parts.size == gaps.size + 1

fn Sample.new(layout: Layout, found: Occurrence) -> Sample {
  proved require found.is_in(layout.text)
  claim result.gaps.size == found.gaps.size

  var parts = List<Text>(), gaps = List<Text>(), start = found.start
  for gap in found.gaps {
    parts.push(words.visible(layout.unescaped(start, gap.start)))
    gaps.push(words.visible(layout.text[gap.start..gap.end]))
    start = gap.end
  }

  parts.push(words.visible(layout.unescaped(start, found.end)))
  Sample { parts, gaps }
}

fn Sample.has_spaces(self) -> Bool { @gaps.any(gap => gap.chars.any(c => c.is_space())) }

// What's known of a text as a whole.
pub data Document { layout: Layout, convention: Convention, usage: Usage }

pub fn Document.new(text: Str, convention: Convention, syntax: Syntax?) -> Document {
  layout = Layout(text, syntax)
  usage = Usage.of(layout.bare)
  Document { layout, convention, usage }
}

// `is_guess` says that the text didn't settle how to join the new words, or that the old ones
// belong together. `is_shouted` says that the style is all capitals, and that no underscore makes
// the occurrence a constant's name.
pub data Inferred { style: Style, is_guess: Bool, is_shouted: Bool }

// `spellings` are all the ways that `from` was given, and `has_own_s` is as in Style.
pub fn infer(
  document: Document,
  found: Occurrence,
  from: Phrase,
  spellings: [Phrase],
  to: Phrase,
  has_own_s: Bool,
) -> Inferred {
  proved require found.is_in(document.layout.text), found.word_count == from.words.size

  sample = Sample.new(document.layout, found)
  context = Context.new(document.layout, found, document.convention)
  whole = document.layout.text[found.start..found.end]
  is_name = spellings.any(spelling => sample.is_lone_name(spelling, context))
  var capitals = Capitals.read(sample.parts, sample.gaps, from)
  if is_name { capitals.take_as_one_word(whole) }

  is_given_with_spaces = spellings.any(spelling => spelling.has_spaces())
  is_spaced_prose = context.is_in_prose() and sample.has_spaces()
  inside: Join? = if is_name {
    none
  } else if is_spaced_prose and is_given_with_spaces and to.has_only_humps() {
    :as_given  // The spaces of "SQL Server" are no reason to split "MySQL".
  } else {
    sample.join(whole, from, to, context)
  }

  shown = inside else context.join()
  join = shown else document.lone_join(sample.parts[0], context, capitals, to)
  var style = capitals.style(join, context, to)
  style.has_own_s = has_own_s
  style.keeps_signs = is_given_with_spaces
  style.is_in_sentence = sample.is_in_sentence(context, document.convention)
  style.keeps_every_capital = (is_spaced_prose or (context.is_in_prose() and shown is none))
    and spellings.any(spelling => casing.has_capitals_of(whole, spelling.words.join(" ")))
  if context.runs_on() and words.first_kind(to.words[0]) is :lower | :upper {
    style.set_off(follows_capital: context.runs_on_from_capital())
  }

  // With a convention for code, the hyphen of "end-count" may be a minus too.
  has_code_convention = document.convention.is_code()
  is_settled = has_code_convention and context.part is some(:code)
  is_join_guessed = (shown is none and not is_settled)
    or (has_code_convention and inside is none and join.is_hyphen())

  // A line break may end a statement, or be part of a string's value.
  is_wrap_guessed = match context.part {
    none => has_code_convention
      and found.gaps.any(gap => margins.may_end_statement(document.layout.text, gap))
    some(:string) => lines.has_line_break(whole)
    some(:code | :comment) => false
  }

  has_underscore = whole.has('_') or context.touches_underscore()
  Inferred {
    style,
    is_guess: (is_join_guessed and to.words.size > 1) or is_wrap_guessed or found.joins_numbers,
    is_shouted: style.first is :upper and style.rest is :upper and not has_underscore,
  }
}

fn Document.lone_join(self, word: Str, context: Context, capitals: Capitals, to: Phrase) -> Join {
  if context.is_in_prose() { return :as_given }
  case = capitals.literal

  // The capitals of "enable2FA" or "S3URL" don't make it a constant, as they do "ENABLE2FA".
  if context.touches_letter() and case is :upper and not context.runs_on_from_capital() {
    return :humps
  }

  match @convention {
    :snake_case | :camel_case => identifier_join(@convention, case)
    :inferred | :prose if context.is_identifier() or context.touches_letter() =>
      identifier_join(@usage.convention(to), case)
    :inferred if to.has_only_humps() => {
      // Nothing tells a brand such as "macOS" from a name in code such as "guineaPig". So the term
      // is only kept as given where that would suit both.
      is_all_capitals = capitals.style(:as_given, context, to).first is :upper
      is_kept = begin_alike(word, to.words[0]) and not is_all_capitals
      if is_kept { :as_given } else { identifier_join(:camel_case, case) }
    }
    :inferred | :prose => :as_given
  }
}

fn begin_alike(a: Str, b: Str) -> Bool {
  (words.first_kind(a), words.first_kind(b)) is (:upper, :upper) | (:lower, :lower)
}

// Whether it's outside code and longer names.
fn Sample.is_in_sentence(self, context: Context, convention: Convention) -> Bool {
  if context.touches_letter() { return false }
  if @has_spaces() { return true }
  is_name = context.join() is not none or @gaps.any(gap => gap.has('_'))
  not is_name and (context.is_in_prose() or not (convention.is_code() or context.is_identifier()))
}

// In prose, a name such as "GitHub" or "Node.js" is one word, if it's spelled as it was given.
fn Sample.is_lone_name(self, from: Phrase, context: Context) -> Bool {
  context.is_in_prose()
    and context.join() is none
    and not from.has_spaces()
    and not from.has_underscores()
    and @gaps == from.gaps
    and @parts.map(part => words.cased_key_of(part))
      == from.words.map(word => words.cased_key_of(word))
}

// Returns none if the occurrence doesn't show how words are joined, as a single word doesn't.
fn Sample.join(self, whole: Str, from: Phrase, to: Phrase, context: Context) -> Join? {
  proved require @gaps.size <= from.gaps.size

  if @has_spaces() {
    // The old term's own signs go with it, but a comment's margin stays.
    return :spaces(@gaps.map(gap => {
      has_margin = gap.has('\n') or (gap.has('\r') and not from.gaps.has(gap))
      Text(if has_margin or unicode.trim(gap).is_empty() { gap } else { " " })
    }))
  }

  // No one separator would turn "cart.line_item" into "cart.order_entry".
  is_mixed = @gaps == from.gaps and @gaps.any(gap => gap != @gaps[0])
  would_split = to.has_spaces() or (context.part is some(:code) and not to.is_one_name())
  if is_mixed and not would_split and not to.has_only_humps() { return :as_given }

  // When "e-mail" becomes "text message", neither "e-mail" nor "email" shows a style.
  is_prose = from.has_spaces() or to.has_spaces()
  punctuation = from.gaps.filter(gap => is_prose and gap is not " " | "_" | "")
  for at, gap in @gaps {
    is_own = punctuation.has(gap) and gap == from.gaps[at]
    if not gap.is_empty() and not is_own { return :separator(gap) }
  }

  if phrases.has_hump(whole) { return :humps }
  if @parts.size + punctuation.size < from.words.size { :run_together } else { none }
}
