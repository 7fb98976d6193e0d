// Replaces a term throughout a text in all its spellings, even inside longer identifiers.

pub module

must not panic
must terminate

import ./core/articles { Correction }
import ./core/conventions
import ./core/documents { Document }
import ./core/excerpts { Position }
import ./core/guesses
import ./core/inference
import ./core/layout { Layout }
import ./core/occurrences { Occurrence }
import ./core/outline
import ./core/overlaps
import ./core/phrases { Phrase }
import ./core/samples { Sample }
import ./core/search { Index }
import ./core/words

// If a term has no plural of its own, give the singular twice. Give a new term's article to have an
// "a" or "an" before it agree. An old term's is ignored.
pub data Term { singular: Text, plural: Text, article: Article? = none }

pub fn Term.new(singular: Str, plural: Str, article: Article? = none) -> Term {
  Term { singular, plural, article }
}

// It's `a` or `an`.
pub type Article = articles.Article

pub data Renaming { from: Term, to: Term }

pub type Number = singular | plural

// How to join the new term's words where a single word stands alone. With `inferred`, it's taken
// for code if the signs around it say so. For source code, name `snake_case` or `camel_case`.
pub type Convention = conventions.Convention

// How source code marks its comments and strings: `hash` as in Python, or `slash` as in JavaScript.
pub type Syntax = outline.Syntax

// It's `code`, `comment` or `string`. Code inside a string counts as code.
pub type Part = outline.Part

pub data Change {
  start: Size,  // Where `before` begins in the original text, in bytes.
  end: Size,
  line: Int,  // The same place, counting lines and characters from 1.
  column: Int,
  before: Text,
  after: Text,
  leading: Text,  // Up to 30 characters of the original line on each side.
  trailing: Text,
  renaming: Size,  // Its position in the list of renamings.
  number: Number,
  is_guess: Bool,      // Whether a person should check it. README.md lists the reasons.
  part: Part? = none,  // It's none without a syntax.
}

// The changes are in the order of the text.
pub data Renamed { text: Text, changes: List<Change> }

// Writes one line, such as "2:5: max[LineItems → OrderEntries] = 9".
Change is Shown {
  fn text(self) -> Text {
    excerpt = excerpts.printable("{@leading.trim_start()}[{@before} → {@after}]{@trailing}")
    place = match @part {
      some(:comment) => "  (in a comment)"
      some(:string) => "  (in a string)"
      some(:code) | none => ""
    }

    "{@line}:{@column}: {excerpt}{place}{if @is_guess { "  (a guess)" } else { "" }}"
  }
}

// Returns a line for each change.
pub fn Renamed.preview(self) -> Text { @changes.map(change => "{change}\n").join("") }

pub type Problem = invalid_term(Text) | conflict(Text)

Problem is Shown {
  fn text(self) -> Text {
    match self {
      :invalid_term(term) =>
        "the term \"{term}\" needs a letter or a digit, and no separator at either end"
      :conflict(term) => "the term \"{term}\" is renamed to two different things"
    }
  }
}

// Applies all the renamings to the text at once. Only a text with a syntax has parts to leave
// alone.
pub fn all(
  text: Str,
  renamings: [Renaming],
  convention: Convention = :inferred,
  syntax: Syntax? = none,
  leave_alone: [Part] = [],
) -> Renamed fails Problem {
  claim if succeeds { is_faithful(result, text) }

  // So all that's claimed of `apply` holds here too.
  claim if succeeds {
    result == Renamer.new(renamings).apply(text, convention, syntax, leave_alone)
  }

  Renamer.new(renamings).apply(text, convention, syntax, leave_alone)
}

// One number of one renaming.
type Rule {
  from: Phrase,
  spellings: List<Phrase>,  // Each way that `from` was given, since a term may be repeated.
  to: Phrase,
  article: Article?,
  renaming: Size,
  number: Number,
  is_number_known: Bool,
  has_own_s: Bool,  // Whether a final "s" of `to` is also in its singular.
}

// Renamings that have been checked and indexed, for use on many texts.
pub type Renamer { rules: List<Rule>, index: Index }
  claim @index.phrases.size == @rules.size
  claim every at, rule in @rules { @index.phrases[at] == rule.from }

pub fn Renamer.new(renamings: [Renaming]) -> Renamer fails Problem {
  // A singular is renamed to the singular that was given with it, and a plural to the plural.
  claim if succeeds {
    every rule in result.rules { rule.is_from(renamings) }
  }

  // No renaming is dropped, and they're refused exactly when there's a reason.
  claim if succeeds { serve_all(result.rules, renamings) }
  claim fails == any renaming in renamings {
    any number: Number { renaming.has_problem(number, renamings) }
  }

  var by_words = Map<List<Text>, Rule>()
  for position, renaming in renamings {
    invariant every key, rule in by_words { rule.is_from(renamings) and rule.from.key() == key }
    invariant serve_all(by_words.values(), renamings[..position])

    for at, number in Number.all {
      invariant every key, rule in by_words { rule.is_from(renamings) and rule.from.key() == key }
      invariant serve_all(by_words.values(), renamings[..position])
      invariant every each in Number.all[..at] {
        any _, rule in by_words { rule.serves(renaming, each) }
      }

      rule = renaming.rule(position, number)
      spec rules_before = by_words.values()
      edit earlier = by_words.get_or_insert(rule.from.key(), rule)
      if earlier.to != rule.to or earlier.article != rule.article {
        fail :conflict(renaming.from.form(number))
      }

      earlier.merge(rule)
      prove rules_before.size <= by_words.values().size
      prove every i, kept in rules_before {
        by_words.values()[i].from == kept.from and by_words.values()[i].writes_same(kept)
      }

      proof kept_rules_still_serve(rules_before, by_words.values(), renamings[..position])
    }
  }

  rules = by_words.values()
  proof served_renamings_agree(rules, renamings)
  Renamer {
    rules,
    index: Index.new(rules.map(rule => rule.from), rules.map(rule => rule.spellings)),
  }
}

// Takes in a rule that renames the same term to the same thing.
fn Rule.merge(edit self, other: Rule) {
  for spelling in other.spellings { @spellings.push_unique(spelling) }
  @is_number_known = @is_number_known and other.is_number_known
  @has_own_s = @has_own_s or other.has_own_s
}

fn Renaming.rule(self, position: Size, number: Number) -> Rule fails Problem {
  claim fails == (@is_invalid(number) or @is_invalid(:singular))
  claim if succeeds { result.renaming == position and result.is_of(self) }
  claim if succeeds { result.serves(self, number) }

  from = @from.phrase(number)
  to = @to.phrase(number)
  from_singular = @from.phrase(:singular)
  to_singular = @to.phrase(:singular)
  singular = Rule {
    from: from_singular,
    spellings: [from],
    to: to_singular,
    article: @to.article,
    renaming: position,
    number: :singular,
    is_number_known: true,
    has_own_s: to_singular.has_own_s(to_singular),
  }

  // A term whose plural is its singular, such as "sheep", keeps the singular's rule, with the
  // spelling that was given for this number.
  if from.key() == singular.from.key() {
    Rule { ..singular, is_number_known: to == singular.to }
  } else {
    Rule { ..singular, from, to, number, has_own_s: to.has_own_s(to_singular) }
  }
}

fn Term.form(self, number: Number) -> Str {
  match number {
    :singular => @singular
    :plural => @plural
  }
}

fn Term.phrase(self, number: Number) -> Phrase {
  phrases.parse(@form(number)) else fail Problem.invalid_term(@form(number))
}

// Everything is found in the original text before anything is written, so a replacement is never
// replaced again.
pub fn Renamer.apply(
  self,
  text: Str,
  convention: Convention = :inferred,
  syntax: Syntax? = none,
  leave_alone: [Part] = [],
) -> Renamed {
  spec source = Document.new(text, convention, syntax)
  spec found = @index.find_all(source.layout)
  spec chosen = overlaps.winners(found, text.size)
  spec in_every_part = @changes_to(source, chosen)

  claim is_faithful(result, text)
  claim every change in result.changes { source.layout.is_whole(change.start, change.end) }

  // A string's \n, \r and \t stay as they were.
  claim every change in result.changes { source.layout.has_no_control(change.start, change.end) }

  // These lead from the text to its occurrences, to their winners, and to the changes. An article
  // is never changed without its occurrence, even if some parts are left alone.
  claim @index.finds_words(found, source.layout)
    and overlaps.are_winners(chosen, found)
    and @renames_exactly(chosen, in_every_part, source)
    and @has_no_stray_change(chosen, result.changes, source)

  // Leaving a part alone drops its changes, and does nothing to any other.
  claim result.changes == in_every_part.filter(change => not change.is_in(leave_alone))
  claim every change in result.changes {
    every part in leave_alone { change.part != some(part) }
  }

  // With a syntax, each change lies within one passage, and says which part that is.
  claim every change in result.changes {
    match source.layout.passage_of(change.start, change.end) {
      some(passage) => change.part == some(passage.part) and passage.holds(change.start, change.end)
      none => change.part is none
    }
  }

  claim every change in result.changes { (change.part is none) == (syntax is none) }

  document = Document.new(text, convention, syntax)
  winners = overlaps.winners(@index.find_all(document.layout), text.size)
  changes = outside(leave_alone, @changes_to(document, winners))
  proof articles_stay_with_occurrences(self, winners, in_every_part, changes, leave_alone, document)
  prove every change in changes { document.layout.is_unbroken(change.start, change.end) }
  Renamed { text: splice(text, changes), changes }
}

fn Renamer.changes_to(self, document: Document, winners: [Occurrence]) -> List<Change> {
  spec original = document.layout.text

  proved require every at in 1..winners.size { winners[at - 1].end <= winners[at].start }
  proved require every winner in winners {
    winner.is_in(original)
      and winner.is_of(@index.phrases)
      and document.layout.is_whole(winner.start, winner.end)
  }

  claim @renames_exactly(winners, result, document)
  claim are_in_order(result)
  claim every change in result {
    is_cut_from(change, original)
      and is_placed(change, original)
      and document.layout.is_whole(change.start, change.end)
  }

  text = document.layout.text
  var changes = List<Change>(), position = Position {}
  for at, found in winners {
    invariant if changes.last() is some(last) { at > 0 and last.end <= winners[at - 1].end }
    invariant position.is_in(text)
      and position.offset <= if at > 0 { winners[at - 1].end } else { 0 }

    rule = @rules[found.phrase]
    before = text[found.start..found.end]

    // Renaming a term to itself protects it from shorter terms, in whatever way it's spelled.
    if rule.from == rule.to { continue }
    rewrite = rule.rewrite(found, document)
    if rewrite.after == before { continue }

    // An "a" that's part of the last occurrence goes with that one.
    if rule.correct_article(found, document, rewrite.is_shouted) is some(article)
        and (at == 0 or winners[at - 1].end <= article.span.start) {
      position.advance(text, article.span.start)
      changes.push(
        rule.change(document, position, article.span.end, article.after, is_guess: false)
      )
    }

    position.advance(text, found.start)
    changes.push(rule.change(document, position, found.end, rewrite.after, rewrite.is_guess))
  }

  changes
}

// Describes the change of the bytes from `position` to `end`.
fn Rule.change(
  self,
  document: Document,
  position: Position,
  end: Size,
  after: Str,
  is_guess: Bool,
) -> Change {
  proved require position.is_in(document.layout.text),
    position.offset <= end,
    document.layout.text.is_boundary(end)

  text = document.layout.text
  start = position.offset
  Change {
    start,
    end,
    line: position.line,
    column: position.column,
    before: text[start..end],
    after,
    leading: excerpts.leading(text[..start]),
    trailing: excerpts.trailing(text[end..]),
    renaming: @renaming,
    number: @number,
    is_guess,
    part: document.layout.passage_of(start, end)?.part,
  }
}

fn Rule.correct_article(
  self,
  found: Occurrence,
  document: Document,
  is_shouted: Bool,
) -> Correction? {
  proved require found.is_in(document.layout.text)

  articles.correct(try @article, document.layout, found, document.convention, is_shouted)
}

// The new term in an occurrence's style. `is_shouted` is as in Inferred.
data Rewrite { after: Text, is_guess: Bool, is_shouted: Bool }

fn Rule.rewrite(self, found: Occurrence, document: Document) -> Rewrite {
  proved require found.is_in(document.layout.text), found.word_count == @from.words.size

  sample = Sample.new(document, found, @from, @spellings)
  inferred = inference.infer(document, sample, @to, @has_own_s)
  written = inferred.style.write(@to)

  // What's already there is safe as it stands, as the quote of '''buyer's row''' is.
  before = document.layout.text[found.start..found.end]
  is_there = written == before or written == document.layout.unescaped(found.start, found.end)
  Rewrite {
    after: if is_there { before } else { document.layout.escape(written, found.start, found.end) },
    is_guess: guesses.is_guess(document, found, inferred, @to, written, @is_number_known),
    is_shouted: inferred.is_shouted,
  }
}

fn outside(parts: [Part], take changes: List<Change>) -> List<Change> {
  proved require are_in_order(changes), every change in changes { change.start < change.end }
  claim result == (old changes).filter(change => not change.is_in(parts))
  claim are_in_order(result)

  proof earlier_changes_end_first(changes)
  changes.retain(change => not change.is_in(parts))
  changes
}

fn Change.is_in(self, parts: [Part]) -> Bool { @part is some(part) and parts.has(part) }

fn splice(text: Str, changes: [Change]) -> Text {
  proved require are_in_order(changes), every change in changes { is_cut_from(change, text) }
  claim result == edited(text, changes)

  var spliced = "", done: Size = 0
  for at, change in changes {
    // What's been written is the new text, as far as the end of the last change that was made.
    invariant done == end_of(changes[..at]) and spliced == edited_start(text, changes[..at])

    spliced.add(text[done..change.start])
    spliced.add(change.after)
    done = change.end
  }

  spliced.add(text[done..])
  spliced
}

// The claims above are written in terms of these definitions.

// The new text is the original with the listed changes and no others. Each replaces bytes of
// the original and says where they are, and no two replace the same bytes.
pub spec fn is_faithful(renamed: Renamed, original: [u8]) -> Bool {
  renamed.text == edited(original, renamed.changes)
    and are_in_order(renamed.changes)
    and every change in renamed.changes {
      is_cut_from(change, original) and is_placed(change, original)
    }
}

spec fn Rule.is_from(self, renamings: [Renaming]) -> Bool {
  @renaming < renamings.size and @is_of(renamings[@renaming])
}

spec fn Rule.is_of(self, renaming: Renaming) -> Bool {
  phrases.parse(renaming.from.form(@number)) == some(@from)
    and phrases.parse(renaming.to.form(@number)) == some(@to)
    and @serves(renaming, @number)
}

spec fn serve_all(rules: [Rule], renamings: [Renaming]) -> Bool {
  every renaming in renamings {
    every number: Number {
      any rule in rules { rule.serves(renaming, number) }
    }
  }
}

spec fn Rule.serves(self, renaming: Renaming, number: Number) -> Bool {
  not renaming.is_invalid(number)
    and renaming.from.key(number) == some(@from.key())
    and renaming.new_term(number) == some(@to)
    and renaming.to.article == @article
}

spec fn Rule.writes_same(self, other: Rule) -> Bool {
  @to == other.to and @article == other.article
}

// One of its terms is invalid, or a renaming gives its old term another new one or another article.
spec fn Renaming.has_problem(self, number: Number, renamings: [Renaming]) -> Bool {
  @is_invalid(number) or any other in renamings {
    any other_number: Number {
      other.from.key(other_number) == @from.key(number)
        and (other.new_term(other_number) != @new_term(number) or other.to.article != @to.article)
    }
  }
}

spec fn Renaming.is_invalid(self, number: Number) -> Bool {
  phrases.parse(@from.form(number)) is none or phrases.parse(@to.form(number)) is none
}

proof fn kept_rules_still_serve(before: [Rule], after: [Rule], renamings: [Renaming]) {
  require serve_all(before, renamings), before.size <= after.size
  require every at, rule in before { after[at].from == rule.from and after[at].writes_same(rule) }

  claim serve_all(after, renamings)
}

proof fn served_renamings_agree(rules: [Rule], renamings: [Renaming]) {
  require serve_all(rules, renamings)
  require every a in rules {
    every b in rules { a.from.key() != b.from.key() or a.writes_same(b) }
  }

  claim every renaming in renamings {
    every number: Number { not renaming.has_problem(number, renamings) }
  }
}

// What's written for the old term in this number. If its two forms are the same, it's singular.
spec fn Renaming.new_term(self, number: Number) -> Phrase? {
  phrases.parse(if @from.key(number) == @from.key(:singular) { @to.singular } else { @to.plural })
}

spec fn Term.key(self, number: Number) -> List<Text>? { phrases.parse(@form(number))?.key() }

// Each winner is changed, unless it's to stay as it's written, and nothing else is but the article
// of one that's changed. `is_of` says that a winner was ranked by the number of words in its rule's
// term.
spec fn Renamer.renames_exactly(
  self,
  winners: [Occurrence],
  changes: [Change],
  document: Document,
) -> Bool {
  (every winner in winners {
    winner.is_in(document.layout.text) and winner.is_of(@index.phrases)
  })
    and (every change in changes {
      any winner in winners {
        rule = @rules[winner.phrase]
        rule.makes(change, winner, document)
          or (rule.is_article_of(change, winner, document.layout)
            and not rule.keeps(winner, document))
      }
    })
    and every winner in winners {
      @rules[winner.phrase].keeps(winner, document)
        or any change in changes { @rules[winner.phrase].makes(change, winner, document) }
    }
}

// Each change is a winner's, or is to the article of a winner that's changed too.
spec fn Renamer.has_no_stray_change(
  self,
  winners: [Occurrence],
  changes: [Change],
  document: Document,
) -> Bool {
  every change in changes {
    any winner in winners {
      rule = @rules[winner.phrase]
      rule.makes(change, winner, document)
        or (rule.is_article_of(change, winner, document.layout)
          and any next in changes { rule.makes(next, winner, document) })
    }
  }
}

// An article is in its occurrence's part, so both are dropped or neither is.
proof fn articles_stay_with_occurrences(
  renamer: Renamer,
  winners: [Occurrence],
  changes: [Change],
  kept: [Change],
  parts: [Part],
  document: Document,
) {
  require renamer.renames_exactly(winners, changes, document)
  require kept == changes.filter(change => not change.is_in(parts))
  claim renamer.has_no_stray_change(winners, kept, document)
}

spec fn Rule.makes(self, change: Change, found: Occurrence, document: Document) -> Bool {
  (change.start, change.end) == (found.start, found.end)
    and (change.renaming, change.number) == (@renaming, @number)
    and change.part == document.layout.passage_of(found.start, found.end)?.part
    and @from != @to
    and change.after != change.before
    and change.after == @rewrite(found, document).after
    and change.is_guess == @rewrite(found, document).is_guess
}

// The change turns the other article, right before the occurrence, into the one that was given.
spec fn Rule.is_article_of(self, change: Change, found: Occurrence, layout: Layout) -> Bool {
  @article is some(given)
    and articles.turns_to(given, words.visible(change.before), change.after)
    and articles.is_right_before(layout, change.end, found.start)
    and (change.renaming, change.number, change.is_guess) == (@renaming, @number, false)
    and change.part == layout.passage_of(found.start, found.end)?.part
    and layout.passage_of(change.start, change.end) == layout.passage_of(found.start, found.end)
}

spec fn Rule.keeps(self, found: Occurrence, document: Document) -> Bool {
  @from == @to
    or @rewrite(found, document).after == between(document.layout.text, found.start, found.end)
}

spec fn are_in_order(changes: [Change]) -> Bool {
  every at in 1..changes.size { changes[at - 1].end <= changes[at].start }
}

proof fn earlier_changes_end_first(changes: [Change]) {
  require are_in_order(changes), every change in changes { change.start < change.end }
  claim every i in 0..changes.size {
    every j in 0..i { changes[j].end <= changes[i].start }
  }

  if changes.size > 0 { earlier_changes_end_first(changes[..changes.size - 1]) }
}

spec fn is_cut_from(change: Change, original: [u8]) -> Bool {
  change.start < change.end <= original.size
    and original.is_boundary(change.start)
    and original.is_boundary(change.end)
    and change.before == original[change.start..change.end]
}

spec fn is_placed(change: Change, original: [u8]) -> Bool {
  before = between(original, 0, change.start)
  change.line == excerpts.line_after(before)
    and change.column == excerpts.column_after(before)
    and before.ends_with(change.leading)
    and between(original, change.end, original.size).starts_with(change.trailing)
}

spec fn edited(original: [u8], changes: [Change]) -> [u8] {
  edited_start(original, changes) + between(original, end_of(changes), original.size)
}

// The new text, as far as the end of the last change.
spec fn edited_start(original: [u8], changes: [Change]) -> [u8] {
  last = changes.last() else return []
  earlier = changes[..changes.size - 1]
  edited_start(original, earlier) + between(original, end_of(earlier), last.start) + last.after
}

spec fn end_of(changes: [Change]) -> Int { changes.last()?.end else 0 }

spec fn between(original: [u8], start: Int, end: Int) -> [u8] {
  if 0 <= start <= end <= original.size { original[start..end] } else { [] }
}
