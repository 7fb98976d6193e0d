// Turns the occurrences that won into changes, and drops those in the parts that are left alone.

part of rename

fn Renamer.changes_to(self, document: Document, winners: [Occurrence]) -> List<Change> {
  spec original = document.layout.text

  proved require every at in 1..winners.size { winners[at - 1].end <= winners[at].start }
  proved require every winner in winners {
    winner.is_in(original)
      and winner.is_of(@index.phrases)
      and document.layout.is_whole(winner.start, winner.end)
  }

  claim @changes_every_winner(winners, result, document)
  claim @has_no_stray_change(winners, result, document)
  claim are_in_order(result)
  claim every change in result {
    is_cut_from(change, original)
      and is_placed(change, original)
      and document.layout.is_whole(change.start, change.end)
  }

  text = document.layout.text
  var changes = List<Change>(), position = Position {}
  for at, found in winners {
    invariant if changes.last() is some(last) { at > 0 and last.end <= winners[at - 1].end }
    invariant position.is_in(text)
      and position.offset <= if at > 0 { winners[at - 1].end } else { 0 }

    rule = @rules[found.phrase]
    before = text[found.start..found.end]

    // Renaming a term to itself protects it from shorter terms, in whatever way it's spelled.
    if rule.from == rule.to { continue }
    rewrite = rule.rewrite(found, document)
    if rewrite.after == before { continue }

    // An "a" that's part of the last occurrence goes with that one.
    if rule.correct_article(found, document, rewrite.is_shouted) is some(article)
        and (at == 0 or winners[at - 1].end <= article.span.start) {
      position.advance(text, article.span.start)
      changes.push(
        rule.change(document, position, article.span.end, article.after, is_guess: false)
      )
    }

    position.advance(text, found.start)
    changes.push(rule.change(document, position, found.end, rewrite.after, rewrite.is_guess))
  }

  changes
}

// The new term in an occurrence's style. `is_shouted` is as in Inferred.
data Rewrite { after: Text, is_guess: Bool, is_shouted: Bool }

fn Rule.rewrite(self, found: Occurrence, document: Document) -> Rewrite {
  proved require found.is_in(document.layout.text), found.word_count == @from.words.size

  sample = Sample.new(document, found, @from, @spellings)
  inferred = inference.infer(document, sample, @to, @has_own_s)
  written = inferred.style.write(@to)

  // What's already there is safe as it stands, as the quote of '''buyer's row''' is.
  before = document.layout.text[found.start..found.end]
  is_there = written == before or written == document.layout.unescaped(found.start, found.end)
  Rewrite {
    after: if is_there { before } else { document.layout.escape(written, found.start, found.end) },
    is_guess: guesses.is_guess(document, found, inferred, @to, written, @is_number_known),
    is_shouted: inferred.is_shouted,
  }
}

fn Rule.correct_article(
  self,
  found: Occurrence,
  document: Document,
  is_shouted: Bool,
) -> Correction? {
  proved require found.is_in(document.layout.text)

  articles.correct(try @article, document.layout, found, document.convention, is_shouted)
}

// Describes the change of the bytes from `position` to `end`.
fn Rule.change(
  self,
  document: Document,
  position: Position,
  end: Size,
  after: Str,
  is_guess: Bool,
) -> Change {
  proved require position.is_in(document.layout.text),
    position.offset <= end,
    document.layout.text.is_boundary(end)

  text = document.layout.text
  start = position.offset
  Change {
    start,
    end,
    line: position.line,
    column: position.column,
    before: text[start..end],
    after,
    leading: excerpts.leading(text[..start]),
    trailing: excerpts.trailing(text[end..]),
    renaming: @renaming,
    number: @number,
    is_guess,
    part: document.layout.passage_of(start, end)?.part,
  }
}

fn outside(parts: [Part], take changes: List<Change>) -> List<Change> {
  proved require are_in_order(changes), every change in changes { change.start < change.end }
  claim result == (old changes).filter(change => not change.is_in(parts))
  claim are_in_order(result)

  proof earlier_changes_end_first(changes)
  changes.retain(change => not change.is_in(parts))
  changes
}

fn Change.is_in(self, parts: [Part]) -> Bool { @part is some(part) and parts.has(part) }

// Definitions for the claims.

// No change is missing: each winner is changed, unless it's to stay as it's written. `is_of` says
// that a winner was ranked by the number of words in its rule's term.
spec fn Renamer.changes_every_winner(
  self,
  winners: [Occurrence],
  changes: [Change],
  document: Document,
) -> Bool {
  (every winner in winners {
    winner.is_in(document.layout.text) and winner.is_of(@index.phrases)
  })
    and every winner in winners {
      @rules[winner.phrase].keeps(winner, document)
        or any change in changes { @rules[winner.phrase].makes(change, winner, document) }
    }
}

// No change is extra: each is a winner's, or is to the article of a winner that's changed too.
spec fn Renamer.has_no_stray_change(
  self,
  winners: [Occurrence],
  changes: [Change],
  document: Document,
) -> Bool {
  every change in changes {
    any winner in winners {
      rule = @rules[winner.phrase]
      rule.makes(change, winner, document)
        or (rule.is_article_of(change, winner, document.layout)
          and any next in changes { rule.makes(next, winner, document) })
    }
  }
}

spec fn Rule.makes(self, change: Change, found: Occurrence, document: Document) -> Bool {
  (change.start, change.end) == (found.start, found.end)
    and (change.renaming, change.number) == (@renaming, @number)
    and change.part == document.layout.passage_of(found.start, found.end)?.part
    and @from != @to
    and change.after != change.before
    and change.after == @rewrite(found, document).after
    and change.is_guess == @rewrite(found, document).is_guess
}

// The change turns the other article, right before the occurrence, into the one that was given.
spec fn Rule.is_article_of(self, change: Change, found: Occurrence, layout: Layout) -> Bool {
  @article is some(given)
    and articles.turns_to(given, words.visible(change.before), change.after)
    and articles.is_right_before(layout, change.end, found.start)
    and (change.renaming, change.number, change.is_guess) == (@renaming, @number, false)
    and change.part == layout.passage_of(found.start, found.end)?.part
    and layout.passage_of(change.start, change.end) == layout.passage_of(found.start, found.end)
}

spec fn Rule.keeps(self, found: Occurrence, document: Document) -> Bool {
  @from == @to
    or @rewrite(found, document).after == between(document.layout.text, found.start, found.end)
}

// Lemmas for the proofs.

// An article is in its occurrence's part, so both are dropped or neither is.
proof fn articles_stay_with_occurrences(
  renamer: Renamer,
  winners: [Occurrence],
  changes: [Change],
  kept: [Change],
  parts: [Part],
  document: Document,
) {
  require renamer.changes_every_winner(winners, changes, document)
  require renamer.has_no_stray_change(winners, changes, document)
  require kept == changes.filter(change => not change.is_in(parts))
  claim renamer.has_no_stray_change(winners, kept, document)
}

proof fn earlier_changes_end_first(changes: [Change]) {
  require are_in_order(changes), every change in changes { change.start < change.end }
  claim every i in 0..changes.size {
    every j in 0..i { changes[j].end <= changes[i].start }
  }

  if changes.size > 0 { earlier_changes_end_first(changes[..changes.size - 1]) }
}
