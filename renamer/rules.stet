// Checks the renamings, and merges them into one rule for each old term.

part of rename

// One number of one renaming.
type Rule {
  from: Phrase,
  spellings: List<Phrase>,  // Each way that `from` was given, since a term may be repeated.
  to: Phrase,
  article: Article?,
  renaming: Size,
  number: Number,
  is_number_known: Bool,
  has_own_s: Bool,  // Whether a final "s" of `to` is also in its singular.
}

// Returns one rule for each old term, in the order that they were first given.
fn merged_rules(renamings: [Renaming]) -> List<Rule> fails Problem {
  claim if succeeds {
    every rule in result { rule.is_from(renamings) }
  }

  claim if succeeds { serve_all(result, renamings) }
  claim fails == any renaming in renamings {
    any number: Number { renaming.has_problem(number, renamings) }
  }

  var by_words = Map<List<Text>, Rule>()
  for position, renaming in renamings {
    invariant every key, rule in by_words { rule.is_from(renamings) and rule.from.key() == key }
    invariant serve_all(by_words.values(), renamings[..position])

    for at, number in Number.all {
      invariant every key, rule in by_words { rule.is_from(renamings) and rule.from.key() == key }
      invariant serve_all(by_words.values(), renamings[..position])
      invariant every each in Number.all[..at] {
        any _, rule in by_words { rule.serves(renaming, each) }
      }

      rule = renaming.rule(position, number)
      spec rules_before = by_words.values()
      edit earlier = by_words.get_or_insert(rule.from.key(), rule)
      if earlier.to != rule.to or earlier.article != rule.article {
        fail :conflict(renaming.from.form(number))
      }

      earlier.merge(rule)
      prove rules_before.size <= by_words.values().size
      prove every i, kept in rules_before {
        by_words.values()[i].from == kept.from and by_words.values()[i].writes_same(kept)
      }

      proof kept_rules_still_serve(rules_before, by_words.values(), renamings[..position])
    }
  }

  rules = by_words.values()
  proof served_renamings_agree(rules, renamings)
  rules
}

// Takes in a rule that renames the same term to the same thing.
fn Rule.merge(edit self, other: Rule) {
  for spelling in other.spellings { @spellings.push_unique(spelling) }
  @is_number_known = @is_number_known and other.is_number_known
  @has_own_s = @has_own_s or other.has_own_s
}

fn Renaming.rule(self, position: Size, number: Number) -> Rule fails Problem {
  claim fails == (@is_invalid(number) or @is_invalid(:singular))
  claim if succeeds { result.renaming == position and result.is_of(self) }
  claim if succeeds { result.serves(self, number) }

  from = @from.phrase(number)
  to = @to.phrase(number)
  from_singular = @from.phrase(:singular)
  to_singular = @to.phrase(:singular)
  singular = Rule {
    from: from_singular,
    spellings: [from],
    to: to_singular,
    article: @to.article,
    renaming: position,
    number: :singular,
    is_number_known: true,
    has_own_s: to_singular.has_own_s(to_singular),
  }

  // A term whose plural is its singular, such as "sheep", keeps the singular's rule, with the
  // spelling that was given for this number.
  if from.key() == singular.from.key() {
    Rule { ..singular, is_number_known: to == singular.to }
  } else {
    Rule { ..singular, from, to, number, has_own_s: to.has_own_s(to_singular) }
  }
}

fn Term.form(self, number: Number) -> Str {
  match number {
    :singular => @singular
    :plural => @plural
  }
}

fn Term.phrase(self, number: Number) -> Phrase {
  phrases.parse(@form(number)) else fail Problem.invalid_term(@form(number))
}

// Definitions for the claims.

spec fn Rule.is_from(self, renamings: [Renaming]) -> Bool {
  @renaming < renamings.size and @is_of(renamings[@renaming])
}

spec fn Rule.is_of(self, renaming: Renaming) -> Bool {
  phrases.parse(renaming.from.form(@number)) == some(@from)
    and phrases.parse(renaming.to.form(@number)) == some(@to)
    and @serves(renaming, @number)
}

spec fn serve_all(rules: [Rule], renamings: [Renaming]) -> Bool {
  every renaming in renamings {
    every number: Number {
      any rule in rules { rule.serves(renaming, number) }
    }
  }
}

spec fn Rule.serves(self, renaming: Renaming, number: Number) -> Bool {
  not renaming.is_invalid(number)
    and renaming.from.key(number) == some(@from.key())
    and renaming.new_term(number) == some(@to)
    and renaming.to.article == @article
}

spec fn Rule.writes_same(self, other: Rule) -> Bool {
  @to == other.to and @article == other.article
}

// One of its terms is invalid, or a renaming gives its old term another new one or another article.
spec fn Renaming.has_problem(self, number: Number, renamings: [Renaming]) -> Bool {
  @is_invalid(number) or any other in renamings {
    any other_number: Number {
      other.from.key(other_number) == @from.key(number)
        and (other.new_term(other_number) != @new_term(number) or other.to.article != @to.article)
    }
  }
}

spec fn Renaming.is_invalid(self, number: Number) -> Bool {
  phrases.parse(@from.form(number)) is none or phrases.parse(@to.form(number)) is none
}

// What's written for the old term in this number. If its two forms are the same, it's singular.
spec fn Renaming.new_term(self, number: Number) -> Phrase? {
  phrases.parse(if @from.key(number) == @from.key(:singular) { @to.singular } else { @to.plural })
}

spec fn Term.key(self, number: Number) -> List<Text>? { phrases.parse(@form(number))?.key() }

// Lemmas for the proofs.

proof fn kept_rules_still_serve(before: [Rule], after: [Rule], renamings: [Renaming]) {
  require serve_all(before, renamings), before.size <= after.size
  require every at, rule in before { after[at].from == rule.from and after[at].writes_same(rule) }

  claim serve_all(after, renamings)
}

proof fn served_renamings_agree(rules: [Rule], renamings: [Renaming]) {
  require serve_all(rules, renamings)
  require every a in rules {
    every b in rules { a.from.key() != b.from.key() or a.writes_same(b) }
  }

  claim every renaming in renamings {
    every number: Number { not renaming.has_problem(number, renamings) }
  }
}
