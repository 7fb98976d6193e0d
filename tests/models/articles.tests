// Compares articles with a model that builds a text from its pieces, and tries them on drawn texts.

import random

import rename { Article, Change, Convention, Part, Renamer, Syntax }

import ../helpers { draw_text, renaming }

// What comes before the article.
table Lead | text: Str | allows_article: Bool | starts_sentence: Bool {
  nothing  | ""        | true                 | true
  word     | "see "    | true                 | false
  tab      | "see\t"   | true                 | false
  stop     | "Go. "    | true                 | true
  paren    | "see ("   | true                 | false
  quote    | "Go! \""  | true                 | true
  hyphen   | "Go. -"   | false                | true
  bracket  | "see ["   | false                | false
  letters  | "see sof" | false                | false
}

// What comes between it and the occurrence. A line break gets a comment's margin.
table Gap    | text: Str | is_spacing: Bool {
  space      | " "       | true
  spaces     | " \u{a0}" | true
  line_break | " \n"     | true
  empty_line | "\n\n"    | false
  tab        | "\t"      | false
  comma      | ", "      | false
  word       | " big "   | false
}

table Form | text: Str  | is_changed: Bool | is_shouted: Bool {
  small    | "cat"      | true             | false
  plural   | "Cats"     | true             | false
  capitals | "CAT"      | true             | true
  constant | "CAT_ID"   | true             | false
  acronym  | "URL is"   | true             | false
  longer   | "category" | false            | false
  kept     | "CAT FLAP" | false            | true
}

table Place | opening: Str | margin: Str | convention: Convention | syntax: Syntax? {
  prose     | ""           | ""          | :prose                 | none
  inferred  | ""           | ""          | :inferred              | none
  no_syntax | ""           | ""          | :snake_case            | none
  comment   | "//"         | "// "       | :camel_case            | :slash
  string    | "x = '''"    | ""          | :snake_case            | :hash
  code      | ""           | ""          | :prose                 | :hash
}

fn expected_article(word: Str, given: Article, lead: Lead, form: Form) -> Text {
  if given is :a {
    return if word == "an" { "a" } else if word is "An" | "AN" { "A" } else { word }
  }

  if word == "a" { return "an" }
  if word == "A" and form.is_shouted { return "AN" }
  if word == "A" and lead.starts_sentence { "An" } else { word }
}

fn renamer(article: Article?) -> Renamer {
  Renamer.new([
    renaming("cat", "guinea pig", article),
    renaming("URL", "link", article),
    renaming("cat flap", "cat flap", article),
  ])
}

test "it agrees with a model, for every combination of its pieces" {
  given = each(Article.all)
  place = each(Place.all)
  with_article = renamer(given)
  without = renamer(none)
  for lead in Lead.all {
    for gap in Gap.all {
      // In code, a quote opens a string that ends with its line.
      is_in_string = place is :code and lead is :quote and not gap.text.has('\n')
      has_articles = place is not :no_syntax | :code or is_in_string
      for form in Form.all {
        for word in ["a", "an", "A", "An", "AN"] {
          start = "{place.opening}{lead.text}"
          text = "{start}{word}{gap.text.replace("\n", "\n{place.margin}")}{form.text}"
          rest = without.apply(text, place.convention, place.syntax).text[start.size + word.size..]
          counts = has_articles and lead.allows_article and gap.is_spacing and form.is_changed
          after = if counts { expected_article(word, given, lead, form) } else { Text(word) }
          expect with_article.apply(text, place.convention, place.syntax).text
            == "{start}{after}{rest}"
        }
      }
    }
  }
}

const pieces: List<Text> = [
  "a ", " a ", " an ", "A ", ". A\n", "AN ", "a", "cat", "cat", "CATS", "URL", " flap", "é", " ",
]
  + ["\n", "\n# ", "\n// ", "/*", "*/", "_", "-", "(", "'", "\"", "`", "f'", "\{", "}", "\\"]
  + ["\u{301}", "\u{ad}"]

fn is_article(change: Change) -> Bool {
  change.before.replace("\u{ad}", "").lower_ascii() is "a" | "an"
}

test "in any text, giving an article only adds changes to it, each right before another change" (
  given: Article,
  convention: Convention,
  syntax: Syntax?,
  left: Part?,
  seed: u64,
) {
  var rng = random.new(seed)
  text = draw_text(edit rng, pieces, 200)
  leave_alone = Part.all.filter(part => some(part) == left)
  changes = renamer(given).apply(text, convention, syntax, leave_alone).changes
  expect changes.filter(change => not is_article(change))
    == renamer(none).apply(text, convention, syntax, leave_alone).changes

  for at, change in changes {
    if not is_article(change) { continue }
    next = changes[at + 1]
    between = text[change.end..next.start]
    expect change.after.lower_ascii() == given.name and not change.is_guess
    expect not is_article(next) and between.count("\n") <= 1
    expect between.chars.all(c => c.is_space() or c is '#' | '/' | '*' | '-' | '\u{ad}')
    expect (change.renaming, change.number, change.part) == (next.renaming, next.number, next.part)
    expect change.part != some(:code)
  }
}
