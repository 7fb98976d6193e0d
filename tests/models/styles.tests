// Compares the package with a model of how one occurrence is written, for lone words, acronyms,
// one-letter words and every convention. The model knows each passage's style, and never infers it.

import rename { Convention, Renaming, Term }

type Case = small | capital | all_capitals

// Prose always has an acronym in capitals, and a name may, as "parseURL" does.
table Style   | gap: Str | first: Case   | later: Case   | keeps_acronyms: Bool {
  snake       | "_"      | :small        | :small        | false
  constant    | "_"      | :all_capitals | :all_capitals | false
  kebab       | "-"      | :small        | :small        | false
  header      | "-"      | :capital      | :capital      | false
  http_header | "-"      | :capital      | :capital      | true
  camel       | ""       | :small        | :capital      | false
  go_camel    | ""       | :small        | :capital      | true
  pascal      | ""       | :capital      | :capital      | false
  go_pascal   | ""       | :capital      | :capital      | true
  prose       | " "      | :small        | :small        | true
  sentence    | " "      | :capital      | :small        | true
  title       | " "      | :capital      | :capital      | true
  shouted     | " "      | :all_capitals | :all_capitals | true
}

table Old       | spaced: Str {
  word          | "cat"
  words         | "line item"
  acronym       | "URL"
  acronym_first | "API key"
  acronym_last  | "user ID"
  small_letter  | "x axis"
}

// `gap` is what the term is given with.
table New       | spaced: Str    | gap: Str {
  word          | "dog"          | " "
  words         | "guinea pig"   | " "
  small_word    | "unit of work" | " "
  name          | "New York"     | " "
  acronym       | "URI"          | " "
  acronym_first | "SSH token"    | " "
  acronym_last  | "account PIN"  | " "
  snake         | "guinea pig"   | "_"
  hyphenated    | "guinea pig"   | "-"
  camel         | "guinea Pig"   | ""
  pascal        | "Guinea Pig"   | ""
  brand         | "My SQL"       | ""
  small_brand   | "i Pad"        | ""
}

// Where the term stands among two other words, or else the signs of code that it stands alone in.
type Place = first | middle | last | field | argument

data Passage { style: Style, place: Place, is_plural: Bool }
  where not style.is_prose() or place is :first | :middle | :last

data Job { from: Old, to: New, convention: Convention }

fn words_of(spaced: Str, is_plural: Bool) -> List<Text> {
  "{spaced}{if is_plural { "s" } else { "" }}".words().map(word => Text(word))
}

fn is_acronym(word: Str) -> Bool { word.size > 1 and word[1] is 'A'..='Z' }

fn Case.write(self, word: Str) -> Text {
  match self {
    :small => word.lower_ascii()
    :capital => word[..1].upper_ascii() + word[1..].lower_ascii()
    :all_capitals => word.upper_ascii()
  }
}

fn Style.is_prose(self) -> Bool { @gap == " " }

// Writes each word, where `begins` says whether they begin the name or the sentence.
fn Style.cased(self, words: [Text], begins: Bool, keeps_acronyms: Bool) -> List<Text> {
  List.filled_by(words.size, at => {
    word = words[at]
    case = if begins and at == 0 { @first } else { @later }
    begins_camel_case = @gap == "" and case is :small
    if keeps_acronyms and is_acronym(word) and case is not :all_capitals and not begins_camel_case {
      word
    } else if word == "of" and self is :title {
      word
    } else {
      case.write(word)
    }
  })
}

fn Passage.begins(self) -> Bool { @place is not :middle | :last }

fn Passage.stands_alone(self) -> Bool { @place is :field | :argument }

fn Passage.around(self, term: Str) -> Text {
  red = (if @place is :first { @style.later } else { @style.first }).write("red")
  box = @style.later.write("box")
  match @place {
    :first if @style is :prose => "so, {term} red box"
    :first => [term, red, box].join(@style.gap)
    :middle => [red, term, box].join(@style.gap)
    :last => [red, box, term].join(@style.gap)
    :field => "{term}.size"
    :argument => "feed({term})"
  }
}

fn Passage.old_words(self, job: Job) -> List<Text> {
  @style.cased(words_of(job.from.spaced, @is_plural), @begins(), @style.keeps_acronyms)
}

fn Passage.is_lone(self, job: Job) -> Bool {
  @old_words(job).size == 1 and (@style.is_prose() or @stands_alone())
}

// In code, a hyphen beside one word may be a minus.
fn Passage.is_guess(self, job: Job) -> Bool {
  is_code = job.convention is :snake_case | :camel_case
  may_be_minus = is_code and @old_words(job).size == 1 and @style.gap == "-"
  (@is_lone(job) or may_be_minus) and job.to.spaced.has(' ')
}

// Returns the text, with a capital wherever the other has one.
fn with_capitals(text: Str, other: Str) -> Text {
  List
    .filled_by(text.size, at => {
      letter = text[at..at + 1]
      if other[at] is 'A'..='Z' { letter.upper_ascii() } else { Text(letter) }
    })
    .join("")
}

fn Passage.new_term(self, job: Job, is_camel_text: Bool) -> Text {
  styled = @styled_term(job, is_camel_text)
  if job.convention is not :prose or not (@is_lone(job) or @style.is_prose()) { return styled }

  occurrence = @old_words(job).join(" ")
  from = words_of(job.from.spaced, @is_plural).join(" ")
  to = words_of(job.to.spaced, @is_plural).join(job.to.gap)
  if with_capitals(occurrence, from) == occurrence { with_capitals(styled, to) } else { styled }
}

fn Passage.styled_term(self, job: Job, is_camel_text: Bool) -> Text {
  old_words = @old_words(job)
  words = words_of(job.to.spaced, @is_plural)
  if job.convention is :prose and @style.is_prose() and job.to.gap == "" {
    return if @style is :shouted { words.join("").upper_ascii() } else { words.join("") }
  }

  if not @is_lone(job) {
    keeps_acronyms = @style.is_prose() or (@style.keeps_acronyms and old_words.any(is_acronym))
    gap = if @style.is_prose() and job.to.gap == "-" { "-" } else { @style.gap }
    return @style.cased(words, @begins(), keeps_acronyms).join(gap)
  }

  word = old_words[0]
  style = @prose_style(word, job)
  is_shouted = style is :shouted
  is_respelled = job.from is :acronym and not is_acronym(word)
  match job.convention {
    :snake_case => in_code(word, words, is_camel: false)
    :camel_case => in_code(word, words, is_camel: true)
    :inferred if @stands_alone() => in_code(word, words, is_camel_text)
    :inferred if job.to.gap == "" and (is_shouted or is_small(word) != is_small(words[0])) =>
      in_code(word, words, is_camel: true)
    :inferred | :prose if job.to.gap == "" and not is_shouted => words.join("")
    :inferred | :prose => style.cased(words, @begins(), not is_respelled).join(job.to.gap)
  }
}

// The style that a reader would see in a lone word, if told that it's prose.
fn Passage.prose_style(self, word: Str, job: Job) -> Style {
  if job.from is :acronym and is_acronym(word) and not word.ends_with("S") {
    // "Red Box URL" may be a title, or a sentence about the URL of Red Box.
    if @place is :argument or (@place is :last and @style is :title) { return :prose }
    if @place is :field { return :sentence }
  }

  if not @stands_alone() { return @style }
  if is_small(word) { return :prose }
  if is_acronym(word) { return :shouted }
  if @place is :field { :sentence } else { :title }
}

fn is_small(word: Str) -> Bool { word[0] is 'a'..='z' }

// A lone word in code is a variable, a type or a constant.
fn in_code(word: Str, words: [Text], is_camel: Bool) -> Text {
  style: Style = if is_small(word) {
    if is_camel { :camel } else { :snake }
  } else if is_acronym(word) {
    :constant
  } else {
    :pascal
  }

  written = style.cased(words, true, false).join(style.gap)
  if is_acronym(word) and word.ends_with("s") { written.trim_suffix("S") + "s" } else { written }
}

fn term(spaced: Str, gap: Str) -> Term {
  Term(words_of(spaced, false).join(gap), words_of(spaced, true).join(gap))
}

fn Passage.old_text(self, job: Job) -> Text { @around(@old_words(job).join(@style.gap)) }

fn Job.apply(self, text: Str) -> rename.Renamed {
  renaming = Renaming { from: term(@from.spaced, " "), to: term(@to.spaced, @to.gap) }
  rename.all(text, [renaming], @convention)
}

fn expect_agreement(passages: [Passage], job: Job) {
  names = passages.filter(each => not each.is_lone(job))
  snakes = names.count(each => each.style is :snake)
  camels = names.count(each => each.style is :camel | :go_camel)
  is_camel_text = camels > snakes or (camels == snakes and job.to.gap == "")

  result = job.apply(passages.map(each => each.old_text(job)).join(". "))
  expect result.text
    == passages.map(each => each.around(each.new_term(job, is_camel_text))).join(". ")
  expect result.changes.map(change => (change.number is :plural, change.is_guess))
    == passages.map(each => (each.is_plural, each.is_guess(job)))
}

fn all_passages(is_plural: Bool) -> List<Passage> {
  Style.all.flat_map(style => {
    places = Place.all.filter(place => not style.is_prose() or place is :first | :middle | :last)
    places.map(place => Passage { style, place, is_plural })
  })
}

test "it agrees with a model of styles" (passages: List<Passage>, job: Job) {
  expect_agreement(passages, job)
}

test "it agrees with that model for every pair of terms, in every passage and convention" {
  job = Job { from: each(Old.all), to: each(New.all), convention: each(Convention.all) }
  expect_agreement(all_passages(is_plural: each(false, true)), job)
}
