// Chooses how to join a new term's words where one word stood alone, as "cat" does in `let cat`.

import unicode

import ./casing { Case }
import ./phrases { Phrase }
import ./style { Join }
import ./words

// With `inferred`, a word is code if the signs around it say so, and is otherwise prose.
pub type Convention = inferred | prose | snake_case | camel_case

// Whether it's a convention for code, which says nothing of the part that an occurrence is in.
pub fn Convention.is_code(self) -> Bool { self is :snake_case | :camel_case }

// How many names in a text are in each convention.
pub type Usage { snake_names: Int, camel_names: Int }

// Names that begin with a capital aren't counted, since types and constants look alike in both.
pub fn Usage.of(text: Str) -> Usage {
  var usage = Usage { snake_names: 0, camel_names: 0 }
  for name in unicode.split_where(text, c => not words.is_in_name(c)) {
    if words.first_kind(name) is not :lower { continue }
    if name.trim_end_chars("_").has('_') {
      usage.snake_names += 1
    } else if name.chars.any(c => words.kind_of(c) is :upper) {
      usage.camel_names += 1
    }
  }

  usage
}

// In a tie, the way that the new term was given decides.
pub fn Usage.convention(self, to: Phrase) -> Convention {
  is_camel = if @camel_names == @snake_names {
    to.has_only_humps()
  } else {
    @camel_names > @snake_names
  }

  if is_camel { :camel_case } else { :snake_case }
}

// Both conventions write types as GuineaPig and constants as GUINEA_PIG.
pub fn identifier_join(convention: Convention, case: Case) -> Join {
  match case {
    :title => :humps
    :upper => :separator("_")
    :lower => if convention is :camel_case { :humps } else { :separator("_") }
  }
}
