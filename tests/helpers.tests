import rename { Renaming, Term }

// A term is "singular|plural", or just a singular whose plural adds an s.
pub fn term(forms: Str) -> Term {
  (singular, plural) = forms.cut('|')
  Term { singular, plural: plural else "{singular}s" }
}

pub fn renaming(from: Str, to: Str) -> Renaming { Renaming { from: term(from), to: term(to) } }

pub fn renamed(text: Str, pairs: [(Str, Str)]) -> Text {
  rename.all(text, pairs.map(((from, to)) => renaming(from, to))).text
}
