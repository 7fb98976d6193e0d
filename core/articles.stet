// Makes the "a" or "an" before an occurrence agree with the new term.

pub type Article = a | an
