// New terms with hyphens, such as "e-mail", in place of an occurrence with spaces.

import ./helpers { renamed }

test "a new term keeps its hyphen where the occurrence has spaces" {
  expect renamed("Electronic mail is slow. Use electronic\nmail, or electronic_mail_id.", [
    ("electronic mail", "e-mail"),
  ]) == "E-mail is slow. Use e-mail, or e_mail_id."
}
