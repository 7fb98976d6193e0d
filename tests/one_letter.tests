// Old terms of several words whose first word is one letter, such as "e-mail" and "T-shirt".

import ./helpers { renamed }

test "a first letter that was given small keeps the capital that the text gives it" {
  email = ("e-mail", "email")
  expect renamed("E-mail is slow. E-mails pile up, so we batch each e-mail.", [email])
    == "Email is slow. Emails pile up, so we batch each email."
  expect renamed("<label>E-mail</label> Your E-mail Address, E_MAIL_ID, sendEMail", [email])
    == "<label>Email</label> Your Email Address, EMAIL_ID, sendEmail"
  expect renamed(`label: "E-mail address"`, [("e-mail address|e-mail addresses", "contact point")])
    == `label: "Contact point"`
}

test "a first letter that was given as a capital is spelling" {
  expect renamed("T-shirts sell well. Buy a T-shirt.", [("T-shirt", "top")])
    == "Tops sell well. Buy a top."
}
