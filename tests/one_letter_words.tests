// Old terms of several words whose first word is one letter, such as "e-mail" and "T-shirt".

import random
import unicode

import rename { Convention }

import ./helpers { begins_with_capital, draw_surroundings, only_change, renamed, renaming }

test "a first letter that was given small keeps the capital that the text gives it" {
  email = ("e-mail", "email")
  expect renamed("E-mail is slow. E-mails pile up, so we batch each e-mail.", [email])
    == "Email is slow. Emails pile up, so we batch each email."
  expect renamed("<label>E-mail</label> Your E-mail Address, E_MAIL_ID, sendEMail", [email])
    == "<label>Email</label> Your Email Address, EMAIL_ID, sendEmail"
  expect renamed(`label: "E-mail address"`, [("e-mail address|e-mail addresses", "contact point")])
    == `label: "Contact point"`
}

test "a small first letter keeps the text's capital, though the term is repeated with one" {
  expect renamed("Send an E-mail", [("e-mail", "note"), ("E-mail", "note")], each(Convention.all))
    == "Send an Note"
}

test "a first letter that was given as a capital is spelling" {
  expect renamed("T-shirts sell well. Buy a T-shirt.", [("T-shirt", "top")])
    == "Tops sell well. Buy a top."
}

test "the later words tell whether a first letter begins a type or a constant" {
  result = rename.all("E-mail, E-MAIL", [renaming("e-mail", "text message")], :snake_case)
  expect result.text == "TextMessage, TEXT_MESSAGE"
}

test "a term that's only one letter takes its case from the words around it" {
  expect renamed("the X is, THE X IS", [("x", "width")]) == "the width is, THE WIDTH IS"
}

// Each has a % where the occurrence goes.
const places: List<Text> = [
  "% is slow.",
  "Done. % is slow.",
  "Send an % now",
  "Your % Address",
  "NO % HERE",
  "<b>%</b>",
  "label: \"%\"",
  "form.% = 1",
  "get_%_id",
  "my-%-field",
  "send%Now",
  "run --%",
]

const new_terms: List<Text> = ["note", "text message", "chat-line", "chatLine", "chat_line"]

// Returns what's written for one occurrence.
fn written_in(place: Str, occurrence: Str, from: Str, to: Str, convention: Convention) -> Text {
  only_change(rename.all(place.replace("%", occurrence), [renaming(from, to)], convention)).after
}

test "a small first letter's case is kept in every place, whatever follows it" {
  letter = each("x", "é", "e\u{301}")
  (rest, rest_in_text) = each(
    ("axis", "axis"),
    ("axis", "Axis"),
    ("axis", "AXIS"),
    ("axis URL", "axis URL"),
    ("URL", "URL"),
    ("b test", "B test"),
    ("11", "11"),
  )

  from = "{letter} {rest}"
  occurrence = "{unicode.upper(letter)} {rest_in_text}".replace(" ", each("-", "_"))
  for place in places {
    for to in new_terms {
      expect begins_with_capital(written_in(place, occurrence, from, to, :inferred))
    }
  }
}

test "a small first letter is treated as a longer first word is" {
  given = each("-mail", " mail", "_mail", "-mail address")
  gap = each(" ", "-", "_", ".", "/", "\n")
  rest = given.replace("_", "-").replace(" ", "-").replace("-", gap)
  convention = each(Convention.all)
  for place in places {
    // A term that's joined loosely isn't found at the end of a longer name.
    if gap is not "-" | "_" and place is "get_%_id" | "send%Now" { continue }
    for to in new_terms {
      expect written_in(place, "E{rest}", "e{given}", to, convention)
        == written_in(place, "Air{rest}", "air{given}", to, convention)
    }
  }
}

test "a capital first letter gives a capital only at the start of a sentence" {
  (place, is_start) = each(
    ("% sales are up.", true),
    ("Sales are up. %, anyone?", true),
    ("Really? %!", true),
    ("Stock\n- %", true),
    ("# %", true),
    ("Buy a %.", false),
    ("Buy one\n% today", false),
    ("Hats, % and all", false),
    ("Our % Guide", false),
  )

  from = each("T-shirt", "T shirt", "TShirt")
  occurrence = "T{each(" ", "-", "\u{2011}")}shirt"
  for convention in [Convention.inferred, :prose] {
    for to in new_terms {
      after = written_in(place, occurrence, from, to, convention)
      if convention is :prose and to == "chatLine" and occurrence == from {
        expect after == to
      } else {
        expect begins_with_capital(after) == is_start
      }
    }
  }
}

test "a capital first letter gives no capital in code, even where a sentence could start" {
  text = "T_shirt. T-shirt-size. T-shirt.png, shop.T-shirt, T/shirt"
  expect renamed(text, [("T-shirt", "top")]) == "top. top-size. top.png, shop.top, top"
}

test "the prose convention says that it's a sentence, whatever signs are near" {
  expect rename.all("_T-shirts_ sell", [renaming("T-shirt", "top")], :prose).text == "_Tops_ sell"
}

test "a small first letter keeps the text's capital in any surroundings" (
  seed: u64,
  convention: Convention,
) {
  var rng = random.new(seed)
  for occurrence in [
    "E-mail", "E mail", "E_mail", "E-Mail", "EMail", "E-MAIL", "Email", "E\nmails",
  ] {
    text = "{draw_surroundings(edit rng)}{occurrence}{draw_surroundings(edit rng)}"
    for to in new_terms {
      changes = rename.all(text, [renaming("e-mail", to)], convention).changes
      expect changes.all(change => begins_with_capital(change.after))
    }
  }
}
