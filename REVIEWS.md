# Reviews

## 2027-01-07, at 67eb7c7
I called the package from a program that isn't committed. Plurals end in "s", or are the singular for a name. ⏎ is a line feed.

### What I tried
- About 450 cases by hand: articles, quotes, escapes, acronyms, wrapped comments, other scripts, and one term given twice in both orders.
- 607 files of Python's library with `:hash`, under two sets of renamings and two conventions. All still parsed, and no name was renamed in two ways within a file.
- 810 files of Go's library with `:slash`. Six no longer parsed, and each has a raw string that ends in a backslash, which is a known limit (see below).
- 100,000 drawn texts against a scanner of my own. Each change had the right part, no string or comment was opened or closed, and code gained and lost no space. Giving an article changed nothing else, and `:prose` gave what the default did.
- 4,774 sentences for NOTES.md's rules 8 and 10, which held.
- 29 repeated patterns at about 100,000 and 800,000 characters, with each syntax and none. None looked quadratic, or took over 2.5 s.

I saw no panic. I found three bugs.

### Bug 1. A term isn't found as it was given, if another spelling of it was given first
With `:snake_case` and `:hash`, rename "cart_line_item" to "basket.row", and then "cart.line_item" to "basket.row".
- Input: `x = cart.line_item + cart_line_item`
- Right: `x = basket.row + basket_row`. That's the answer with the two renamings in the other order, and with the second alone.
- Got: `x = cart.line_item + basket_row`, with no refusal and nothing in the preview about the first name.

It happens in prose too. With `:prose`, rename "St Louis" to "Chicago", and then "St. Louis" to "Chicago".
- Input: `We ship to St. Louis and St Louis.`
- Right: `We ship to Chicago and Chicago.`, as in the other order.
- Got: `We ship to St. Louis and Chicago.`

SPEC.md replaces a term "in all its spellings", and NOTES.md's rule 5 leaves no occurrence behind. NOTES.md also says that in code a dot joins the words that it was given between, "in any spelling of the term". Here the text has the term exactly as it was given, and adding a renaming makes the package find less.

### Bug 2. An escaped apostrophe splits a word, and hides a term
All of these have `:camel_case` and `:slash`, and none is marked as a guess. Each is right if the string is in double quotes, with no backslash.

| Renamings | Input | Right | Got |
|-|-|-|-|
| "won" to "yen", each its own plural | `alert('You won\'t win')` | unchanged | `alert('You yen\'t win')` |
| "clock" to "timer" | `alert('5 o\'clock')` | unchanged | `alert('5 o\'timer')` |
| "driver's license" to itself, and "license" to "permit" | `alert('Show your driver\'s license')` | unchanged | `alert('Show your driver\'s permit')` |

SPEC.md never matches a term inside a longer word, and lets the term with more words win. NOTES.md says that "can't" and "o'clock" are one word each. With a syntax, `\'` is just how such a string spells its apostrophe. README.md's limits don't have this.

So the package also can't find what it wrote itself. With `:snake_case` and `:hash`, renaming "line item" to "buyer's row" gives `x = 'One buyer\'s row'`, as the ticket asks. Renaming "buyer's row" back to "line item" should give `x = 'One line item'`, but changes nothing.

### Bug 3. A renaming does nothing, if it comes after one that renames the new spelling to itself
With `:prose`, rename "API" to "API", and then "api" to "API", as a list of spellings and their preferred form would.
- Input: `Use the api.`
- Right: `Use the API.` That's the answer in the other order, and with the second renaming alone. If the two can't both hold, a conflict would be right.
- Got: `Use the api.`, with no change and no refusal.

"e-mail" to itself and then "e mail" to "e-mail" leaves `Use e mail` alone in the same way. SPEC.md says that all renamings happen at once, so their order shouldn't decide whether one is done, and README.md said that none is dropped.

### For the owner to decide
I saw each of these. They follow the tickets, README.md or NOTES.md, but could hurt a user.

Code that breaks, or changes its meaning:
- **A Go raw string that ends in a backslash,** such as `` `C:\` ``, swaps code and strings from there on. That's the six files above. A quote in a regular expression does it for a line: `x.replace(/'/g, message)` gets `order note`, and keeps `message` if strings are left alone.
- **A new term's quote inside an f-string's code** doesn't parse before Python 3.12, and is no guess. "line item" to "buyer's row" gives `f"{d['buyer\'s row']}"` and `f'{d["buyer's row"]}'`. In a raw string, the backslash stays in the value, as NOTES.md asks about.
- **A new name may be taken already, or be no name,** and neither is a guess. `message = 1; order_note = 2` gets two `order_note`s. "3D model" turns `let model = Model()` into `let 3dModel = 3dModel()`, and "R&D team" gives `r&d_team = 1`.
- **A name inside a string with spaces is written as prose,** as in `"SELECT order note FROM log"` and a doctest's `>>> for order note in x`. These are guesses, but so is every lone word of real prose.
- **Without a syntax, `leave_alone` is ignored** and not refused, so the stored key in `d["message"]` is renamed.
- **By default, two statements may be joined** with no guess: `import line⏎item = 3` becomes `import row = 3`.

Text that's missed, with nothing in the preview:
- A word right after an escape, as in `"Done.\nmessage sent"`, even with a syntax.
- A term inside a Chinese sentence, such as "猫" in `我的猫很好`. Only NOTES.md says so.
- An "A" that begins a line after one with no full stop, or follows a list's number and bracket. `# Title⏎A message came.` and `1) A message came.` get `A order note`. README.md's missed articles don't name these, unless they count as "inside a sentence".

Text that's changed wrongly:
- A letter that's no article: `Choose plan a message` gets `plan an order note`, and the "an" is no guess.
- "car pet" to "dog" turns `red carpet` into `red dog`, with no guess.
- The first spelling of a repeated term decides how it's read. With "url" and then "URL" to "web link", `Use the URL` gets `WEB LINK`, and in the other order `web link`. With "e mail" and then "e-mail" to "text message", `Use e-mail now.` gets `text-message`, and in the other order `text message`.

## 2027-01-07, a second review, at c9be749
I looked where the first review didn't, again from a program that isn't committed. Plurals end in "s", or are the singular for a name or a number. The code hasn't changed since that review, so its three bugs are still open, and these are numbered on from them.

### What I tried
- About 500 cases by hand: one term inside another, version numbers, irregular plurals, English terms in Chinese, Japanese and Thai, and what stands beside an escape.
- 6,112 Markdown and reStructuredText files with `:prose`, and 1,500 C and C++ headers with `:slash`. Of their 55,827 changes I read one of each kind, and the commonest words that were left behind.
- 30,000 drawn sets of different, overlapping terms, forwards and in reverse. Their order never changed the text.
- 30,000 texts built from a known answer, which swap two terms in nine styles and both numbers. All were right.
- 80,000 renamings at once took under 2 s, and a 9.6 MB line with 1.28 million changes took 11 s. Both grew about linearly.

I saw no panic. I found four more bugs. None of the wrong changes in them is marked as a guess.

### Bug 4. A term with "1.2" in it also renames the number 12
Rename "1.0" to "2.0", with `:snake_case` and `:hash`.
- Input: `version = "1.0"; retries = 10`
- Right: `version = "2.0"; retries = 10`
- Got: `version = "2.0"; retries = 20`

Rename "Section 1.2" to "Section 1.3", with `:prose`.
- Input: `See Section 1.2 and Section 12.`
- Right: `See Section 1.3 and Section 12.`
- Got: `See Section 1.3 and Section 1.3.`

SPEC.md replaces a term "in all its spellings", and ten is no spelling of 1.0. README.md warns that "car pet" finds "carpet", but says nothing of numbers. A name such as `python39` may fairly spell "Python 3.9", but these numbers are in no name, and the changed code still runs, with another value.

### Bug 5. A term with a capital is missed right after Chinese, Japanese or Thai
These scripts often have no space around an English term. All of these have `:prose`, and the first is missed in a `#` comment too.

| Renamings | Input | Right | Got |
|-|-|-|-|
| "SQL Server" to "MySQL" | `これはSQL Serverです` | `これはMySQLです` | unchanged |
| the same, and "server" to "host" | `我们使用SQL Server数据库` | `我们使用MySQL数据库` | `我们使用SQL Host数据库` |
| "line item" to itself, and "item" to "product" | `请填写Line Item的名称` | unchanged | `请填写Line Product的名称` |
| "Paris" to "New York" | `我在Paris工作` | `我在New York工作` | `我在NewYork工作` |
| "Postgres" to "MySQL" | `これはPostgresです` | `これはMySQLです` | `これはMySqlです` |

NOTES.md ends a word "between scripts with and without case", and its rule 5 leaves no occurrence behind. The term stands in a sentence, and in the first row exactly as it was given. The last two rows find it, but write it as code, and the last loses capitals against rules 8 and 10. In small letters, `これはsql serverです` and `请填写line item的名称` come out right.

### Bug 6. A term loses to a shorter one inside it, if that has two humps
Rename "iPadOS" to "Android", and "iPadOS app" to itself, with `:prose`.
- Input: `The iPadOS app runs on iPadOS.`
- Right: `The iPadOS app runs on Android.` It's right with "macOS" in place of "iPadOS".
- Got: `The Android app runs on Android.`, in either order of the renamings.

Rename "lineItemId" to "rowId", and "cart.lineItemId" to "basket.key", with `:camel_case` and `:slash`.
- Input: `f(cart.lineItemId)`
- Right: `f(basket.key)`, as with the second renaming alone.
- Got: `f(cart.rowId)`

"DuckDuckGo browser" loses to "DuckDuckGo" too. SPEC.md says that the term with more words wins, and README.md offers this as the way to protect a longer term. NOTES.md counts a hump as a break in some terms and not in others. But a term that's all of another and one word more has more words, whichever way both are counted. The proof of who wins takes those counts as it gets them.

### Bug 7. An acronym's plural in "es" is cut in the middle of the acronym
"SMS" is given with the plural "SMSes", and "OS" with "OSes".

| Renaming | Convention | Input | Right | Got |
|-|-|-|-|-|
| "text message" to "SMS" | `:snake_case`, `:hash` | `send_text_messages(MAX_TEXT_MESSAGES)` | `send_smses(MAX_SMSES)` | `send_sm_ses(MAX_SM_SES)` |
| the same | the default | `Send text messages.` | `Send SMSes.` | `Send SM ses.` |
| "OS" to "operating system" | `:snake_case`, `:hash` | `SUPPORTED_OSES` | `SUPPORTED_OPERATING_SYSTEMS` | `SUPPORTED_OPERATINGSYSTEMS` |
| the same | the default | `Both OSes work.` | `Both operating systems work.` | `Both OperatingSystems work.` |

SPEC.md takes the plural from the user, and matches each occurrence's separators and number. The singular shows that "SMS" is one word, and it comes out right, as in `send_sms` and `SUPPORTED_OPERATING_SYSTEM`. So one term is written in two ways in a file. The plurals "SMSs" and "OSs" aren't cut.

### For the owner to decide
I saw each of these. They follow README.md or NOTES.md, but could hurt a user.

Changed wrongly:
- **An escape's letter does more harm than the missed word that README.md names,** even with a syntax, and with no guess. `"Done.\nMessage sent"` becomes `"Done.\nOrderNote sent"`, and `"ID\tMESSAGE\tDATE now"` gets `OrderNote` too. Renaming the variable "n" to "count" turns `"a\n"` into `"a\count"`, and "None" to "nothing" turns the "one" of `"zero\none\ntwo x"` into "othing".
- **A number or a hash is read as a name.** "x" to "left" turns `0xFF` into `0leftFF`. "id" to "key code" changes the `Id` of `"sha512-9xQ/Id+7kId0w=="` twice, once with no guess.
- **Two names may become one,** with no guess. "ID" to "key code" turns `userID + userId` into `userKeyCode + userKeyCode`.
- **A version's dot is lost.** "Python 3.9" to "Python 3.12" turns `python-3.9.tar.gz` into `python-3-12.tar.gz` with no guess. `#!/usr/bin/env python3.9` gets `python 3.12` and `"python3.9"` becomes `"python_3_12"`, which are guesses.

Missed, with nothing in the preview:
- An acronym before small letters, as "API" is in `newAPIv2Client`, and "TLS" in `TLSv1`. By the same rule, "PC" to "computer" turns `PCIe` into `ComputerIe`.
- A term with two spaces or a no-break space after its own dot, as in `St.  Louis`.
- Turkish capitals, so "işlem" isn't found in `İşlem`.
- Code after a backslash in an f-string, such as `rf"\{message}"`, if strings are left alone. Python reads that as the variable.
