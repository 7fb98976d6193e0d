# Reviews

## 2027-01-07, at 67eb7c7
I called the package from a program that isn't committed. Plurals end in "s", or are the singular for a name. ⏎ is a line feed.

### What I tried
- About 450 cases by hand: articles, quotes, escapes, acronyms, wrapped comments, other scripts, and one term given twice in both orders.
- 607 files of Python's library with `:hash`, under two sets of renamings and two conventions. All still parsed, and no name was renamed in two ways within a file.
- 810 files of Go's library with `:slash`. Six no longer parsed, and each has a raw string that ends in a backslash, which is a known limit (see below).
- 100,000 drawn texts against a scanner of my own. Each change had the right part, no string or comment was opened or closed, and code gained and lost no space. Giving an article changed nothing else, and `:prose` gave what the default did.
- 4,774 sentences for NOTES.md's rules 8 and 10, which held.
- 29 repeated patterns at about 100,000 and 800,000 characters, with each syntax and none. None looked quadratic, or took over 2.5 s.

I saw no panic. I found three bugs.

### Bug 1. A term isn't found as it was given, if another spelling of it was given first
With `:snake_case` and `:hash`, rename "cart_line_item" to "basket.row", and then "cart.line_item" to "basket.row".
- Input: `x = cart.line_item + cart_line_item`
- Right: `x = basket.row + basket_row`. That's the answer with the two renamings in the other order, and with the second alone.
- Got: `x = cart.line_item + basket_row`, with no refusal and nothing in the preview about the first name.

It happens in prose too. With `:prose`, rename "St Louis" to "Chicago", and then "St. Louis" to "Chicago".
- Input: `We ship to St. Louis and St Louis.`
- Right: `We ship to Chicago and Chicago.`, as in the other order.
- Got: `We ship to St. Louis and Chicago.`

SPEC.md replaces a term "in all its spellings", and NOTES.md's rule 5 leaves no occurrence behind. NOTES.md also says that in code a dot joins the words that it was given between, "in any spelling of the term". Here the text has the term exactly as it was given, and adding a renaming makes the package find less.

### Bug 2. An escaped apostrophe splits a word, and hides a term
All of these have `:camel_case` and `:slash`, and none is marked as a guess. Each is right if the string is in double quotes, with no backslash.

| Renamings | Input | Right | Got |
|-|-|-|-|
| "won" to "yen", each its own plural | `alert('You won\'t win')` | unchanged | `alert('You yen\'t win')` |
| "clock" to "timer" | `alert('5 o\'clock')` | unchanged | `alert('5 o\'timer')` |
| "driver's license" to itself, and "license" to "permit" | `alert('Show your driver\'s license')` | unchanged | `alert('Show your driver\'s permit')` |

SPEC.md never matches a term inside a longer word, and lets the term with more words win. NOTES.md says that "can't" and "o'clock" are one word each. With a syntax, `\'` is just how such a string spells its apostrophe. README.md's limits don't have this.

So the package also can't find what it wrote itself. With `:snake_case` and `:hash`, renaming "line item" to "buyer's row" gives `x = 'One buyer\'s row'`, as the ticket asks. Renaming "buyer's row" back to "line item" should give `x = 'One line item'`, but changes nothing.

### Bug 3. A renaming does nothing, if it comes after one that renames the new spelling to itself
With `:prose`, rename "API" to "API", and then "api" to "API", as a list of spellings and their preferred form would.
- Input: `Use the api.`
- Right: `Use the API.` That's the answer in the other order, and with the second renaming alone. If the two can't both hold, a conflict would be right.
- Got: `Use the api.`, with no change and no refusal.

"e-mail" to itself and then "e mail" to "e-mail" leaves `Use e mail` alone in the same way. SPEC.md says that all renamings happen at once, so their order shouldn't decide whether one is done, and README.md said that none is dropped.

### For the owner to decide
I saw each of these. They follow the tickets, README.md or NOTES.md, but could hurt a user.

Code that breaks, or changes its meaning:
- **A Go raw string that ends in a backslash,** such as `` `C:\` ``, swaps code and strings from there on. That's the six files above. A quote in a regular expression does it for a line: `x.replace(/'/g, message)` gets `order note`, and keeps `message` if strings are left alone.
- **A new term's quote inside an f-string's code** doesn't parse before Python 3.12, and is no guess. "line item" to "buyer's row" gives `f"{d['buyer\'s row']}"` and `f'{d["buyer's row"]}'`. In a raw string, the backslash stays in the value, as NOTES.md asks about.
- **A new name may be taken already, or be no name,** and neither is a guess. `message = 1; order_note = 2` gets two `order_note`s. "3D model" turns `let model = Model()` into `let 3dModel = 3dModel()`, and "R&D team" gives `r&d_team = 1`.
- **A name inside a string with spaces is written as prose,** as in `"SELECT order note FROM log"` and a doctest's `>>> for order note in x`. These are guesses, but so is every lone word of real prose.
- **Without a syntax, `leave_alone` is ignored** and not refused, so the stored key in `d["message"]` is renamed.
- **By default, two statements may be joined** with no guess: `import line⏎item = 3` becomes `import row = 3`.

Text that's missed, with nothing in the preview:
- A word right after an escape, as in `"Done.\nmessage sent"`, even with a syntax.
- A term inside a Chinese sentence, such as "猫" in `我的猫很好`. Only NOTES.md says so.
- An "A" that begins a line after one with no full stop, or follows a list's number and bracket. `# Title⏎A message came.` and `1) A message came.` get `A order note`. README.md's missed articles don't name these, unless they count as "inside a sentence".

Text that's changed wrongly:
- A letter that's no article: `Choose plan a message` gets `plan an order note`, and the "an" is no guess.
- "car pet" to "dog" turns `red carpet` into `red dog`, with no guess.
- The first spelling of a repeated term decides how it's read. With "url" and then "URL" to "web link", `Use the URL` gets `WEB LINK`, and in the other order `web link`. With "e mail" and then "e-mail" to "text message", `Use e-mail now.` gets `text-message`, and in the other order `text message`.
