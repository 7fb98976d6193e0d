# Notes

## Open questions
None.

## Rules that must always hold
1. Nothing in my text changes except what the preview shows, and all that it shows is done.
2. A term is never matched inside a longer word, and a run of digits that touches no letter is never taken for digits that I gave apart.
3. All renamings happen at once: two terms can be swapped, and a replacement is never replaced again.
4. No occurrence is left behind, unless it lost to one that overlaps it. The one with more words wins, and none loses to a shorter one that lies inside it.
5. The new term has the capitals, separators and number of the occurrence that it replaces, even the capital of a one-letter first word that I gave small. The exceptions are the capitals, humps, hyphens, dots and slashes that it keeps as I gave them, the small letters after such a dot, and the backslash before a quote in a string.
6. With the prose convention and no syntax, a new term loses no capital and no hyphen that I gave it where an old term with no underscore stands in a sentence exactly as I gave it. One that I gave with humps and no separator never loses a capital or gains a separator in place of any lone word.
7. With a code convention, a change that joins two lines outside a comment is always marked as a guess.
8. With a syntax, every change lies wholly within code, one comment or one string. None in code adds or removes a space or a line break, and none touches a string's `\n`, `\r` or `\t`.
9. A part that I leave alone stays byte for byte as it was, and the other parts get exactly the changes that they otherwise would.
10. An article only changes if I gave one, only to that one, and only right before an occurrence that's changed. Giving it makes no difference to any other change.

## Other rules
These are the ones that neither SPEC.md nor README.md gives.

Terms
- A term's humps part its words beside underscores too, as in "m_lineItem".
- Two new terms conflict if they differ at all, even as "dog" and "Dog" do. An old term's article is ignored, and so is the new plural of a term whose plural is its singular, so neither causes a conflict.
- If an old term is given in several spellings, any of them is enough for the rules that keep a new term's hyphens, dots, slashes, humps and capitals as given.

Finding
- A word also ends between scripts with and without case.
- "o'clock" is one word, as "can't" is. "cat's" holds the word "cat", but not the word "s". Any other apostrophe parts words, even that of "ma'am".
- Case and the encoding of accents are ignored, but accents aren't.
- Invisible characters, such as a byte order mark or an emoji's variation selector, have no part in finding an occurrence or an article, or in its style. Those inside one go with it.
- A term's words may be joined by spaces, underscores, one hyphen, dot or slash, or one line break. A one-word term is never found across a separator.
- That line break may be inside a comment that's marked by `//`, `#`, `--`, `>` or an indented `*`. The comment has to begin its line, and `/*` may open one with stars. A line that has `*/`, or begins with a star that isn't indented, is no such comment, though a term is found from it to a line with a star.
- A term isn't found across a space, dot or slash that parts two longer names, as in "first_line item" or "line.itemCount".
- A term of several words is also found without its apostrophes, and identifiers are written without them.
- An occurrence gains no words from one inside it, so "iPadOS app" loses to "app store page" whether or not "iPadOS" is renamed.
- If "login" and "log in" are both renamed, the text "login" belongs to the first.

Joining the new words
- Where an occurrence joins its words in several ways, its first separator joins all the new ones, so "lineItem_price" becomes "cart_row_cost". But one that's joined just as its term was given gets a new term with separators as that was given.
- A lone word in prose is joined as the new term was given.
- Where a lone word follows the text's names, it takes the convention that more of them use. In a tie it's snake case, unless the new term was given with humps.
- A flag is only known after a space or at the text's start, so `"--cat"` holds a lone word.
- An occurrence that touches a letter with case, as "404" does in "http404", is part of a name under any convention, even in a comment or a string. A new term is parted from a word that a digit followed, so "show404Page" becomes "showErrorScreen" and "HTTP404" becomes "HTTP_MISS", unless the old words were run together. Nothing is put after it, so "sha256sum" becomes "blakesum".
- A hyphen doesn't make an occurrence with spaces part of a name, so with `:prose` "SQL Server-based" becomes "MySQL-based".
- A line break inside an occurrence is kept in place of a space of the new term as it's written, and goes if there's none. So "cart_row" and "e-mail_id" keep it, and "row", "e-mail" and "Node.js" don't.

Capitals
- A new word's own capitals, as in "API" or "GitHub issue", are kept in prose, and in an identifier only if the old term had an acronym there.
- Small words such as "of" stay small inside a title, unless they were given with a capital that's kept.
- A word after a dot may gain a capital if a space comes between, as in "St. Louis", or if the dot is the occurrence's, so "Line.Item" becomes "Node.Js". An occurrence with an underscore counts as code here.
- A name such as "GitHub" that's a lone word gives its first capital to the new term, as "Paris" does. One that begins as "iPhone" or "OAuth" does takes its case from the words around it, as an acronym does. The encoding of accents and the shape of apostrophes don't change a name's spelling.
- For a new term with humps, such as "MySQL", an old acronym, as in "the URL", begins with a capital, but its style isn't all capitals unless the words around it are.
- One or two words in capitals beside an acronym are taken for acronyms if an ordinary word comes next, as in "the REST API URL".
- Words in capitals count past one-letter capitals before an acronym, as in "PLEASE ENTER A URL". A title's words don't, as in "Enter A URL Here", and nor do any before a term that's only one letter.
- A term that's only one letter takes its case from the words around it when the text has a capital.
- A capital that was given as a one-letter first word gives no capital in code, or in a longer hyphenated name, even where a sentence could start: "T-shirt-size" becomes "top-size".
- A final "s" that a plural adds to a singular's own may be small, as in "OSs". If two renamings share both plurals, and either new singular has the final "s", it's never small.

Articles
- An "a" or "an" that's part of an occurrence goes with that occurrence, and is no article. So renaming "plan a" to itself protects the "a" of "plan a message".
- "aN" and an "a" with an accent aren't articles.
- A style that joins words by humps isn't all capitals, so "A TASKQueue" becomes "An EVENTQueue".
- "A" begins a sentence wherever a term would: with no word before it, after `.`, `!` or `?`, or at the start of a line that isn't only wrapped.

With a syntax
- A carriage return ends a line, as a line feed does.
- The signs that open and close a comment, a string or its code are never part of a term or a word. So the comment `#todo` holds no "#todo", and `f's3_key'` holds "S3". They count as white space before an article, so `#a message` has one on any line of a comment.
- A comment fills a line if only white space and invisible characters are beside it. A run of `/* … */` lines is one comment too, but a `//` line isn't joined to one, since a change across them could drop the `*/`.
- In code, a new term's hyphens are never written. A dot or a slash only joins the two words that I gave it between, in any spelling of the term.
- "The text's names" are those of the whole text, with its comments, its strings and any part that's left alone.
- A string's sentence runs on past the code that it holds, so `f"{n} URLs"` doesn't begin with "URLs". Nor does a `\n` begin one by itself, though an escaped line break is white space.
- A term that would hold an escape's letter, as "x41" would in `"\x41"`, isn't found there, and blocks no other.
- A new term's quote gets a backslash in a string that three of its kind opened, too. An occurrence that's already the new term isn't changed just to add or drop one.
