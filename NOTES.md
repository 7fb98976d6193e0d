# Notes

## Open questions
- Should "a" and "an" follow the new term? The spec speaks only of the term, so "a line item" becomes "a order entry". The same goes for a plural's apostrophe, as in "mice'".
- Is "lineitem" a spelling of "line item"? It's taken to be one, since table and package names are written so. The price is that "car pet" also finds "carpet".
- Are "line.item" and "line/item" spellings too? They're taken to be, for keys and paths, though the first may be a field of a variable called `line`.

## Rules that must always hold
1. Nothing in my text changes except what the preview shows, and all that it shows is done.
2. A term is never matched inside a longer word.
3. All renamings happen at once: two terms can be swapped, and a replacement is never replaced again.
4. Where terms overlap, the one with more words wins.
5. No occurrence is left behind, unless it lost to one that overlaps it.
6. The new term has the capitals, separators and number of the occurrence that it replaces.
