# Notes

## Rules that must always hold
1. Every code gives back exactly the value that my ranges or my text gave it, or the default if they gave it none.
2. If two of my ranges or two of my data lines contradict each other, I get no table, and I'm told which two. Those that agree never count as contradicting.
3. A lookup never takes more reads than I allowed.
4. No layout that was tried, and that meets my read limit, is smaller than the one that I get.
5. A damaged image can't crash my program, either when it's loaded or in a lookup.
6. The same defaults and values give me the same bytes, whether I give them by hand or in a text, and however I order or split the ranges or the data lines.
7. If a line can't be read, or one of my words keeps no data line, I get no property. Neither is ever skipped.
8. My text gives the same answer whether its lines end in LF, CRLF or CR.
9. Names that match always get the same number. Without a list, names that don't match never share one.
10. If I spell each name in just one way, loose matching gives me the same list and the same bytes as exact matching.
11. A program that adds the package, and uses it as README.md shows, can be released.

## Other rules that a user would notice
In building and looking up:
- Surrogates are codes like any others.
- A range that states the default value can still be contradicted.
- Property names aren't stored in the image, and needn't be unique.
- A lookup takes one read for each stage, including the last, or just one in all for a code that isn't stored. The header's numbers aren't counted.
- The shortcut holds at most 65,535 values. If the codes below 0x10000 have more distinct records than fit, the later ones are looked up in the packed image.

In reading a text:
- Of several problems with a kind, the field comes first, then the first name that's listed again with another number, and then the default.
- Hex digits may be in either case, a number may have a `+` or leading zeros, and a byte order mark at the start is ignored. A code that's a value is written like one in field 0.
- An empty list of words keeps every line. A line counts as kept even if its field is empty, and one that isn't kept still needs good codes, a field 1 and its partner. A word that's given twice, and keeps no data line, is named twice.
- A First and Last pair is kept by the first's field 1, and whatever is wrong with either half is reported under the first's number. Their values match if they read as the same number, or are both empty.
- An `@missing` comment has only blanks before its `#`, and between that and `@missing:`. It can't be half of a pair, so it's refused if its field 1 ends like one. If its field is empty, it hides no earlier comment, and doesn't become the default.

In numbering names:
- Without a list, the names and their spellings come from kept lines alone, including both halves of a pair and an `@missing` comment that reaches no code. In such a comment, a field that's written with `<` first and `>` last isn't a name, but `<none>_` is one.
- Without a list, a loosely matched name that has several spellings takes its place in byte order from the default's, or else from its first `@missing` comment's, or else from the lowest of its data lines'.
- A default or a listed name may be empty, and then it loosely matches a name such as `-`.
