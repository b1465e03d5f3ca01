# Notes

## Open questions about the spec
None.

## Rules that must always hold
1. Every code gives back exactly the properties that I gave it, or the default if I gave it none.
2. If two of my ranges contradict each other, I get no table, and I'm told which two. Ranges that agree are never refused.
3. A lookup never takes more reads than I allowed.
4. No layout that was tried, and that meets my read limit, is smaller than the one that I get.
5. A damaged image can't crash my program, either when it's loaded or in a lookup.
6. The same properties give me the same bytes, however I order or split the ranges.
7. Every code gets exactly the value that my text gives it. A line that can't be read is refused, never skipped.
8. If two data lines contradict each other, I'm told which two. Lines that agree never count as contradicting.
9. However I order or split my data lines, I get the same bytes as from giving that default and those values by hand.
10. Names that match always get the same number. Without a list, names that don't match never share one.
11. If I spell each name in just one way, loose matching gives me the same list and the same bytes as exact matching.
12. A program that adds the package, and uses it as README.md shows, can be released.
13. My text gives the same answer whether its lines end in LF, CRLF or CR.
14. If one of my words keeps no data line, I get no property.

## Other rules that a user would notice
- The codes are Unicode's 0 to 0x10FFFF, surrogates included.
- Each property has its own default and its own ranges, so only ranges of the same property can contradict each other.
- A read is one array read for each stage, including the last. The header's numbers aren't counted, and a loaded table's shortcut counts as two.
- Properties are the caller's own, so a build needn't be quick on data that's made to slow it.
- Of layouts that take the same number of bytes, the one with the fewest reads is chosen. So a table may take fewer reads than its limit.
- Codes after the last one that differs from the defaults aren't stored, and take one read.
- The shortcut holds at most 65,535 values. If the codes below 0x10000 have more distinct records than fit, the later ones are looked up in the packed image.
- A range that states the default value can still be contradicted.
- Only one problem is reported: the read limit, or else one in the first property that has any. There a malformed range comes first, and then the contradiction at the lowest code.
- Property names aren't stored in the image, and needn't be unique.
- Asking for a property number that the table doesn't have is the caller's bug, and panics.

In reading a text:
- Hex digits may be in either case, a number may have a `+` or leading zeros, and a byte order mark at the start is ignored. A code that's a value is written like one in field 0.
- An empty list of words keeps every line. A line that isn't kept still needs good codes, a field 1 and its partner. A kept line counts as kept even if its field is empty.
- A word that's given twice, and keeps no data line, is named twice.
- A First and Last pair is kept by the first's field 1, and whatever is wrong with either half is reported under the first's number. Their values match if they read as the same number, or are both empty.
- An `@missing` comment has only blanks before its `#`, and between that and `@missing:`. Any other comment is ignored. It can't be half of a pair, so it's refused if its field 1 ends like one.
- An `@missing` comment whose field is empty hides no earlier one, and doesn't become the default.
- Without a list, a name in a kept `@missing` comment is numbered even if it reaches no code. One in angle brackets there isn't a name.
- Of several problems with a kind, the field comes first, then the first name that's listed again with another number, and then the default.

In matching names loosely:
- Without a list, a name that has several spellings takes its place in byte order from the default's, or else from its first `@missing` comment's, or else from the lowest of its data lines'.
- Only kept lines give a name a spelling, and both halves of a pair do.
- Angle brackets in an `@missing` comment are looked for as it's written, so `<none>_` there is a name.
- A default or a listed name may be empty, and then it matches a name such as `-`.
