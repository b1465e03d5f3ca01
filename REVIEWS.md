# Reviews

## 2027-01-07, at ae27f8c (after loose matching)
**No bug was found.**

### What was tried
All of it was through callers that aren't committed.
- 120,000 generated texts, against a separate model of the two tickets on reading: every kind, both ways of matching, pairs, `@missing` comments, words to keep, CRLF, odd names and bad lines. Values, names, and the kind and line of each refusal all agreed. Only the order of names differed, in 52 texts (item 1 below).
- 3,000 properties with their lines split, overlapped, respelled and shuffled. Each gave the same bytes in two orders, and with a list the same bytes as by hand.
- A real Blocks.txt with a respelled list, and six fields of a 34,500-line text in the format of UnicodeData.txt, at read limits from the lowest Int to the highest. Ten properties of that text fit in one `const`, matched either way, and gave the same image as at run time.
- Some 30 patterns over all the codes (periodic, sparse, self-similar, many tied overlaps), no properties, 70,000 properties, and the extreme values, at five read limits. Every range checked gave back its value, and no build took over 0.25 s.
- Every one-bit change to a 280-byte image. None panicked. Most loaded and gave wrong values, which the owner accepted in settling that there's no checksum.
- README.md's three examples, from a project that adds the package.

### For the owner to decide
Each follows from a ticket or from NOTES.md, but gives an answer that a user may not expect, with no warning.
1. **A loose list can be out of byte order,** though TICKET.md says "numbered from 0 in byte order". This is the open question in NOTES.md. With no list and the default `Unknown`, the lines `0041; latin`, `0391; Greek`, `0042; Latin` and `0E01; Thai` give `Greek, latin, Thai, Unknown`. By the ticket it's `Greek, Thai, Unknown, latin`. Each code still gets its own name, but a binary search of `names` can miss one. Blocks.txt followed by a copy in capitals also gives such a list, and other numbers than the file alone does.
2. **A CR without an LF doesn't end a line, and isn't refused.** `# scripts\r0041; Latin\r0391; Greek\r` is one comment, so every code gets the default. So is all of Blocks.txt, if it's saved with CRs. `0041; Latin\r\n0042; Latin\r`, a CRLF text that has lost its last LF, gives two names, `Latin` and `Latin\r`, even when matched loosely. Should a lone CR be refused?
3. **A mistyped `@missing` comment is ignored.** `# @missing 0590..05FF; R` leaves 0590 with the default, and so do `# @Missing:`, `# @missing :` and `## @missing:`. Should a near miss be refused?
4. **One misspelled word to keep goes unnoticed if another matches.** Keeping `C` and `s`, the lines `0041; C; 0061` and `1E9E; S; 00DF` are accepted, and 1E9E gives 0. Should each word have to keep a line?
5. **Loose matching merges some of Unicode's distinct values,** since it drops every hyphen. `0F33; -1/2` and `00BD; 1/2` give both codes the name `-1/2`. Six pairs of character names merge too, such as `TIBETAN LETTER -A` and `TIBETAN LETTER A`. Should README.md warn against it for such fields?

### What's called proved
The claims on building and loading say what README.md does. Those on reading say less than it did. In a scratch copy with all five of these slips, the claims of `read_property`, `parse`, `entries_of`, `range_at` and `ValueReader.new` were still proved:
- `names` comes back reversed.
- A line's value is changed after its field is read.
- A number's default isn't the caller's.
- Every `@missing` comment is ignored.
- A text with no data lines is refused, though no words to keep were given.

README.md now calls those jobs only tested.
