# Reviews

## 2027-01-07, at ae27f8c (after loose matching)
**No bug was found.**

### What was tried
All of it was through callers that aren't committed.
- 120,000 generated texts, against a separate model of the two tickets on reading: every kind, both ways of matching, pairs, `@missing` comments, words to keep, CRLF, odd names and bad lines. Values, names, and the kind and line of each refusal all agreed. Only the order of names differed, in 52 texts (item 1 below).
- 3,000 properties with their lines split, overlapped, respelled and shuffled. Each gave the same bytes in two orders, and with a list the same bytes as by hand.
- A real Blocks.txt with a respelled list, and six fields of a 34,500-line text in the format of UnicodeData.txt, at read limits from the lowest Int to the highest. Ten properties of that text fit in one `const`, matched either way, and gave the same image as at run time.
- Some 30 patterns over all the codes (periodic, sparse, self-similar, many tied overlaps), no properties, 70,000 properties, and the extreme values, at five read limits. Every range checked gave back its value, and no build took over 0.25 s.
- Every one-bit change to a 280-byte image. None panicked. Most loaded and gave wrong values, which the owner accepted in settling that there's no checksum.
- README.md's three examples, from a project that adds the package.

### For the owner to decide
Each follows from a ticket or from NOTES.md, but gives an answer that a user may not expect, with no warning.
1. **A loose list can be out of byte order,** though TICKET.md says "numbered from 0 in byte order". This is the open question in NOTES.md. With no list and the default `Unknown`, the lines `0041; latin`, `0391; Greek`, `0042; Latin` and `0E01; Thai` give `Greek, latin, Thai, Unknown`. By the ticket it's `Greek, Thai, Unknown, latin`. Each code still gets its own name, but a binary search of `names` can miss one. Blocks.txt followed by a copy in capitals also gives such a list, and other numbers than the file alone does.
2. **A CR without an LF doesn't end a line, and isn't refused.** `# scripts\r0041; Latin\r0391; Greek\r` is one comment, so every code gets the default. So is all of Blocks.txt, if it's saved with CRs. `0041; Latin\r\n0042; Latin\r`, a CRLF text that has lost its last LF, gives two names, `Latin` and `Latin\r`, even when matched loosely. Should a lone CR be refused?
3. **A mistyped `@missing` comment is ignored.** `# @missing 0590..05FF; R` leaves 0590 with the default, and so do `# @Missing:`, `# @missing :` and `## @missing:`. Should a near miss be refused?
4. **One misspelled word to keep goes unnoticed if another matches.** Keeping `C` and `s`, the lines `0041; C; 0061` and `1E9E; S; 00DF` are accepted, and 1E9E gives 0. Should each word have to keep a line?
5. **Loose matching merges some of Unicode's distinct values,** since it drops every hyphen. `0F33; -1/2` and `00BD; 1/2` give both codes the name `-1/2`. Six pairs of character names merge too, such as `TIBETAN LETTER -A` and `TIBETAN LETTER A`. Should README.md warn against it for such fields?

### What's called proved
The claims on building and loading say what README.md does. Those on reading say less than it did. In a scratch copy with all five of these slips, the claims of `read_property`, `parse`, `entries_of`, `range_at` and `ValueReader.new` were still proved:
- `names` comes back reversed.
- A line's value is changed after its field is read.
- A number's default isn't the caller's.
- Every `@missing` comment is ignored.
- A text with no data lines is refused, though no words to keep were given.

README.md now calls those jobs only tested.

## 2027-01-07, at 3b68dd7 (a second look)
**One bug was found.** No lookup, image or refusal was wrong.

### Bug: a program that adds the package can't be released
**Input.** With stet 20270105-b000e3838:
1. Run `stet new app tool`, and delete the starter's test/ and its files in src/.
2. In app, run `stet add PATH/TO/chartable local/chartable`, as README.md says.
3. Copy README.md's first example to src/main.stet, and run `stet release`.

**The right answer** is a release, whose out/main prints `2 -32`. SPEC.md asks for "a package that other programs import", and `stet release` is how they ship. README.md only warns of a Table in a `const`, and this example has none.

**What it did.** After about 90 s, it ended with `release: FAILED: 5 claims aren't proved`, and built nothing. `stet prove` fails too. The claims are all the library's, in deps/local.chartable/core/proofs/: reader.stet:50 and 60, shortcut.stet:136 and 149, and sweep.stet:257.
- It also fails with README.md's other two examples, with its advice to keep just the image in a `const`, and in a program that only calls `build([], 3)`. One that only calls `load_packed` and `get` fails on reader.stet:60 alone. One that only calls `read_property` is released.
- `--fresh`, `--thorough`, running `stet prove deps` first, and copying in the library's proofs/found/ don't help. The library at d9f9884, before loose matching, fails in the same way.
- In app, `stet prove deps` passes, and `stet build` makes a program that prints `2 -32`. In the library's own folder, `stet prove --thorough` passes, and the same example is released from demo/. So the gate doesn't show this, and the toolchain may have a part in it.

### What else was tried
All of it was through callers that aren't committed.
- 30 real properties of all of Unicode, written as data files from Perl's tables, alone and together, at six read limits. Every code gave its value. So it did from a separate decoder of the images with directories, which follows the format in core/format.stet.
- All 30 in a `const`, and in builds for JavaScript and WebAssembly. Each gave the same image as a native run.
- 200,000 generated texts, read without `matching`, here and at d9f9884. The names, images and refusals were the same.
- 16 tasks on several cores, each building a table and reading one that they share.
- A byte order mark, a text twice over, near misses of numbers and codes, 50 MB lines, 557,056 pairs, a list of 1,114,112 names, and 1,000 words to keep. The last was slowest, at 2.5 s for a line for every code.
- Every prefix of an image, and an image twice over, which were all refused. Three images that were made to be slow each loaded within 0.1 s.
- 3,000 scattered flags, which took 1 s and 550 MB to make a 175 MB image.
- Data that's made to collide, which took 49 s to build. `tasks.isolated` stopped it at its limit, as README.md says.

### For the owner to decide
The five points above are still open.

6. **A First line pairs with any Last line, whatever it's called.** With names in field 2, `3400;<CJK Ideograph Extension A, First>;Lo` and then `D7A3;<Hangul Syllable, Last>;Lo` are accepted, and every code between them gives Lo, even the symbol 4DC0. So lines lost from UnicodeData.txt can go unnoticed. The ticket only compares the values. Should the labels have to match too?
7. **A text that's cut short in its last value is accepted.** `0301; 230` cut to `0301; 23` gives 23, and without a list `0391..03A1; Gre` adds the name `Gre`. The ticket lets the last line go without an LF, so these can't be told from whole texts. Should README.md say so?
8. **A Table in a `const` can't be proved, even apart from the bug.** In the library's own folder, such a program fails `stet prove` at core/reader.stet:71. README.md offers that `const`, and its warning says "if you prove yours", but every release is proved. Should it say that such a program can't be released?
