# Notes

## Open questions about the spec
- **What is a property?** The spec names three kinds but no type. Here each is a 32-bit signed number with its own default and its own ranges, and a table holds any number of them. So only ranges of the same property can contradict each other.
- **What counts as a read?** One array read for each stage of the table, including the last, which holds the properties. The header's few numbers, which are the same for every lookup, aren't counted. A loaded table's shortcut counts as two reads, so a table of one read doesn't get one.
- **May a loaded table be larger than its image?** The spec only asks for the smallest image, and the tuning ticket put time before memory. So `Table.load` spends up to 384 KB on a shortcut, and `Table.load_packed` is for callers who can't.
- **Which codes are there?** "About a million" is taken as Unicode's 0 to 0x10FFFF, surrogates included.
- **May the properties come from an attacker?** They're taken to be the caller's own. Data that's made to collide in the overlaps' hash can keep a build busy for a minute or more. Ruling that out means replacing the vectorized search for overlaps, which is most of a build's work.
- **Should values be packed more tightly?** A property takes the bits that span its values, so one that's only ever 0 or 2^30 takes 31 bits and not 1. A list of each property's values would shrink such records, but changes the format and adds a read.
- **Should damage to an image be noticed?** It has no checksum, so a damaged image may load and give wrong values. One would add four bytes and change the format.

## Rules that must always hold
1. Every code gives back exactly the properties that I gave it, or the default if I gave it none.
2. If two of my ranges contradict each other, I get no table, and I'm told which two. Ranges that agree are never refused.
3. A lookup never takes more reads than I allowed.
4. No layout that was tried, and that meets my read limit, is smaller than the one that I get.
5. A damaged image can't crash my program, either when it's loaded or in a lookup.
6. The same properties give me the same bytes, however I order or split the ranges.

## Other rules that a user would notice
- Of layouts that take the same number of bytes, the one with the fewest reads is chosen. So a table may take fewer reads than its limit.
- Codes after the last one that differs from the defaults aren't stored, and take one read.
- The shortcut holds at most 65,535 values. If the codes below 0x10000 have more distinct records than fit, the later ones are looked up in the packed image.
- A range that states the default value can still be contradicted.
- Only one problem is reported: the read limit, or else one in the first property that has any. There a malformed range comes first, and then the contradiction at the lowest code.
- Property names aren't stored in the image, and needn't be unique.
- Asking for a property number that the table doesn't have is the caller's bug, and panics.
