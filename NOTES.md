# Notes

## Open questions about the spec
- **What is a property?** The spec names three kinds but no type. Here each is a 32-bit signed number with its own default and its own ranges, and a table holds any number of them. So only ranges of the same property can contradict each other.
- **What counts as a read?** One array read for each stage of the table, including the last, which holds the properties. The header's few numbers, which are the same for every lookup, aren't counted.
- **Which codes are there?** "About a million" is taken as Unicode's 0 to 0x10FFFF, surrogates included.

## Rules that must always hold
1. Every code gives back exactly the properties that I gave it, or the default if I gave it none.
2. If two of my ranges contradict each other, I get no table, and I'm told which two. Ranges that agree are never refused.
3. A lookup never takes more reads than I allowed.
4. No layout that was tried, and that meets my read limit, is smaller than the one that I get.
5. A damaged image can't crash my program, either when it's loaded or in a lookup.
6. The same properties give me the same bytes, however I order or split the ranges.
