# A few lines in the format of Unicode's Scripts.txt.

# @missing: 0000..10FFFF; Unknown

0030..0039 ; Common # DIGIT ZERO..DIGIT NINE
0041..005A ; Latin  # LATIN CAPITAL LETTER A..LATIN CAPITAL LETTER Z
0061..007A ; Latin  # LATIN SMALL LETTER A..LATIN SMALL LETTER Z
0391..03A1 ; Greek  # GREEK CAPITAL LETTER ALPHA..GREEK CAPITAL LETTER RHO
