test "spaces, tabs, hyphens, underscores and the case of A to Z are ignored" {
  expect loose_key(each("Latin-1 Supplement", "_LATIN\t1__supplement-")) == "latin1supplement".bytes
  expect loose_key(each("", "-", "_ \t-")).is_empty()
}

test "nothing else is" {
  name = each("É", "1.1", "@[`\{", "a\r\nb", "a\u{a0}b", "a\u{2010}b", "\u{212a}", "isgreek")
  expect loose_key(name) == name.bytes
}
