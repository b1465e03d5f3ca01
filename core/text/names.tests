test "spaces, tabs, hyphens, underscores and the case of A to Z are ignored" {
  expect loose_key(each("Latin-1 Supplement", "_LATIN\t1__supplement-")) == "latin1supplement".bytes
  expect loose_key(each("", "-", "_ \t-")).is_empty()
}

test "nothing else is" {
  name = each("É", "1.1", "@[`\{", "a\r\nb", "a\u{a0}b", "a\u{2010}b", "\u{212a}", "isgreek")
  expect loose_key(name) == name.bytes
}

// A name after a `#` is in a comment, and any other is in a data line.
fn numbered(met: Str) -> Text {
  var names = NamesMet(:loose)
  for word in met.words() {
    names.add(word.trim_prefix("#"), is_data: not word.starts_with("#"))
  }

  names.in_order().join(" ")
}

test numbered {
  ""        => ""
  "b a B_"  => "b a"
  "a B"     => "B a"
  "a A B"   => "a B"
  "A a B"   => "A B"
  "#a A B"  => "B a"
  "A #a B"  => "B A"
  "#a #A B" => "B a"
  "#A #a B" => "A B"
}
