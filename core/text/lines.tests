test parse_code {
  "0000"    => 0
  "00e9"    => 0xE9
  "1F600"   => 0x1F600
  "10FFFF"  => 0x10FFFF
  "110000"  => none
  "041"     => none
  "0000041" => none
  "+0041"   => none
  "0x41"    => none
  "00 41"   => none
  ""        => none
}

test "a line with only blanks and a comment is ignored" {
  expect Line(each("", " \t", "#", "\t# 0041; 1")).role == :ignored
  expect Line(each(";", "x # y", "\u{c}", "\u{a0}")).role == :data
}

test "fields lose their spaces and tabs, and end at a comment" {
  line = Line(" 0041\t; two words ;;\tlast # no; more")
  expect [0, 1, 2, 3].map(index => line.field(index) else "?") == ["0041", "two words", "", "last"]
  expect line.field(4) is none
}

test "field 0 is one code or two" {
  expect Line("0041 ; x").codes() == (0x41, 0x41)
  expect Line("0041..10FFFF; x").codes() == (0x41, 0x10FFFF)
  expect Line("0042..0041; x").codes() fails :backward_codes
}

test "nothing else is taken for codes" {
  field =
    each("", "0041..", "..0041", "0041...0042", "0041 .. 0042", "0041..0042..0043", "0041 0042")
  expect Line("{field}; x").codes() fails :bad_codes(_)
}
