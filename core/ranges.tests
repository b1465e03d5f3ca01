import ./samples { property }

fn refusal(sample: Property) -> Text {
  _ = checked_order(sample) catch e { return "{e}" }
  "accepted"
}

test "ranges may touch, nest, repeat and come in any order" {
  expect checked_order(property(1, [])) == []
  expect checked_order(property(1, [(10, 19, 2), (0, 9, 0), (12, 13, 2), (10, 19, 2)]))
    == [1, 0, 3, 2]
  expect checked_order(property(1, [(0, max_code, 2), (max_code, max_code, 2)])) == [0, 1]
}

test "a contradiction names both ranges, even with others between them" {
  expect refusal(property(1, [(0x5A, 0x60, 0), (0x42, 0x43, 2), (0x41, 0x5A, 2)]))
    == "sample: range 0 (U+005A..U+0060 = 0) and range 2 (U+0041..U+005A = 2) "
      + "contradict each other at U+005A"
}

test "a range that states the default can be contradicted" {
  expect checked_order(property(1, [(0, 9, 1), (5, 5, 2)])) fails Contradiction { code: 5, .. }
}

test "a range that runs backward or leaves the codes is refused" {
  (first, last) = each((5, 4), (-1, 4), (0, max_code + 1), (Int.min_value(), Int.max_value()))
  expect checked_order(property(1, [(0, 1, 2), (first, last, 2)])) fails BadRange {
    culprit: NamedRange { index: 1, .. },
    ..,
  }
}

expect refusal(property(1, [(-1, 4, 2)]))
  == "sample: range 0 (-1..U+0004 = 2) runs backward, or goes outside U+0000..U+10FFFF"

type Small = Int where 0 <= it < 8

test "ranges are refused just when some code has two values" (drawn: List<(u8, Small, Bool)>) {
  sample =
    property(1, drawn.map(((first, extra, value)) => (Int(first), first + extra, i32(value))))
  disputed = List.filled_by(300, code => code).first_where(code => {
    given = sample.ranges.filter(range => range.first <= code <= range.last)
    given.any(range => range.value != given[0].value)
  })

  if disputed is some(code) {
    _ = checked_order(sample) catch Contradiction(found) {
      expect found.code == code
      return
    }

    expect false
  } else {
    expect checked_order(sample) succeeds
  }
}
