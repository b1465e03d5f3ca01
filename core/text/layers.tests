import ../ranges { Property }
import ../samples { given, property }

fn ranges_of(triples: [(Int, Int, i32)]) -> List<Range> { property(0, triples).ranges }

test "a layer shows on both sides of a later one, and hides an earlier one" {
  expect flatten([]) == []
  expect flatten(ranges_of([(3, 7, 1), (0, max_code, 2), (5, 9, 3)]))
    == ranges_of([(0, 2, 2), (3, 4, 2), (5, 9, 3), (10, max_code, 2)])
}

type Small = Int where 0 <= it < 16

test "each code has the value of the last layer that covers it" (drawn: List<(Small, Small)>) {
  layers = List.filled_by(drawn.size, at => {
    (first, extra) = drawn[at]
    Range { first, last: first + extra, value: i32(at) }
  })

  flat = Property { name: "flat", default: -1, ranges: flatten(layers) }
  for at in 1..flat.ranges.size { expect flat.ranges[at - 1].last < flat.ranges[at].first }
  for code in 0..32 {
    top = layers.last_where(layer => layer.first <= code <= layer.last)
    expect given(flat, code) == (top?.value else -1)
  }
}
