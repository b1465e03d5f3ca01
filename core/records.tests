import ./samples { Sketches, given, property }

// Returns the values in a record's words, by reading them one bit at a time.
fn Records.unpack(self, words: [u64]) -> List<i32> {
  var bits = List<Int>(), values = List<i32>(), start = 0
  for at, word in words {
    bits.extend(List.filled_by(@word_widths[at], bit => Int((word >> bit) & 1)))
  }

  for field in @fields {
    var value = Int(field.base)
    for bit in 0..field.width { value += bits[start + bit] << bit }
    values.push(i32(value))
    start += field.width
  }

  values
}

fn Records.get(self, id: Int) -> List<i32> { @unpack(@words.chunk(id, @default.size)) }

test "two properties, worked by hand" {
  records = merge([property(0, [(1, 2, 7), (5, 5, 7)]), property(-1, [(2, 3, 9), (4, 99, -1)])])
  expect records.code_limit == 6
  expect List.filled_by(records.count, id => records.get(id)).flatten()
    == [0, -1, 7, -1, 7, 9, 0, 9]
  expect records.runs.map(run => (run.end, run.id))
    == [(1, 0), (2, 1), (3, 2), (4, 3), (5, 0), (6, 1)]
}

test "a field spans its values and the default" {
  expect merge([
    property(0, [(0, 3, 5), (4, 7, 7)]),
    property(9, []),
    property(i32.max_value(), [(1, 1, i32.min_value())]),
  ]).fields
    == [
      Field { base: 0, width: 3 },
      Field { base: 9, width: 0 },
      Field { base: i32.min_value(), width: 32 },
    ]
}

test "with nothing but defaults, no code needs storing" {
  expect merge([]).code_limit == 0
  expect merge([property(3, [(0, 500, 3)])]).code_limit == 0
}

test "each code's record has the values that it was given" (sketches: Sketches) {
  properties = sketches.map(sketch => sketch.property())
  records = merge(properties)
  defaults = properties.map(property => property.default)
  expect records.unpack(records.default) == defaults
  for code in 0..512 {
    expected = properties.map(property => given(property, code))
    if code >= records.code_limit { expect expected == defaults }
    if code == records.code_limit - 1 { expect expected != defaults }

    run = records.runs.first_where(run => code < run.end)
    expect (run is not none) == (code < records.code_limit)
    if run is some(found) { expect records.get(found.id) == expected }
  }

  expect Set.of(List.filled_by(records.count, id => records.get(id))).size == records.count
}
