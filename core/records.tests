import ./samples { Sketches, given, property }

test "two properties, worked by hand" {
  records = merge([property(0, [(1, 2, 7), (5, 5, 7)]), property(-1, [(2, 3, 9), (4, 99, -1)])])
  expect records.code_limit == 6
  expect records.values == [0, -1, 7, -1, 7, 9, 0, 9]
  expect records.runs.map(run => (run.end, run.item))
    == [(1, 0), (2, 1), (3, 2), (4, 3), (5, 0), (6, 1)]
}

test "with nothing but defaults, no code needs storing" {
  expect merge([]).code_limit == 0
  expect merge([property(3, [(0, 500, 3)])]).code_limit == 0
}

test "each code's record has the values that it was given" (sketches: Sketches) {
  properties = sketches.map(sketch => sketch.property())
  records = merge(properties)
  for code in 0..512 {
    expected = properties.map(property => given(property, code))
    if code >= records.code_limit { expect expected == records.defaults }
    if code == records.code_limit - 1 { expect expected != records.defaults }

    run = records.runs.first_where(run => code < run.end)
    expect (run is not none) == (code < records.code_limit)
    if run is some(found) { expect records.get(found.item) == expected }
  }

  expect Set.of(List.filled_by(records.count, id => copy records.get(id))).size == records.count
}
