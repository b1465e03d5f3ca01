import ./plain
import ./samples { Sketches, property }

test "equal blocks share an id, worked by hand" {
  // The codes' values are 0 5 0 5 5 5 5, and the last is paired with itself.
  blocks = Blocks.new(records.merge([property(0, [(1, 1, 5), (3, 6, 5)])]))
  expect blocks.top_level() == 3
  expect blocks.expand([0], 3, 1) == [0, 0, 1, 1]
  expect blocks.expand(blocks.ids(1), 1, 0) == [0, 1, 1, 1]
}

test "each level has just the distinct blocks, in order of first use" (sketches: Sketches) {
  merged = records.merge(sketches.map(sketch => sketch.property()))
  if merged.code_limit == 0 { return }
  var used = List<u32>()
  for run in merged.runs { used.grow_to(run.end, run.id) }

  codes = plain.padded(used)
  blocks = Blocks.new(merged)
  expect codes.size == 1 << blocks.top_level()
  for level in 0..=blocks.top_level() {
    var distinct = List<List<u32>>()
    for block in codes.chunks(1 << level) { distinct.push_unique(copy block) }
    expect blocks.expand(blocks.ids(level), level, 0) == distinct.flatten()
    for at, column in blocks.columns(level, 0)[level].chunks(distinct.size).list() {
      expect column == distinct.map(block => block[at])
    }

    expect blocks.expand(blocks.expand([0], blocks.top_level(), level), level, 0) == codes
  }
}
