import random
import ./format { header_size, record_width }
import ./every_cut { all_cuts }
import ./layout { choose }
import ./reader { Table }
import ./samples { Sketches, given, property }

test "an image has the size that its layout was chosen for" (sketches: Sketches) {
  merged = records.merge(sketches.map(sketch => sketch.property()))
  (fields, blocks) = (merged.fields, Blocks.new(merged))
  cuts = all_cuts(blocks)
  for max_reads in 1..=5 {
    chosen = choose(cuts, merged.code_limit, record_width(fields), max_reads)
    image = write_image(merged, blocks, chosen.stages(cuts))
    expect image.size == header_size(u32(fields.size), 0) + chosen.size
  }
}

// Small inputs seldom make a deep layout the smallest, so this picks its cuts at random.
test "any layout gives every code its properties" (sketches: Sketches, seed: u64) {
  properties = sketches.map(sketch => sketch.property())
  merged = records.merge(properties)
  blocks = Blocks.new(merged)
  cuts = all_cuts(blocks)

  var rng = random.new(seed), stack = List<Cut>()
  for level in 0..blocks.top_level() {
    if rng.below(2) == 0 { continue }
    fitting = cuts.filter(cut => cut.level == level and cut.grain >= shift_above(stack))
    stack.insert(0, fitting[rng.below(fitting.size)])
  }

  image = write_image(merged, blocks, stack)
  for table in [Table.load(image), Table.load_packed(image)] {
    expect table.reads() == stack.size + 1
    for code in 0..600 {
      for index, each_property in properties {
        expect table.get(code, index) == given(each_property, code)
      }
    }
  }
}
