import random
import ../demo/unicode_data
import ./every_cut { all_cuts }
import ./ranges { Property }
import ./records
import ./samples { Sketch, repetitive_property }

// Checks that skipping cuts never changes the layout, whatever the records' width or the limit.
fn expect_same_layouts(properties: [Property], record_widths: [Int]) {
  merged = records.merge(properties)
  blocks = Blocks.new(merged)
  all = all_cuts(blocks)
  for width in record_widths {
    for max_reads in [1, 2, 3, 4, 5, Int.max_value()] {
      some_cuts = promising_cuts(blocks, merged.code_limit, width, max_reads)
      chosen = layout.choose(some_cuts, merged.code_limit, width, max_reads)
      best = layout.choose(all, merged.code_limit, width, max_reads)
      expect chosen.stages(some_cuts) == best.stages(all)
    }
  }
}

test "the layout is the one that all the cuts would give" (sketch: Sketch, width: u8) {
  expect_same_layouts([sketch.property()], [1, width])
}

fn any_repetitive(edit rng: random.Rng) -> Property {
  size = 1 << (6 + rng.below(7))
  repetitive_property(edit rng, size)
}

test "so it is for thousands of codes that repeat themselves" (seed: u64, width: u8) {
  set_time_limit(120s)
  var rng = random.new(seed)
  expect_same_layouts([any_repetitive(edit rng)], [3, width])
}

test "so it is for real properties" {
  set_time_limit(120s)
  expect_same_layouts(unicode_data.properties(), [4, 20, 110])
}

test "no cut is smaller than the floor that a finer one gave" (seed: u64) {
  set_time_limit(120s)
  var rng = random.new(seed)
  cuts = all_cuts(Blocks.new(records.merge([any_repetitive(edit rng)])))
  for lower in cuts {
    for cut in cuts.filter(cut => cut.level >= lower.level and cut.grain >= lower.grain) {
      expect cut.packing.size << cut.grain >= lower.packing.least_size << lower.grain
    }
  }
}
