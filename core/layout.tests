import ./blocks { Blocks }
import ./every_cut { all_cuts }
import ./plain
import ./records
import ./samples { Sketch, property }

// Returns the chosen layout's level and grain for each cut, and its size.
fn chosen(merged: records.Records, record_width: Int, max_reads: Int) -> (List<(Int, Int)>, Int) {
  cuts = all_cuts(Blocks.new(merged))
  layout = choose(cuts, merged.code_limit, record_width, max_reads)
  (layout.stages(cuts).map(cut => (cut.level, cut.grain)), layout.size)
}

test "one odd code among 256, worked by hand" {
  merged = records.merge([property(0, [(255, 255, 1)])])

  // With one read, there's the default and a byte for each code.
  expect chosen(merged, 8, 1) == ([], 1 + 256)

  // Blocks of 4 overlap as 0 0 0 0 1, and the directory has 64 bits. Blocks of 8 tie with that.
  expect chosen(merged, 8, 2) == ([(2, 0)], 1 + 5 + 8 + directory_header_size)

  // A third stage would cost more in the header than it saves.
  expect chosen(merged, 8, each(3, Int.max_value())) == chosen(merged, 8, 2)
}

test "a tie goes to the layout with fewer reads" {
  // A directory and its header take 8 bytes here, and save one of the three records.
  merged = records.merge([property(0, [(2, 2, 1)])])
  expect chosen(merged, 64, 2) == ([], 4 * 8)
  expect chosen(merged, 72, 2) == ([(0, 0)], 3 * 9 + 1 + directory_header_size)
}

type MaxReads = Int where 1 <= it <= 4

// Wide records make deep layouts pay, even for so few codes.
test "the choice is the smallest of all layouts" (sketch: Sketch, width: u8, max_reads: MaxReads) {
  set_time_limit(120s)
  merged = records.merge([sketch.property()])
  var codes = List<Int>()
  for run in merged.runs { codes.grow_to(run.end, run.id) }

  sizes = plain.all_costs(plain.padded(codes), merged.code_limit, width, max_reads).map(cost => {
    ((width + cost.bits).ceil_div(8) + 7 * (cost.reads - 1), cost.reads)
  })

  (cuts, size) = chosen(merged, width, max_reads)
  expect (size, cuts.size + 1) == sizes.min()
}
