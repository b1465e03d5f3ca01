// Why the search's numbers stay in range, and its cuts hold their blocks.

part of search

const max_directory_bits = 1 << 28

// Only the records' stage can be very large, and each stage above it uses up a cut.
spec fn ShapeStack.has_few_bits(self) -> Bool {
  if @is_bottom {
    @bits == @width and @shift == 0
  } else {
    0 <= @bits <= (1 << 60) + (max_code_bits - @cuts_left) * max_directory_bits
      and @width <= max_code_bits + 1
  }
}

spec fn ShapeStack.is_in_range(self, blocks: Blocks) -> Bool {
  @has_few_bits() and @shift <= blocks.top_level()
}

proof fn stage_is_in_range(stack: ShapeStack, shape: Shape) {
  require stack.shift <= shape.grain

  spec entries = shape.size << (shape.grain - stack.shift)

  claim 0 <= entries <= 1 << (max_code_bits + 1)
  claim 0 <= entries * stack.width <= (1 << (max_code_bits + 1)) * stack.width
}

proof fn shape_is_in_range(count: Int, floor: Int, level: Int, grain: Int) {
  require 0 <= grain <= level <= max_code_bits, 1 <= count <= 1 << (max_code_bits - level)
  require 0 <= floor <= 1 << max_code_bits
  claim count + (1 << (level - grain)) - 1 <= 1 << (max_code_bits + 1 - grain)
  claim floor.ceil_div(1 << grain) <= 1 << (max_code_bits + 1 - grain)
}

proof fn columns_are_whole(count: Int, level: Int, grain: Int) {
  require 0 <= grain <= level <= max_code_bits, 1 <= count <= 1 << (max_code_bits - level)

  spec size = count << (level - grain)

  claim size % (1 << (level - grain)) == 0 and size / (1 << (level - grain)) == count
  claim size <= 1 << (max_code_bits - grain) and size <= 1 << max_code_bits
}

proof fn packing_makes_cut(
  blocks: Blocks,
  columns: [u32],
  level: Int,
  grain: Int,
  packing: overlap.Packing,
) {
  require 0 <= grain <= level < blocks.top_level(), blocks.are_columns(columns, level, grain)
  require packing.holds(columns, blocks.count_at(level), 1 << (level - grain))
  require packing.least_size <= packing.size <= 1 << (max_code_bits - grain)
  claim 1 << (level - grain) <= packing.size
  claim Cut { level, grain, packing }.is_of(blocks)
  claim packing.least_size << grain <= 1 << max_code_bits
}

proof fn columns_are_unique(blocks: Blocks, level: Shift, grain: Shift, a: [u32], b: [u32]) {
  require blocks.are_columns(a, level, grain),
    blocks.are_columns(b, level, grain),
    level < blocks.top_level()
  claim a == b

  count = blocks.count(level)
  prove every at, item in a { item == b[at] } by {
    prove overlap.item_of(a, count, at % count, at / count)
      == overlap.item_of(b, count, at % count, at / count)
  }
}

proof fn cut_is_a_rival(cut: Cut, blocks: Blocks, columns: [u32]) {
  require cut.is_of(blocks), blocks.are_columns(columns, cut.level, cut.grain)
  claim cut.packing.holds(columns, blocks.count_at(cut.level), 1 << (cut.level - cut.grain))
  claim cut.packing.is_staggered()

  blocks_are_staggered(cut, blocks)
}
