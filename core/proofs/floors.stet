// Why no cut can be smaller than the search supposes, however its blocks are overlapped.

part of search

// Distinct blocks can't start at the same place, so each one after the first takes another item.
proof fn blocks_are_staggered(cut: Cut, blocks: Blocks) {
  require cut.is_of(blocks)

  spec starts = cut.packing.starts
  spec block_size = 1 << (cut.level - cut.grain)

  claim starts.all_distinct(start => Int(start))
  claim cut.packing.size >= blocks.count_at(cut.level) + block_size - 1

  prove every a in 0..starts.size {
    every b in 0..starts.size { a == b or starts[a] != starts[b] }
  } by {
    if a != b {
      at = blocks.difference(cut.level, a, b, cut.grain)
      items_are_parts(cut, blocks, a, at)
      items_are_parts(cut, blocks, b, at)
    }
  }

  pigeonhole_in_range(starts, start => Int(start), 0, cut.packing.size - block_size + 1)
}

// Returns one item of the array that a cut's blocks are packed into.
spec fn item_at(cut: Cut, blocks: Blocks, position: Int) -> Int {
  opaque
  block_size = 1 << (cut.level - cut.grain)
  id = cut.packing.starts.find_where(start => start <= position < start + block_size) else return 0
  blocks.part(cut.level, id, cut.grain, position - cut.packing.starts[id])
}

proof fn items_are_parts(cut: Cut, blocks: Blocks, id: Int, at: Int) {
  require cut.is_of(blocks),
    0 <= id < cut.packing.starts.size,
    0 <= at < 1 << (cut.level - cut.grain)
  claim item_at(cut, blocks, cut.packing.starts[id] + at)
    == blocks.part(cut.level, id, cut.grain, at)
}

// The same array, in smaller items of 2^grain codes.
spec fn finer_item_at(cut: Cut, blocks: Blocks, grain: Int, position: Int) -> Int {
  opaque
  scale = 1 << max(cut.grain - grain, 0)
  blocks.part(cut.grain, item_at(cut, blocks, position / scale), grain, position % scale)
}

proof fn finer_items_are_parts(cut: Cut, blocks: Blocks, grain: Shift, id: Int, at: Int) {
  require cut.is_of(blocks), grain <= cut.grain
  require 0 <= id < cut.packing.starts.size, 0 <= at < 1 << (cut.level - grain)

  spec scale = 1 << (cut.grain - grain)
  spec position = cut.packing.starts[id] * scale + at

  claim finer_item_at(cut, blocks, grain, position) == blocks.part(cut.level, id, grain, at)

  (high, low) = (at / scale, at % scale)
  prove 0 <= high < 1 << (cut.level - cut.grain) and at == high * scale + low
  prove position / scale == cut.packing.starts[id] + high and position % scale == low
  blocks.part_splits(cut.level, id, cut.grain, grain, high, low)
}

// Returns where a block of a lower level starts in that array.
spec fn finer_start(cut: Cut, blocks: Blocks, level: Shift, grain: Shift, id: Int) -> u32 {
  opaque

  require cut.is_of(blocks), level <= cut.level, grain <= min(level, cut.grain)

  if not (0 <= id < blocks.count_at(level)) { return 0 }
  (whole, index) = blocks.place_in(cut.level, level, id)
  start = cut.packing.starts[whole] * (1 << (cut.grain - grain)) + index * (1 << (level - grain))
  u32(start.clamp(0, 1 << max_code_bits))
}

proof fn finer_block_is_there(
  cut: Cut,
  blocks: Blocks,
  level: Shift,
  grain: Shift,
  id: Int,
  at: Int,
) {
  require cut.is_of(blocks), level <= cut.level, grain <= min(level, cut.grain)
  require 0 <= id < blocks.count_at(level), 0 <= at < 1 << (level - grain)

  spec start = finer_start(cut, blocks, level, grain, id)
  spec size = 1 << (level - grain)

  claim start + size <= cut.packing.size << (cut.grain - grain)
  claim finer_item_at(cut, blocks, grain, start + at) == blocks.part(level, id, grain, at)

  (whole, index) = blocks.place_in(cut.level, level, id)
  (scale, items) = (1 << (cut.grain - grain), 1 << (cut.level - cut.grain))
  prove 1 << (cut.level - grain) == items * scale
  prove 1 << (cut.level - grain) == (1 << (cut.level - level)) * size
  overlap.column_is_inside(scale, cut.packing.size, cut.packing.starts[whole] + items - 1)
  finer_size_is_in_range(cut, grain)
  finer_items_are_parts(cut, blocks, grain, whole, index * size + at)
  blocks.part_splits(cut.level, whole, level, grain, index, at)
}

proof fn finer_size_is_in_range(cut: Cut, grain: Shift) {
  require grain <= cut.grain

  spec size = cut.packing.size << (cut.grain - grain)

  claim size <= 1 << (max_code_bits - grain) <= 1 << max_code_bits
  claim size << grain == cut.packing.size << cut.grain
}

// An array that holds the blocks of one level also holds those of the levels below, and a coarser
// grain only allows fewer arrays.
proof fn finer_cut_is_no_larger(cut: Cut, blocks: Blocks, level: Shift, grain: Shift) {
  require cut.is_of(blocks), level <= cut.level, grain <= min(level, cut.grain)
  claim any finer: Cut {
    finer.is_of(blocks)
      and finer.level == level
      and finer.grain == grain
      and finer.packing.size == cut.packing.size << (cut.grain - grain)
  }

  (count, block_size) = (blocks.count(level), 1 << (level - grain))
  starts = range_list(0, count).map(id => finer_start(cut, blocks, level, grain, id))
  size = cut.packing.size << (cut.grain - grain)
  finer_size_is_in_range(cut, grain)
  finer_block_is_there(cut, blocks, level, grain, 0, 0)
  prove every id, start in starts { start + block_size <= size } by {
    finer_block_is_there(cut, blocks, level, grain, id, 0)
  }

  prove every a in 0..count {
    every b in 0..count {
      every at in 0..block_size {
        in_b = starts[a] + at - starts[b]
        if 0 <= in_b < block_size {
          blocks.part(level, a, grain, at) == blocks.part(level, b, grain, in_b)
        }
      }
    }
  } by {
    finer_block_is_there(cut, blocks, level, grain, a, at)
    finer_block_is_there(cut, blocks, level, grain, b, starts[a] + at - starts[b])
  }

  prove Cut { level, grain, packing: overlap.Packing { starts, size, least_size: 0 } }.is_of(blocks)
}

// Whether every cut of this level or a later one, and of this grain or a coarser one, takes at
// least so many codes.
spec fn is_floor(codes: Int, blocks: Blocks, level: Int, grain: Int) -> Bool {
  opaque
  every cut: Cut {
    if cut.is_of(blocks) and cut.level >= level and cut.grain >= grain {
      codes <= cut.packing.size << cut.grain
    }
  }
}

proof fn least_size_is_floor(size: Int, blocks: Blocks, level: Shift, grain: Shift) {
  require grain <= level, size >= 0
  require every cut: Cut {
    if cut.is_of(blocks) and cut.level == level and cut.grain == grain { size <= cut.packing.size }
  }

  claim is_floor(size << grain, blocks, level, grain)

  prove every cut: Cut {
    if cut.is_of(blocks) and cut.level >= level and cut.grain >= grain {
      size << grain <= cut.packing.size << cut.grain
    }
  } by {
    finer_cut_is_no_larger(cut, blocks, level, grain)
    finer_size_is_in_range(cut, grain)
  }
}

proof fn whole_blocks_are_floor(blocks: Blocks, level: Shift) {
  require level <= blocks.top_level()
  claim is_floor(blocks.count(level) << level, blocks, level, level)

  prove every cut: Cut {
    if cut.is_of(blocks) and cut.level == level and cut.grain == level {
      blocks.count(level) <= cut.packing.size
    }
  } by {
    blocks_are_staggered(cut, blocks)
  }

  least_size_is_floor(blocks.count(level), blocks, level, level)
}
