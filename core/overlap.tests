import random
import ./plain

// `items` has the blocks end to end.
fn pack_blocks(items: [u32], block_size: Int) -> Packing {
  count = items.size / block_size
  pack(List.filled_by(items.size, at => items[at % count * block_size + at / count]), block_size)
}

test "blocks are chained by their longest overlaps" {
  expect pack_blocks([3, 4, 5, 6, 1, 2, 3, 4, 6, 7, 7, 7, 2, 3, 4, 5], 4)
    is Packing { starts: [2, 0, 5, 1], size: 9, .. }
}

test "blocks that could form a ring are left as a chain" {
  expect pack_blocks([1, 2, 2, 3, 3, 1], 2) == Packing { starts: [0, 1, 2], size: 4, least_size: 3 }
  expect pack_blocks([7, 7, 7, 7], 4) == Packing { starts: [0], size: 4, least_size: 1 }
}

test "blocks of one item, and no blocks at all" {
  expect pack_blocks([5, 6, 7], 1) == Packing { starts: [0, 1, 2], size: 3, least_size: 3 }
  expect pack_blocks([], 4) == Packing { starts: [], size: 0, least_size: 0 }
}

// The Thue-Morse sequence and its opposite have the same polynomial hash, whatever the multiplier.
test "blocks aren't joined just because their hashes match" {
  sequence = List.filled_by(1024, at => u32(u32(at).count_ones() % 2))
  opposite = sequence.map(item => 1 - item)
  expect hash_blocks(sequence, 1, 1024) == hash_blocks(opposite, 1, 1024)

  items = List.filled(1, u32(8)) + sequence + opposite + [9]
  packing = pack_blocks(items, 1025)
  expect packing.size > 1026
  expect_blocks_intact(items, 1025, packing)
}

fn expect_blocks_intact(items: [u32], block_size: Int, packing: Packing) {
  var array = List.filled(packing.size, u32(0))
  for block, start in packing.starts {
    array[start..start + block_size].copy_from(items.chunk(block, block_size))
  }

  for block, start in packing.starts {
    expect array[start..start + block_size] == items.chunk(block, block_size)
  }
}

type BlockSize = Int where 1 <= it <= 8
type Count = Int where 0 <= it <= 60
type Kinds = Int where 1 <= it <= 4

test "it matches the plain greedy method" (seed: u64, size: BlockSize, count: Count, kinds: Kinds) {
  var rng = random.new(seed)
  blocks = List.filled_by(count, _ => List.filled_by(size, _ => rng.below(kinds)))
  items = blocks.flatten().map(item => u32(item))
  packing = pack_blocks(items, size)
  expect_blocks_intact(items, size, packing)

  (array, starts) = plain.overlapped(blocks)
  expect packing.size == array.size and packing.starts.map(start => Int(start)) == starts
}

type Few = Int where 1 <= it <= 7

test "no order of the blocks beats the least size" (
  seed: u64,
  size: BlockSize,
  count: Few,
  kinds: Kinds,
) {
  var rng = random.new(seed), blocks = List<List<Int>>()
  for _ in 0..count {
    blocks.push_unique(List.filled_by(size, _ => rng.below(kinds)))
  }

  packing = pack_blocks(blocks.flatten().map(item => u32(item)), size)
  expect packing.least_size <= plain.shortest_array(blocks) <= packing.size
}
