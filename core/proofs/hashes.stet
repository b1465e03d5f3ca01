// Why the rolling hashes miss no overlap. Ends that have the same items have the same hash.

part of overlap

// Returns the hash of `size` items of a block, starting with item `from`.
spec fn hash_of(columns: [u32], count: Int, block: Int, from: Int, size: Int) -> u32 {
  decreases size

  if size <= 0 { return 0 }
  earlier = hash_of(columns, count, block, from, size - 1)
  (earlier +% item_of(columns, count, block, from + size - 1)) *% multiplier
}

spec fn power_of(exponent: Int) -> u32 {
  decreases exponent

  if exponent <= 0 { 1 } else { power_of(exponent - 1) *% multiplier }
}

// Whether each hash is of these items of its block.
spec fn are_hashes(hashes: [u32], columns: [u32], from: Int, size: Int) -> Bool {
  opaque
  every block, hash in hashes { hash == hash_of(columns, hashes.size, block, from, size) }
}

spec fn Packer.has_hashes(self, overlap: Int) -> Bool {
  are_hashes(@firsts.hashes, @columns, 0, overlap)
    and are_hashes(@lasts.hashes, @columns, @block_size - overlap, overlap)
}

spec fn Ends.has_slots(self) -> Bool {
  every block, slot in @slots { slot == @closed_slot or slot == @hashes[block] >> @shift }
}

// Whether open ends that overlap by this much have the same hash and the same slot.
spec fn Packer.can_find(self, overlap: Int) -> Bool {
  opaque
  every last in 0..@links.size {
    every first in 0..@links.size {
      if @is_last(last)
          and @is_first(first)
          and do_overlap(@columns, @links.size, @block_size, last, first, overlap) {
        @lasts.hashes[last] == @firsts.hashes[first] and @lasts.slots[last] == @firsts.slots[first]
      }
    }
  }
}

proof fn terms_multiply(hash: u32, first: u32, power: u32, item: u32) {
  claim (hash -% first *% power +% item) *% multiplier
    == (hash +% item) *% multiplier -% first *% (power *% multiplier)
}

proof fn first_item_goes(columns: [u32], count: Int, block: Int, from: Int, size: Int) {
  require size >= 0
  decreases size

  spec first = item_of(columns, count, block, from)

  claim hash_of(columns, count, block, from + 1, size)
    == hash_of(columns, count, block, from, size + 1) -% first *% power_of(size + 1)

  if size > 0 {
    first_item_goes(columns, count, block, from, size - 1)
    last = item_of(columns, count, block, from + size)
    terms_multiply(hash_of(columns, count, block, from, size), first, power_of(size), last)
  }
}

proof fn rolling_keeps_hashes(before: Packer, after: Packer, overlap: Int) {
  require after.has_blocks_of(before), before.has_hashes(overlap + 1), overlap >= 0

  spec from = before.block_size - overlap - 1

  require every block in 0..after.links.size {
    after.firsts.hashes[block]
        == before.firsts.hashes[block] *% inverse -% before.item(block, overlap)
      and after.lasts.hashes[block]
        == before.lasts.hashes[block] -% before.item(block, from) *% power_of(overlap + 1)
  }

  claim after.has_hashes(overlap)

  (columns, count) = (after.columns, after.links.size)

  prove every block, hash in after.lasts.hashes {
    hash == hash_of(columns, count, block, from + 1, overlap)
  } by {
    first_item_goes(columns, count, block, from, overlap)
  }
}

proof fn same_items_have_same_hash(
  columns: [u32],
  count: Int,
  last: Int,
  first: Int,
  from: Int,
  size: Int,
) {
  require every at in 0..size {
    item_of(columns, count, last, from + at) == item_of(columns, count, first, at)
  }

  decreases size
  claim hash_of(columns, count, last, from, size) == hash_of(columns, count, first, 0, size)

  if size > 0 {
    same_items_have_same_hash(columns, count, last, first, from, size - 1)
  }
}

proof fn hashes_find_overlaps(packer: Packer, overlap: Int) {
  require packer.is_sized(),
    packer.has_hashes(overlap),
    packer.firsts.has_slots(),
    packer.lasts.has_slots()
  claim packer.can_find(overlap)

  (columns, count, from) = (packer.columns, packer.links.size, packer.block_size - overlap)
  prove every last in 0..count {
    every first in 0..count {
      if do_overlap(columns, count, packer.block_size, last, first, overlap) {
        packer.lasts.hashes[last] == packer.firsts.hashes[first]
      }
    }
  } by {
    same_items_have_same_hash(columns, count, last, first, from, overlap)
  }
}
