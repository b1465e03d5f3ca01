// Lays blocks out in one array, so that the end of each overlaps the start of the next.
//
// Finding the shortest such array is NP-hard, so this is the usual greedy method. It makes the
// longest overlaps first, and where there's a choice it takes the lowest-numbered blocks. Rolling
// hashes find the candidates, which makes the time linear in the number of items. They never
// decide the result, since the items are compared before two blocks are joined.

// Where each block starts, in an array of `size` items. If the blocks are distinct, no array that
// holds them all can have fewer than `least_size`.
//
// That's because the greedy method would find the most overlap possible if it could close a chain
// into a ring (Blum and others, "Linear approximation of shortest superstrings", 1994). So all that
// it can have lost, for each chain, is the overlap of the longest ring that it didn't close.
pub data Packing { starts: List<u32>, size: Int, least_size: Int }

const no_block = u32.max_value()
const multiplier: u64 = 0x9E37_79B9_7F4A_7C15

// The first or last block of a chain, with a hash of the items that it could overlap. A last
// block's hash is the sum of item * multiplier^position. A first block's is the same, once its
// items have been slid along to those positions.
type End { block: u32, hash: u64 }

// A block's place in its chain. `far_end` is only kept up to date at the two ends of a chain, and
// `has_ring` at its last block.
type Link {
  next: u32 = no_block,
  overlap: u32 = 0,
  far_end: u32,
  is_first: Bool = true,
  has_ring: Bool = false,
}

// `items` has the blocks end to end.
pub fn pack(items: [u32], block_size: Int) -> Packing {
  require block_size >= 1, items.size % block_size == 0

  count = items.size / block_size
  var links = List.filled_by(count, block => Link { far_end: u32(block) })
  var firsts = List.filled_by(count, block => {
    End { block: u32(block), hash: hash_of(items.chunk(block, block_size)) }
  })

  var lasts = copy firsts, index = HashIndex {}
  var ring_overlap = 0
  var top_power: u64 = 1, power: u64 = 1
  for _ in 1..block_size { top_power *%= multiplier }

  for overlap in reverse 1..block_size {
    if firsts.size <= 1 {
      ring_overlap += overlap
      break
    }

    // Each hash loses the one item that no longer fits in the overlap.
    for edit first in firsts {
      dropped = u64(items[first.block * block_size + overlap])
      first.hash = (first.hash -% dropped *% top_power) *% multiplier
    }

    for edit last in lasts {
      last.hash -%= u64(items[last.block * block_size + block_size - overlap - 1]) *% power
    }

    power *%= multiplier

    index.refill(firsts)
    var has_joined = false
    for last in lasts {
      // Joining a chain to its own first block would make a ring.
      var is_ring = false
      first = index.remove_where(last.hash, block => {
        if block == links[last.block].far_end {
          is_ring = true
          return false
        }

        items.chunk(last.block, block_size).ends_with(items.chunk(block, block_size)[..overlap])
      }) else {
        if is_ring and not links[last.block].has_ring {
          links[last.block].has_ring = true
          ring_overlap += overlap
        }

        continue
      }

      join(edit links, last.block, first, overlap)
      has_joined = true
    }

    if has_joined {
      firsts.retain(first => links[first.block].is_first)
      lasts.retain(last => links[last.block].next == no_block)
    }
  }

  lay_out(links, block_size, ring_overlap)
}

fn hash_of(block: [u32]) -> u64 {
  var hash: u64 = 0
  for item in reverse block { hash = hash *% multiplier +% u64(item) }
  hash
}

// Puts the chain that starts with `first` after the one that ends with `last`.
fn join(edit links: [Link], last: u32, first: u32, overlap: Int) {
  links[last].next = first
  links[last].overlap = u32(overlap)
  links[first].is_first = false

  (start, end) = (links[last].far_end, links[first].far_end)
  links[start].far_end = end
  links[end].far_end = start
  links[end].has_ring = false
}

// Puts the chains one after another.
fn lay_out(links: [Link], block_size: Int, ring_overlap: Int) -> Packing {
  var starts = List.filled(links.size, u32(0)), size = 0
  for first, link in links {
    if not link.is_first { continue }
    var block = u32(first)
    while block != no_block {
      starts[block] = u32(size)
      size += block_size - links[block].overlap
      block = links[block].next
    }
  }

  Packing { starts, size, least_size: max(size - ring_overlap, 0) }
}

// Finds blocks by hash. Those with the same hash share one slot and form a list, since thousands
// of blocks may start with the same few items.
type HashIndex { slots: List<Slot> = [], following: List<u32> = [], shift: Int = 63 }

// A slot stays in use when its list runs out, so that a search can get past it.
type Slot { hash: u64 = 0, block: u32 = no_block, is_used: Bool = false }

// Replaces the contents with these blocks, which are in rising order.
fn HashIndex.refill(edit self, ends: [End]) {
  bits = u64(ends.size).bit_width() + 1
  @shift = 64 - bits
  @slots.clear()
  @slots.grow_to(1 << bits, Slot {})
  for end in reverse ends {
    at = @slot_for(end.hash)
    @following.grow_to(end.block + 1, no_block)
    @following[end.block] = @slots[at].block
    @slots[at] = Slot { hash: end.hash, block: end.block, is_used: true }
  }
}

inline fn HashIndex.slot_for(self, hash: u64) -> Int {
  var at = Int((hash *% multiplier) >> @shift)
  while @slots[at].is_used and @slots[at].hash != hash { at = (at + 1) & (@slots.size - 1) }
  at
}

// Removes and returns the lowest block that has this hash and passes the test.
inline fn HashIndex.remove_where(edit self, hash: u64, fits: fn(u32) -> Bool) -> u32? {
  at = @slot_for(hash)
  var previous = no_block, block = @slots[at].block
  while block != no_block and not fits(block) { (previous, block) = (block, @following[block]) }
  if block == no_block { return none }

  if previous == no_block {
    @slots[at].block = @following[block]
  } else {
    @following[previous] = @following[block]
  }

  block
}
