// Lays blocks out in one array, so that the end of each overlaps the start of the next.
//
// Finding the shortest such array is NP-hard, so this is the usual greedy method. It makes the
// longest overlaps first, and where there's a choice it takes the lowest-numbered blocks. Rolling
// hashes find the candidates, which makes the time linear in the number of items. They never
// decide the result, since the items are compared before two blocks are joined.

// Where each block starts, in an array of `size` items. If the blocks are distinct, no array that
// holds them all can have fewer than `least_size`.
//
// That's because the greedy method would find the most overlap possible if it could close a chain
// into a ring (Blum and others, "Linear approximation of shortest superstrings", 1994). So all that
// it can have lost, for each chain, is the overlap of the longest ring that it didn't close.
pub data Packing { starts: List<u32>, size: Int, least_size: Int }

const no_block = u32.max_value()
const multiplier: u32 = 0x9E37_79B1
const inverse: u32 = 0x0E8B_2F51

expect multiplier *% inverse == 1

// `columns` has the first item of every block, then the second item of every block, and so on. That
// lets all the hashes roll at once, in vectors.
pub simd fn pack(columns: [u32], block_size: Int) -> Packing {
  require block_size >= 1, columns.size % block_size == 0

  count = columns.size / block_size
  if block_size == 1 {
    return Packing {
      starts: List.filled_by(count, block => u32(block)),
      size: count,
      least_size: count,
    }
  }

  var packer = Packer.new(columns, count, block_size), power: u32 = 1
  for _ in 0..block_size { power *%= multiplier }

  for overlap in reverse 1..block_size {
    if packer.chain_count <= 1 {
      packer.ring_overlap += overlap
      break
    }

    // Each hash loses the one item that no longer fits in the overlap.
    packer.firsts.roll(columns.chunk(overlap, count), (hash, item) => hash *% inverse -% item)
    packer.lasts.roll(
      columns.chunk(block_size - overlap - 1, count),
      (hash, item) => hash -% item *% power,
    )
    power *%= inverse

    packer.index.refill(packer.firsts.slots)
    for at in 0..packer.index.find(packer.lasts.slots, edit packer.candidates) {
      packer.try_join(packer.candidates[at], overlap)
    }
  }

  packer.lay_out()
}

// Returns the hash of each whole block. It's the sum of each item times a power of the multiplier,
// which counts down to 1 at the last item.
inline fn hash_blocks(columns: [u32], count: Int, block_size: Int) -> List<u32> {
  var hashes = List.filled(count, u32(0))
  for at in 0..block_size {
    column = columns.chunk(at, count)
    for block in 0..count {
      hashes[block] = (hashes[block] +% column[block]) *% multiplier
    }
  }

  hashes
}

// The same end of every block, with a hash of the items that could overlap there, and its slot in
// the index. Once an end has been joined, it stays in `closed_slot`, where nothing can meet it.
type Ends { hashes: List<u32>, slots: List<u32>, shift: HashShift, closed_slot: u32 }
  where slots.size == hashes.size

type HashShift = Int where 0 <= it < 32

inline fn Ends.roll(edit self, column: [u32], shorten: fn(u32, u32) -> u32) {
  require column.size == @hashes.size

  for block in 0..column.size {
    hash = shorten(@hashes[block], column[block])
    @hashes[block] = hash
    @slots[block] = if @slots[block] == @closed_slot { @closed_slot } else { hash >> @shift }
  }
}

// A block's place in its chain. `far_end` is only kept up to date at the two ends of a chain, and
// `has_ring` at its last block.
type Link { next: u32 = no_block, overlap: u32 = 0, far_end: u32, has_ring: Bool = false }

type Packer {
  columns: [u32],
  block_size: Size,
  links: List<Link>,
  firsts: Ends,
  lasts: Ends,
  index: Index,
  candidates: List<u32>,
  chain_count: Int,
  ring_overlap: Int = 0,
}

inline fn Packer.new(columns: [u32], count: Int, block_size: Int) -> Packer {
  // Spare slots make false candidates rare, but only pay while the index fits in a near cache.
  count_bits = u64(count).bit_width()
  slot_bits = max(count_bits + 1, min(count_bits + 5, 15))
  slot_count = u32(1 << slot_bits)
  firsts = Ends {
    hashes: hash_blocks(columns, count, block_size),
    slots: List.filled(count, u32(0)),
    shift: 32 - slot_bits,
    closed_slot: slot_count,
  }

  Packer {
    columns,
    block_size,
    links: List.filled_by(count, block => Link { far_end: u32(block) }),
    lasts: Ends { ..firsts, closed_slot: slot_count + 1 },
    firsts,
    index: Index {
      heads: List.filled(slot_count + 2, u32(0)),
      following: List.filled(count, u32(0)),
    },
    candidates: List.filled(count, u32(0)),
    chain_count: count,
  }
}

// Joins a chain's last block to the lowest first block that it overlaps by this much, if any does.
inline fn Packer.try_join(edit self, last: u32, overlap: Int) {
  slot = @lasts.slots[last]
  hash = @lasts.hashes[last]
  var previous = no_block, entry = @index.heads[slot], is_ring = false
  while entry >= @index.base {
    first = entry - @index.base
    entry = @index.following[first]
    if @firsts.hashes[first] == hash {
      if first == @links[last].far_end {
        is_ring = true
      } else if @overlaps(last, first, overlap) {
        if previous == no_block {
          @index.heads[slot] = entry
        } else {
          @index.following[previous] = entry
        }

        return @join(last, first, overlap)
      }
    }

    previous = first
  }

  if is_ring and not @links[last].has_ring {
    @links[last].has_ring = true
    @ring_overlap += overlap
  }
}

inline fn Packer.overlaps(self, last: u32, first: u32, overlap: Int) -> Bool {
  count = @links.size
  var in_last = (@block_size - overlap) * count + last, in_first = Int(first)
  while in_last < @columns.size {
    if @columns[in_last] != @columns[in_first] { return false }
    in_last += count
    in_first += count
  }

  true
}

// Puts the chain that starts with `first` after the one that ends with `last`.
inline fn Packer.join(edit self, last: u32, first: u32, overlap: Int) {
  @links[last].next = first
  @links[last].overlap = u32(overlap)
  @firsts.slots[first] = @firsts.closed_slot
  @lasts.slots[last] = @lasts.closed_slot
  @chain_count -= 1

  (start, end) = (@links[last].far_end, @links[first].far_end)
  @links[start].far_end = end
  @links[end].far_end = start
  @links[end].has_ring = false
}

// Puts the chains one after another.
fn Packer.lay_out(self) -> Packing {
  var starts = List.filled(@links.size, u32(0)), size = 0
  for first, slot in @firsts.slots {
    if slot == @firsts.closed_slot { continue }
    var block = u32(first)
    while block != no_block {
      starts[block] = u32(size)
      size += @block_size - @links[block].overlap
      block = @links[block].next
    }
  }

  Packing { starts, size, least_size: max(size - @ring_overlap, 0) }
}

// Lists the blocks in each slot, in rising order. An entry is `base` plus a block. Each refill
// raises the base past all the old entries, which empties the index without touching it.
type Index { heads: List<u32>, following: List<u32>, base: u32 = 0 }

fn Index.refill(edit self, slots: [u32]) {
  require slots.size == @following.size

  base = @base + u32(slots.size)
  for block, slot in reverse slots {
    @following[block] = @heads[slot]
    @heads[slot] = base + u32(block)
  }

  @base = base
}

// Lists the positions of the slots that have any blocks in `found`, and returns how many there are.
fn Index.find(self, slots: [u32], edit found: [u32]) -> Int {
  require found.size == slots.size, slots.size < 1 << 32

  var count = 0
  for at, slot in slots {
    found[count] = u32(at)
    count += Int(@heads[slot] >= @base)
  }

  count
}
