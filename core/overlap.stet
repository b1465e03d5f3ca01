// Lays blocks out in one array, so that the end of each overlaps the start of the next.
//
// Finding the shortest such array is NP-hard, so this is the usual greedy method. It makes the
// longest overlaps first, and where there's a choice it takes the lowest-numbered blocks. Rolling
// hashes find the candidates, which makes the time linear in the number of items, unless many
// different ends collide. They never decide the result, since the items are compared before two
// blocks are joined.

part proofs/greedy, proofs/hashes, proofs/history, proofs/overlap

// No table has more items in a stage, or in a block.
const max_items = 1 << 21
const max_block_size = 1 << 12

type BlockCount = Int where 0 <= it <= max_items

// Where each block starts, in an array of `size` items. If the blocks are distinct, no array that
// holds them all can have fewer than `least_size`.
//
// That's because the greedy method would find the most overlap possible if it could close a chain
// into a ring (Blum and others, "Linear approximation of shortest superstrings", 1994). So all that
// it can have lost, for each chain, is the overlap of the longest ring that it didn't close.
pub data Packing { starts: List<u32>, size: Int, least_size: Int }

// Returns one item of one of `count` blocks that are stored in columns.
pub spec fn item_of(columns: [u32], count: Int, block: Int, at: Int) -> u32 {
  columns.get(at * count + block) else 0
}

// Whether every block fits in the array, and any two that share a place have the same item there.
pub spec fn Packing.holds(self, columns: [u32], count: Int, block_size: Int) -> Bool {
  @starts.size == count
    and (every start in @starts { start + block_size <= @size })
    and every a in 0..count {
      every b in 0..count {
        every at in 0..block_size {
          in_b = @starts[a] + at - @starts[b]
          if 0 <= in_b < block_size {
            item_of(columns, count, a, at) == item_of(columns, count, b, in_b)
          }
        }
      }
    }
}

// Whether no two blocks start at the same place, which distinct ones can't.
pub spec fn Packing.is_staggered(self) -> Bool { @starts.all_distinct(start => Int(start)) }

const no_block = u32.max_value()
const multiplier: u32 = 0x9E37_79B1
const inverse: u32 = 0x0E8B_2F51

expect multiplier *% inverse == 1

// `columns` has the first item of every block, then the second item of every block, and so on. That
// lets all the hashes roll at once, in vectors.
pub simd fn pack(columns: [u32], block_size: Int) -> Packing {
  require 1 <= block_size <= max_block_size, columns.size % block_size == 0
  require columns.size <= max_items
  claim never panics
  claim result.holds(columns, columns.size / block_size, block_size)
  claim 0 <= result.least_size <= result.size <= columns.size
  claim if block_size == 1 {
    result.size == columns.size
      and result.least_size == columns.size
      and every block, start in result.starts { start == block }
  }

  claim every other: Packing {
    if columns.size > 0
        and other.holds(columns, columns.size / block_size, block_size)
        and other.is_staggered() {
      result.least_size <= other.size
    }
  }

  count: BlockCount = columns.size / block_size
  if block_size == 1 {
    prove every other: Packing {
      if count > 0 and other.holds(columns, count, 1) and other.is_staggered() {
        count <= other.size
      }
    } by {
      pigeonhole_in_range(other.starts, start => Int(start), 0, other.size)
    }

    return Packing { starts: each_block(count), size: count, least_size: count }
  }

  var packer = Packer.new(columns, count, block_size), power: u32 = 1
  for exponent in 0..block_size {
    invariant power == power_of(exponent)

    power *%= multiplier
  }

  spec items = packer.items()
  spec var history = History { joins: [], rings: [] }
  for overlap in reverse 1..block_size {
    invariant packer.is_for(columns, count, block_size) and packer.has_chains()
    invariant packer.index.base == (block_size - overlap) * count and packer.index.is_below(count)
    invariant 0 <= packer.ring_overlap <= (block_size - overlap) << 33
    invariant packer.has_hashes(overlap) and power == power_of(overlap)

    // Each longer overlap was made, or lost one of its ends to a join, or would have closed a ring.
    invariant history.is_of(packer, overlap) and history.explains_all(items, overlap)
    invariant overlap > 1 or items.overlap_at_most(packer.joined_overlap() + packer.ring_overlap)

    if packer.chain_count <= 1 {
      proof rounds_are_over(history, packer, overlap)
      packer.ring_overlap += overlap
      break
    }

    spec unrolled = packer

    // Each hash loses the one item that no longer fits in the overlap.
    packer.firsts.roll(columns.chunk(overlap, count), (hash, item) => hash *% inverse -% item)
    packer.lasts.roll(
      columns.chunk(block_size - overlap - 1, count),
      (hash, item) => hash -% item *% power,
    )
    power *%= inverse

    packer.index.refill(packer.firsts.slots)
    proof same_ends_keep_chains(unrolled, packer)
    found = packer.index.find(packer.lasts.slots, edit packer.candidates)
    proof rolling_keeps_hashes(unrolled, packer, overlap)
    proof hashes_find_overlaps(packer, overlap)
    proof round_starts(history, unrolled, packer, overlap, found)
    spec before = packer
    for at in 0..found {
      invariant packer.is_for(columns, count, block_size) and packer.has_chains()
      invariant packer.is_indexed() and packer.index.base == before.index.base
      invariant every later in at..found { packer.is_last(packer.candidates[later]) }
      invariant 0 <= packer.ring_overlap <= before.ring_overlap + (at << 12)
      invariant history.is_of(packer, overlap)
      invariant history.explains_tried(items, overlap, packer.candidates, at, found)

      spec untried = packer
      packer.try_join(packer.candidates[at], overlap)
      proof candidate_is_explained(history, untried, packer, overlap, at, found)
      spec history = history.after_try(untried, packer, untried.candidates[at], overlap)
    }

    prove if overlap == 1 {
      items.overlap_at_most(packer.joined_overlap() + packer.ring_overlap)
    } by {
      rounds_are_over(history, packer, 0)
    }
  }

  packer.lay_out()
}

fn each_block(count: BlockCount) -> List<u32> {
  claim never panics
  claim result.size == count and every at, block in result { block == at }

  List.filled_by(count, block => u32(block))
}

// Returns the hash of each whole block. It's the sum of each item times a power of the multiplier,
// which counts down to 1 at the last item.
inline fn hash_blocks(columns: [u32], count: Int, block_size: Int) -> List<u32> {
  proved require count >= 0, block_size >= 1, columns.size == count * block_size
  claim never panics
  claim result.size == count and are_hashes(result, columns, 0, block_size)

  var hashes = List.filled(count, u32(0))
  for at in 0..block_size {
    column = columns.chunk(at, count)
    for block in 0..count {
      hashes[block] = (hashes[block] +% column[block]) *% multiplier
    }
  }

  hashes
}

// The same end of every block, with a hash of the items that could overlap there, and its slot in
// the index. Once an end has been joined, it stays in `closed_slot`, where nothing can meet it.
type Ends { hashes: List<u32>, slots: List<u32>, shift: HashShift, closed_slot: u32 }
  where slots.size == hashes.size

type HashShift = Int where 0 <= it < 32

inline fn Ends.roll(edit self, column: [u32], shorten: pure fn(u32, u32) -> u32) {
  require column.size == @hashes.size
  proved require @is_in_range()
  claim @is_like(old self) and @has_slots()
  claim every block, hash in @hashes { hash == shorten((old @hashes)[block], column[block]) }

  for block in 0..column.size {
    invariant @is_like(old self)

    hash = shorten(@hashes[block], column[block])
    @hashes[block] = hash
    @slots[block] = if @slots[block] == @closed_slot { @closed_slot } else { hash >> @shift }
  }
}

// A block's place in its chain. `far_end` is only kept up to date at the two ends of a chain, and
// `has_ring` at its last block.
type Link { next: u32 = no_block, overlap: u32 = 0, far_end: u32, has_ring: Bool = false }

type Packer {
  columns: [u32],
  block_size: Size,
  links: List<Link>,
  firsts: Ends,
  lasts: Ends,
  index: Index,
  candidates: List<u32>,
  chain_count: Int,
  ring_overlap: Int = 0,
  chains: ProofOnly<Chains>,
}

inline fn Packer.new(columns: [u32], count: BlockCount, block_size: Size) -> Packer {
  proved require block_size >= 1, columns.size == count * block_size <= max_items
  claim never panics
  claim result.is_for(columns, count, block_size) and result.has_chains()
  claim result.index.base == 0 and result.index.is_below(count) and result.ring_overlap == 0
  claim result.has_hashes(block_size) and result.is_apart()

  // Spare slots make false candidates rare, but only pay while the index fits in a near cache.
  count_bits = u64(count).bit_width()
  slot_bits = max(count_bits + 1, min(count_bits + 5, 15))
  slot_count = u32(1 << slot_bits)
  firsts = Ends {
    hashes: hash_blocks(columns, count, block_size),
    slots: List.filled(count, u32(0)),
    shift: 32 - slot_bits,
    closed_slot: slot_count,
  }

  Packer {
    columns,
    block_size,
    links: List.filled_by(count, block => Link { far_end: u32(block) }),
    lasts: Ends { ..firsts, closed_slot: slot_count + 1 },
    firsts,
    index: Index {
      heads: List.filled(slot_count + 2, u32(0)),
      following: List.filled(count, u32(0)),
    },
    candidates: List.filled(count, u32(0)),
    chain_count: count,
    chains: proof_only(Chains.apart(count)),
  }
}

// Joins a chain's last block to the lowest first block that it overlaps by this much, if any does.
inline fn Packer.try_join(edit self, last: u32, overlap: Int) {
  proved require @is_sized(), @has_chains(), @is_indexed(), last < @links.size, @is_last(last)
  proved require 1 <= overlap < @block_size <= max_block_size, 0 <= @ring_overlap < 1 << 60
  proved require @can_find(overlap)
  claim never panics
  claim @is_for(old @columns, old @links.size, old @block_size) and @has_chains() and @is_indexed()
  claim @index.base == old @index.base and @candidates == old @candidates
  claim every other in 0..@links.size {
    other == last or @is_last(other) == (old self).is_last(other)
  }

  claim old @ring_overlap <= @ring_overlap <= old @ring_overlap + overlap
  claim @firsts.hashes == old @firsts.hashes
    and @lasts.hashes == old @lasts.hashes
    and @can_find(overlap)

  // The only overlap that it passes over is one that would close a ring.
  claim every first in 0..@links.size { not @can_join(last, first, overlap) }
  claim @has_tried(old self, last, overlap)

  slot = @lasts.slots[last]
  hash = @lasts.hashes[last]

  var previous = no_block, entry = @index.heads[slot], is_ring = false
  while entry >= @index.base {
    invariant if previous == no_block {
      entry == @index.heads[slot]
    } else {
      previous < @links.size
        and @firsts.slots[previous] == slot
        and entry == @index.following[previous]
    }

    invariant every first in 0..@links.size {
      if (entry < @index.base or first < entry - @index.base)
          and @is_first(first)
          and do_overlap(@columns, @links.size, @block_size, last, first, overlap) {
        is_ring and first == @links[last].far_end
      }
    }

    decreases if entry < @index.base { 0 } else { @index.base + @links.size - entry }

    first = entry - @index.base
    entry = @index.following[first]
    if @firsts.hashes[first] == hash {
      if first == @links[last].far_end {
        is_ring = true
      } else if @overlaps(last, first, overlap) {
        if previous == no_block {
          @index.heads[slot] = entry
        } else {
          @index.following[previous] = entry
        }

        proof same_ends_keep_chains(old self, self)
        return @join(last, first, overlap)
      }
    }

    previous = first
  }

  if is_ring and not @links[last].has_ring {
    @links[last].has_ring = true
    @ring_overlap += overlap
  }
}

inline fn Packer.overlaps(self, last: u32, first: u32, overlap: Int) -> Bool {
  proved require @is_sized(), last < @links.size, first < @links.size, 0 <= overlap <= @block_size
  claim never panics
  claim result == do_overlap(@columns, @links.size, @block_size, last, first, overlap)

  count = @links.size
  var in_last = (@block_size - overlap) * count + last, in_first = Int(first)
  spec var done = 0
  while in_last < @columns.size {
    invariant 0 <= done <= overlap and in_first == done * count + first
    invariant in_last == (@block_size - overlap + done) * count + last
    invariant every at in 0..done {
      item_of(@columns, count, last, @block_size - overlap + at)
        == item_of(@columns, count, first, at)
    }

    if @columns[in_last] != @columns[in_first] { return false }
    in_last += count
    in_first += count
    spec done += 1
  }

  true
}

// Puts the chain that starts with `first` after the one that ends with `last`.
inline fn Packer.join(edit self, last: u32, first: u32, overlap: Int) {
  proved require @is_sized(), @has_chains(), @can_join(last, first, overlap)
  claim never panics
  claim @is_for(old @columns, old @links.size, old @block_size) and @has_chains()
  claim @firsts.slots == (old @firsts.slots).with_item_at(first, @firsts.closed_slot)
  claim @lasts.slots == (old @lasts.slots).with_item_at(last, @lasts.closed_slot)
  claim @firsts.closed_slot == old @firsts.closed_slot and identical(@index, old @index)
  claim @candidates == old @candidates and @ring_overlap == old @ring_overlap
  claim @firsts.hashes == old @firsts.hashes and @lasts.hashes == old @lasts.hashes
  claim @has_tried(old self, last, overlap)

  prove @is_linked(last) and @is_linked(@links[last].far_end)

  @links[last].next = first
  @links[last].overlap = u32(overlap)
  @firsts.slots[first] = @firsts.closed_slot
  @lasts.slots[last] = @lasts.closed_slot
  @chain_count -= 1

  (start, end) = (@links[last].far_end, @links[first].far_end)
  @links[start].far_end = end
  @links[end].far_end = start
  @links[end].has_ring = false
  @chains = proof_only(@chains.joined(last, first))
  proof joining_keeps_chains(old self, self, last, first, overlap)
}

// Puts the chains one after another.
fn Packer.lay_out(self) -> Packing {
  proved require @is_sized(), @has_chains(), @ring_overlap >= 0
  claim never panics
  claim result.holds(@columns, @links.size, @block_size)
  claim 0 <= result.least_size <= result.size <= @columns.size
  claim result.least_size == max(@columns.size - @joined_overlap() - @ring_overlap, 0)

  var starts = List.filled(@links.size, u32(0)), size = 0
  spec var array = Array { items: [], is_placed: range_list(0, @links.size).map(_ => false) }
  spec var steps = range_list(0, @links.size).map(_ => 0)
  for first, slot in @firsts.slots {
    invariant size == steps.sum() and array.has_steps(self, steps)
    invariant array.has_blocks(self, starts) and array.items.size == size
    invariant array.has_reached(self, first, no_block)
    invariant size <= array.is_placed.count(placed => placed) * @block_size

    if slot == @firsts.closed_slot { continue }
    var block = u32(first)
    while block != no_block {
      // The blocks so far are whole, and the items from `size` on are the start of this one.
      invariant array.has_blocks(self, starts) and array.is_ready_for(self, block, size)
      invariant size == steps.sum() and array.has_steps(self, steps)
      decreases @links.size - array.is_placed.count(placed => placed)

      proof placing_keeps_array(array, self, starts, first + 1, block, size)
      spec array = array.with_block(self, block, size)
      spec steps = steps.with_item_at(block, @block_size - @links[block].overlap)
      starts[block] = u32(size)
      size += @block_size - @links[block].overlap
      block = @links[block].next
    }
  }

  proof every_block_is_placed(array, self)
  proof steps_add_up(steps, @links, @block_size)
  Packing { starts, size, least_size: max(size - @ring_overlap, 0) }
}

// Lists the blocks in each slot, in rising order. An entry is `base` plus a block. Each refill
// raises the base past all the old entries, which empties the index without touching it.
type Index { heads: List<u32>, following: List<u32>, base: u32 = 0 }

fn Index.refill(edit self, slots: [u32]) {
  require slots.size == @following.size
  proved require @is_below(slots.size), @base + 2 * slots.size < 1 << 32
  proved require every slot in slots { slot < @heads.size }
  claim never panics
  claim @base == old @base + slots.size and @is_below(slots.size)
  claim @heads.size == old @heads.size and @following.size == slots.size
  claim lists(@heads, @following, @base, slots, 0, -1)

  base = @base + u32(slots.size)
  for block, slot in reverse slots {
    @following[block] = @heads[slot]
    @heads[slot] = base + u32(block)
  }

  @base = base
}

// Lists the positions of the slots that have any blocks in `found`, and returns how many there are.
fn Index.find(self, slots: [u32], edit found: [u32]) -> Int {
  require found.size == slots.size, slots.size < 1 << 32
  proved require every slot in slots { slot < @heads.size }
  claim never panics
  claim 0 <= result <= slots.size and @has_found(slots, found, result, slots.size)
  claim @has_missed_none(slots, found, result, slots.size)

  var count = 0
  for at, slot in slots {
    found[count] = u32(at)
    count += Int(@heads[slot] >= @base)
  }

  count
}
