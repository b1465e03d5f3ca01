// Why a packing holds all of its blocks.
//
// The links always form chains, and never a ring, in which each block really overlaps the next. The
// index only offers blocks that start a chain. Nothing here depends on the hashes.

part of overlap

pub proof fn column_is_inside(count: Int, block_size: Int, at: Int) {
  require count >= 0, 0 <= at < block_size
  claim 0 <= at * count and at * count + count <= count * block_size
}

// Whether the end of one block is the start of another.
spec fn do_overlap(
  columns: [u32],
  count: Int,
  block_size: Int,
  last: Int,
  first: Int,
  overlap: Int,
) -> Bool {
  opaque
  every at in 0..overlap {
    item_of(columns, count, last, block_size - overlap + at) == item_of(columns, count, first, at)
  }
}

spec fn Ends.is_in_range(self) -> Bool {
  @closed_slot >= 1 << (32 - @shift)
    and every slot in @slots { slot == @closed_slot or slot < 1 << (32 - @shift) }
}

// Whether the same ends are closed.
spec fn Ends.is_like(self, other: Ends) -> Bool {
  @is_in_range()
    and @shift == other.shift
    and @closed_slot == other.closed_slot
    and @slots.size == other.slots.size
    and every block, slot in @slots {
      (slot == @closed_slot) == (other.slots[block] == @closed_slot)
    }
}

spec fn Packer.is_sized(self) -> Bool {
  count = @links.size
  @block_size >= 1
    and @columns.size == count * @block_size
    and count <= @columns.size <= max_items
    and @firsts.slots.size == count
    and @lasts.slots.size == count
    and @index.following.size == count
    and @candidates.size == count
    and @firsts.is_in_range()
    and @lasts.is_in_range()
    and @lasts.shift == @firsts.shift
    and @firsts.closed_slot == 1 << (32 - @firsts.shift)
    and @lasts.closed_slot == @firsts.closed_slot + 1
    and @index.heads.size == @firsts.closed_slot + 2
}

spec fn Packer.is_for(self, columns: [u32], count: Int, block_size: Int) -> Bool {
  @is_sized() and @columns == columns and @links.size == count and @block_size == block_size
}

// For each block, the first block of its chain, the one before it, and how many come before it.
spec data Chains { firsts: List<Int>, previous: List<Int>, ranks: List<Int> }

spec fn Chains.apart(count: Int) -> Chains {
  blocks = range_list(0, count)
  Chains { firsts: blocks, previous: blocks, ranks: blocks.map(_ => 0) }
}

spec fn Chains.first(self, block: Int) -> Int { @firsts.get(block) else 0 }
spec fn Chains.before(self, block: Int) -> Int { @previous.get(block) else 0 }
spec fn Chains.rank(self, block: Int) -> Int { @ranks.get(block) else 0 }

spec fn Chains.joined(self, last: Int, first: Int) -> Chains {
  opaque

  claim result.firsts.size == @firsts.size
  claim every block in 0..@firsts.size {
    is_moved = @first(block) == first
    result.first(block) == (if is_moved { @first(last) } else { @first(block) })
      and result.before(block) == (if block == first { last } else { @before(block) })
      and result.rank(block) == @rank(block) + if is_moved { @rank(last) + 1 } else { 0 }
  }

  blocks = range_list(0, @firsts.size)
  Chains {
    firsts: blocks.map(block => @first(if @first(block) == first { last } else { block })),
    previous: blocks.map(block => if block == first { last } else { @before(block) }),
    ranks: blocks.map(
      block => @rank(block) + if @first(block) == first { @rank(last) + 1 } else { 0 }
    ),
  }
}

spec fn Packer.is_first(self, block: Int) -> Bool {
  0 <= block < @firsts.slots.size and @firsts.slots[block] != @firsts.closed_slot
}

spec fn Packer.is_last(self, block: Int) -> Bool {
  0 <= block < @lasts.slots.size and @lasts.slots[block] != @lasts.closed_slot
}

// Whether a block's link and its neighbors' agree about its place in a chain.
spec fn Packer.is_linked(self, block: Int) -> Bool {
  opaque
  link = @links.get(block) else return false
  first = @chains.first(block)
  before = @chains.before(block)
  @chains.rank(block) >= 0
    and (if @is_first(block) {
      first == block and @is_last(link.far_end) and @chains.first(link.far_end) == block
    } else {
      @links.get(before)?.next == u32.of(block) and 0 <= before < @links.size
    })
    and if @is_last(block) {
      link.next == no_block
        and link.overlap == 0
        and link.far_end == first
        and @is_first(first)
        and @links.get(first) is some(start)
        and start.far_end == block
    } else {
      link.next < @links.size
        and not @is_first(link.next)
        and @chains.before(link.next) == block
        and @chains.first(link.next) == first
        and @chains.rank(link.next) > @chains.rank(block)
        and link.overlap < @block_size
        and do_overlap(@columns, @links.size, @block_size, block, link.next, link.overlap)
    }
}

spec fn Packer.has_chains(self) -> Bool {
  @chains.firsts.size == @links.size
    and @chain_count == @links.count(link => link.next == no_block)
    and every block in 0..@links.size { @is_linked(block) }
}

spec fn Packer.has_blocks_of(self, other: Packer) -> Bool {
  @is_sized() and other.is_for(@columns, @links.size, @block_size)
}

proof fn same_ends_keep_chains(before: Packer, after: Packer) {
  require after.has_blocks_of(before), before.has_chains(), identical(after.chains, before.chains)
  require after.chain_count == before.chain_count
  require after.chain_count == after.links.count(link => link.next == no_block)
  require every block, link in after.links {
    Link { ..link, has_ring: before.links[block].has_ring } == before.links[block]
      and after.is_first(block) == before.is_first(block)
      and after.is_last(block) == before.is_last(block)
  }

  claim after.has_chains()
}

spec fn Packer.can_join(self, last: Int, first: Int, overlap: Int) -> Bool {
  @is_last(last)
    and @is_first(first)
    and @links.get(last) is some(link)
    and link.far_end != first
    and 0 <= overlap < @block_size
    and do_overlap(@columns, @links.size, @block_size, last, first, overlap)
}

proof fn joining_keeps_chains(before: Packer, after: Packer, last: Int, first: Int, overlap: Int) {
  require after.has_blocks_of(before), before.has_chains(), before.can_join(last, first, overlap)
  require identical(after.chains, before.chains.joined(last, first))

  spec start = before.links[last].far_end
  spec end = before.links[first].far_end

  require every block, link in after.links {
    was = before.links[block]
    link.next == (if block == last { first } else { Int(was.next) })
      and link.overlap == (if block == last { overlap } else { Int(was.overlap) })
      and link.far_end
        == (if block == start { end } else if block == end { start } else { was.far_end })
      and after.is_first(block) == (block != first and before.is_first(block))
      and after.is_last(block) == (block != last and before.is_last(block))
  }

  claim every block in 0..after.links.size { after.is_linked(block) } by {
    prove before.is_linked(block) and before.is_linked(last) and before.is_linked(first)
    unfold before.is_linked(block)
    unfold before.is_linked(last)
    unfold before.is_linked(first)
    unfold after.is_linked(block)
  }
}

spec fn Index.is_below(self, count: Int) -> Bool {
  count == 0 or every head in @heads { head < @base + count }
}

// Whether each slot but the closed one lists just its blocks from `from` on, in rising order.
spec fn lists(
  heads: [u32],
  following: [u32],
  base: Int,
  slots: [u32],
  from: Int,
  closed: Int,
) -> Bool {
  following.size == slots.size
    and (every slot, head in heads {
      slots.is_empty()
        or head < base
        or (base + from <= head < base + slots.size
          and (slot == closed or slots[head - base] == slot))
    })
    and every block in max(from, 0)..slots.size {
      (slot, next) = (slots[block], following[block] - base)
      slot == closed
        or (slot < heads.size
          and base <= heads[slot] <= base + block
          and (next < 0 or (block < next < slots.size and slots[next] == slot))
          and every later in block + 1..slots.size { slots[later] != slot or 0 <= next <= later })
    }
}

spec fn Packer.is_indexed(self) -> Bool {
  lists(@index.heads, @index.following, @index.base, @firsts.slots, 0, @firsts.closed_slot)
}

// Whether the first `count` that were found are rising positions before `end`, whose slots are
// used.
spec fn Index.has_found(self, slots: [u32], found: [u32], count: Int, end: Int) -> Bool {
  count <= found.size and every at in 0..count {
    found[at] < min(end, slots.size)
      and (@heads.get(slots[found[at]]) is some(head) and head >= @base)
      and every earlier in 0..at { found[earlier] < found[at] }
  }
}

spec fn Index.has_missed_none(self, slots: [u32], found: [u32], count: Int, end: Int) -> Bool {
  every at, slot in slots {
    if at < end and (@heads.get(slot) else 0) >= @base { is_among(at, found, 0, count) }
  }
}

// The array that `lay_out` would make if it kept the items, and which blocks it has so far.
spec data Array { items: List<u32>, is_placed: List<Bool> }

spec fn Packer.item(self, block: Int, at: Int) -> u32 { item_of(@columns, @links.size, block, at) }

spec fn Array.has(self, block: Int) -> Bool { @is_placed.get(block) else false }

spec fn Array.has_blocks(self, packer: Packer, starts: [u32]) -> Bool {
  @is_placed.size == packer.links.size
    and starts.size == packer.links.size
    and every block, start in starts {
      if @has(block) {
        start + packer.block_size <= @items.size
          and every at in 0..packer.block_size { @items[start + at] == packer.item(block, at) }
      }
    }
}

// Whether `steps` says how many items each block has added.
spec fn Array.has_steps(self, packer: Packer, steps: [Int]) -> Bool {
  steps.size == packer.links.size and every block, step in steps {
    step == if @has(block) { packer.block_size - packer.links[block].overlap } else { 0 }
  }
}

proof fn steps_add_up(steps: [Int], links: [Link], block_size: Int) {
  require steps.size == links.size,
    every block, step in steps { step == block_size - links[block].overlap }
  claim steps.sum() == links.size * block_size - links.sum(link => link.overlap)

  if steps.size > 0 { steps_add_up(steps[1..], links[1..], block_size) }
}

// Whether it has the chains that start before `end`, except for the rest of one from `next` on.
spec fn Array.has_reached(self, packer: Packer, end: Int, next: Int) -> Bool {
  (next == no_block or (0 <= next < packer.links.size and not @has(next)))
    and (if next != no_block {
      if packer.is_first(next) { next < end } else { @has(packer.chains.before(next)) }
    })
    and every block in 0..packer.links.size {
      is_due = if packer.is_first(block) { block < end } else { @has(packer.chains.before(block)) }
      @has(block) == (is_due and block != next)
    }
}

// Whether the items from `size` on are the start of the next block.
spec fn Array.is_ready_for(self, packer: Packer, next: Int, size: Int) -> Bool {
  0 <= size <= @items.size <= size + (if next == no_block { 0 } else { packer.block_size })
    and every at in size..@items.size { @items[at] == packer.item(next, at - size) }
}

spec fn Array.with_block(self, packer: Packer, block: Int, start: Int) -> Array {
  require 0 <= block < @is_placed.size, 0 <= start <= @items.size

  Array {
    items: @items[..start] + range_list(0, packer.block_size).map(at => packer.item(block, at)),
    is_placed: @is_placed.with_item_at(block, true),
  }
}

proof fn placing_keeps_array(
  array: Array,
  packer: Packer,
  starts: [u32],
  end: Int,
  block: Int,
  size: Int,
) {
  require packer.is_sized(),
    packer.has_chains(),
    block != no_block,
    array.has_blocks(packer, starts)
  require array.has_reached(packer, end, block), array.is_ready_for(packer, block, size)
  require size <= array.is_placed.count(placed => placed) * packer.block_size

  spec after = array.with_block(packer, block, size)
  spec link = packer.links[block]

  claim size <= max_items and link.overlap <= packer.block_size
  claim after.has_blocks(packer, starts.with_item_at(block, u32(size)))
  claim after.has_reached(packer, end, link.next)
  claim after.is_ready_for(packer, link.next, size + packer.block_size - link.overlap)
  claim size + packer.block_size <= after.is_placed.count(placed => placed) * packer.block_size
}

proof fn every_block_is_placed(array: Array, packer: Packer) {
  require packer.is_sized(),
    packer.has_chains(),
    array.has_reached(packer, packer.links.size, no_block)
  claim every block in 0..packer.links.size { array.has(block) } by {
    block_is_placed(array, packer, block)
  }
}

// A block that isn't the first of its chain comes after one of a lower rank.
proof fn block_is_placed(array: Array, packer: Packer, block: Int) {
  require packer.is_sized(),
    packer.has_chains(),
    array.has_reached(packer, packer.links.size, no_block)
  require 0 <= block < packer.links.size
  decreases max(packer.chains.rank(block), 0)
  claim array.has(block)

  if not packer.is_first(block) {
    before = packer.chains.before(block)
    block_is_placed(array, packer, before)
  }
}
