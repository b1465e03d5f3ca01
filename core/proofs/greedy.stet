// Why no arrangement of the blocks overlaps by more than the greedy method's joins and rings.
//
// Take any rival. If one of its overlaps is a ring that was passed over, that ring pays for it.
// Otherwise none is longer than the first join, so the rival loses nothing by making that join too,
// and pairing the two ends that this frees. Either way, what's left is a smaller case.

part of overlap

// The blocks that are being packed.
spec data Items { columns: List<u32>, count: Int, block_size: Int }

// The end of block `last` lies over the start of block `first`, by `size` items.
spec data Overlap { last: Int, first: Int, size: Int }

spec fn total(overlaps: [Overlap]) -> Int { overlaps.sum(overlap => overlap.size) }

spec fn Items.allow(self, last: Int, first: Int, size: Int) -> Bool {
  0 <= last < @count
    and 0 <= first < @count
    and 0 <= size < @block_size
    and do_overlap(@columns, @count, @block_size, last, first, size)
}

// Whether the overlaps are all possible, and no two use the same end of a block.
spec fn Items.allow_all(self, overlaps: [Overlap]) -> Bool {
  every at, overlap in overlaps {
    @allow(overlap.last, overlap.first, overlap.size) and every earlier in 0..at {
      overlaps[earlier].last != overlap.last and overlaps[earlier].first != overlap.first
    }
  }
}

// The joins that the greedy method made, in order, and the rings that it didn't close.
spec data History { joins: List<Overlap>, rings: List<Overlap> }

spec fn History.is_greedy(self, items: Items) -> Bool {
  (every ring in @rings { ring.size >= 0 }) and every at, join in @joins {
    items.allow(join.last, join.first, join.size)
      and every earlier in 0..at { @joins[earlier].size >= join.size }
  }
}

// Whether one of the two ends was joined by at least as much, or they would have made a ring.
spec fn History.explains(self, last: Int, first: Int, size: Int) -> Bool {
  (any join in @joins {
    size <= join.size and (join.last == last or join.first == first)
  })
    or any ring in @rings {
      size <= ring.size and ring.last == last and ring.first == first
    }
}

spec fn History.explains_pair(self, items: Items, last: Int, first: Int) -> Bool {
  opaque
  every size in 1..items.block_size {
    if items.allow(last, first, size) { @explains(last, first, size) }
  }
}

spec fn History.explains_ends(self, items: Items, rival: [Overlap]) -> Bool {
  every a in rival {
    every b in rival { @explains_pair(items, a.last, b.first) }
  }
}

proof fn rival_is_no_better(history: History, items: Items, rival: [Overlap]) {
  require history.is_greedy(items), items.allow_all(rival), history.explains_ends(items, rival)
  decreases rival.size + history.joins.size
  claim total(rival) <= total(history.joins) + total(history.rings)

  longest = history.joins.first()?.size else 0
  if rival.find_where(overlap => overlap.size > longest) is some(at) {
    ring = ring_for(history, items, rival[at])
    fewer = History { ..history, rings: history.rings.without(ring) }
    ring_is_spent(history, items, rival, at, ring)
    rival_is_no_better(fewer, items, rival.without(at))
  } else if history.joins.first() is some(join) {
    later = History { ..history, joins: history.joins[1..] }
    rest = after_join(items, rival, join)
    join_is_spent(history, items, rival, rest)
    rival_is_no_better(later, items, rest)
  }
}

// Returns the position of the ring that explains an overlap that's longer than any join.
spec fn ring_for(history: History, items: Items, overlap: Overlap) -> Int {
  opaque

  require history.is_greedy(items), items.allow(overlap.last, overlap.first, overlap.size)
  require history.explains_pair(items, overlap.last, overlap.first)
  require overlap.size > (history.joins.first()?.size else 0)
  claim history.rings.get(result) is some(ring)
    and ring.last == overlap.last
    and ring.size >= overlap.size

  proof unfold history.explains_pair(items, overlap.last, overlap.first)
  prove history.explains(overlap.last, overlap.first, overlap.size)

  history.rings.find_where(ring => ring.last == overlap.last and ring.size >= overlap.size) else 0
}

proof fn ring_is_spent(history: History, items: Items, rival: [Overlap], at: Int, ring: Int) {
  require history.is_greedy(items), items.allow_all(rival), history.explains_ends(items, rival)
  require 0 <= at < rival.size, history.rings.get(ring)?.last == rival[at].last

  spec fewer = History { ..history, rings: history.rings.without(ring) }
  spec rest = rival.without(at)

  claim fewer.is_greedy(items) and items.allow_all(rest) and fewer.explains_ends(items, rest)

  prove every a in rest {
    every b in rest { fewer.explains_pair(items, a.last, b.first) }
  } by {
    prove a.last != rival[at].last and history.explains_pair(items, a.last, b.first)
  }
}

// Whether each end in `rest` is one of the rival's, and isn't one of the join's.
spec fn has_other_ends(rest: [Overlap], rival: [Overlap], join: Overlap) -> Bool {
  every overlap in rest {
    overlap.last != join.last
      and overlap.first != join.first
      and (any other in rival { other.last == overlap.last })
      and any other in rival { other.first == overlap.first }
  }
}

// Returns what's left of a rival that's made to take this join.
spec fn after_join(items: Items, rival: [Overlap], join: Overlap) -> [Overlap] {
  opaque

  require items.allow_all(rival), items.allow(join.last, join.first, join.size)
  require every overlap in rival { overlap.size <= join.size }
  claim items.allow_all(result) and has_other_ends(result, rival, join)
  claim result.size <= rival.size and total(rival) <= total(result) + join.size

  same_last = rival.find_where(overlap => overlap.last == join.last)
  same_first = rival.find_where(overlap => overlap.first == join.first)
  either = same_last else same_first
  from = either else return rival
  to = same_first else from
  if from == to { return rival.without(from) }

  size = max(rival[from].size + rival[to].size - join.size, 0)
  proof freed_ends_overlap(items, join, rival[from], rival[to])
  rival.with_item_at(to, Overlap { last: rival[to].last, first: rival[from].first, size })
    .without(from)
}

// One freed end matches the start of the join's items, and the other matches their end. So they
// match each other where those two stretches meet. This is known as the Monge condition.
proof fn freed_ends_overlap(items: Items, join: Overlap, from: Overlap, to: Overlap) {
  require items.allow(join.last, join.first, join.size)
  require items.allow(join.last, from.first, from.size), from.size <= join.size
  require items.allow(to.last, join.first, to.size), to.size <= join.size

  spec size = max(from.size + to.size - join.size, 0)

  claim items.allow(to.last, from.first, size)
}

proof fn join_is_spent(history: History, items: Items, rival: [Overlap], rest: [Overlap]) {
  require history.is_greedy(items), history.explains_ends(items, rival)
  require history.joins.size > 0, has_other_ends(rest, rival, history.joins[0])

  spec later = History { ..history, joins: history.joins[1..] }

  claim later.is_greedy(items) and later.explains_ends(items, rest)
}

// A packing's blocks, in the order that they start, are such a rival.
proof fn no_packing_is_smaller(history: History, items: Items, packing: Packing) {
  require history.is_greedy(items), items.block_size >= 1, items.count >= 1
  require packing.holds(items.columns, items.count, items.block_size), packing.is_staggered()
  require every last in 0..items.count {
    every first in 0..items.count { history.explains_pair(items, last, first) }
  }

  claim items.count * items.block_size - total(history.joins) - total(history.rings) <= packing.size

  order = in_order(packing.starts)
  rival_is_no_better(history, items, neighbors(items, packing, order, items.count - 1))
}

spec fn is_rising(order: [Int], starts: [u32]) -> Bool {
  order.size == starts.size
    and (every block in order { 0 <= block < starts.size })
    and every at, block in order {
      every earlier in 0..at { starts[order[earlier]] < starts[block] }
    }
}

spec fn in_order(starts: [u32]) -> [Int] {
  opaque

  require starts.all_distinct(start => Int(start))
  claim is_rising(result, starts)

  order = range_list(0, starts.size).sorted_by(block => Int(starts.get(block) else 0))
  prove order.all_distinct(block => block)
  order
}

// Returns how each of the first `count` blocks in this order overlaps the next.
spec fn neighbors(items: Items, packing: Packing, order: [Int], count: Int) -> [Overlap] {
  opaque

  require packing.holds(items.columns, items.count, items.block_size), items.block_size >= 1
  require is_rising(order, packing.starts), 0 <= count < order.size
  decreases count
  claim result.size == count
  claim every at, overlap in result {
    overlap.last == order[at]
      and overlap.first == order[at + 1]
      and items.allow(overlap.last, overlap.first, overlap.size)
  }

  claim count * items.block_size - total(result) <= packing.starts[order[count]]

  if count == 0 { return [] }
  (last, first) = (order[count - 1], order[count])
  size = max(items.block_size + packing.starts[last] - packing.starts[first], 0)
  proof neighbors_overlap(items, packing, last, first)
  neighbors(items, packing, order, count - 1) + [Overlap { last, first, size }]
}

proof fn neighbors_overlap(items: Items, packing: Packing, last: Int, first: Int) {
  require packing.holds(items.columns, items.count, items.block_size), items.block_size >= 1
  require 0 <= last < items.count,
    0 <= first < items.count,
    packing.starts[last] < packing.starts[first]

  spec size = max(items.block_size + packing.starts[last] - packing.starts[first], 0)

  claim items.allow(last, first, size)
}
