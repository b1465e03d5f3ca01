// Why `pack` follows the greedy method, so that greedy.stet's argument gives its least size.
//
// After each round, every overlap of that size or more is explained by a join or a ring.

part of overlap

spec fn Packer.items(self) -> Items {
  Items { columns: @columns, count: @links.size, block_size: @block_size }
}

spec fn Packer.joined_overlap(self) -> Int { @links.sum(link => link.overlap) }

// Whether this is `before`, with one block joined by this much, or else any ring of its noted.
spec fn Packer.has_tried(self, before: Packer, last: Int, overlap: Int) -> Bool {
  if not (0 <= last < @links.size == before.links.size) { return false }
  (link, was) = (@links[last], before.links[last])
  (if @is_last(last) {
    @joined_overlap() == before.joined_overlap()
      and @ring_overlap
        == before.ring_overlap + (if link.has_ring and not was.has_ring { overlap } else { 0 })
      and link.far_end == was.far_end
      and every first in 0..@links.size {
        if @is_first(first) and @items().allow(last, first, overlap) {
          link.has_ring and first == link.far_end
        }
      }
  } else {
    @joined_overlap() == before.joined_overlap() + overlap
      and @ring_overlap == before.ring_overlap
      and @items().allow(last, link.next, overlap)
  })
    and (every block in 0..@links.size {
      @is_first(block) == (before.is_first(block) and (@is_last(last) or block != link.next))
    })
    and every block, other in @links {
      block == last
        or (@is_last(block) == before.is_last(block)
          and if @is_last(block) and other.has_ring {
            before.links[block].has_ring and other.far_end == before.links[block].far_end
          })
    }
}

// Whether it has the packer's joins and rings, none of which is shorter than `overlap`.
spec fn History.is_of(self, packer: Packer, overlap: Int) -> Bool {
  opaque
  @is_greedy(packer.items())
    and total(@joins) == packer.joined_overlap()
    and total(@rings) == packer.ring_overlap
    and (every join in @joins { join.size >= overlap })
    and (every ring in @rings { ring.size >= overlap })
    and every block in 0..packer.links.size { @has_ends(packer, block) }
}

spec fn History.has_ends(self, packer: Packer, block: Int) -> Bool {
  opaque
  link = packer.links.get(block) else return false
  (packer.is_first(block) or any join in @joins { join.first == block })
    and if packer.is_last(block) {
      not link.has_ring or any ring in @rings { ring.last == block and ring.first == link.far_end }
    } else {
      any join in @joins { join.last == block }
    }
}

// Whether it explains each overlap of a block's end that has at least `least` items.
spec fn History.explains_end(self, items: Items, last: Int, least: Int) -> Bool {
  opaque
  every first in 0..items.count {
    every size in least..items.block_size {
      if items.allow(last, first, size) { @explains(last, first, size) }
    }
  }
}

spec fn History.explains_all(self, items: Items, least: Int) -> Bool {
  every last in 0..items.count { @explains_end(items, last, least) }
}

// The same, partway through a round, while the candidates in `from..to` are still to be tried.
spec fn History.explains_tried(
  self,
  items: Items,
  overlap: Int,
  candidates: [u32],
  from: Int,
  to: Int,
) -> Bool {
  opaque
  @explains_all(items, overlap + 1) and every last in 0..items.count {
    @explains_end(items, last, overlap) or is_among(last, candidates, from, to)
  }
}

spec fn is_among(block: Int, blocks: [u32], from: Int, to: Int) -> Bool {
  any at, other in blocks { from <= at < to and other == block }
}

spec fn Packer.is_apart(self) -> Bool {
  every block, link in @links {
    @is_first(block) and @is_last(block) and link.overlap == 0 and not link.has_ring
  }
}

proof fn round_starts(history: History, before: Packer, after: Packer, overlap: Int, found: Int) {
  require after.has_blocks_of(before), after.links == before.links
  require after.firsts.is_like(before.firsts), after.lasts.is_like(before.lasts)
  require after.ring_overlap == before.ring_overlap
  require history.is_of(before, overlap + 1), history.explains_all(before.items(), overlap + 1)
  require after.is_indexed(), after.can_find(overlap)
  require after.index.has_missed_none(after.lasts.slots, after.candidates, found, after.links.size)
  claim history.is_of(after, overlap)
  claim history.explains_tried(after.items(), overlap, after.candidates, 0, found)

  prove every last in 0..after.links.size {
    if not is_among(last, after.candidates, 0, found) {
      history.explains_end(after.items(), last, overlap)
    }
  }
}

proof fn end_is_explained(history: History, packer: Packer, last: Int, overlap: Int) {
  require history.is_of(packer, overlap), 0 <= last < packer.links.size
  require history.explains_end(packer.items(), last, overlap + 1)
  require every first in 0..packer.links.size {
    if packer.is_last(last)
        and packer.is_first(first)
        and packer.items().allow(last, first, overlap) {
      packer.links[last].has_ring and first == packer.links[last].far_end
    }
  }

  claim history.explains_end(packer.items(), last, overlap)

  prove every first in 0..packer.links.size {
    if packer.items().allow(last, first, overlap) { history.explains(last, first, overlap) }
  }
}

spec fn History.extends(self, earlier: History) -> Bool {
  (every at, join in earlier.joins { at < @joins.size and @joins[at] == join })
    and every at, ring in earlier.rings { at < @rings.size and @rings[at] == ring }
}

// Adds what `try_join` did.
spec fn History.after_try(self, before: Packer, after: Packer, last: Int, size: Int) -> History {
  opaque

  claim result.extends(self)

  link = after.links.get(last) else return self
  if not after.is_last(last) {
    History { ..self, joins: @joins + [Overlap { last, first: link.next, size }] }
  } else if after.ring_overlap != before.ring_overlap {
    History { ..self, rings: @rings + [Overlap { last, first: link.far_end, size }] }
  } else {
    self
  }
}

proof fn explanations_last(history: History, longer: History, items: Items, least: Int) {
  require longer.extends(history)
  claim every last in 0..items.count {
    if history.explains_end(items, last, least) { longer.explains_end(items, last, least) }
  }
}

proof fn candidate_is_explained(
  history: History,
  before: Packer,
  after: Packer,
  overlap: Int,
  at: Int,
  found: Int,
) {
  require 0 <= at < found <= before.candidates.size

  spec last = before.candidates[at]
  spec items = before.items()
  spec longer = history.after_try(before, after, last, overlap)

  require after.items() == items, before.is_last(last), after.has_tried(before, last, overlap)
  require history.is_of(before, overlap), overlap >= 1
  require history.explains_tried(items, overlap, before.candidates, at, found)

  claim longer.is_of(after, overlap)
  claim longer.explains_tried(items, overlap, before.candidates, at + 1, found)

  explanations_last(history, longer, items, overlap)
  explanations_last(history, longer, items, overlap + 1)
  end_is_explained(longer, after, last, overlap)
}

// Whether no packing of the blocks overlaps them by more than this in all.
spec fn Items.overlap_at_most(self, most: Int) -> Bool {
  opaque
  @count == 0 or every other: Packing {
    if other.holds(@columns, @count, @block_size) and other.is_staggered() {
      @count * @block_size - most <= other.size
    }
  }
}

proof fn history_limits_overlap(history: History, items: Items) {
  require history.is_greedy(items),
    history.explains_all(items, 1),
    items.block_size >= 1,
    items.count >= 0
  claim items.overlap_at_most(total(history.joins) + total(history.rings))

  prove every other: Packing {
    if items.count > 0
        and other.holds(items.columns, items.count, items.block_size)
        and other.is_staggered() {
      items.count * items.block_size - total(history.joins) - total(history.rings) <= other.size
    }
  } by {
    no_packing_is_smaller(history, items, other)
  }
}

// If one chain is left, the only overlaps that later rounds could find are its ring.
proof fn rounds_are_over(history: History, packer: Packer, overlap: Int) {
  require packer.is_sized(),
    packer.has_chains(),
    overlap == 0 or packer.chain_count <= 1,
    overlap >= 0
  require history.is_of(packer, overlap + 1), history.explains_all(packer.items(), overlap + 1)
  claim packer.items().overlap_at_most(packer.joined_overlap() + packer.ring_overlap + overlap)

  items = packer.items()
  end = packer.links.find_where(link => link.next == no_block) else 0
  ring = Overlap { last: end, first: packer.chains.first(end), size: overlap }
  whole = History { ..history, rings: history.rings + [ring] }
  prove every last in 0..items.count { whole.explains_end(items, last, 1) } by {
    prove every first in 0..items.count {
      every size in 1..overlap + 1 { whole.explains(last, first, size) }
    } by {
      if packer.is_last(last) and packer.is_first(first) { one_chain_is_left(packer, last, first) }
    }
  }

  history_limits_overlap(whole, items)
}

proof fn one_chain_is_left(packer: Packer, last: Int, first: Int) {
  require packer.is_sized(), packer.has_chains(), packer.chain_count <= 1
  require packer.is_last(last), packer.is_first(first)
  claim packer.links.find_where(link => link.next == no_block) == last
  claim packer.chains.first(last) == first

  prove every block, link in packer.links { block == last or link.next != no_block }
}
