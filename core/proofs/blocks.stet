// Why the blocks are made of the codes' records.
//
// Each level's runs give every slot the id of the pair that's below it. The index of pairs never
// loses one, so no pair gets two ids.

part of blocks

// Returns how many blocks of a level it takes to cover the codes.
pub spec fn slot_count(code_limit: Int, level: Int) -> Int {
  opaque
  code_limit.ceil_div(1 << max(level, 0))
}

pub proof fn slots_halve(code_limit: Int, level: Int) {
  require 0 <= code_limit <= 1 << max_code_bits, 0 <= level <= max_code_bits

  spec slots = slot_count(code_limit, level)

  claim slot_count(code_limit, level + 1) == (slots + 1) / 2
  claim slots <= 1 << (max_code_bits - level) and (slots <= 1) == (code_limit <= 1 << level)

  claim slot_count(code_limit, 0) == code_limit and (slots > 0) == (code_limit > 0)
}

spec fn are_halves(lower: [Run], size: Int, pairs: [Pair], upper: [Run]) -> Bool {
  every slot in 0..size {
    id_at(lower, slot) == half_of(pairs, id_at(upper, slot / 2), slot % 2)
  }
}

spec fn use_all_halves(pairs: [Pair], half_count: Int) -> Bool {
  opaque
  every id in 0..half_count {
    any pair in pairs { pair.0 == id or pair.1 == id }
  }
}

proof fn halves_are_used(lower: [Run], size: Int, id_count: Int, pairs: [Pair], upper: [Run]) {
  require are_runs(lower, size, id_count), use_all_ids(lower, lower.size, id_count)
  require are_runs(upper, (size + 1) / 2, pairs.size), are_halves(lower, size, pairs, upper)
  claim use_all_halves(pairs, id_count)

  runs_rise(lower, size, id_count)
  prove every id in 0..id_count {
    any pair in pairs { pair.0 == id or pair.1 == id }
  } by {
    if lower.find_where(run => run.id == id) is some(at) {
      slot = start_of(lower, at)
      prove id_at(lower, slot) == id and 0 <= run_at(upper, slot / 2) < upper.size
    }
  }
}

proof fn ids_follow_levels(
  blocks: Blocks,
  levels: [List<Run>],
  code_limit: Int,
  level: Int,
  slot: Int,
) {
  spec top = blocks.halves.size

  require levels.size == top + 1, 0 <= code_limit <= 1 << top
  require are_runs(levels[top], slot_count(code_limit, top), blocks.count_at(top))
  require blocks.count_at(top) <= slot_count(code_limit, top)
  require every at, pairs in blocks.halves {
    are_halves(levels[at], slot_count(code_limit, at), pairs, levels[at + 1])
  }

  require 0 <= level <= top, 0 <= slot < slot_count(code_limit, level)
  decreases top - level

  claim blocks.id_in(level, slot) == id_at(levels[level], slot)

  slots_halve(code_limit, level)
  if level < top {
    ids_follow_levels(blocks, levels, code_limit, level + 1, slot / 2)
  }
}

spec fn end_before(paired: [PairRun], at: Int) -> Int { paired.get(at - 1)?.end else 0 }

spec fn pair_at(paired: [PairRun], slot: Int) -> (Int, Int) {
  opaque
  run = paired.first_where(each => slot < each.end) else return (0, 0)
  (run.pair.0, run.pair.1)
}

// Returns the ids in two slots of the level below. A last one that has no partner is repeated.
spec fn pair_in(runs: [Run], size: Int, slot: Int) -> (Int, Int) {
  (id_at(runs, 2 * slot), id_at(runs, min(2 * slot + 1, size - 1)))
}

spec fn are_pair_runs(paired: [PairRun], count: Int, size: Int, id_count: Int) -> Bool {
  0 <= count <= paired.size and end_before(paired, count) == size and every at in 0..count {
    run = paired[at]
    end_before(paired, at) < run.end and run.pair.0 < id_count and run.pair.1 < id_count
  }
}

spec fn are_pairs_of(paired: [PairRun], count: Int, runs: [Run], size: Int) -> Bool {
  count <= paired.size and every at in 0..count {
    every slot in end_before(paired, at)..paired[at].end {
      paired[at].pair == pair_in(runs, size, slot)
    }
  }
}

proof fn pair_runs_rise(paired: [PairRun], size: Int, id_count: Int) {
  require are_pair_runs(paired, paired.size, size, id_count)
  claim paired.size <= size
  claim every at, run in paired {
    every slot in end_before(paired, at)..run.end { pair_at(paired, slot) == run.pair }
  }
}

// Whether the pairs are all different, and their halves are below `half_count`.
spec fn are_distinct_pairs(pairs: [Pair], half_count: Int) -> Bool {
  every id in 0..pairs.size {
    pairs[id].0 < half_count
      and pairs[id].1 < half_count
      and every earlier in 0..id { pairs[earlier] != pairs[id] }
  }
}

// Whether the first `count` runs cover the slots below `size`, and have the ids of their pairs.
spec fn are_numbered(runs: [Run], count: Int, pairs: [Pair], paired: [PairRun], size: Int) -> Bool {
  0 <= count <= runs.size and start_of(runs, count) == size and every at in 0..count {
    run = runs[at]
    start_of(runs, at) < run.end
      and run.id < pairs.size
      and every slot in start_of(runs, at)..run.end { pairs[run.id] == pair_at(paired, slot) }
  }
}

// Whether `ids` has just these pairs, each with its position.
spec fn is_index(ids: Map<Pair, u32>, pairs: [Pair]) -> Bool {
  (every id, pair in pairs { ids.get(pair) is some(found) and found == id }) and every pair: Pair {
    if ids.get(pair) is some(id) { id < pairs.size and pairs[id] == pair }
  }
}

proof fn halves_are_parts(
  blocks: Blocks,
  finer: [u32],
  ids: [u32],
  to: Int,
  whole: [u32],
  from: Int,
) {
  require 0 <= to < from <= blocks.halves.size, blocks.are_parts(ids, to + 1, whole, from)
  require finer.size == 2 * ids.size, blocks.has_ids(ids, to + 1)
  require every at, id in finer { id == half_of(blocks.halves[to], ids[at / 2], at % 2) }
  claim blocks.are_parts(finer, to, whole, from) and blocks.has_ids(finer, to)
}

// Whether each of the first `done` columns has become a column of left halves and one of right.
spec fn are_split(finer: [u32], columns: [u32], count: Int, done: Int, halves: [Pair]) -> Bool {
  finer.size == 2 * columns.size
    and (every id in finer {
      id == 0 or any pair in halves { id == pair.0 or id == pair.1 }
    })
    and every at in 0..2 * done {
      every block in 0..count {
        item_of(finer, count, block, at)
          == half_of(halves, item_of(columns, count, block, at / 2), at % 2)
      }
    }
}

proof fn halves_are_columns(blocks: Blocks, finer: [u32], columns: [u32], level: Int, to: Int) {
  require 0 <= to < level <= blocks.halves.size, blocks.are_columns(columns, level, to + 1)
  require are_split(
    finer,
    columns,
    blocks.count_at(level),
    1 << (level - to - 1),
    blocks.halves[to],
  )
  claim blocks.are_columns(finer, level, to)
}

// A block's part is a part of one of its larger parts.
pub proof fn Blocks.part_splits(
  self,
  level: Int,
  id: Int,
  middle: Int,
  to: Int,
  high: Int,
  low: Int,
) {
  require 0 <= to <= middle <= level <= max_code_bits, high >= 0, 0 <= low < 1 << (middle - to)
  decreases middle - to
  claim @part(level, id, to, high * (1 << (middle - to)) + low)
    == @part(middle, @part(level, id, middle, high), to, low)

  if to < middle { @part_splits(level, id, middle, to + 1, high, low / 2) }
}

// Returns the id of a block of a higher level that has this one, and which of its parts it is.
pub spec fn Blocks.place_in(self, level: Int, to: Int, id: Int) -> (Int, Int) {
  opaque

  require 0 <= to <= level <= @halves.size, 0 <= id < @count_at(to)
  decreases level - to
  claim 0 <= result.0 < @count_at(level) and 0 <= result.1 < 1 << (level - to)
  claim @part(level, result.0, to, result.1) == id

  if to == level { return (id, 0) }
  pairs = @halves[to]
  parent = pairs.find_where(pair => pair.0 == id or pair.1 == id) else 0
  (whole, index) = @place_in(level, to + 1, parent)
  (whole, 2 * index + if pairs[parent].0 == id { 0 } else { 1 })
}

// Returns a part in which two blocks of a level differ.
pub spec fn Blocks.difference(self, level: Int, a: Int, b: Int, to: Int) -> Int {
  opaque

  require 0 <= to <= level <= @halves.size
  require 0 <= a < @count_at(level), 0 <= b < @count_at(level), a != b
  decreases level - to
  claim 0 <= result < 1 << (level - to)
  claim 0 <= @part(level, a, to, result) < @count_at(to)
  claim 0 <= @part(level, b, to, result) < @count_at(to)
  claim @part(level, a, to, result) != @part(level, b, to, result)

  if to == level { return 0 }
  index = @difference(level, a, b, to + 1)
  2 * index + if @part(level, a, to, 2 * index) != @part(level, b, to, 2 * index) { 0 } else { 1 }
}
