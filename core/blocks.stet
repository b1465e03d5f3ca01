// Finds the distinct blocks of codes, for every block size at once.
//
// A block of level n covers 2^n codes. At level 0 it's a record, and above that it's a pair of
// blocks from the level below. Equal blocks have the same id, and each level's ids count up from 0
// in order of first use.
//
// No lookup goes past the code limit, so a last block that has no partner is paired with itself.
// Padding with defaults instead would add blocks that a table might not otherwise need.

part proofs/blocks

import ./format { max_code_bits }
import ./overlap { item_of }
import ./records { Records }
import ./runs { Run, are_runs, id_at, run_at, runs_rise, start_of, use_all_ids }

// The ids of a block's two halves.
type Pair = (u32, u32)

// `halves[n - 1][id]` is a block of level n.
pub type Blocks { record_count: Int, halves: List<List<Pair>> }
  claim @halves.size <= max_code_bits and 0 <= @record_count <= 1 << max_code_bits
  claim every level, pairs in @halves {
    1 <= pairs.size <= 1 << (max_code_bits - level - 1)
      and are_distinct_pairs(pairs, @count_at(level))
  }

  // No block is kept that the codes don't need.
  claim every level, pairs in @halves { use_all_halves(pairs, @count_at(level)) }

pub spec fn Blocks.count_at(self, level: Int) -> Int {
  @halves.get(level - 1)?.size else @record_count
}

// Returns the id of one of the blocks of level `to` that a block is made of. Only the low bits of
// the index count, so it may be a position among all the codes.
pub spec fn Blocks.part(self, level: Int, id: Int, to: Int, index: Int) -> Int {
  decreases level - to

  if to >= level { return id }
  half_of(@halves.get(to) else [], @part(level, id, to + 1, index / 2), index % 2)
}

spec fn half_of(pairs: [Pair], id: Int, side: Int) -> Int {
  (left, right) = pairs.get(id) else return 0
  if side == 0 { left } else { right }
}

// Returns the id of the block that has the codes from `slot << level` on.
pub spec fn Blocks.id_in(self, level: Int, slot: Int) -> Int { @part(@halves.size, 0, level, slot) }

// Whether each code's block of level 0 is its record.
pub spec fn Blocks.are_of(self, records: Records) -> Bool {
  @record_count == records.count
    and records.code_limit <= 1 << @halves.size
    and (@halves.is_empty() or records.code_limit > 0)
    and every code in 0..records.code_limit { @id_in(0, code) == id_at(records.runs, code) }
}

pub spec fn Blocks.has_ids(self, ids: [u32], level: Int) -> Bool {
  every id in ids { id < @count_at(level) }
}

pub fn Blocks.new(records: Records) -> Blocks {
  proved require records.is_valid()
  claim never panics
  claim result.are_of(records)

  var blocks = Blocks { record_count: records.count, halves: [] }, runs = records.runs
  spec var levels: List<List<Run>> = [runs]
  while 1 << blocks.top_level() < records.code_limit {
    invariant levels[0] == records.runs and levels[blocks.halves.size] == runs
    invariant are_runs(
      runs,
      slot_count(records.code_limit, blocks.halves.size),
      blocks.count_at(blocks.halves.size),
    )

    // Every block of the top level is used, so none is kept needlessly.
    invariant use_all_ids(runs, runs.size, blocks.count_at(blocks.halves.size))
    decreases max_code_bits - blocks.halves.size

    proof slots_halve(records.code_limit, blocks.halves.size)
    paired = pair_up(runs, proof_only(blocks.count_at(blocks.halves.size)))
    pairs = number_pairs(paired, blocks.count(blocks.top_level()), edit runs)
    prove are_halves(
      levels[blocks.halves.size],
      slot_count(records.code_limit, blocks.halves.size),
      pairs,
      runs,
    )
    proof halves_are_used(
      levels[blocks.halves.size],
      slot_count(records.code_limit, blocks.halves.size),
      blocks.count_at(blocks.halves.size),
      pairs,
      runs,
    )
    blocks.halves.push(pairs)
    spec levels = levels + [runs]
  }

  prove every code in 0..records.code_limit {
    blocks.id_in(0, code) == id_at(records.runs, code)
  } by {
    ids_follow_levels(blocks, levels, records.code_limit, 0, code)
  }

  blocks
}

// The positions from the end of the previous one up to `end` all hold this pair.
type PairRun { end: u32, pair: Pair }

// Returns the runs of the next level up. Neighbors may have the same pair.
//
// Real runs have no pattern for the processor to predict. So this and `number_pairs` don't branch
// on them, but always write an item, and then count it or not.
fn pair_up(runs: [Run], id_count: ProofOnly<Int>) -> List<PairRun> {
  spec size = start_of(runs, runs.size)

  proved require 1 <= size <= 1 << max_code_bits, are_runs(runs, size, id_count)
  claim never panics
  claim are_pair_runs(result, result.size, (size + 1) / 2, id_count)
  claim every slot in 0..(size + 1) / 2 { pair_at(result, slot) == pair_in(runs, size, slot) }

  proof runs_rise(runs, size, id_count)
  last = runs[runs.size - 1]
  var paired = List.filled(min(2 * runs.size, last.end / 2) + 2, PairRun { end: 0, pair: (0, 0) })
  var count = 0, previous = Run { end: 0, id: 0 }
  for at, run in runs {
    invariant previous.end == start_of(runs, at) and (at == 0 or previous == runs[at - 1])
    invariant 0 <= count <= min(2 * at, previous.end / 2)
    invariant are_pair_runs(paired, count, previous.end / 2, id_count)
    invariant are_pairs_of(paired, count, runs, size)

    // A position that's left over from the run before pairs with the first of this one.
    start = previous.end - previous.end / 2
    paired[count] = PairRun { end: start, pair: (previous.id, run.id) }
    count += previous.end % 2

    paired[count] = PairRun { end: run.end / 2, pair: (run.id, run.id) }
    count += Int(run.end / 2 > start)
    previous = run
  }

  paired[count] = PairRun { end: last.end / 2 + 1, pair: (last.id, last.id) }
  paired.truncate(count + last.end % 2)
  paired
}

// Returns the distinct pairs in order of first use, and replaces `runs` with the runs of their ids.
// The pairs' halves are below `half_count`.
fn number_pairs(paired: [PairRun], half_count: Int, edit runs: List<Run>) -> List<Pair> {
  spec size = end_before(paired, paired.size)

  proved require 1 <= size <= 1 << (max_code_bits - 1), 1 <= half_count <= 1 << max_code_bits
  proved require are_pair_runs(paired, paired.size, size, half_count)
  claim never panics
  claim 1 <= result.size <= size and are_distinct_pairs(result, half_count)
  claim are_runs(runs, size, result.size) and use_all_ids(runs, runs.size, result.size)
  claim every slot in 0..size { result.get(id_at(runs, slot)) == pair_at(paired, slot) }

  proof pair_runs_rise(paired, size, half_count)

  // The caller's values decide the pairs. A Map's hash is seeded, so none of them make it slow.
  var pairs = List<Pair>(), ids = Map<Pair, u32>()
  ids.reserve(min(paired.size, half_count * half_count))

  runs.grow_to(paired.size, Run { end: 0, id: 0 })
  var run_count = 0, previous_id = -1
  for done, PairRun { end, pair } in paired {
    invariant runs.size >= paired.size and pairs.size <= done and 0 <= run_count <= done
    invariant are_distinct_pairs(pairs, half_count) and is_index(ids, pairs)
    invariant previous_id == if run_count == 0 { -1 } else { Int(runs[run_count - 1].id) }
    invariant are_numbered(runs, run_count, pairs, paired, end_before(paired, done))
    invariant use_all_ids(runs, run_count, pairs.size)

    id = Int(ids.get_or_insert(pair, u32(pairs.size)))
    if id == pairs.size { pairs.push(pair) }
    prove are_distinct_pairs(pairs, half_count) and pairs[id] == pair
    prove are_numbered(runs, run_count, pairs, paired, end_before(paired, done))
    prove every slot in end_before(paired, done)..end { pair_at(paired, slot) == pair }

    run_count += Int(id != previous_id)
    runs[run_count - 1] = Run { end, id: u32(id) }
    previous_id = id
  }

  runs.truncate(run_count)
  prove every slot in 0..size { pairs.get(id_at(runs, slot)) == pair_at(paired, slot) } by {
    prove 0 <= run_at(runs, slot) < run_count
  }

  pairs
}

// The level that has one block, which covers all the codes.
pub fn Blocks.top_level(self) -> Int { @halves.size }

// Returns how many distinct blocks a level has.
pub fn Blocks.count(self, level: Int) -> Int {
  require 0 <= level <= @top_level()
  claim result == @count_at(level) and 0 <= result <= 1 << (max_code_bits - level)
  claim result >= 1 or @top_level() == 0

  if level == 0 { @record_count } else { @halves[level - 1].size }
}

// Returns the id of each distinct block of a level.
pub fn Blocks.ids(self, level: Int) -> List<u32> {
  require 0 <= level <= @top_level()
  claim never panics
  claim result.size == @count_at(level) and every at, id in result { id == at }

  List.filled_by(@count(level), id => u32(id))
}

// Whether `parts` has the blocks of level `to` that these blocks are made of, in order.
pub spec fn Blocks.are_parts(self, parts: [u32], to: Int, ids: [u32], from: Int) -> Bool {
  to <= from
    and parts.size == ids.size << (from - to)
    and every at, id in parts { id == @part(from, ids.get(at >> (from - to)) else 0, to, at) }
}

// Whether these are the columns of a level's distinct blocks, in items of 2^grain codes.
pub spec fn Blocks.are_columns(self, columns: [u32], level: Int, grain: Int) -> Bool {
  count = @count_at(level)
  grain <= level
    and columns.size == count << (level - grain)
    and @has_ids(columns, grain)
    and every id in 0..count {
      every at in 0..1 << (level - grain) {
        item_of(columns, count, id, at) == @part(level, id, grain, at)
      }
    }
}

// Replaces each block of one level with the blocks of a lower level that it's made of.
pub fn Blocks.expand(self, take ids: List<u32>, from: Int, to: Int) -> List<u32> {
  require 0 <= to <= from <= @top_level()
  require ids.size <= 1 << (max_code_bits - from), from == to or ids.all(id => id < @count(from))
  claim never panics
  claim @are_parts(result, to, ids, from) and (@has_ids(result, to) or not @has_ids(ids, from))

  spec whole = ids
  for level in reverse to..from {
    invariant @are_parts(ids, level, whole, from)
      and (@has_ids(ids, level) or not @has_ids(whole, from))

    halves = @halves[level]
    var finer = List.filled(2 * ids.size, u32(0))
    for at, id in ids { (finer[2 * at], finer[2 * at + 1]) = halves[id] }

    proof halves_are_parts(self, finer, ids, level, whole, from)
    ids = finer
  }

  ids
}

// Returns the distinct blocks of a level in columns: the first item of every block, then the second
// item of every block, and so on. That's done for each size of item, from 2^level codes to 2^grain.
pub fn Blocks.columns(self, level: Int, grain: Int) -> List<List<u32>> {
  require 0 <= grain <= level <= @top_level()
  claim never panics
  claim result.size == level - grain + 1
  claim every at, columns in result { @are_columns(columns, level, level - at) }

  var by_size: List<List<u32>> = [@ids(level)]
  for to in reverse grain..level {
    invariant by_size.size == level - to + 1
    invariant every at, columns in by_size { @are_columns(columns, level, level - at) }

    coarser = by_size[by_size.size - 1]
    finer = split_columns(coarser, @count(level), 1 << (level - to - 1), @halves[to])
    proof halves_are_columns(self, finer, coarser, level, to)
    by_size.push(finer)
  }

  by_size
}

simd fn split_columns(columns: [u32], count: Int, column_count: Int, halves: [Pair]) -> List<u32> {
  proved require count >= 1, column_count >= 0, columns.size == count * column_count <= 1 << 42
  proved require every id in columns { id < halves.size }
  claim never panics
  claim are_split(result, columns, count, column_count, halves)

  var finer = List.filled(2 * columns.size, u32(0))
  for column in 0..column_count {
    start = column * count
    edit pair = finer[2 * start..2 * (start + count)]
    split(columns[start..start + count], halves, edit pair[..count], edit pair[count..])
  }

  finer
}

inline fn split(ids: [u32], halves: [Pair], edit lefts: [u32], edit rights: [u32]) {
  require lefts.size == ids.size, rights.size == ids.size
  proved require every id in ids { id < halves.size }
  claim never panics
  claim every at, id in ids { (lefts[at], rights[at]) == halves[id] }

  // Storing eight at a time is quicker than switching between the two lists for each.
  var at = 0
  while at + 8 <= ids.size {
    var left = [u32(0); 8], right = [u32(0); 8]
    for k in 0..8 { (left[k], right[k]) = halves[ids[at + k]] }
    for k in 0..8 { lefts[at + k] = left[k] }
    for k in 0..8 { rights[at + k] = right[k] }
    at += 8
  }

  for k in at..ids.size { (lefts[k], rights[k]) = halves[ids[k]] }
}
