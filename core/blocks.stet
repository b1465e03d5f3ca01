// Finds the distinct blocks of codes, for every block size at once.
//
// A block of level n covers 2^n codes. At level 0 it's a record, and above that it's a pair of
// blocks from the level below. Equal blocks have the same id, and each level's ids count up from 0
// in order of first use.
//
// No lookup goes past the code limit, so a last block that has no partner is paired with itself.
// Padding with defaults instead would add blocks that a table might not otherwise need.

import ./format
import ./records { Records, Run }

// The ids of a block's two halves.
type Pair = (u32, u32)

// `halves[n - 1][id]` is a block of level n.
pub type Blocks { record_count: Int, halves: List<List<Pair>> }

pub fn Blocks.new(records: Records) -> Blocks {
  var blocks = Blocks { record_count: records.count, halves: [] }, runs = records.runs
  while 1 << blocks.top_level() < records.code_limit {
    paired = pair_up(runs)
    blocks.halves.push(number_pairs(paired, blocks.count(blocks.top_level()), edit runs))
  }

  blocks
}

// The positions from the end of the previous one up to `end` all hold this pair.
type PairRun { end: u32, pair: Pair }

// Returns the runs of the next level up. Neighbors may have the same pair.
//
// Real runs have no pattern for the processor to predict. So this and `number_pairs` don't branch
// on them, but always write an item, and then count it or not.
fn pair_up(runs: [Run]) -> List<PairRun> {
  last = runs[runs.size - 1]
  var paired = List.filled(min(2 * runs.size, last.end / 2) + 2, PairRun { end: 0, pair: (0, 0) })
  var count = 0, previous = Run { end: 0, id: 0 }
  for run in runs {
    // A position that's left over from the run before pairs with the first of this one.
    start = previous.end - previous.end / 2
    paired[count] = PairRun { end: start, pair: (previous.id, run.id) }
    count += previous.end % 2

    paired[count] = PairRun { end: run.end / 2, pair: (run.id, run.id) }
    count += Int(run.end / 2 > start)
    previous = run
  }

  paired[count] = PairRun { end: last.end / 2 + 1, pair: (last.id, last.id) }
  paired.truncate(count + last.end % 2)
  paired
}

const id_bits = format.max_code_bits

// Returns the distinct pairs in order of first use, and replaces `runs` with the runs of their ids.
// The pairs' halves are below `half_count`.
fn number_pairs(paired: [PairRun], half_count: Int, edit runs: List<Run>) -> List<Pair> {
  most = min(paired.size, half_count * half_count)
  var pairs = List<Pair>.filled(most + 1, (0, 0)), pair_count = 0

  // This is an open-addressed table. A slot is 0, or has a pair's key above its id.
  var slots = List.filled(if most < 1 << 14 { 4 * most } else { 2 * most }, u64(0))

  runs.grow_to(paired.size, Run { end: 0, id: 0 })
  var run_count = 0, previous_id = -1
  for PairRun { end, pair } in paired {
    key = (u64(pair.0) << id_bits) + pair.1 + 1
    var at = Int((key *% 0x9E37_79B9_7F4A_7C15).mul_high(u64(slots.size)))
    while min(slots[at], (slots[at] >> id_bits) ^ key) != 0 {
      at = if at + 1 < slots.size { at + 1 } else { 0 }
    }

    is_new = Int(slots[at] == 0)
    id = Int(slots[at] % (1 << id_bits)) + is_new * pair_count
    slots[at] = (key << id_bits) | u64(id)
    pairs[pair_count] = pair
    pair_count += is_new

    run_count += Int(id != previous_id)
    runs[run_count - 1] = Run { end, id: u32(id) }
    previous_id = id
  }

  runs.truncate(run_count)
  copy pairs[..pair_count]
}

// The level that has one block, which covers all the codes.
pub fn Blocks.top_level(self) -> Int { @halves.size }

// Returns how many distinct blocks a level has.
pub fn Blocks.count(self, level: Int) -> Int {
  if level == 0 { @record_count } else { @halves[level - 1].size }
}

// Returns the id of each distinct block of a level.
pub fn Blocks.ids(self, level: Int) -> List<u32> { List.filled_by(@count(level), id => u32(id)) }

// Replaces each block of one level with the blocks of a lower level that it's made of.
pub fn Blocks.expand(self, take ids: List<u32>, from: Int, to: Int) -> List<u32> {
  require 0 <= to <= from <= @top_level()

  for level in reverse to..from {
    halves = @halves[level]
    var finer = List.filled(2 * ids.size, u32(0))
    for at, id in ids { (finer[2 * at], finer[2 * at + 1]) = halves[id] }
    ids = finer
  }

  ids
}

// Returns the distinct blocks of a level in columns: the first item of every block, then the second
// item of every block, and so on. That's done for each size of item, from 2^level codes to 2^grain.
pub fn Blocks.columns(self, level: Int, grain: Int) -> List<List<u32>> {
  require 0 <= grain <= level <= @top_level()

  var by_size: List<List<u32>> = [@ids(level)]
  for halves in reverse @halves[grain..level] {
    by_size.push(split_columns(by_size[by_size.size - 1], @count(level), halves))
  }

  by_size
}

simd fn split_columns(columns: [u32], count: Int, halves: [Pair]) -> List<u32> {
  var finer = List.filled(2 * columns.size, u32(0))
  for start in 0..columns.size by count {
    edit pair = finer[2 * start..2 * (start + count)]
    split(columns[start..start + count], halves, edit pair[..count], edit pair[count..])
  }

  finer
}

inline fn split(ids: [u32], halves: [Pair], edit lefts: [u32], edit rights: [u32]) {
  require lefts.size == ids.size, rights.size == ids.size

  // Storing eight at a time is quicker than switching between the two lists for each.
  var at = 0
  while at + 8 <= ids.size {
    var left = [u32(0); 8], right = [u32(0); 8]
    for k in 0..8 { (left[k], right[k]) = halves[ids[at + k]] }
    for k in 0..8 { lefts[at + k] = left[k] }
    for k in 0..8 { rights[at + k] = right[k] }
    at += 8
  }

  for k in at..ids.size { (lefts[k], rights[k]) = halves[ids[k]] }
}
