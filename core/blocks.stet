// Finds the distinct blocks of codes, for every block size at once.
//
// A block of level n covers 2^n codes. At level 0 it's a record, and above that it's a pair of
// blocks from the level below. Equal blocks have the same id, and each level's ids count up from 0
// in order of first use.
//
// No lookup goes past the code limit, so a last block that has no partner is paired with itself.
// Padding with defaults instead would add blocks that a table might not otherwise need.

import ./records { Records, Run }

// `halves[n - 1][id]` has the ids of the two halves of a block of level n.
pub type Blocks { record_count: Int, halves: List<List<(u32, u32)>> }

pub fn Blocks.new(records: Records) -> Blocks {
  var runs = records.runs, halves = List<List<(u32, u32)>>()
  while 1 << halves.size < records.code_limit {
    var ids = Map<(u32, u32), u32>()
    runs = pair_up(runs, edit ids)
    halves.push(ids.keys())
  }

  Blocks { record_count: records.count, halves }
}

// Returns the runs of the next level up, and gives an id to each new pair.
fn pair_up(runs: [Run], edit ids: Map<(u32, u32), u32>) -> List<Run> {
  var paired = List<Run>(), at = 0
  for index, run in runs {
    if run.end - at >= 2 {
      at = run.end - run.end % 2
      add_run(edit paired, at / 2, ids.get_or_insert((run.id, run.id), u32(ids.size)))
    }

    // One position is left over, so it pairs with the first of the next run.
    if at < run.end {
      at += 2
      pair = (run.id, runs.get(index + 1)?.id else run.id)
      add_run(edit paired, at / 2, ids.get_or_insert(pair, u32(ids.size)))
    }
  }

  paired
}

// Continues the runs up to `end`, lengthening the last one if it has the same id.
fn add_run(edit runs: List<Run>, end: Int, id: u32) {
  if edit runs.last() is some(last) and last.id == id {
    last.end = u32(end)
  } else {
    runs.push(Run { end: u32(end), id })
  }
}

// The level that has one block, which covers all the codes.
pub fn Blocks.top_level(self) -> Int { @halves.size }

// Returns how many distinct blocks a level has.
pub fn Blocks.count(self, level: Int) -> Int {
  if level == 0 { @record_count } else { @halves[level - 1].size }
}

// Returns the id of each distinct block of a level.
pub fn Blocks.ids(self, level: Int) -> List<u32> { List.filled_by(@count(level), id => u32(id)) }

// Replaces each block of one level with the blocks of a lower level that it's made of.
pub fn Blocks.expand(self, take ids: List<u32>, from: Int, to: Int) -> List<u32> {
  require 0 <= to <= from <= @top_level()

  for level in reverse to..from {
    halves = @halves[level]
    var finer = List.filled(2 * ids.size, u32(0))
    for at, id in ids { (finer[2 * at], finer[2 * at + 1]) = halves[id] }
    ids = finer
  }

  ids
}

// Returns the distinct blocks of a level as items of 2^grain codes. It has the first item of every
// block, then the second item of every block, and so on.
pub fn Blocks.columns(self, level: Int, grain: Int) -> List<u32> {
  require 0 <= grain <= level <= @top_level()

  count = @count(level)
  var columns = @ids(level)
  for halves in reverse @halves[grain..level] {
    var finer = List.filled(2 * columns.size, u32(0))
    for start in 0..columns.size by count {
      edit pair = finer[2 * start..2 * (start + count)]
      split(columns[start..start + count], halves, edit pair[..count], edit pair[count..])
    }

    columns = finer
  }

  columns
}

inline fn split(ids: [u32], halves: [(u32, u32)], edit lefts: [u32], edit rights: [u32]) {
  require lefts.size == ids.size, rights.size == ids.size

  for at, id in ids { (lefts[at], rights[at]) = halves[id] }
}
