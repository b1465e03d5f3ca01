// A list of ids, kept as the stretches in which they stay the same. records.stet has one for the
// codes, and blocks.stet makes one for each size of block.

// The positions from the end of the previous run up to `end` all hold this id.
pub data Run { end: u32, id: u32 }

pub spec fn start_of(runs: [Run], at: Int) -> Int { runs.get(at - 1)?.end else 0 }

pub spec fn id_at(runs: [Run], position: Int) -> Int {
  opaque
  runs.first_where(run => position < run.end)?.id else 0
}

// Whether the runs cover just the positions below `size`, none is empty, and their ids are in
// range.
pub spec fn are_runs(runs: [Run], size: Int, id_count: Int) -> Bool {
  start_of(runs, runs.size) == size
    and every at, run in runs { start_of(runs, at) < run.end and run.id < id_count }
}

// Whether each id below `id_count` is that of one of the first `count` runs.
pub spec fn use_all_ids(runs: [Run], count: Int, id_count: Int) -> Bool {
  every id in 0..id_count {
    any at, run in runs { at < count and run.id == id }
  }
}

pub proof fn runs_rise(runs: [Run], size: Int, id_count: Int) {
  require are_runs(runs, size, id_count)
  claim every at, run in runs { at < run.end }
  claim every at in 0..runs.size {
    every earlier in 0..at { runs[earlier].end <= start_of(runs, at) }
  }

  claim runs.size <= size and every run in runs { run.end <= size }
}

// Returns which run has a position.
pub spec fn run_at(runs: [Run], position: Int) -> Int {
  opaque

  claim if 0 <= position < start_of(runs, runs.size) {
    0 <= result < runs.size
      and start_of(runs, result) <= position < runs[result].end
      and id_at(runs, position) == runs[result].id
  }

  runs.find_where(run => position < run.end) else 0
}
