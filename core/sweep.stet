// Goes up through the codes with all the tracks at once, and finds where the record changes.

part of records

const window_size = 256

// Returns the runs of codes that have the same record. It takes a window of codes at a time, notes
// which bits each track flips at each of them, and then visits just the codes that have a change.
simd fn sweep(
  edit tracks: [Track],
  default: [u64],
  code_limit: CodeLimit,
  edit distinct: WordSet,
  plan: ProofOnly<Plan>,
) -> List<Run> {
  proved require plan.is_valid(), plan.is_at(tracks, 0), default == plan.record(-1)
  proved require distinct.size == 0, distinct.key_size == plan.word_count
  proved require code_limit == 0 or tracks.size > 0
  claim never panics
  claim plan.has_tracks(tracks) and distinct.key_size == plan.word_count
  claim plan.has_runs(result, distinct, code_limit, code_limit)

  var record = copy default, flips = List.filled(window_size * default.size, u64(0))
  var runs = List<Run>(), start = 0
  spec var done = 0
  while start < code_limit {
    invariant 0 <= done <= start <= code_limit and plan.is_steady(done, start)
    invariant plan.has_runs(runs, distinct, code_limit, done) and record == plan.record(done - 1)
    invariant plan.is_at(tracks, start) and plan.has_flips(flips, start, start, start)
    invariant done > 0 or start == 0

    var has_change = [false; window_size]
    end = min(start + window_size, code_limit)
    next_change = note_window(edit tracks, start, end, edit flips, edit has_change, plan)
    for group in 0..window_size by 64 {
      invariant 0 <= done <= min(start + group, end)
        and plan.is_steady(done, min(start + group, end))
      invariant plan.has_runs(runs, distinct, code_limit, done) and record == plan.record(done - 1)
      invariant plan.has_flips(flips, start, done, end) and (done > 0 or start + group == 0)
      invariant group < window_size or plan.is_steady(done, end)

      prove group + 64 <= window_size
      var pending = masks.bitmask_x64(lane => has_change[group + lane])
      while pending != 0 {
        invariant 0 <= done <= min(start + group + 64, end)
        invariant plan.is_steady(done, min(start + group, end))
        invariant plan.has_runs(runs, distinct, code_limit, done)
          and record == plan.record(done - 1)
        invariant plan.has_flips(flips, start, done, end) and (done > 0 or start + group == 0)
        invariant every lane in 0..64 {
          has_bit(pending, lane) == (has_change[group + lane] and start + group + lane >= done)
        }

        proof lowest_bit_goes(pending)
        offset = group + pending.trailing_zeros()
        pending &= pending - 1
        prove done <= start + offset < end and plan.is_steady(done, start + offset)
        proof steady_codes_keep_runs(plan, runs, distinct, code_limit, done, start + offset)
        proof steady_codes_have_no_flips(plan, flips, start, done, start + offset, end)
        is_changed = apply_flips(
          edit record,
          edit flips,
          offset,
          proof_only(plan),
          proof_only(start),
          proof_only(end),
        )
        spec done = start + offset + 1
        if is_changed or runs.is_empty() {
          start_run(edit runs, edit distinct, record, start + offset, code_limit, plan)
        } else {
          proof steady_codes_keep_runs(plan, runs, distinct, code_limit, done - 1, done)
        }
      }
    }

    proof steady_codes_have_no_flips(plan, flips, start, done, end, end)
    start = min(next_change, code_limit)
  }

  proof steady_codes_keep_runs(plan, runs, distinct, code_limit, done, code_limit)
  runs
}

// Notes every track's changes in start..end, and returns the code of the first one after those.
inline fn note_window(
  edit tracks: [Track],
  start: Int,
  end: Int,
  edit flips: [u64],
  edit has_change: [Bool; window_size],
  plan: ProofOnly<Plan>,
) -> Int {
  proved require plan.is_valid(),
    plan.is_at(tracks, start),
    plan.has_flips(flips, start, start, start)
  proved require 0 <= start < end <= min(start + window_size, max_code + 1)
  proved require every offset in 0..window_size { not has_change[offset] }
  claim never panics
  claim end <= result and plan.has_flips(flips, start, start, end)
  claim plan.is_at(tracks, end) and plan.is_steady(end, result)
  claim every code in end..result + 1 { plan.is_at(tracks, code) }
  claim start > 0 or tracks.is_empty() or has_change[0]
  claim every offset in 0..window_size {
    if has_change[offset] {
      start + offset < end
    } else {
      start + offset >= end or plan.record(start + offset) == plan.record(start + offset - 1)
    }
  }

  var next_change = Int(never_reached.code)
  for at, edit track in tracks {
    invariant plan.has_tracks(tracks) and end <= next_change < 1 << 32

    invariant plan.has_flips_of(at, flips, start, start, end)
    invariant every offset in 0..window_size {
      if has_change[offset] {
        start + offset < end
      } else {
        start + offset >= end or plan.keeps_values(at, start + offset)
      }
    }

    prove track.is_valid() and identical(track.property, plan.tracks[at].property)
    spec before = flips
    next = track.note_flips(
      start,
      end,
      edit flips[track.word * window_size..][..window_size],
      edit has_change,
    )
    proof track_adds_flips(plan, at, flips, before, start, end)
    next_change = min(next_change, next)
  }

  proof nothing_changes_before(plan, tracks, end, next_change)
  proof same_values_are_same_record(plan)
  next_change
}

// Changes a record into that of the code at this offset in the window, and clears its flips. It
// returns whether the two differ.
inline fn apply_flips(
  edit record: [u64],
  edit flips: [u64],
  offset: Int,
  plan: ProofOnly<Plan>,
  start: ProofOnly<Int>,
  end: ProofOnly<Int>,
) -> Bool {
  spec code = start + offset

  proved require plan.is_valid(), 0 <= offset < window_size, code < end
  proved require record == plan.record(code - 1), plan.has_flips(flips, start, code, end)
  claim never panics
  claim record == plan.record(code) and plan.has_flips(flips, start, code + 1, end)
  claim result or record == old record

  var flipped: u64 = 0
  for word in 0..record.size {
    invariant every k, bits in record {
      bits == plan.record(if k < word { code } else { code - 1 })[k]
    }

    invariant every at, flip in flips {
      flip
        == if at % window_size == offset and at / window_size < word { 0 } else { (old flips)[at] }
    }

    flip = replace(edit flips[word * window_size + offset], 0)
    record[word] ^= flip
    flipped |= flip
  }

  flipped != 0
}

// Ends the last run at this code, and gives the record to the codes from there on.
inline fn start_run(
  edit runs: List<Run>,
  edit distinct: WordSet,
  record: [u64],
  code: Int,
  code_limit: CodeLimit,
  plan: ProofOnly<Plan>,
) {
  proved require 0 <= code < code_limit, record == plan.record(code)
  proved require plan.has_runs(runs, distinct, code_limit, code)
  claim never panics
  claim plan.has_runs(runs, distinct, code_limit, code + 1)

  if edit runs.last() is some(last) { last.end = u32(code) }
  runs.push(Run { end: u32(code_limit), id: distinct.add(record) })
  prove every at in 0..old runs.size {
    runs[at].id == (old runs)[at].id
      and distinct.key(runs[at].id) == (old distinct).key(runs[at].id)
      and start_of(runs, at) == start_of(old runs, at)
      and runs[at].end == min((old runs)[at].end, code)
  } by {
    if code > 0 { runs_rise(old runs, code_limit, old distinct.size) }
  }
}
