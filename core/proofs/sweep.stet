// Why the sweep gives each code a record with its values.
//
// A record's word is the XOR of its tracks' bits, so the XOR of their flips at a code turns the
// record before into that code's. The fields don't overlap, so each can be read back.

part of records

// The tracks as they were placed, before the sweep.
spec data Plan { tracks: List<Track>, word_count: Int }

spec fn Plan.is_valid(self) -> Bool {
  1 <= @word_count <= 1 << 32
    and every track in @tracks { track.is_valid() and track.word < @word_count }
}

spec fn Track.is_same_as(self, other: Track) -> Bool {
  identical(self, Track { ..other, passed: @passed, value: @value })
}

spec fn Plan.has_tracks(self, tracks: [Track]) -> Bool {
  tracks.size == @tracks.size and every at, track in tracks { track.is_same_as(@tracks[at]) }
}

spec fn Plan.is_at(self, tracks: [Track], code: Int) -> Bool {
  @has_tracks(tracks) and every track in tracks { track.is_at(code) }
}

spec fn Track.number(self, code: Int) -> u64 { u64(u32.wrap(@given(code) -% @field.base)) }
spec fn Track.bits_at(self, code: Int) -> u64 { @number(code) <<% @shift }

// Returns the bits that the first `count` tracks give one word of a code's record.
spec fn Plan.word(self, count: Int, word: Int, code: Int) -> u64 {
  decreases count

  track = @tracks.get(count - 1) else return 0
  @word(count - 1, word, code) ^ if track.word == word { track.bits_at(code) } else { 0 }
}

spec fn Plan.record(self, code: Int) -> [u64] {
  opaque

  claim result.size == max(@word_count, 0)
  claim every word, bits in result { bits == @word(@tracks.size, word, code) }

  range_list(0, @word_count).map(word => @word(@tracks.size, word, code))
}

// Whether each code in from..to has the same record as the one before it.
spec fn Plan.is_steady(self, from: Int, to: Int) -> Bool {
  every code in from..to { @record(code) == @record(code - 1) }
}

spec fn Plan.keeps_values(self, count: Int, code: Int) -> Bool {
  every at, track in @tracks { at >= count or track.given(code) == track.given(code - 1) }
}

// Whether the window at `start` has the first `count` tracks' flips in from..to, and no others.
spec fn Plan.has_flips_of(self, count: Int, flips: [u64], start: Int, from: Int, to: Int) -> Bool {
  flips.size == window_size * @word_count and every at, flip in flips {
    (word, code) = (at / window_size, start + at % window_size)
    flip
      == if from <= code < to { @word(count, word, code - 1) ^ @word(count, word, code) } else { 0 }
  }
}

spec fn Plan.has_flips(self, flips: [u64], start: Int, from: Int, to: Int) -> Bool {
  @has_flips_of(@tracks.size, flips, start, from, to)
}

// Whether the runs give the codes below `done` their records. The last run is still open.
spec fn Plan.has_runs(self, runs: [Run], distinct: WordSet, code_limit: Int, done: Int) -> Bool {
  distinct.key_size == @word_count
    and distinct.size <= done
    and use_all_ids(runs, runs.size, distinct.size)
    and (if done == 0 {
      runs.is_empty()
    } else {
      are_runs(runs, code_limit, distinct.size)
        and runs.size > 0
        and start_of(runs, runs.size - 1) < done
    })
    and (every at, run in runs {
      every code in start_of(runs, at)..min(run.end, done) { distinct.key(run.id) == @record(code) }
    })
    and every id in 0..distinct.size {
      any code in 0..done { distinct.key(id) == @record(code) }
    }
}

// Whether the track's flips and changes in start..done have been added, and nothing else has.
spec fn Track.has_noted(
  self,
  flips: [u64],
  flips_before: [u64],
  has_change: [Bool],
  had_change: [Bool],
  start: Int,
  done: Int,
) -> Bool {
  flips.size == window_size
    and flips_before.size == window_size
    and has_change.size == window_size
    and had_change.size == window_size
    and every offset in 0..window_size {
      code = start + offset
      if code < done {
        flips[offset] == flips_before[offset] ^ (@bits_at(code - 1) ^ @bits_at(code))
          and (has_change[offset] or (not had_change[offset] and @given(code) == @given(code - 1)))
      } else {
        flips[offset] == flips_before[offset] and has_change[offset] == had_change[offset]
      }
    }
}

proof fn value_lasts(track: Track, code: Int) {
  require track.is_valid(), track.is_at(code), code >= 0
  claim every later in code - 1..track.changes[track.passed].code {
    track.given(later) == track.value
  }
}

proof fn steady_codes_are_noted(
  track: Track,
  flips: [u64],
  flips_before: [u64],
  has_change: [Bool],
  had_change: [Bool],
  start: Int,
  done: Int,
  later: Int,
) {
  require track.has_noted(flips, flips_before, has_change, had_change, start, done), done <= later
  require every code in done..later { track.given(code) == track.given(code - 1) }
  claim track.has_noted(flips, flips_before, has_change, had_change, start, later)

  prove every code in done..later { track.bits_at(code - 1) ^ track.bits_at(code) == 0 }
}

proof fn track_adds_flips(
  plan: Plan,
  count: Int,
  flips: [u64],
  before: [u64],
  start: Int,
  end: Int,
) {
  require 0 <= count < plan.tracks.size, flips.size == before.size
  require plan.has_flips_of(count, before, start, start, end)

  spec track = plan.tracks[count]

  require every at, flip in flips {
    code = start + at % window_size
    if at / window_size == track.word and code < end {
      flip == before[at] ^ (track.bits_at(code - 1) ^ track.bits_at(code))
    } else {
      flip == before[at]
    }
  }

  claim plan.has_flips_of(count + 1, flips, start, start, end)

  prove every at, flip in flips {
    (word, code) = (at / window_size, start + at % window_size)
    code >= end or flip == plan.word(count + 1, word, code - 1) ^ plan.word(count + 1, word, code)
  } by {
    track_adds_flip(plan, count, at / window_size, start + at % window_size, flip, before[at])
  }
}

proof fn track_adds_flip(plan: Plan, count: Int, word: Int, code: Int, flip: u64, before: u64) {
  require 0 <= count < plan.tracks.size

  spec track = plan.tracks[count]
  spec added = if word == track.word { track.bits_at(code - 1) ^ track.bits_at(code) } else { 0 }

  claim if before == plan.word(count, word, code - 1) ^ plan.word(count, word, code)
      and flip == before ^ added {
    flip == plan.word(count + 1, word, code - 1) ^ plan.word(count + 1, word, code)
  }

  flips_combine(
    plan.word(count, word, code - 1),
    plan.word(count, word, code),
    track.bits_at(code - 1),
    track.bits_at(code),
  )
}

proof fn flips_combine(a: u64, b: u64, c: u64, d: u64) {
  claim (a ^ b) ^ (c ^ d) == (a ^ c) ^ (b ^ d)
}

proof fn same_values_are_same_word(plan: Plan, count: Int, word: Int, a: Int, b: Int) {
  require every track in plan.tracks { track.given(a) == track.given(b) }
  claim plan.word(count, word, a) == plan.word(count, word, b)
}

proof fn same_values_are_same_record(plan: Plan) {
  claim every code in 0..1 << 32 {
    if plan.keeps_values(plan.tracks.size, code) { plan.record(code) == plan.record(code - 1) }
  } by {
    prove every word in 0..plan.word_count {
      plan.record(code)[word] == plan.record(code - 1)[word]
    } by {
      same_values_are_same_word(plan, plan.tracks.size, word, code, code - 1)
    }
  }
}

proof fn nothing_changes_before(plan: Plan, tracks: [Track], end: Int, next: Int) {
  require plan.is_valid(), plan.is_at(tracks, end), end >= 0
  require every track in tracks { next <= track.changes[track.passed].code }
  claim every code in end..next { plan.keeps_values(plan.tracks.size, code) }
  claim every code in end..next + 1 { plan.is_at(tracks, code) }
}

proof fn lowest_bit_goes(bits: u64) {
  require bits != 0

  spec lowest = bits.trailing_zeros()

  claim lowest < 64 and has_bit(bits, lowest)
  claim every lane in 0..lowest { not has_bit(bits, lane) }
  claim every lane in 0..64 {
    has_bit(bits & (bits - 1), lane) == (has_bit(bits, lane) and lane > lowest)
  }
}

proof fn steady_codes_keep_runs(
  plan: Plan,
  runs: [Run],
  distinct: WordSet,
  code_limit: Int,
  done: Int,
  later: Int,
) {
  require plan.has_runs(runs, distinct, code_limit, done), plan.is_steady(done, later)
  require done <= later <= code_limit, done > 0 or later == 0
  claim plan.has_runs(runs, distinct, code_limit, later)
  claim plan.record(later - 1) == plan.record(done - 1)

  prove every code in done - 1..later { plan.record(code) == plan.record(done - 1) }

  if done > 0 { runs_rise(runs, code_limit, distinct.size) }
}

proof fn steady_codes_have_no_flips(
  plan: Plan,
  flips: [u64],
  start: Int,
  done: Int,
  later: Int,
  end: Int,
) {
  require plan.has_flips(flips, start, done, end), plan.is_steady(done, later), done <= later
  claim plan.has_flips(flips, start, later, end)

  spec count = plan.tracks.size
  prove every at, _ in flips {
    (word, code) = (at / window_size, start + at % window_size)
    if done <= code < later {
      plan.word(count, word, code - 1) ^ plan.word(count, word, code) == 0
    }
  } by {
    same_record_has_no_flip(plan, at / window_size, start + at % window_size)
  }
}

proof fn same_record_has_no_flip(plan: Plan, word: Int, code: Int) {
  require 0 <= word < plan.word_count

  spec count = plan.tracks.size

  claim if plan.record(code) == plan.record(code - 1) {
    plan.word(count, word, code - 1) ^ plan.word(count, word, code) == 0
  }
}

// The rest is about single words. These are the bits of one field, in some tracks' word.
proof fn field_reads_back(plan: Plan, widths: [WordWidth], count: Int, at: Int, code: Int) {
  require plan.is_valid(), are_placed(plan.tracks, widths), -1 <= code <= max_code
  require 0 <= count <= plan.tracks.size, 0 <= at < plan.tracks.size
  decreases count

  spec track = plan.tracks[at]

  claim bits_in(plan.word(count, track.word, code), track.shift, track.field.width)
    == if at < count { track.number(code) } else { 0 }

  if count > 0 {
    other = plan.tracks[count - 1]
    field_reads_back(plan, widths, count - 1, at, code)
    number_fits(other, code)
    if other.word == track.word {
      fields_are_apart(
        plan.word(count - 1, track.word, code),
        other.number(code),
        other.shift,
        other.field.width,
        track.shift,
        track.field.width,
      )
    }
  }
}

proof fn number_fits(track: Track, code: Int) {
  require track.is_valid(), -1 <= code <= max_code
  claim track.number(code) == track.given(code) - track.field.base
  claim track.number(code) >> track.field.width == 0
  claim track.field.value_of(track.number(code)) == track.given(code)
}

proof fn fields_are_apart(
  word: u64,
  number: u64,
  shift: WordWidth,
  width: WordWidth,
  read_shift: WordWidth,
  read_width: WordWidth,
) {
  require number >> width == 0,
    shift + width <= max_word_bits,
    read_shift + read_width <= max_word_bits

  spec before = bits_in(word, read_shift, read_width)
  spec after = bits_in(word ^ (number <<% shift), read_shift, read_width)

  claim if shift == read_shift and width == read_width { after == before ^ number }
  claim if shift + width <= read_shift or read_shift + read_width <= shift { after == before } by {
    if shift + width <= read_shift {
      prove (number <<% shift) >> read_shift == 0
    } else {
      prove (number <<% shift) & low_mask(read_shift + read_width) == 0
    }

    prove bits_in(number <<% shift, read_shift, read_width) == 0
  }

  prove after == before ^ bits_in(number <<% shift, read_shift, read_width)
}

proof fn word_fits(plan: Plan, widths: [WordWidth], count: Int, word: Int, code: Int) {
  require plan.is_valid(), are_placed(plan.tracks, widths), -1 <= code <= max_code
  require 0 <= count <= plan.tracks.size, 0 <= word < widths.size
  decreases count
  claim plan.word(count, word, code) >> widths[word] == 0

  if count > 0 {
    track = plan.tracks[count - 1]
    word_fits(plan, widths, count - 1, word, code)
    if track.word == word {
      field_stays_in_word(
        plan.word(count - 1, word, code),
        track.number(code),
        track.shift,
        track.field.width,
        widths[word],
      )
    }
  }
}

proof fn field_stays_in_word(
  word: u64,
  number: u64,
  shift: WordWidth,
  width: WordWidth,
  limit: WordWidth,
) {
  require word >> limit == 0, number >> width == 0, shift + width <= limit
  claim (word ^ (number <<% shift)) >> limit == 0
}

spec fn Records.follows(self, plan: Plan) -> Bool {
  plan.is_valid()
    and are_placed(plan.tracks, @word_widths)
    and plan.word_count == @word_widths.size
    and @fields == fields_of(plan.tracks)
    and @places == plan.tracks.map(track => Place { word: track.word, shift: track.shift })
}

proof fn record_has_values(records: Records, plan: Plan, code: Int) {
  require records.follows(plan), -1 <= code <= max_code
  claim fits(plan.record(code), records.word_widths) by {
    prove every word, bits in plan.record(code) { bits >> records.word_widths[word] == 0 } by {
      word_fits(plan, records.word_widths, plan.tracks.size, word, code)
    }
  }

  claim every at, track in plan.tracks {
    records.value(plan.record(code), at) == track.given(code)
  } by {
    field_reads_back(plan, records.word_widths, plan.tracks.size, at, code)
  }
}

proof fn records_give_values(records: Records, plan: Plan) {
  require records.follows(plan), records.default == plan.record(-1)
  require every track in plan.tracks { track.end <= records.code_limit }
  require are_runs(records.runs, records.code_limit, records.count)
  require every at, run in records.runs {
    every code in start_of(records.runs, at)..min(run.end, records.code_limit) {
      records.record(run.id) == plan.record(code)
    }
  }

  require every id in 0..records.count {
    any code in 0..records.code_limit { records.record(id) == plan.record(code) }
  }

  claim fits(records.default, records.word_widths)
  claim every id in 0..records.count { fits(records.record(id), records.word_widths) }
  claim every at, track in plan.tracks {
    every code: Int { records.value_of(code, at) == track.given(code) }
  } by {
    if 0 <= code < records.code_limit {
      prove records.record(records.runs[run_at(records.runs, code)].id) == plan.record(code)
      record_has_values(records, plan, code)
    }
  }

  record_has_values(records, plan, -1)
}
