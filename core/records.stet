// Merges the properties into one record for each code. The codes are kept as runs, so the work
// depends on the number of ranges, and not on the number of codes that they cover.

part proofs/tracks, proofs/sweep

import masks
import cursor/low_bits { low_mask }
import ./format { CodeLimit, Field }
import ./ranges { Property, checked_order, max_code }
import ./runs { Run, are_runs, id_at, run_at, runs_rise, start_of, use_all_ids }
import ./word_set { WordSet, key_in }

// A record's bits are kept in words, which each hold some whole fields. This many bits can be
// written with one store, wherever they start.
pub const max_word_bits = 56

pub type WordWidth = Int where 0 <= it <= max_word_bits

// A record has one value for each property, and is already packed as an image will have it.
pub data Records {
  fields: List<Field>,
  word_widths: List<WordWidth>,
  default: List<u64>,

  // Every code from here on has the default, so a table needn't store it.
  code_limit: CodeLimit,

  // The distinct records, end to end, in order of first use. A record's id is its position.
  words: List<u64>,
  count: Size,

  // The id for each code below code_limit.
  runs: List<Run>,
  places: ProofOnly<List<Place>>,
}

// Where a field is in a record's words.
pub data Place { word: Size, shift: WordWidth }

pub spec fn Records.record(self, id: Int) -> [u64] { key_in(@words, id, @word_widths.size) }

// Returns the value that a record has for one property.
pub spec fn Records.value(self, record: [u64], property: Int) -> i32 {
  field = @fields.get(property) else return 0
  place = @places.get(property) else return 0
  field.value_of(bits_in(record.get(place.word) else 0, place.shift, field.width))
}

pub spec fn bits_in(word: u64, shift: WordWidth, width: Int) -> u64 {
  (word >> shift) & low_mask(width)
}

pub spec fn fits(record: [u64], widths: [WordWidth]) -> Bool {
  record.size == widths.size and every at, word in record { word >> widths[at] == 0 }
}

// Whether a record's words, put end to end, have each field where an image needs it.
pub spec fn Records.has_places(self) -> Bool {
  @fields.size < 1 << 32
    and @places.size == @fields.size
    and @word_widths.sum() == format.record_width(@fields)
    and every at, place in @places {
      place.word < @word_widths.size
        and place.shift + @fields[at].width <= @word_widths[place.word]
        and @word_widths[..place.word].sum() + place.shift == format.offset(@fields, at)
    }
}

pub spec fn Records.is_valid(self) -> Bool {
  @has_places()
    and @count <= @code_limit
    and are_runs(@runs, @code_limit, @count)
    and use_all_ids(@runs, @runs.size, @count)
    and @words.size == @count * @word_widths.size
    and fits(@default, @word_widths)
    and every id in 0..@count { fits(@record(id), @word_widths) }
}

// Returns one property of a code.
pub spec fn Records.value_of(self, code: Int, property: Int) -> i32 {
  @value(if 0 <= code < @code_limit { @record(id_at(@runs, code)) } else { @default }, property)
}

pub fn merge(properties: [Property]) -> Records {
  proved require properties.size < 1 << 32
  claim never panics
  claim if succeeds { result.is_valid() and result.fields.size == properties.size }
  claim if succeeds {
    every at, property in properties {
      every code: Int { result.value_of(code, at) == property.given(code) }
    }
  }

  // No record has two ids, which would keep equal blocks from being shared.
  claim if succeeds {
    word_set.are_distinct(result.words, result.count, result.word_widths.size)
  }

  var tracks = properties.map(Track.new)
  word_widths = place_fields(edit tracks)
  spec plan = Plan { tracks, word_count: word_widths.size }
  prove every at, track in tracks {
    track.is_valid() and track.is_at(0) and identical(track.property, properties[at])
  }

  var default = List.filled(word_widths.size, u64(0)), code_limit = 0
  for at, track in tracks {
    invariant default.size == plan.word_count and 0 <= code_limit <= max_code + 1
    invariant every word, bits in default { bits == plan.word(at, word, -1) }
    invariant (every done in 0..at { tracks[done].end <= code_limit })
      and (at > 0 or code_limit == 0)

    default[track.word] ^= track.bits_of(track.value)
    code_limit = max(code_limit, track.end)
  }

  var distinct = WordSet.new(default.size)
  runs = sweep(edit tracks, default, code_limit, edit distinct, proof_only(plan))
  records = Records {
    fields: tracks.map(track => track.field),
    word_widths,
    default,
    code_limit,
    count: distinct.size,
    words: distinct.into_words(),
    runs,
    places: proof_only(plan.tracks.map(track => Place { word: track.word, shift: track.shift })),
  }

  prove records.fields == fields_of(plan.tracks)
  proof records_give_values(records, plan)
  records
}

// A property has this value from `code` until its next change.
type Change { code: u32, value: i32 }

const never_reached = Change { code: u32.max_value(), value: 0 }

// One property, as the changes of its value along the codes. It has the default from `end` on. Its
// first change is at code 0, and its last is `never_reached`.
type Track {
  changes: List<Change>,
  end: Int,
  field: Field,

  // Where its field is in a record.
  word: Size = 0,
  shift: WordWidth = 0,

  // How many changes the sweep has passed, and the value that they led to.
  passed: Size = 0,
  value: i32,
  property: ProofOnly<Property>,
}

fn Track.new(property: Property) -> Track {
  claim never panics
  claim if succeeds {
    identical(result.property, property) and result.is_valid() and result.is_at(0)
  }

  order = checked_order(property)
  default = property.default
  var changes = List.filled(2 * order.size + 2, Change { code: 0, value: default })
  var count = 1, end = 0, lowest = default, highest = default
  for at, index in order {
    invariant changes.size == 2 * order.size + 2 and 1 <= count <= 2 * at + 1
    invariant 0 <= end <= max_code + 1
      and changes[count - 1] == Change { code: u32(end), value: default }
    invariant lowest <= default <= highest
      and are_changes_of(changes, count, property, lowest, highest)
    invariant have_passed(property, order, at, end)

    // Ranges that came in no order are scattered in memory.
    if order.get(at + 16) is some(ahead) { property.ranges.prefetch(ahead) }

    range = property.ranges[index]
    if range.value == default or range.last < end { continue }

    proof next_range_is_given(property, order, at, end)

    // If there's no gap before the range, it replaces the change back to the default.
    count -= Int(range.first <= end)
    changes[count] = Change { code: u32(max(range.first, end)), value: range.value }
    end = range.last + 1
    changes[count + 1] = Change { code: u32(end), value: default }
    count += 2
    (lowest, highest) = (min(lowest, range.value), max(highest, range.value))
  }

  proof rest_has_default(property, order, end)
  changes[count] = never_reached
  changes.truncate(count + 1)

  // The field has just enough bits to span the values.
  field = Field { base: lowest, width: u64(Int(highest) - lowest).bit_width() }
  proof changes_bound_values(changes, property, lowest, highest)
  Track { changes, end, field, value: default, property: proof_only(property) }
}

// As in format.stet, a value is its distance from the base, modulo 2^32.
inline fn Track.bits_of(self, value: i32) -> u64 {
  proved require 0 <= value - @field.base < 1 << @field.width,
    @shift + @field.width <= max_word_bits
  claim never panics
  claim result == u64(u32.wrap(value -% @field.base)) <<% @shift

  u64(u32.wrap(value -% @field.base)) << @shift
}

// Gives each track its place in a record, and returns how many bits each word has.
fn place_fields(edit tracks: [Track]) -> List<WordWidth> {
  claim never panics
  claim tracks.size == old tracks.size and are_placed(tracks, result)
  claim 1 <= result.size <= tracks.size + 1
  claim result.sum() == format.offset(fields_of(tracks), tracks.size)
  claim every at, track in tracks {
    identical(track, Track { ..(old tracks)[at], word: track.word, shift: track.shift })
  }

  var widths = List<WordWidth>(), used = 0
  spec fields = fields_of(tracks)
  for at, edit track in tracks {
    invariant widths.sum() + used == format.offset(fields, at)

    invariant every k in 0..at {
      done = tracks[k]
      done.word <= widths.size
        and done.shift + done.field.width <= (widths.get(done.word) else used)
        and widths[..done.word].sum() + done.shift == format.offset(fields, k)
        and every earlier in 0..k { tracks[earlier].is_clear_of(done) }
    }

    if used + track.field.width > max_word_bits {
      widths.push(used)
      used = 0
    }

    (track.word, track.shift) = (widths.size, used)
    used += track.field.width
  }

  widths.push(used)
  prove fields_of(tracks) == fields
  widths
}

const window_size = 256

// Returns the runs of codes that have the same record. It takes a window of codes at a time, notes
// which bits each track flips at each of them, and then visits just the codes that have a change.
simd fn sweep(
  edit tracks: [Track],
  default: [u64],
  code_limit: CodeLimit,
  edit distinct: WordSet,
  plan: ProofOnly<Plan>,
) -> List<Run> {
  proved require plan.is_valid(), plan.is_at(tracks, 0), default == plan.record(-1)
  proved require distinct.size == 0, distinct.key_size == plan.word_count
  proved require code_limit == 0 or tracks.size > 0
  claim never panics
  claim plan.has_tracks(tracks) and distinct.key_size == plan.word_count
  claim plan.has_runs(result, distinct, code_limit, code_limit)

  var record = copy default, flips = List.filled(window_size * default.size, u64(0))
  var runs = List<Run>(), start = 0
  spec var done = 0
  while start < code_limit {
    invariant 0 <= done <= start <= code_limit and plan.is_steady(done, start)
    invariant plan.has_runs(runs, distinct, code_limit, done) and record == plan.record(done - 1)
    invariant plan.is_at(tracks, start) and plan.has_flips(flips, start, start, start)
    invariant done > 0 or start == 0

    var has_change = [false; window_size]
    end = min(start + window_size, code_limit)
    next_change = note_window(edit tracks, start, end, edit flips, edit has_change, plan)
    for group in 0..window_size by 64 {
      invariant 0 <= done <= min(start + group, end)
        and plan.is_steady(done, min(start + group, end))
      invariant plan.has_runs(runs, distinct, code_limit, done) and record == plan.record(done - 1)
      invariant plan.has_flips(flips, start, done, end) and (done > 0 or start + group == 0)
      invariant group < window_size or plan.is_steady(done, end)

      prove group + 64 <= window_size
      var pending = masks.bitmask_x64(lane => has_change[group + lane])
      while pending != 0 {
        invariant 0 <= done <= min(start + group + 64, end)
        invariant plan.is_steady(done, min(start + group, end))
        invariant plan.has_runs(runs, distinct, code_limit, done)
          and record == plan.record(done - 1)
        invariant plan.has_flips(flips, start, done, end) and (done > 0 or start + group == 0)
        invariant every lane in 0..64 {
          has_bit(pending, lane) == (has_change[group + lane] and start + group + lane >= done)
        }

        proof lowest_bit_goes(pending)
        offset = group + pending.trailing_zeros()
        pending &= pending - 1
        prove done <= start + offset < end and plan.is_steady(done, start + offset)
        proof steady_codes_keep_runs(plan, runs, distinct, code_limit, done, start + offset)
        proof steady_codes_have_no_flips(plan, flips, start, done, start + offset, end)
        is_changed = apply_flips(
          edit record,
          edit flips,
          offset,
          proof_only(plan),
          proof_only(start),
          proof_only(end),
        )
        spec done = start + offset + 1
        if is_changed or runs.is_empty() {
          start_run(edit runs, edit distinct, record, start + offset, code_limit, plan)
        } else {
          proof steady_codes_keep_runs(plan, runs, distinct, code_limit, done - 1, done)
        }
      }
    }

    proof steady_codes_have_no_flips(plan, flips, start, done, end, end)
    start = min(next_change, code_limit)
  }

  proof steady_codes_keep_runs(plan, runs, distinct, code_limit, done, code_limit)
  runs
}

// Notes every track's changes in start..end, and returns the code of the first one after those.
inline fn note_window(
  edit tracks: [Track],
  start: Int,
  end: Int,
  edit flips: [u64],
  edit has_change: [Bool; window_size],
  plan: ProofOnly<Plan>,
) -> Int {
  proved require plan.is_valid(),
    plan.is_at(tracks, start),
    plan.has_flips(flips, start, start, start)
  proved require 0 <= start < end <= min(start + window_size, max_code + 1)
  proved require every offset in 0..window_size { not has_change[offset] }
  claim never panics
  claim end <= result and plan.has_flips(flips, start, start, end)
  claim plan.is_at(tracks, end) and plan.is_steady(end, result)
  claim every code in end..result + 1 { plan.is_at(tracks, code) }
  claim start > 0 or tracks.is_empty() or has_change[0]
  claim every offset in 0..window_size {
    if has_change[offset] {
      start + offset < end
    } else {
      start + offset >= end or plan.record(start + offset) == plan.record(start + offset - 1)
    }
  }

  var next_change = Int(never_reached.code)
  for at, edit track in tracks {
    invariant plan.has_tracks(tracks) and end <= next_change < 1 << 32

    invariant plan.has_flips_of(at, flips, start, start, end)
    invariant every offset in 0..window_size {
      if has_change[offset] {
        start + offset < end
      } else {
        start + offset >= end or plan.keeps_values(at, start + offset)
      }
    }

    prove track.is_valid() and identical(track.property, plan.tracks[at].property)
    spec before = flips
    next = track.note_flips(
      start,
      end,
      edit flips[track.word * window_size..][..window_size],
      edit has_change,
    )
    proof track_adds_flips(plan, at, flips, before, start, end)
    next_change = min(next_change, next)
  }

  proof nothing_changes_before(plan, tracks, end, next_change)
  proof same_values_are_same_record(plan)
  next_change
}

// Changes a record into that of the code at this offset in the window, and clears its flips. It
// returns whether the two differ.
inline fn apply_flips(
  edit record: [u64],
  edit flips: [u64],
  offset: Int,
  plan: ProofOnly<Plan>,
  start: ProofOnly<Int>,
  end: ProofOnly<Int>,
) -> Bool {
  spec code = start + offset

  proved require plan.is_valid(), 0 <= offset < window_size, code < end
  proved require record == plan.record(code - 1), plan.has_flips(flips, start, code, end)
  claim never panics
  claim record == plan.record(code) and plan.has_flips(flips, start, code + 1, end)
  claim result or record == old record

  var flipped: u64 = 0
  for word in 0..record.size {
    invariant every k, bits in record {
      bits == plan.record(if k < word { code } else { code - 1 })[k]
    }

    invariant every at, flip in flips {
      flip
        == if at % window_size == offset and at / window_size < word { 0 } else { (old flips)[at] }
    }

    flip = replace(edit flips[word * window_size + offset], 0)
    record[word] ^= flip
    flipped |= flip
  }

  flipped != 0
}

// Ends the last run at this code, and gives the record to the codes from there on.
inline fn start_run(
  edit runs: List<Run>,
  edit distinct: WordSet,
  record: [u64],
  code: Int,
  code_limit: CodeLimit,
  plan: ProofOnly<Plan>,
) {
  proved require 0 <= code < code_limit, record == plan.record(code)
  proved require plan.has_runs(runs, distinct, code_limit, code)
  claim never panics
  claim plan.has_runs(runs, distinct, code_limit, code + 1)

  if edit runs.last() is some(last) { last.end = u32(code) }
  runs.push(Run { end: u32(code_limit), id: distinct.add(record) })
  prove every at in 0..old runs.size {
    runs[at].id == (old runs)[at].id
      and distinct.key(runs[at].id) == (old distinct).key(runs[at].id)
      and start_of(runs, at) == start_of(old runs, at)
      and runs[at].end == min((old runs)[at].end, code)
  } by {
    if code > 0 { runs_rise(old runs, code_limit, old distinct.size) }
  }
}

// Passes the changes in start..end, and returns the code of the next one.
inline fn Track.note_flips(
  edit self,
  start: Int,
  end: Int,
  edit flips: [u64],
  edit has_change: [Bool],
) -> Int {
  proved require @is_valid(),
    @is_at(start),
    flips.size == window_size,
    has_change.size == window_size
  proved require 0 <= start < end <= min(start + window_size, max_code + 1)
  claim never panics
  claim @is_same_as(old self) and @is_at(end) and result == @changes[@passed].code
  claim @has_noted(flips, old flips, has_change, old has_change, start, end)
  claim start > 0 or has_change[0]

  var passed = @passed, value = @value
  spec var done = start
  while @changes[passed].code < end {
    invariant start <= done <= end and Track { ..self, passed, value }.is_at(done)
    invariant @has_noted(flips, old flips, has_change, old has_change, start, done)

    change = @changes[passed]
    proof value_lasts(Track { ..self, passed, value }, done)
    prove @given(change.code) == change.value and @given(change.code - 1) == value
    proof steady_codes_are_noted(
      self,
      flips,
      old flips,
      has_change,
      old has_change,
      start,
      done,
      change.code,
    )
    flips[change.code - start] ^= @bits_of(value) ^ @bits_of(change.value)
    has_change[change.code - start] = true
    (passed, value) = (passed + 1, change.value)
    spec done = change.code + 1
  }

  proof steady_codes_are_noted(self, flips, old flips, has_change, old has_change, start, done, end)
  (@passed, @value) = (passed, value)
  @changes[passed].code
}
