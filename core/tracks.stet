// Turns a property's ranges into the changes of its value, and gives it a place in a record.

part of records

// A property has this value from `code` until its next change.
type Change { code: u32, value: i32 }

const never_reached = Change { code: u32.max_value(), value: 0 }

// One property, as the changes of its value along the codes. It has the default from `end` on. Its
// first change is at code 0, and its last is `never_reached`.
type Track {
  changes: List<Change>,
  end: Int,
  field: Field,

  // Where its field is in a record.
  word: Size = 0,
  shift: WordWidth = 0,

  // How many changes the sweep has passed, and the value that they led to.
  passed: Size = 0,
  value: i32,
  property: ProofOnly<Property>,
}

fn Track.new(property: Property) -> Track {
  claim never panics
  claim if succeeds {
    identical(result.property, property) and result.is_valid() and result.is_at(0)
  }

  order = checked_order(property)
  default = property.default
  var changes = List.filled(2 * order.size + 2, Change { code: 0, value: default })
  var count = 1, end = 0, lowest = default, highest = default
  for at, index in order {
    invariant changes.size == 2 * order.size + 2 and 1 <= count <= 2 * at + 1
    invariant 0 <= end <= max_code + 1
      and changes[count - 1] == Change { code: u32(end), value: default }
    invariant lowest <= default <= highest
      and are_changes_of(changes, count, property, lowest, highest)
    invariant have_passed(property, order, at, end)

    // Ranges that came in no order are scattered in memory.
    if order.get(at + 16) is some(ahead) { property.ranges.prefetch(ahead) }

    range = property.ranges[index]
    if range.value == default or range.last < end { continue }

    proof next_range_is_given(property, order, at, end)

    // If there's no gap before the range, it replaces the change back to the default.
    count -= Int(range.first <= end)
    changes[count] = Change { code: u32(max(range.first, end)), value: range.value }
    end = range.last + 1
    changes[count + 1] = Change { code: u32(end), value: default }
    count += 2
    (lowest, highest) = (min(lowest, range.value), max(highest, range.value))
  }

  proof rest_has_default(property, order, end)
  changes[count] = never_reached
  changes.truncate(count + 1)

  // The field has just enough bits to span the values.
  field = Field { base: lowest, width: u64(Int(highest) - lowest).bit_width() }
  proof changes_bound_values(changes, property, lowest, highest)
  Track { changes, end, field, value: default, property: proof_only(property) }
}

// As in format.stet, a value is its distance from the base, modulo 2^32.
inline fn Track.bits_of(self, value: i32) -> u64 {
  proved require 0 <= value - @field.base < 1 << @field.width,
    @shift + @field.width <= max_word_bits
  claim never panics
  claim result == u64(u32.wrap(value -% @field.base)) <<% @shift

  u64(u32.wrap(value -% @field.base)) << @shift
}

// Passes the changes in start..end, which is one window of the sweep, and notes which bits each of
// them flips. It returns the code of the next change.
inline fn Track.note_flips(
  edit self,
  start: Int,
  end: Int,
  edit flips: [u64],
  edit has_change: [Bool],
) -> Int {
  proved require @is_valid(),
    @is_at(start),
    flips.size == window_size,
    has_change.size == window_size
  proved require 0 <= start < end <= min(start + window_size, max_code + 1)
  claim never panics
  claim @is_same_as(old self) and @is_at(end) and result == @changes[@passed].code
  claim @has_noted(flips, old flips, has_change, old has_change, start, end)
  claim start > 0 or has_change[0]

  var passed = @passed, value = @value
  spec var done = start
  while @changes[passed].code < end {
    invariant start <= done <= end and Track { ..self, passed, value }.is_at(done)
    invariant @has_noted(flips, old flips, has_change, old has_change, start, done)

    change = @changes[passed]
    proof value_lasts(Track { ..self, passed, value }, done)
    prove @given(change.code) == change.value and @given(change.code - 1) == value
    proof steady_codes_are_noted(
      self,
      flips,
      old flips,
      has_change,
      old has_change,
      start,
      done,
      change.code,
    )
    flips[change.code - start] ^= @bits_of(value) ^ @bits_of(change.value)
    has_change[change.code - start] = true
    (passed, value) = (passed + 1, change.value)
    spec done = change.code + 1
  }

  proof steady_codes_are_noted(self, flips, old flips, has_change, old has_change, start, done, end)
  (@passed, @value) = (passed, value)
  @changes[passed].code
}

// Gives each track its place in a record, and returns how many bits each word has.
fn place_fields(edit tracks: [Track]) -> List<WordWidth> {
  claim never panics
  claim tracks.size == old tracks.size and are_placed(tracks, result)
  claim 1 <= result.size <= tracks.size + 1
  claim result.sum() == format.offset(fields_of(tracks), tracks.size)
  claim every at, track in tracks {
    identical(track, Track { ..(old tracks)[at], word: track.word, shift: track.shift })
  }

  var widths = List<WordWidth>(), used = 0
  spec fields = fields_of(tracks)
  for at, edit track in tracks {
    invariant widths.sum() + used == format.offset(fields, at)

    invariant every k in 0..at {
      done = tracks[k]
      done.word <= widths.size
        and done.shift + done.field.width <= (widths.get(done.word) else used)
        and widths[..done.word].sum() + done.shift == format.offset(fields, k)
        and every earlier in 0..k { tracks[earlier].is_clear_of(done) }
    }

    if used + track.field.width > max_word_bits {
      widths.push(used)
      used = 0
    }

    (track.word, track.shift) = (widths.size, used)
    used += track.field.width
  }

  widths.push(used)
  prove fields_of(tracks) == fields
  widths
}
