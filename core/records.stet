// Merges the properties into one record for each code. The codes are kept as runs, so the work
// depends on the number of ranges, and not on the number of codes that they cover.

part proofs/columns

import masks
import ./format { Field }
import ./ranges { Property, checked_order, max_code }
import ./word_set { WordSet }

// The positions from the end of the previous run up to `end` all hold this id.
pub data Run { end: u32, id: u32 }

// A record's bits are kept in words, which each hold some whole fields. This many bits can be
// written with one store, wherever they start.
pub const max_word_bits = 56

pub type WordWidth = Int where 0 <= it <= max_word_bits

// A record has one value for each property, and is already packed as an image will have it.
pub data Records {
  fields: List<Field>,
  word_widths: List<WordWidth>,
  default: List<u64>,

  // Every code from here on has the default, so a table needn't store it.
  code_limit: Int,

  // The distinct records, end to end, in order of first use. A record's id is its position.
  words: List<u64>,
  count: Int,

  // The id for each code below code_limit.
  runs: List<Run>,
}

pub fn merge(properties: [Property]) -> Records {
  var columns = properties.map(Column.new)
  word_widths = place_fields(edit columns)

  var default = List.filled(word_widths.size, u64(0)), code_limit = 0
  for column in columns {
    default[column.word] |= column.bits_of(column.value)
    code_limit = max(code_limit, column.end)
  }

  var distinct = WordSet.new(default.size)
  runs = sweep(edit columns, default, code_limit, edit distinct)
  Records {
    fields: columns.map(column => column.field),
    word_widths,
    default,
    code_limit,
    count: distinct.size,
    words: distinct.into_words(),
    runs,
  }
}

// A property has this value from `code` until its next change.
type Change { code: u32, value: i32 }

const never_reached = Change { code: u32.max_value(), value: 0 }

type Shift = Int where 0 <= it <= max_word_bits

// One property. It has the default from `end` on. Its first change is at code 0, and its last is
// `never_reached`.
type Column {
  changes: List<Change>,
  end: Int,
  field: Field,

  // Where its field is in a record.
  word: Size = 0,
  shift: Shift = 0,

  // How many changes the sweep has passed, and the value that they led to.
  passed: Size = 0,
  value: i32,
  property: ProofOnly<Property>,
}

fn Column.new(property: Property) -> Column {
  claim never panics
  claim if succeeds {
    identical(result.property, property) and result.is_valid() and result.is_at(0)
  }

  order = checked_order(property)
  default = property.default
  var changes = List.filled(2 * order.size + 2, Change { code: 0, value: default })
  var count = 1, end = 0, lowest = default, highest = default
  for at, index in order {
    invariant changes.size == 2 * order.size + 2 and 1 <= count <= 2 * at + 1
    invariant 0 <= end <= max_code + 1
      and changes[count - 1] == Change { code: u32(end), value: default }
    invariant lowest <= default <= highest
      and are_changes_of(changes, count, property, lowest, highest)
    invariant have_passed(property, order, at, end)

    // Ranges that came in no order are scattered in memory.
    if order.get(at + 16) is some(ahead) { property.ranges.prefetch(ahead) }

    range = property.ranges[index]
    if range.value == default or range.last < end { continue }

    proof next_range_is_given(property, order, at, end)

    // If there's no gap before the range, it replaces the change back to the default.
    count -= Int(range.first <= end)
    changes[count] = Change { code: u32(max(range.first, end)), value: range.value }
    end = range.last + 1
    changes[count + 1] = Change { code: u32(end), value: default }
    count += 2
    (lowest, highest) = (min(lowest, range.value), max(highest, range.value))
  }

  proof rest_has_default(property, order, end)
  changes[count] = never_reached
  changes.truncate(count + 1)

  // The field has just enough bits to span the values.
  field = Field { base: lowest, width: u64(Int(highest) - lowest).bit_width() }
  proof changes_bound_values(changes, property, lowest, highest)
  Column { changes, end, field, value: default, property: proof_only(property) }
}

// As in format.stet, a value is its distance from the base, modulo 2^32.
inline fn Column.bits_of(self, value: i32) -> u64 { u64(u32.wrap(value -% @field.base)) << @shift }

// Gives each column its place in a record, and returns how many bits each word has.
fn place_fields(edit columns: [Column]) -> List<WordWidth> {
  claim never panics
  claim columns.size == old columns.size and are_placed(columns, result)
  claim 1 <= result.size <= columns.size + 1
  claim result.sum() == format.offset(fields_of(columns), columns.size)
  claim every at, column in columns {
    identical(column, Column { ..(old columns)[at], word: column.word, shift: column.shift })
  }

  var widths = List<WordWidth>(), used = 0
  spec fields = fields_of(columns)
  for at, edit column in columns {
    invariant 0 <= used <= max_word_bits and widths.size <= at
    invariant widths.sum() + used == format.offset(fields, at)
    invariant every k, done in columns {
      identical(done, Column { ..(old columns)[k], word: done.word, shift: done.shift })
    }

    invariant every k in 0..at {
      done = columns[k]
      done.word <= widths.size
        and done.shift + done.field.width <= (widths.get(done.word) else used)
        and widths[..done.word].sum() + done.shift == format.offset(fields, k)
        and every earlier in 0..k { columns[earlier].is_clear_of(done) }
    }

    if used + column.field.width > max_word_bits {
      widths.push(used)
      used = 0
    }

    (column.word, column.shift) = (widths.size, used)
    used += column.field.width
  }

  widths.push(used)
  prove fields_of(columns) == fields
  widths
}

const window_size = 256

// Returns the runs of codes that have the same record. It takes a window of codes at a time, notes
// which bits each column flips at each of them, and then visits just the codes that have a change.
simd fn sweep(
  edit columns: [Column],
  default: [u64],
  code_limit: Int,
  edit distinct: WordSet,
) -> List<Run> {
  var record = copy default, flips = List.filled(window_size * default.size, u64(0))
  var runs = List<Run>(), start = 0
  while start < code_limit {
    var has_change = [false; window_size], next_start = code_limit
    end = min(start + window_size, code_limit)
    for edit column in columns {
      next_start = min(
        next_start,
        column.note_flips(
          start,
          end,
          edit flips[column.word * window_size..][..window_size],
          edit has_change,
        ),
      )
    }

    for group in 0..window_size by 64 {
      var pending = masks.bitmask_x64(lane => has_change[group + lane])
      while pending != 0 {
        offset = group + pending.trailing_zeros()
        pending &= pending - 1
        var flipped: u64 = 0
        for word in 0..record.size {
          flip = replace(edit flips[word * window_size + offset], 0)
          record[word] ^= flip
          flipped |= flip
        }

        if edit runs.last() is some(last) {
          if flipped == 0 { continue }
          last.end = u32(start + offset)
        }

        runs.push(Run { end: u32(code_limit), id: distinct.add(record) })
      }
    }

    start = next_start
  }

  runs
}

// Passes the changes in start..end, and returns the code of the next one.
inline fn Column.note_flips(
  edit self,
  start: Int,
  end: Int,
  edit flips: [u64],
  edit has_change: [Bool],
) -> Int {
  var passed = @passed, value = @value
  while @changes[passed].code < end {
    change = @changes[passed]
    flips[change.code - start] ^= @bits_of(value) ^ @bits_of(change.value)
    has_change[change.code - start] = true
    (passed, value) = (passed + 1, change.value)
  }

  (@passed, @value) = (passed, value)
  @changes[passed].code
}
