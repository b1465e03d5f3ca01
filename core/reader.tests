import random
import ./format { Directory, Field }

// The directory is [0, 1], and the records are [0, 1, 0, 2, 3] with a default of 1.
fn image(directory: u8, alignment: Shift = 0) -> List<u8> {
  header = Header {
    code_limit: 8,
    record_count: 5,
    fields: [Field { base: -1, width: 2 }],
    directories: [Directory { size: 2, shift: 2, width: 1, alignment }],
  }

  header.encode() + [0b01_00_00_01 | (directory << 2), 0b00_11_10_00]
}

test "two blocks that overlap, worked by hand" {
  table = Table.load(image(0b10))
  expect List.filled_by(8, code => table.get(code, 0)) == [-1, 0, -1, 1, 0, -1, 1, 2]
  expect table.reads() == 2 and table.block_sizes() == [4] and table.property_count() == 1
}

test "a number past the limit, or that isn't a code, has the default" {
  expect Table.load(image(0b10)).get(each(8, -1, 0x10FFFF, Int.min_value(), Int.max_value()), 0)
    == 0
}

test "a block that would end outside its stage is refused" {
  expect Table.load(image(0b00, alignment: 1)) succeeds
  expect Table.load(image(each(0b01, 0b10), alignment: 1)) fails :bad_entry
}

test "fields cross bytes, and may have no bits or all 32" {
  header = Header {
    code_limit: 1,
    record_count: 1,
    fields: [
      Field { base: 0, width: 4 },
      Field { base: 9, width: 0 },
      Field { base: i32.min_value(), width: 32 },
    ],
    directories: [],
  }

  table = Table.load(header.encode() + [0x01, 0, 0, 0, 0x20, 0xFF, 0xFF, 0xFF, 0xFF])
  record = table.record(0)
  expect [record.get(0), record.get(1), record.get(2)] == [2, 9, i32.max_value()]
  expect [table.get(1, 0), table.get(1, 1), table.get(1, 2)] == [1, 9, i32.min_value()]
}

test "whatever one byte is changed to, the image is refused or every lookup works" {
  var damaged = image(0b10), loaded = 0
  for at in 0..damaged.size {
    original = damaged[at]
    for byte in 0..256 {
      damaged[at] = u8(byte)
      table = Table.load(damaged) catch _ { continue }
      loaded += 1
      expect_same_answers(table, Table.load_packed(damaged), 0, 16)
    }

    damaged[at] = original
  }

  expect loaded > 1000
}

fn expect_same_answers(table: Table, packed: Table, first: Int, end: Int) {
  for code in first..end {
    for property in 0..table.property_count() {
      value = packed.get(code, property)
      expect table.get(code, property) == value and table.record(code).get(property) == value
    }
  }
}

test "there's no shortcut in a packed table, or in one that takes a single read" {
  expect Table.load(image(0b10)).shortcut.rows.size == 8
  expect Table.load_packed(image(0b10)).shortcut.rows == []

  header = Header { code_limit: 1, record_count: 1, fields: [], directories: [] }
  expect Table.load(header.encode()).shortcut.rows == []
}

// Two blocks of 2^16 codes share their records, which are random.
fn random_image(field_count: Int, field_width: Int) -> List<u8> {
  header = Header {
    code_limit: 1 << 17,
    record_count: 1 << 16,
    fields: List.filled(field_count, Field { base: 0, width: field_width }),
    directories: [Directory { size: 2, shift: 16, width: 0, alignment: 0 }],
  }

  var rng = random.new(1)
  header.encode() + List.filled_by(header.image_size() - header.size(), _ => u8(rng.below(256)))
}

test "lookups agree on both sides of the shortcut's end, even if it fills up early" {
  set_time_limit(120s)
  (field_count, field_width, is_full) = each((1, 3, false), (3, 21, true))
  bytes = random_image(field_count, field_width)
  table = Table.load(bytes)
  end = table.shortcut.rows.size

  // The default record takes a row too.
  expect end == if is_full { max_values / field_count - 1 } else { 0x10000 }
  expect_same_answers(table, Table.load_packed(bytes), end - 100, end + 100)
}

// Gives each code the record of these bytes, in one block. The default is all zeros.
fn image_of(records: [List<u8>]) -> List<u8> {
  header = Header {
    code_limit: records.size,
    record_count: records.size,
    fields: List.filled(records[0].size, Field { base: 0, width: 8 }),
    directories: [
      Directory { size: 1, shift: u32(records.size).trailing_zeros(), width: 0, alignment: 0 },
    ],
  }

  header.encode() + List.filled(records[0].size, u8(0)) + records.flatten()
}

// Each is one of `kinds` random records.
fn recurring_records(seed: u64, count: Int, kinds: Int, width: Int) -> List<List<u8>> {
  var rng = random.new(seed)
  choices = List.filled_by(kinds, _ => List.filled_by(width, _ => u8(rng.below(256))))
  List.filled_by(count, _ => choices[rng.below(kinds)])
}

test "the shortcut has every code if their distinct records fit" {
  set_time_limit(120s)
  shortcut = Table.load(image_of(recurring_records(1, 0x10000, 3000, 16))).shortcut
  expect shortcut.rows.size == 0x10000
  expect shortcut.values.size == 3001 * 16
}

type Kinds = Int where 1 <= it <= 256

test "it holds each record once, and ends at the first that doesn't fit" (seed: u64, kinds: Kinds) {
  set_time_limit(120s)
  width = each(1, 7, 8, 1000)
  records = recurring_records(seed, 256, kinds, width)
  var distinct = Set<List<u8>>(), end = 0
  distinct.add(List.filled(width, u8(0)))
  for record in records {
    if not distinct.has(record) and (distinct.size + 1) * width > 65_535 { break }
    distinct.add(record)
    end += 1
  }

  shortcut = Table.load(image_of(records)).shortcut
  expect (shortcut.rows.size, shortcut.values.size) == (end, distinct.size * width)
}
