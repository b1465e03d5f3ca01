// Why a BitWriter's bytes have the numbers that were put in them.

part of writer

spec fn Cursor.position(self) -> Int { 8 * @at + @pending_bits }

// Whether the bytes reach the cursor, and already have its pending bits.
spec fn Cursor.is_in(self, bytes: [u8]) -> Bool {
  @position() <= 8 * bytes.size
    and @pending >> @pending_bits == 0
    and word_matches(@pending, bytes, 8 * @at, 0, @pending_bits)
}

// Whether the bits up to `end` are as they were.
spec fn keeps(bytes: [u8], before: [u8], end: Int) -> Bool {
  every bit in 0..end { bit_at(bytes, bit) == bit_at(before, bit) }
}

// Whether the bits from `start` on are the starts of the first `count` of these blocks.
spec fn has_entries(
  bytes: [u8],
  start: Int,
  ids: [u32],
  count: Int,
  starts: [u32],
  width: Int,
) -> Bool {
  every at, id in ids {
    at >= count or word_matches(starts.get(id) else 0, bytes, start + at * width, 0, width)
  }
}

spec fn has_word(bytes: [u8], start: Int, record: [u64], widths: [WordWidth], at: Int) -> Bool {
  0 <= at < min(record.size, widths.size)
    and word_matches(record[at], bytes, start + widths[..at].sum(), 0, widths[at])
}

spec fn has_record(bytes: [u8], start: Int, record: [u64], widths: [WordWidth]) -> Bool {
  every at in 0..widths.size { has_word(bytes, start, record, widths, at) }
}

// Whether the bits from `start` on are the first `count` of these records.
spec fn has_records(
  bytes: [u8],
  start: Int,
  ids: [u32],
  count: Int,
  words: [u64],
  widths: [WordWidth],
) -> Bool {
  every at, id in ids {
    at >= count
      or has_record(bytes, start + at * widths.sum(), key_in(words, id, widths.size), widths)
  }
}

proof fn item_is_inside(at: Int, count: Int, width: Int) {
  require 0 <= at < count, width >= 0
  claim 0 <= at * width and at * width + width <= count * width
}

proof fn bits_are_added(pending: u64, count: BitInByte, number: u64, width: WordWidth) {
  require pending >> count == 0, number >> width == 0

  spec bits = pending | (number <<% count)

  claim every bit in 0..count { has_bit(bits, bit) == has_bit(pending, bit) }
  claim every bit in 0..width { has_bit(bits, count + bit) == has_bit(number, bit) }
  claim (bits >> ((count + width) & 56)) >> ((count + width) & 7) == 0
}

proof fn pair_has_both(first: u32, second: u32, width: Shift) {
  require first < 1 << width, second < 1 << width

  spec pair = u64(first) | (u64(second) <<% width)

  claim u64(second) << width == u64(second) <<% width and pair >> (2 * width) == 0
  claim every bit in 0..width {
    has_bit(pair, bit) == has_bit(first, bit) and has_bit(pair, width + bit) == has_bit(second, bit)
  }
}

proof fn entries_are_kept(
  bytes: [u8],
  before: [u8],
  start: Int,
  ids: [u32],
  count: Int,
  starts: [u32],
  width: Int,
) {
  require start >= 0, width >= 0, has_entries(before, start, ids, count, starts, width)
  require keeps(bytes, before, start + count * width)
  claim has_entries(bytes, start, ids, count, starts, width)
}

proof fn records_are_kept(
  bytes: [u8],
  before: [u8],
  start: Int,
  ids: [u32],
  count: Int,
  words: [u64],
  widths: [WordWidth],
) {
  require start >= 0, has_records(before, start, ids, count, words, widths)
  require keeps(bytes, before, start + count * widths.sum())
  claim has_records(bytes, start, ids, count, words, widths)
}
