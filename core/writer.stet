// Writes the image for a layout. format.stet describes the bits.

import ./blocks { Blocks }
import ./format { Directory, Header, Shift }
import ./layout { Cut }
import ./records { Records, WordWidth }

// `cuts` has the cut of each stage after the first, in the order that a lookup reads them.
pub fn write_image(records: Records, blocks: Blocks, cuts: [Cut]) -> List<u8> {
  claim format.directory_count(result) == cuts.size

  var bits = BitWriter {}, directories = List<Directory>()
  bits.put_records([0], records.default, records.word_widths)

  // These are the ids of the blocks that the current stage's entries stand for.
  var ids = blocks.expand([0], blocks.top_level(), shift_above(cuts))
  ids.truncate(records.code_limit.ceil_div(1 << shift_above(cuts)))
  for at, cut in cuts {
    width = cut.pointer_width()
    bits.put_entries(ids, cut.packing.starts, width)

    shift = shift_above(cuts[at + 1..])
    directories.push(Directory {
      size: ids.size,
      shift: cut.level,
      width,
      alignment: cut.grain - shift,
    })

    ids = packed_ids(blocks, cut, shift)
  }

  bits.put_records(ids, records.words, records.word_widths)

  header = Header {
    code_limit: records.code_limit,
    record_count: ids.size,
    fields: records.fields,
    directories,
  }

  header.encode() + bits.finish()
}

// Returns the shift of the stage that's read just before these.
fn shift_above(cuts: [Cut]) -> Int { cuts.first()?.level else 0 }

// Returns the entries of a cut's stage, as the ids of blocks of 2^shift codes.
fn packed_ids(blocks: Blocks, cut: Cut, shift: Int) -> List<u32> {
  block_size = 1 << (cut.level - cut.grain)
  items = blocks.expand(blocks.ids(cut.level), cut.level, cut.grain)
  var packed = List.filled(cut.packing.size, u32(0))
  for id, start in cut.packing.starts {
    packed[start..start + block_size].copy_from(items.chunk(id, block_size))
  }

  blocks.expand(packed, cut.grain, shift)
}

type BitWriter { bytes: List<u8> = [], cursor: Cursor = Cursor {} }

// `pending` has the bits that have been put in byte `at` so far.
type Cursor { at: Size = 0, pending: u64 = 0, pending_bits: BitInByte = 0 }

type BitInByte = Int where 0 <= it < 8

simd fn BitWriter.put_entries(edit self, ids: [u32], starts: [u32], width: Shift) {
  @make_room(ids.size * width)

  // Each put has to wait for the one before, so it takes two entries at once.
  var cursor = @cursor
  for at in 0..ids.size / 2 {
    pair = u64(starts[ids[2 * at]]) | (u64(starts[ids[2 * at + 1]]) << width)
    cursor.put(edit @bytes, pair, 2 * width)
  }

  if ids.size % 2 == 1 { cursor.put(edit @bytes, starts[ids[ids.size - 1]], width) }
  @cursor = cursor
}

// `words` has the records end to end.
simd fn BitWriter.put_records(edit self, ids: [u32], words: [u64], widths: [WordWidth]) {
  @make_room(ids.size * widths.sum())

  var cursor = @cursor
  for id in ids {
    for at, word in words.chunk(id, widths.size) { cursor.put(edit @bytes, word, widths[at]) }
  }

  @cursor = cursor
}

// A put always stores eight bytes, so it needs that many to spare.
fn BitWriter.make_room(edit self, bits: Int) { @bytes.grow_to(@cursor.at + bits / 8 + 9, 0) }

inline fn Cursor.put(edit self, edit bytes: [u8], number: u64, width: WordWidth) {
  require number >> width == 0

  bits = @pending | (number <<% @pending_bits)
  bit_count = @pending_bits + width
  bytes.store_le64(@at, bits)
  self = Cursor {
    at: @at + (bit_count >> 3),
    pending: bits >> (bit_count & 56),
    pending_bits: bit_count & 7,
  }
}

fn BitWriter.finish(take self) -> List<u8> {
  @bytes.truncate(@cursor.at + @cursor.pending_bits.ceil_div(8))
  @bytes
}
