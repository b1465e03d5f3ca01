// Writes the image for a layout. format.stet describes the bits.

part proofs/bit_writer, proofs/writer

import cursor/low_bits { bit_at, word_matches }
import ./blocks { Blocks }
import ./format { CodeLimit, Directory, Header, Shift }
import ./layout { Cut, bits_of, is_layout, shift_over, size_of, width_over }
import ./meaning { Image }
import ./records { Records, WordWidth, fits }
import ./runs { id_at }
import ./word_set { key_in }

// `cuts` has the cut of each stage after the first, in the order that a lookup reads them.
pub fn write_image(records: Records, blocks: Blocks, cuts: [Cut]) -> List<u8> {
  spec record_width = format.record_width(records.fields)

  proved require records.is_valid(), blocks.are_of(records)
  proved require is_layout(cuts), every cut in cuts { cut.is_of(blocks) }
  claim never panics
  claim format.directory_count(result) == cuts.size
  claim result.size == image_size(records, cuts)
  claim Image.parse(result).stays_inside() and has_values(Image.parse(result), records)

  var bits = BitWriter {}, directories = List<Directory>()
  bits.put_records([0], records.default, records.word_widths)
  prove has_record(bits.bytes, 0, records.default, records.word_widths)

  // These are the ids of the blocks that the current stage's entries stand for.
  var ids = first_ids(blocks, records.code_limit, shift_above(cuts))
  spec var stages: List<List<u32>> = [ids]
  for at, cut in cuts {
    invariant directories.size == at and stages.size == at + 1 and stages[at] == ids
    invariant at + level_at(cuts, at) <= 21 or (at == cuts.size and at <= 22)
    invariant ids.size <= 1 << 21 and blocks.has_ids(ids, level_at(cuts, at))
    invariant are_first_ids(stages[0], blocks, records.code_limit, shift_over(cuts))
    invariant bits.cursor.position() == record_width + format.directory_bits(directories)
    invariant record_width <= bits.cursor.position() <= record_width + (at << 26)
    invariant has_record(bits.bytes, 0, records.default, records.word_widths)
    invariant are_directories(directories, stages, blocks, cuts)
    invariant has_directories(bits.bytes, record_width, directories, stages, cuts)
    invariant format.directory_bits(directories)
        + 56 * at
        + bits_from(ids.size, cuts[at..], record_width)
      == bits_from(stages[0].size, cuts, record_width)

    spec (before, earlier) = (bits.bytes, directories)
    width = cut.pointer_width()
    proof starts_fit_pointers(cut, blocks)
    bits.put_entries(ids, cut.packing.starts, width)

    shift = shift_above(cuts[at + 1..])
    prove shift == level_at(cuts, at + 1) and shift <= cut.grain
    directories.push(Directory {
      size: ids.size,
      shift: cut.level,
      width,
      alignment: cut.grain - shift,
    })

    proof bits_are_counted(ids.size, cuts, at, record_width)
    ids = packed_ids(blocks, cut, shift)
    proof record_is_kept(bits.bytes, before, records.default, records.word_widths)
    proof directories_are_kept(bits.bytes, before, record_width, earlier, stages, cuts)
    proof directory_is_added(bits.bytes, record_width, earlier, directories[at], stages, ids, cuts)
    spec stages = stages + [ids]
  }

  spec before = bits.bytes
  spec start = bits.cursor.position()
  proof records_fit(records, ids)
  bits.put_records(ids, records.words, records.word_widths)

  header = Header {
    code_limit: records.code_limit,
    record_count: ids.size,
    fields: records.fields,
    directories,
  }

  spec written = bits.bytes
  body = bits.finish()
  spec parsed = Image { header, body }
  prove keeps(body, before, start) and body.size == header.body_bits().ceil_div(8)
  proof record_is_kept(body, before, records.default, records.word_widths)
  proof directories_are_kept(body, before, record_width, header.directories, stages, cuts)
  proof records_are_kept(body, written, start, ids, ids.size, records.words, records.word_widths)
  proof Draft { image: parsed, records, blocks, cuts, stages }.is_right()
  image = header.encode() + body
  proof header.stays_at_start(header.encode(), parsed.body)
  prove image[header.size()..] == parsed.body
  prove Header.decode(image) == header
  prove identical(Image.parse(image), parsed)
  image
}

pub spec fn image_size(records: Records, cuts: [Cut]) -> Int {
  record_width = records.fields.sum(field => field.width)
  17 + 5 * records.fields.size + size_of(cuts, records.code_limit, record_width)
}

// Whether an image has just these records' properties, and gives each code their values.
pub spec fn has_values(image: Image, records: Records) -> Bool {
  image.header.fields.size == records.fields.size and every property in 0..records.fields.size {
    every code: Int {
      image.value(code, property) == records.value_of(code, property)
    }
  }
}

// Returns the entries of the first stage, as the ids of blocks of 2^shift codes.
fn first_ids(blocks: Blocks, code_limit: CodeLimit, shift: Int) -> List<u32> {
  proved require 0 <= shift <= blocks.top_level(), code_limit <= 1 << blocks.top_level()
  proved require code_limit == 0 or blocks.count_at(blocks.top_level()) > 0
  claim never panics
  claim are_first_ids(result, blocks, code_limit, shift) and blocks.has_ids(result, shift)
  claim result.size <= 1 << 21

  var ids = blocks.expand([0], blocks.top_level(), shift)
  proof slots_fit(code_limit, blocks.top_level(), shift)
  proof parts_are_chunks(blocks, ids, shift, [0], blocks.top_level(), 0)
  ids.truncate(code_limit.ceil_div(1 << shift))
  ids
}

// Returns the shift of the stage that's read just before these.
fn shift_above(cuts: [Cut]) -> Int { cuts.first()?.level else 0 }

// Returns the entries of a cut's stage, as the ids of blocks of 2^shift codes.
fn packed_ids(blocks: Blocks, cut: Cut, shift: Int) -> List<u32> {
  proved require cut.is_of(blocks), 0 <= shift <= cut.grain
  claim never panics
  claim holds_blocks(result, blocks, cut, shift) and blocks.has_ids(result, shift)
  claim result.size <= 1 << 21

  block_size = 1 << (cut.level - cut.grain)
  ids = blocks.ids(cut.level)
  spec whole = ids
  items = blocks.expand(ids, cut.level, cut.grain)
  var packed = List.filled(cut.packing.size, u32(0))
  for id, start in cut.packing.starts {
    // Blocks agree where they overlap, so a copy doesn't spoil the earlier ones.
    invariant are_copied(packed, blocks, cut, id)

    proof parts_are_chunks(blocks, items, cut.grain, whole, cut.level, id)
    packed[start..start + block_size].copy_from(items.chunk(id, block_size))
  }

  spec copied = packed
  entries = blocks.expand(packed, cut.grain, shift)
  prove every id in 0..cut.packing.starts.size { holds_block(entries, blocks, cut, shift, id) } by {
    expanding_keeps_block(entries, copied, blocks, cut, shift, id)
  }

  entries
}

type BitWriter { bytes: List<u8> = [], cursor: Cursor = Cursor {} }
  claim @cursor.is_in(@bytes)

// `pending` has the bits that have been put in byte `at` so far.
type Cursor { at: Size = 0, pending: u64 = 0, pending_bits: BitInByte = 0 }

type BitInByte = Int where 0 <= it < 8

simd fn BitWriter.put_entries(edit self, ids: [u32], starts: [u32], width: Shift) {
  spec start = old @cursor.position()

  require ids.size <= 1 << 21,
    @cursor.at < 1 << 55,
    ids.all(id => id < starts.size),
    starts.all(s => s < 1 << width)
  claim never panics
  claim @cursor.position() == start + ids.size * width and keeps(@bytes, old @bytes, start)
  claim has_entries(@bytes, start, ids, ids.size, starts, width)

  @make_room(ids.size * width)

  // Each put has to wait for the one before, so it takes two entries at once.
  var cursor = @cursor
  for at in 0..ids.size / 2 {
    invariant cursor.is_in(@bytes) and cursor.position() == start + 2 * at * width

    // The entries so far read back as they were written.
    invariant has_entries(@bytes, start, ids, 2 * at, starts, width)

    proof pair_has_both(starts[ids[2 * at]], starts[ids[2 * at + 1]], width)
    spec before = @bytes
    pair = u64(starts[ids[2 * at]]) | (u64(starts[ids[2 * at + 1]]) << width)
    cursor.put(edit @bytes, pair, 2 * width)
    proof entries_are_kept(@bytes, before, start, ids, 2 * at, starts, width)
  }

  if ids.size % 2 == 1 { cursor.put(edit @bytes, starts[ids[ids.size - 1]], width) }

  @cursor = cursor
}

// `words` has the records end to end.
simd fn BitWriter.put_records(edit self, ids: [u32], words: [u64], widths: [WordWidth]) {
  spec start = old @cursor.position()
  spec width = widths.sum()

  require ids.size <= 1 << 21, @cursor.at < 1 << 55, widths.sum() < 1 << 37
  require every _, id in ids {
    (id + 1) * widths.size <= words.size
      and every at, width in widths { words[id * widths.size + at] >> width == 0 }
  }

  claim never panics
  claim @cursor.position() == start + ids.size * width and keeps(@bytes, old @bytes, start)
  claim has_records(@bytes, start, ids, ids.size, words, widths)

  @make_room(ids.size * widths.sum())
  spec room = @bytes.size

  var cursor = @cursor
  for done, id in ids {
    invariant cursor.is_in(@bytes) and cursor.position() == start + done * width
    invariant @bytes.size == room and keeps(@bytes, old @bytes, start)
    invariant has_records(@bytes, start, ids, done, words, widths)

    proof item_is_inside(done, ids.size, width)
    spec before = @bytes
    cursor.put_record(edit @bytes, words.chunk(id, widths.size), widths)
    proof records_are_kept(@bytes, before, start, ids, done, words, widths)
  }

  @cursor = cursor
}

inline fn Cursor.put_record(edit self, edit bytes: [u8], record: [u64], widths: [WordWidth]) {
  spec start = (old self).position()

  proved require @is_in(bytes), (@position() + widths.sum()) / 8 + 8 <= bytes.size
  proved require fits(record, widths)
  claim never panics
  claim @is_in(bytes) and @position() == start + widths.sum() and keeps(bytes, old bytes, start)
  claim has_record(bytes, start, record, widths)

  for at, word in record {
    invariant @is_in(bytes)
      and @position() == start + widths[..at].sum()
      and keeps(bytes, old bytes, start)
    invariant every done in 0..at { has_word(bytes, start, record, widths, done) }

    @put(edit bytes, word, widths[at])
  }
}

// A put always stores eight bytes, so it needs that many to spare.
fn BitWriter.make_room(edit self, bits: Int) {
  proved require 0 <= bits <= 1 << 58, @cursor.at < 1 << 55
  claim never panics
  claim @cursor == old @cursor and keeps(@bytes, old @bytes, @cursor.position())
  claim (@cursor.position() + bits) / 8 + 8 <= @bytes.size

  @bytes.grow_to(@cursor.at + bits / 8 + 9, 0)
}

inline fn Cursor.put(edit self, edit bytes: [u8], number: u64, width: WordWidth) {
  spec start = (old self).position()

  require number >> width == 0
  proved require @is_in(bytes), @at + 8 <= bytes.size
  claim never panics
  claim @is_in(bytes) and @position() == start + width and keeps(bytes, old bytes, start)
  claim word_matches(number, bytes, start, 0, width)

  bits = @pending | (number <<% @pending_bits)
  bit_count = @pending_bits + width
  bytes.store_le64(@at, bits)
  proof low_bits.stored_word_matches(bits, bytes, @at)
  proof bits_are_added(@pending, @pending_bits, number, width)

  self = Cursor {
    at: @at + (bit_count >> 3),
    pending: bits >> (bit_count & 56),
    pending_bits: bit_count & 7,
  }
}

fn BitWriter.finish(take self) -> List<u8> {
  claim never panics
  claim result.size == @cursor.position().ceil_div(8) and keeps(result, @bytes, @cursor.position())

  @bytes.truncate(@cursor.at + @cursor.pending_bits.ceil_div(8))
  @bytes
}
