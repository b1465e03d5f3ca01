// Writes the image for a layout. format.stet describes the bits.

import ./blocks { Blocks }
import ./format { Directory, Field, Header }
import ./layout { Cut }
import ./records { Records }

// Gives each property just enough bits to span its values.
pub fn fit_fields(records: Records) -> List<Field> {
  var lowest = copy records.defaults, highest = copy records.defaults
  for id in 0..records.count {
    for property, value in records.get(id) {
      lowest[property] = min(lowest[property], value)
      highest[property] = max(highest[property], value)
    }
  }

  List.filled_by(lowest.size, property => {
    Field {
      base: lowest[property],
      width: u64(Int(highest[property]) - lowest[property]).bit_width(),
    }
  })
}

// `cuts` has the cut of each stage after the first, in the order that a lookup reads them.
pub fn write_image(records: Records, fields: [Field], blocks: Blocks, cuts: [Cut]) -> List<u8> {
  claim format.directory_count(result) == cuts.size

  var bits = BitWriter {}, directories = List<Directory>()
  bits.put_record(records.defaults, fields)

  // These are the ids of the blocks that the current stage's entries stand for.
  var ids = blocks.expand([0], blocks.top_level(), shift_above(cuts))
  ids.truncate(records.code_limit.ceil_div(1 << shift_above(cuts)))
  for at, cut in cuts {
    width = cut.pointer_width()
    for id in ids { bits.put(cut.packing.starts[id], width) }

    shift = shift_above(cuts[at + 1..])
    directories.push(Directory {
      size: ids.size,
      shift: cut.level,
      width,
      alignment: cut.grain - shift,
    })

    ids = packed_ids(blocks, cut, shift)
  }

  for id in ids { bits.put_record(records.get(id), fields) }

  header = Header { code_limit: records.code_limit, record_count: ids.size, fields, directories }
  header.encode() + bits.finish()
}

// Returns the shift of the stage that's read just before these.
fn shift_above(cuts: [Cut]) -> Int { cuts.first()?.level else 0 }

// Returns the entries of a cut's stage, as the ids of blocks of 2^shift codes.
fn packed_ids(blocks: Blocks, cut: Cut, shift: Int) -> List<u32> {
  block_size = 1 << (cut.level - cut.grain)
  items = blocks.expand(blocks.ids(cut.level), cut.level, cut.grain)
  var packed = List.filled(cut.packing.size, u32(0))
  for id, start in cut.packing.starts {
    packed[start..start + block_size].copy_from(items.chunk(id, block_size))
  }

  blocks.expand(packed, cut.grain, shift)
}

// Collects bits in a 64-bit word, and writes them out 32 at a time.
type BitWriter { bytes: List<u8> = [], pending: u64 = 0, pending_bits: Int = 0 }

fn BitWriter.put(edit self, number: u32, width: Int) {
  require 0 <= width <= 32, Int(number) < 1 << width

  @pending |= u64(number) << @pending_bits
  @pending_bits += width
  if @pending_bits >= 32 {
    @bytes.put_le32(u32.wrap(@pending))
    @pending >>= 32
    @pending_bits -= 32
  }
}

fn BitWriter.put_record(edit self, values: [i32], fields: [Field]) {
  for property, field in fields { @put(u32(Int(values[property]) - field.base), field.width) }
}

fn BitWriter.finish(take self) -> List<u8> {
  @bytes.extend(@pending.le_bytes()[..@pending_bits.ceil_div(8)])
  @bytes
}
