// Why a Table gives what its image means.
//
// A lemma that passes a list to ordinary code has to limit its size. The prover takes that for
// granted in this folder, but not in a program that adds the package.

part of reader

spec fn is_padded(bits: [u8], body: [u8]) -> Bool { bits == body + [u8(0); padding] }

spec fn Stage.is_stage_of(self, header: Header, at: Int) -> Bool {
  @start == header.stage_start(at)
    and @size == header.stage_size(at)
    and @width == header.entry_width(at)
    and @shift == header.shift(at)
    and (at == 0 or @block_mask + 1 == header.block_size(at))
}

spec fn Step.follows(self, directory: format.Directory) -> Bool {
  @entry_mask + 1 == 1 << directory.width and @scale == 1 << directory.alignment
}

spec fn are_stages_of(first: Stage, steps: [Step], header: Header) -> Bool {
  steps.size == header.directories.size
    and first.is_stage_of(header, 0)
    and every at, step in steps {
      step.follows(header.directories[at]) and step.next.is_stage_of(header, at + 1)
    }
}

spec fn FieldReader.is_reader_of(self, header: Header, at: Int) -> Bool {
  header.fields.get(at) is some(field)
    and @offset == format.offset(header.fields, at)
    and @mask + 1 == 1 << field.width
    and @base == field.base
    and @offset + field.width <= record_width(header.fields)
}

spec fn are_readers_of(field_readers: [FieldReader], header: Header) -> Bool {
  field_readers.size == header.fields.size
    and every at, field_reader in field_readers { field_reader.is_reader_of(header, at) }
}

// A step from an entry of one stage lands on an entry of the next.
proof fn step_is_safe(step: Step, stage: Stage, bits: [u8], index: Int, digit: Int) {
  require step.is_safe_from(stage, bits),
    0 <= index < stage.size,
    0 <= digit <= step.next.block_mask
  require bits.size <= Size.max_items()

  spec entry = Int(read_bits(bits, stage.position(index), step.entry_mask))
  spec next = step.next

  claim (stage.position(index) >> 3) + padding <= bits.size
  claim 0 <= entry * step.scale + digit < next.size
  claim next.start + digit * next.width + entry * step.stride
    == next.position(entry * step.scale + digit)
  claim next.position(entry * step.scale + digit) <= next.end()
}

// A load, a shift and a mask give the number that's in those bits.
proof fn reads_number(bits: [u8], body: [u8], at: Int, width: Int, mask: u32) {
  require is_padded(bits, body), 0 <= at, (at >> 3) + padding <= bits.size
  require 0 <= width <= 32, mask + 1 == 1 << width, bits.size <= Size.max_items()
  claim read_bits(bits, at, mask) == number_at(body, at, width)

  stream.shifted_load_matches(bits, at)
  stream.field_is_number(bits.load_le64(at / 8) >> (at % 8), bits, at, 0, width)
  stream.same_bits_give_same_number(bits, at, body, at, width)
}

proof fn entry_is_block_start(table: Table, depth: Int, index: Int) {
  require 0 <= depth < table.steps.size, 0 <= index < table.stage(depth).size

  spec step = table.steps[depth]
  spec at = table.stage(depth).position(index)

  claim read_bits(table.bits, at, step.entry_mask) * step.scale
    == table.image.block_start(depth, index)

  prove step.stays_inside(table.stage(depth), table.bits, index)
  reads_number(table.bits, table.image.body, at, table.stage(depth).width, step.entry_mask)
}

proof fn reader_gives_field(table: Table, start: Int, property: Int) {
  require table.has_record_at(start), 0 <= property < table.field_readers.size
  claim table.field_readers[property].read(table.bits, start)
    == table.image.field_at(start, property)

  field_reader = table.field_readers[property]
  width = table.image.header.fields[property].width
  reads_number(table.bits, table.image.body, start + field_reader.offset, width, field_reader.mask)
}

// A code's slot in one stage is its slot in the stage before, and then a place in a block.
proof fn code_splits(code: Int, above: Int, shift: Int, mask: u32) {
  require 0 <= code < 1 << 22, 0 <= shift <= above <= 21, mask + 1 == 1 << (above - shift)
  claim (code >> shift) / (mask + 1) == code >> above
  claim (code >> shift) % (mask + 1) == (code >> shift) & Int(mask)
}
