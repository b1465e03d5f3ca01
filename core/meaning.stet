// What an image means, as format.stet describes it, in words for claims. The writer is proved to
// write an image that means what it was given, and the reader to give what an image means.

import cursor/low_bits { number_at }
import ./format { BadImage, Header }

// `body` has the bytes after the header.
pub spec data Image { header: Header, body: List<u8> }

pub spec fn Image.parse(bytes: [u8]) -> Image fails BadImage {
  header = Header.decode(bytes)
  Image { header, body: bytes[header.size()..] }
}

// Returns where the block that a directory's entry points to starts, in the next stage.
pub spec fn Image.block_start(self, stage: Int, index: Int) -> Int {
  directory = @header.directories.get(stage) else return 0
  number_at(@body, @header.position(stage, index), directory.width) * (1 << directory.alignment)
}

// Whether every block that a directory points to ends inside the next stage.
pub spec fn Image.stays_inside(self) -> Bool {
  every stage, directory in @header.directories {
    every index in 0..directory.size {
      @block_start(stage, index) + @header.block_size(stage + 1) <= @header.stage_size(stage + 1)
    }
  }
}

// Returns the entry of a stage that's read for a slot. A code's slot in a stage is the code shifted
// right by that stage's shift.
pub spec fn Image.index(self, stage: Int, slot: Int) -> Int {
  decreases stage

  if stage <= 0 { return slot }
  size = @header.block_size(stage)
  @block_start(stage - 1, @index(stage - 1, slot / size)) + slot % size
}

// Returns where a code's record starts in the body.
pub spec fn Image.record_start(self, code: Int) -> Int {
  last = @header.directories.size
  if 0 <= code < @header.code_limit { @header.position(last, @index(last, code)) } else { 0 }
}

// Returns one property of the record that starts at this bit.
pub spec fn Image.field_at(self, start: Int, property: Int) -> i32 {
  field = @header.fields.get(property) else return 0
  field.value_of(number_at(@body, start + format.offset(@header.fields, property), field.width))
}

pub spec fn Image.value(self, code: Int, property: Int) -> i32 {
  @field_at(@record_start(code), property)
}
