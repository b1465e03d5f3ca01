// Why the shortcut has the image's values.
//
// The pending spans, from the top of their stack down, stand for all the codes that aren't done, in
// order. A block that's been seen before lies wholly among the codes that are done, and any two
// places that point to one block have the same records.

part of reader

// Whether the span's entries are the ones that the codes from this one on read.
spec fn Span.starts_at(self, image: Image, code: Int) -> Bool {
  shift = image.header.shift(@depth)
  0 <= code and code % (1 << shift) == 0 and @start <= @end and every index in @start..@end {
    image.index(@depth, (code >> shift) + index - @start) == index
  }
}

// Returns where the span's codes end, if they start at `code`.
spec fn Span.end_code(self, image: Image, code: Int) -> Int {
  code + (@end - @start) * (1 << image.header.shift(@depth))
}

spec fn covers_rest(pending: [Span], image: Image, code: Int) -> Bool {
  span = pending.last() else return code >= image.header.code_limit
  span.starts_at(image, code)
    and covers_rest(pending[..pending.size - 1], image, span.end_code(image, code))
}

spec fn Unpacker.is_full(self) -> Bool { @done == @rows.size }

// Whether the span comes next. Any block that's been seen but has no rows yet is one that it's in.
spec fn Unpacker.is_ready_for(self, span: Span) -> Bool {
  @is_full()
    or (span.starts_at(@table.image, @done) and every seen in @blocks {
      seen.code < @done or (span.start < span.end and seen.depth <= span.depth)
    })
}

spec fn Unpacker.has_finished(self, span: Span, before: Unpacker) -> Bool {
  @is_full()
    or (not before.is_full()
      and @done == span.end_code(@table.image, before.done)
      and every seen in @blocks { seen.code < @done })
}

spec fn SeenBlock.is_true_of(self, image: Image) -> Bool {
  shift = image.header.shift(@depth - 1)
  1 <= @depth <= image.header.directories.size
    and @code % (1 << shift) == 0
    and @start == image.block_start(@depth - 1, image.index(@depth - 1, Int(@code) >> shift))
}

proof fn readers_give_record(table: Table, start: Int) {
  require table.has_record_at(start)
  claim every property, field_reader in table.field_readers {
    field_reader.read(table.bits, start) == table.image.field_at(start, property)
  } by {
    reader_gives_field(table, start, property)
  }
}

// A directory's span is its first entry's block, and then its other entries.
proof fn span_splits(image: Image, span: Span, code: Int) {
  require image.header.has_possible_stages(), span.depth < image.header.directories.size
  require span.starts_at(image, code), span.start < span.end, code < shortcut_codes

  spec depth = Int(span.depth)
  spec size = 1 << image.header.shift(depth)
  spec shift = image.header.shift(depth + 1)
  spec block_size = image.header.block_size(depth + 1)

  claim image.index(depth, code >> image.header.shift(depth)) == span.start
  claim Span { ..span, start: span.start + 1 }.starts_at(image, code + size)
  claim block_size * (1 << shift) == size and code % (1 << shift) == 0
  claim every at in 0..block_size {
    image.index(depth + 1, (code >> shift) + at) == image.block_start(depth, span.start) + at
  } by {
    slot_in_block(code, image.header.shift(depth), shift, at)
  }

  prove shift <= image.header.shift(depth)
}

proof fn slot_in_block(code: Int, above: Int, shift: Int, at: Int) {
  require 0 <= code < 1 << 21, 0 <= shift <= above <= 21, code % (1 << above) == 0
  require 0 <= at < 1 << (above - shift)
  claim ((code >> shift) + at) / (1 << (above - shift)) == code >> above
  claim ((code >> shift) + at) % (1 << (above - shift)) == at
  claim code % (1 << shift) == 0 and (1 << (above - shift)) * (1 << shift) == 1 << above
  claim (code + (1 << above)) % (1 << above) == 0
  claim (code + (1 << above)) >> above == (code >> above) + 1
}

// A block that was seen at an earlier code ends by this one, and has the same records.
proof fn seen_block_repeats(image: Image, seen: SeenBlock, block: SeenBlock) {
  require image.header.has_possible_stages(), seen.is_true_of(image), block.is_true_of(image)
  require seen.depth == block.depth, seen.start == block.start, seen.code < block.code

  spec shift = image.header.shift(seen.depth - 1)
  spec last = image.header.directories.size

  claim seen.code + (1 << shift) <= block.code
  claim every code in block.code..block.code + (1 << shift) {
    image.index(last, code) == image.index(last, code - block.code + seen.code)
  } by {
    slot_in_block(seen.code, shift, 0, code - block.code)
    slot_in_block(block.code, shift, 0, code - block.code)
    paths_stay_together(image, seen.depth - 1, last, code, code - block.code + seen.code)
  }
}

// Two codes that are at the same place in one block read the same entry of each later stage.
proof fn paths_stay_together(image: Image, depth: Int, stage: Int, a: Int, b: Int) {
  require image.header.has_possible_stages(), 0 <= depth < stage <= image.header.directories.size
  require 0 <= a < 1 << 22, 0 <= b < 1 << 22
  require a % (1 << image.header.shift(depth)) == b % (1 << image.header.shift(depth))
  require image.block_start(depth, image.index(depth, a >> image.header.shift(depth)))
    == image.block_start(depth, image.index(depth, b >> image.header.shift(depth)))
  decreases stage

  spec shift = image.header.shift(stage)

  claim shift <= image.header.shift(depth)
  claim image.index(stage, a >> shift) == image.index(stage, b >> shift)

  if stage > depth + 1 { paths_stay_together(image, depth, stage - 1, a, b) }
  same_digit(a, b, image.header.shift(depth), image.header.shift(stage - 1), shift)
}

proof fn same_digit(a: Int, b: Int, top: Int, above: Int, shift: Int) {
  require 0 <= a < 1 << 22, 0 <= b < 1 << 22, 0 <= shift <= above <= top <= 21
  require a % (1 << top) == b % (1 << top)

  spec size = 1 << (above - shift)

  claim (a >> shift) / size == a >> above and (b >> shift) / size == b >> above
  claim (a >> shift) % size == (b >> shift) % size

  digit_is_in_low_bits(a, top, above, shift)
  digit_is_in_low_bits(b, top, above, shift)
  code_splits(a, above, shift, u32(size - 1))
  code_splits(b, above, shift, u32(size - 1))
}

proof fn digit_is_in_low_bits(code: Int, top: Int, above: Int, shift: Int) {
  require 0 <= code < 1 << 22, 0 <= shift <= above <= top <= 21

  spec mask = (1 << (above - shift)) - 1

  claim (code >> shift) & mask == ((code % (1 << top)) >> shift) & mask
}

spec fn same_bits(bits: [u8], a: Int, b: Int, width: Int) -> Bool {
  every at in 0..width { bit_at(bits, a + at) == bit_at(bits, b + at) }
}

// This lemma and the next pass `bits` to ordinary code, so they have to limit its size. The prover
// takes that limit for granted in this folder, but not in a program that adds the package.
proof fn pieces_compare(bits: [u8], a: Int, b: Int, done: Int, width: Int) {
  require 0 <= a, 0 <= b, 0 <= done, 0 <= width <= piece_bits, bits.size <= Size.max_items()
  require fits(a + done + width, bits), fits(b + done + width, bits), same_bits(bits, a, b, done)
  claim if read_piece(bits, a + done, width) == read_piece(bits, b + done, width) {
    same_bits(bits, a, b, done + width)
  } by {
    piece_has_bits(bits, a + done, width)
    piece_has_bits(bits, b + done, width)
  }
}

proof fn piece_has_bits(bits: [u8], at: Int, width: Int) {
  require 0 <= at, 0 <= width <= piece_bits, fits(at + width, bits), bits.size <= Size.max_items()
  claim stream.word_matches(read_piece(bits, at, width), bits, at, 0, width)

  stream.shifted_load_matches(bits, at)
}

proof fn same_bits_are_same_record(table: Table, a: Int, b: Int) {
  require 0 <= a, 0 <= b, same_bits(table.bits, a, b, table.record_width())
  claim every property in 0..table.field_readers.size {
    table.image.field_at(a, property) == table.image.field_at(b, property)
  } by {
    offset = table.field_readers[property].offset
    width = table.image.header.fields[property].width
    prove every at: Int { bit_at(table.bits, at) == bit_at(table.image.body, at) }
    stream.same_bits_give_same_number(
      table.image.body,
      a + offset,
      table.image.body,
      b + offset,
      width,
    )
  }
}

// Returns a limit on the spans that unpacking this one leads to. It only has to show that it ends.
spec fn Span.work(self) -> Int {
  claim result >= 1

  1 + max(@end - @start, 0) * work_of_entry(256 - @depth)
}

spec fn work_of_entry(stages_left: Int) -> Int {
  decreases stages_left
  claim result >= 0

  if stages_left <= 0 { 0 } else { 2 + (1 << 32) * work_of_entry(stages_left - 1) }
}
