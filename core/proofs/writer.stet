// Why a written image means what the records do.
//
// Each stage's entries stand for blocks of codes. A directory's entry points to where its block's
// parts are in the next stage, so a lookup always reads the entry for the block that has its code.

part of writer

// Whether a stage's entries, of 2^shift codes each, have each of the cut's blocks at its start.
spec fn holds_blocks(entries: [u32], blocks: Blocks, cut: Cut, shift: Int) -> Bool {
  0 <= shift <= cut.grain
    and entries.size == cut.packing.size << (cut.grain - shift)
    and every id in 0..cut.packing.starts.size { holds_block(entries, blocks, cut, shift, id) }
}

spec fn holds_block(entries: [u32], blocks: Blocks, cut: Cut, shift: Int, id: Int) -> Bool {
  opaque

  require 0 <= shift <= cut.grain, 0 <= id < cut.packing.starts.size

  start = cut.packing.starts[id] * (1 << (cut.grain - shift))
  size = 1 << (cut.level - shift)
  start + size <= entries.size
    and every at in 0..size { entries[start + at] == blocks.part(cut.level, id, shift, at) }
}

// Whether the first `count` of the cut's blocks have been copied to their starts.
spec fn are_copied(packed: [u32], blocks: Blocks, cut: Cut, count: Int) -> Bool {
  packed.size == cut.packing.size
    and blocks.has_ids(packed, cut.grain)
    and every id, start in cut.packing.starts {
      id >= count or every at in 0..1 << (cut.level - cut.grain) {
        packed.get(start + at) is some(item) and item == blocks.part(cut.level, id, cut.grain, at)
      }
    }
}

// The parts of each block are together.
proof fn parts_are_chunks(blocks: Blocks, parts: [u32], to: Int, ids: [u32], from: Int, at: Int) {
  require 0 <= to <= from <= 21, blocks.are_parts(parts, to, ids, from), 0 <= at < ids.size

  spec size = 1 << (from - to)

  claim 0 <= at * size and at * size + size <= parts.size
  claim every low in 0..size {
    parts[at * size + low] == blocks.part(from, ids[at], to, low)
  } by {
    blocks.part_splits(from, ids[at], from, to, at, low)
  }
}

proof fn expanding_keeps_block(
  entries: [u32],
  packed: [u32],
  blocks: Blocks,
  cut: Cut,
  shift: Int,
  id: Int,
) {
  require 0 <= shift <= cut.grain, blocks.are_parts(entries, shift, packed, cut.grain)
  require 0 <= id < cut.packing.starts.size,
    are_copied(packed, blocks, cut, cut.packing.starts.size)
  require cut.packing.starts[id] + (1 << (cut.level - cut.grain)) <= packed.size
  claim holds_block(entries, blocks, cut, shift, id)

  start = Int(cut.packing.starts[id])
  (items, scale) = (1 << (cut.level - cut.grain), 1 << (cut.grain - shift))
  prove every at in 0..items * scale {
    entries[start * scale + at] == blocks.part(cut.level, id, shift, at)
  } by {
    (high, low) = (at / scale, at % scale)
    parts_are_chunks(blocks, entries, shift, packed, cut.grain, start + high)
    blocks.part_splits(cut.level, id, cut.grain, shift, high, low)
  }
}

spec fn level_at(cuts: [Cut], stage: Int) -> Int { cuts.get(stage)?.level else 0 }

spec fn are_first_ids(ids: [u32], blocks: Blocks, code_limit: Int, shift: Int) -> Bool {
  shift >= 0
    and ids.size == code_limit.ceil_div(1 << shift)
    and every slot, id in ids { id == blocks.id_in(shift, slot) }
}

proof fn slots_fit(code_limit: Int, top: Int, shift: Int) {
  require 0 <= shift <= top <= 21, 0 <= code_limit <= 1 << top
  claim 0 <= code_limit.ceil_div(1 << shift) <= 1 << (top - shift)
}

// Returns the bits of a stage of `size` entries, and of the stages after it.
spec fn bits_from(size: Int, cuts: [Cut], record_width: Int) -> Int {
  size * width_over(cuts, record_width) + bits_of(cuts, record_width)
}

proof fn bits_are_counted(size: Int, cuts: [Cut], at: Int, record_width: Int) {
  require 0 <= at < cuts.size, level_at(cuts, at + 1) <= cuts[at].grain

  spec next_size = cuts[at].packing.size << (cuts[at].grain - level_at(cuts, at + 1))

  claim bits_from(size, cuts[at..], record_width)
    == size * cuts[at].pointer_width() + 56 + bits_from(next_size, cuts[at + 1..], record_width)
}

proof fn starts_fit_pointers(cut: Cut, blocks: Blocks) {
  require cut.is_of(blocks)
  claim 0 <= cut.pointer_width() <= 21
  claim every start in cut.packing.starts { start < 1 << cut.pointer_width() }
}

proof fn records_fit(records: Records, ids: [u32]) {
  require records.is_valid(), every id in ids { id < records.count }

  spec widths = records.word_widths

  claim every id in ids {
    (id + 1) * widths.size <= records.words.size
      and every at, width in widths { records.words[id * widths.size + at] >> width == 0 }
  } by {
    prove fits(records.record(id), widths)
  }
}

// Whether the directories are those of the first few cuts. `stages` has each stage's entries.
spec fn are_directories(
  directories: [Directory],
  stages: [List<u32>],
  blocks: Blocks,
  cuts: [Cut],
) -> Bool {
  directories.size <= cuts.size
    and stages.size == directories.size + 1
    and every at, directory in directories {
      directory.size == stages[at].size
        and directory.shift == cuts[at].level
        and directory.width == cuts[at].pointer_width()
        and directory.alignment == cuts[at].grain - level_at(cuts, at + 1)
        and blocks.has_ids(stages[at], cuts[at].level)
        and holds_blocks(stages[at + 1], blocks, cuts[at], level_at(cuts, at + 1))
    }
}

spec fn has_directory(bytes: [u8], start: Int, directory: Directory, ids: [u32], cut: Cut) -> Bool {
  opaque
  has_entries(bytes, start, ids, directory.size, cut.packing.starts, directory.width)
}

// Whether the bits from `start` on are the entries of these directories.
spec fn has_directories(
  bytes: [u8],
  start: Int,
  directories: [Directory],
  stages: [List<u32>],
  cuts: [Cut],
) -> Bool {
  directories.size <= min(stages.size, cuts.size) and every at, directory in directories {
    has_directory(
      bytes,
      start + format.directory_bits(directories[..at]),
      directory,
      stages[at],
      cuts[at],
    )
  }
}

proof fn directories_are_kept(
  bytes: [u8],
  before: [u8],
  start: Int,
  directories: [Directory],
  stages: [List<u32>],
  cuts: [Cut],
) {
  require start >= 0, has_directories(before, start, directories, stages, cuts)
  require keeps(bytes, before, start + format.directory_bits(directories))
  claim has_directories(bytes, start, directories, stages, cuts)

  prove every at, directory in directories {
    has_directory(
      bytes,
      start + format.directory_bits(directories[..at]),
      directory,
      stages[at],
      cuts[at],
    )
  } by {
    first = start + format.directory_bits(directories[..at])
    prove has_directory(before, first, directory, stages[at], cuts[at])
  }
}

proof fn directory_is_added(
  bytes: [u8],
  start: Int,
  directories: [Directory],
  added: Directory,
  stages: [List<u32>],
  next: List<u32>,
  cuts: [Cut],
) {
  spec at = directories.size

  require has_directories(bytes, start, directories, stages, cuts),
    stages.size == at + 1,
    at < cuts.size
  require has_entries(
    bytes,
    start + format.directory_bits(directories),
    stages[at],
    added.size,
    cuts[at].packing.starts,
    added.width,
  )

  claim has_directories(bytes, start, directories + [added], stages + [next], cuts)
}

proof fn record_is_kept(bytes: [u8], before: [u8], record: [u64], widths: [WordWidth]) {
  require has_record(before, 0, record, widths), keeps(bytes, before, widths.sum())
  claim has_record(bytes, 0, record, widths)
}

// An image, with all that it was written from.
spec data Draft {
  image: Image,
  records: Records,
  blocks: Blocks,
  cuts: List<Cut>,
  stages: List<List<u32>>,
}

spec fn Draft.has_stages(self) -> Bool {
  header = @image.header
  header.directories.size == @cuts.size
    and (every cut in @cuts { cut.is_of(@blocks) })
    and are_directories(header.directories, @stages, @blocks, @cuts)
    and are_first_ids(@stages[0], @blocks, header.code_limit, shift_over(@cuts))
    and has_directories(
      @image.body,
      format.record_width(header.fields),
      header.directories,
      @stages,
      @cuts,
    )
    and header.record_count == @stages[@cuts.size].size
}

spec fn Draft.has_records(self) -> Bool {
  (header, widths) = (@image.header, @records.word_widths)
  ids = @stages.get(@cuts.size) else return false
  @records.is_valid()
    and @blocks.are_of(@records)
    and header.fields == @records.fields
    and header.code_limit == @records.code_limit
    and has_record(@image.body, 0, @records.default, widths)
    and has_records(
      @image.body,
      header.stage_start(@cuts.size),
      ids,
      ids.size,
      @records.words,
      widths,
    )
}

proof fn Draft.is_right(self) {
  require is_layout(@cuts), @has_stages(), @has_records()
  claim @image.header.has_possible_stages()
  claim @image.stays_inside() and has_values(@image, @records)

  header = @image.header
  prove every stage, directory in header.directories {
    every index in 0..directory.size {
      @image.block_start(stage, index) + header.block_size(stage + 1)
        <= header.stage_size(stage + 1)
    }
  } by {
    @entry_points_to_block(stage, index)
  }

  prove every property in 0..@records.fields.size {
    every code: Int {
      @image.value(code, property) == @records.value_of(code, property)
    }
  } by {
    @code_has_value(code, property)
  }
}

proof fn Draft.entry_points_to_block(self, stage: Int, index: Int) {
  require @has_stages(), 0 <= stage < @cuts.size, 0 <= index < @stages[stage].size

  spec start = @image.block_start(stage, index)
  spec size = @image.header.block_size(stage + 1)
  spec cut = @cuts[stage]
  spec shift = level_at(@cuts, stage + 1)
  spec id = @stages[stage][index]

  claim shift <= cut.level and size == 1 << (cut.level - shift)
  claim 0 <= start
    and start + size <= @stages[stage + 1].size == @image.header.stage_size(stage + 1)
  claim every at in 0..size {
    @stages[stage + 1][start + at] == @blocks.part(cut.level, id, shift, at)
  }

  directory = @image.header.directories[stage]
  entry_is_start(
    @image.body,
    @image.header.stage_start(stage),
    directory,
    @stages[stage],
    cut,
    index,
  )
  prove start == cut.packing.starts[id] * (1 << (cut.grain - shift))
  prove holds_block(@stages[stage + 1], @blocks, cut, shift, id)
}

proof fn entry_is_start(
  bytes: [u8],
  start: Int,
  directory: Directory,
  ids: [u32],
  cut: Cut,
  index: Int,
) {
  require has_directory(bytes, start, directory, ids, cut), 0 <= index < ids.size == directory.size
  require ids[index] < cut.packing.starts.size

  spec entry = cut.packing.starts[ids[index]]

  require entry < 1 << directory.width

  claim low_bits.number_at(bytes, start + index * directory.width, directory.width) == entry

  low_bits.field_is_number(entry, bytes, start + index * directory.width, 0, directory.width)
}

proof fn Draft.lookup_finds_block(self, stage: Int, code: Int) {
  require @has_stages(), 0 <= stage <= @cuts.size, 0 <= code < @image.header.code_limit
  decreases stage

  spec shift = level_at(@cuts, stage)
  spec index = @image.index(stage, code >> shift)

  claim 0 <= index < @stages[stage].size
    and @stages[stage][index] == @blocks.id_in(shift, code >> shift)

  if stage == 0 {
    slot_is_inside(code, @image.header.code_limit, shift)
  } else {
    above = level_at(@cuts, stage - 1)
    @lookup_finds_block(stage - 1, code)
    @entry_points_to_block(stage - 1, @image.index(stage - 1, code >> above))
    slot_splits(code, above, shift)
    digit = (code >> shift) % (1 << (above - shift))
    @blocks.part_splits(@blocks.top_level(), 0, above, shift, code >> above, digit)
  }
}

proof fn slot_is_inside(code: Int, code_limit: CodeLimit, shift: Shift) {
  require 0 <= code < code_limit
  claim 0 <= code >> shift < code_limit.ceil_div(1 << shift)
}

proof fn slot_splits(code: Int, above: Int, shift: Int) {
  require 0 <= code < 1 << 21, 0 <= shift <= above <= 21

  spec size = 1 << (above - shift)

  claim (code >> shift) / size == code >> above
  claim code >> shift == (code >> above) * size + (code >> shift) % size
}

proof fn Draft.code_has_value(self, code: Int, property: Int) {
  require @has_stages(), @has_records(), 0 <= property < @records.fields.size
  claim @image.value(code, property) == @records.value_of(code, property)

  if 0 <= code < @records.code_limit {
    @lookup_finds_block(@cuts.size, code)
    id = @stages[@cuts.size][@image.index(@cuts.size, code)]
    field_has_value(@image, @records, @image.record_start(code), @records.record(id), property)
  } else {
    field_has_value(@image, @records, 0, @records.default, property)
  }
}

proof fn field_has_value(image: Image, records: Records, start: Int, record: [u64], property: Int) {
  require records.has_places(),
    image.header.fields == records.fields,
    0 <= property < records.fields.size
  require has_record(image.body, start, record, records.word_widths)
  claim image.field_at(start, property) == records.value(record, property)

  place = records.places[property]
  word_start = start + records.word_widths[..place.word].sum()
  low_bits.field_is_number(
    record[place.word],
    image.body,
    word_start,
    place.shift,
    records.fields[property].width,
  )
}
