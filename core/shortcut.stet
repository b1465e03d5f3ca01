// Unpacks the codes that nearly all text is made of, so that a lookup is two plain array reads.

part of reader

// These are Unicode's Basic Multilingual Plane.
const shortcut_codes = 0x10000

// A row's position has to fit in a u16.
const max_values = 0xFFFF

// A code's `width` properties are in `values`, from `rows[code]` on. If the codes have too many
// different records to fit, `rows` just ends sooner. The `where` spares a lookup its bounds check.
type Shortcut { width: Size, rows: List<u16> = [], values: List<i32> = [], last_row: u16 = 0 }
  where rows.all(row => row <= last_row) and (rows.is_empty() or last_row + width <= values.size)

simd fn Shortcut.new(table: Table) -> Shortcut {
  size = min(table.code_limit, shortcut_codes)
  cache_size = 1 << u64(size / 32).bit_width()
  var unpacker = Unpacker {
    rows: List.filled(size, u16(0)),
    blocks: List.filled(cache_size, SeenBlock {}),
    records: List.filled(cache_size, SeenRecord {}),
  }

  reached = unpacker.unpack(table, depth: 0, index: 0, first: 0, end: size)
  unpacker.rows.truncate(reached)
  width = table.columns.size
  last_row = u16(max(unpacker.values.size - width, 0))

  // allow(slow-guard): the rows are tested once here, in vectors, so that no lookup has to.
  Shortcut { width, rows: unpacker.rows, values: unpacker.values, last_row }
}

// `blocks` and `records` are caches of what's been unpacked. Each has one place for a hash, so a
// collision only means that something is unpacked twice.
type Unpacker {
  rows: List<u16>,
  values: List<i32> = [],
  blocks: List<SeenBlock>,
  records: List<SeenRecord>,
}

// The block that starts at `index` in stage `depth`, whose rows start at `code`. A directory never
// points into stage 0, so that marks an empty place.
type SeenBlock { index: u32 = 0, code: u16 = 0, depth: u8 = 0 }

type SeenRecord { index: u32 = 0, row: u16 = 0, is_used: Bool = false }

// Gives rows to the codes in first..end, whose entries in stage `depth` start at `index`. Returns
// the code that it stopped at, which is `end` unless the values are full.
fn Unpacker.unpack(edit self, table: Table, depth: Int, index: Int, first: Int, end: Int) -> Int {
  decreases table.steps.size - depth

  stage = if depth == 0 { table.first } else { table.steps[depth - 1].next }
  step = table.steps.get(depth) else return @unpack_records(table, stage, index, first, end)

  var code = first, at = stage.start + index * stage.width
  while code < end {
    block_end = min(code + (1 << stage.shift), end)
    block = Int(read_bits(table.bits, at, step.entry_mask)) * step.scale
    place = place_for(u64((block << 8) + depth), @blocks.size)
    seen = @blocks[place]
    if seen.depth == depth + 1 and seen.index == block {
      @rows.copy_items(seen.code, code, block_end - code)
    } else {
      reached = @unpack(table, depth + 1, block, code, block_end)
      if reached < block_end { return reached }
      @blocks[place] = SeenBlock { index: u32(block), code: u16(code), depth: u8(depth + 1) }
    }

    (code, at) = (block_end, at + stage.width)
  }

  end
}

inline fn Unpacker.unpack_records(
  edit self,
  table: Table,
  stage: Stage,
  index: Int,
  first: Int,
  end: Int,
) -> Int {
  for code in first..end {
    @rows[code] = @row_for(table, stage, index + code - first) else return code
  }

  end
}

// Unpacks a record unless an equal one already is, and returns its row, or none if there's no room.
inline fn Unpacker.row_for(edit self, table: Table, stage: Stage, index: Int) -> u16? {
  start = stage.start + index * stage.width
  edit seen = @records[place_for(hash_bits(table.bits, start, stage.width), @records.size)]
  seen_start = stage.start + seen.index * stage.width
  if not (seen.is_used and are_equal(table.bits, start, seen_start, stage.width)) {
    if @values.size + table.columns.size > max_values { return none }
    seen = SeenRecord { index: u32(index), row: u16(@values.size), is_used: true }
    for column in table.columns { @values.push(column.read(table.bits, start)) }
  }

  seen.row
}

const multiplier: u64 = 0x9E37_79B9_7F4A_7C15

inline fn place_for(key: u64, cache_size: Size) -> Int {
  Int((key *% multiplier).mul_high(u64(cache_size)))
}

// One load holds this many bits, wherever they start.
const piece_bits = 56

inline fn hash_bits(bits: [u8], start: Int, width: Int) -> u64 {
  var hash: u64 = 0, at = start
  while start + width - at > piece_bits {
    hash = ((hash ^ read_piece(bits, at, piece_bits)) *% multiplier).rotate_left(29)
    at += piece_bits
  }

  hash ^ read_piece(bits, at, start + width - at)
}

inline fn are_equal(bits: [u8], a: Int, b: Int, width: Int) -> Bool {
  var done = 0
  while width - done > piece_bits {
    if read_piece(bits, a + done, piece_bits) != read_piece(bits, b + done, piece_bits) {
      return false
    }

    done += piece_bits
  }

  read_piece(bits, a + done, width - done) == read_piece(bits, b + done, width - done)
}

inline fn read_piece(bits: [u8], at: Int, width: Int) -> u64 {
  (bits.load_le64(at >> 3) >> (at & 7)) & ((u64(1) << width) - 1)
}
