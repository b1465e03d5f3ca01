import random
import ./core/plain
import ./core/samples { Sketches, given, property, repetitive_property }

type MaxReads = Int where 1 <= it <= 6

test "an image, worked by hand" {
  // The records are the default and then codes 0 to 2, in two bits each, counting up from -1.
  expect build([property(0, [(1, 1, 2), (2, 2, -1)])], 3) == concat([
    "CPT1",
    [3, 0, 0, 0, 3, 0, 0, 0, 1, 0, 0, 0, 0],
    [255, 255, 255, 255, 2],
    [0b00_11_01_01],
  ])
}

test "every code gives back what it was given" (sketches: Sketches, max_reads: MaxReads) {
  properties = sketches.map(sketch => sketch.property())
  table = Table.load(build(properties, max_reads))
  expect table.reads() <= max_reads and table.property_count() == properties.size
  for code in -1..600 {
    for index, each_property in properties {
      expect table.get(code, index) == given(each_property, code)
    }
  }
}

test "the order and splitting of ranges don't change the image" (sketches: Sketches, seed: u64) {
  var rng = random.new(seed)
  properties = sketches.map(sketch => sketch.property())
  reworded = properties.map(original => {
    var pieces = List<Range>()
    for code in 0..400 {
      value = given(original, code)
      if value != original.default or rng.below(2) == 0 {
        pieces.push(Range { first: code, last: code, value })
      }
    }

    rng.shuffle(edit pieces)
    Property { ..original, ranges: pieces }
  })

  expect build(reworded, 3) == build(properties, 3)
}

// Ranges anywhere among the codes, of very different lengths. Some touch, and some state the
// default.
fn scattered_property(edit rng: random.Rng) -> Property {
  var ranges = List<Range>(), first = rng.below(3)
  while first <= max_code and ranges.size < 60 {
    last = min(first + rng.below(1 << rng.below(19)), max_code)
    ranges.push(Range { first, last, value: i32(rng.below(4) - 1) << (10 * rng.below(3)) })
    first = last + 1 + rng.below(1 << rng.below(19))
  }

  Property { name: "scattered", ranges }
}

// Says the same in pieces that overlap, contain and repeat each other, in any order.
fn in_overlapping_pieces(original: Property, edit rng: random.Rng) -> Property {
  var pieces = List<Range>()
  for range in original.ranges {
    from = range.first + rng.below(range.last - range.first + 1)
    to = from + rng.below(range.last - from + 1)
    pieces.extend([Range { ..range, last: to }, Range { ..range, first: from }])
    pieces.grow_by(rng.below(3), Range { ..range, first: from, last: to })
  }

  rng.shuffle(edit pieces)
  Property { ..original, ranges: pieces }
}

test "nor do overlapping pieces, among all the codes" (seed: u64, max_reads: MaxReads) {
  set_time_limit(120s)
  var rng = random.new(seed)
  properties = List.filled_by(3, _ => scattered_property(edit rng))
  reworded = properties.map(original => in_overlapping_pieces(original, edit rng))
  expect build(reworded, max_reads) == build(properties, max_reads)
}

test "the first and last codes, and the most extreme values" {
  set_time_limit(120s)
  (low, high) = (i32.min_value(), i32.max_value())
  max_reads = each(1, 2, 3, 4, Int.max_value())
  table = Table.load(build([property(5, [(0, 0, low), (max_code, max_code, high)])], max_reads))
  expect table.reads() <= max_reads
  expect [-1, 0, 1, 0xFFFF, max_code - 1, max_code, max_code + 1].map(code => table.get(code, 0))
    == [5, low, 5, 5, 5, high, 5]
}

test "one range may cover every code" {
  image = build([property(0, [(0, max_code, 1)])], 3)
  table = Table.load(image)
  expect [0, 0x8000, max_code, max_code + 1].map(code => table.get(code, 0)) == [1, 1, 1, 0]
  expect image.size < 64
}

test "a table may have no properties, or no ranges" {
  expect Table.load(build([], 2)).property_count() == 0
  expect Table.load(build([property(-7, [])], 2)).get(each(0, 65, max_code), 0) == -7
}

test "only ranges of the same property can contradict each other" {
  expect build([property(0, [(0, 9, 1)]), property(0, [(5, 14, 2)])], 2) succeeds

  clashing = Property { ..property(0, [(0, 9, 1), (5, 14, 2)]), name: "width" }
  expect build([property(0, []), clashing], 2) fails Contradiction {
    property: "width",
    code: 5,
    earlier: NamedRange { index: 0, .. },
    later: NamedRange { index: 1, .. },
  }
}

test "a bad range, or a limit of no reads, is refused" {
  expect build([property(0, [(0, max_code + 1, 0)])], 2) fails BadRange { .. }
  expect build([], each(0, -1)) fails TooFewReads { .. }
}

// These are the properties of README.md's first example.
fn width_and_capital() -> List<Property> {
  [property(1, [(0x4E00, 0x9FFF, 2)]), property(0, [(0x61, 0x7A, -32)])]
}

fn build_and_load(max_reads: Int, damage: fn(edit List<u8>)) -> Text {
  {
    var image = build(width_and_capital(), max_reads)
    damage(edit image)
    "{image.size} bytes, in blocks of {Table.load(image).block_sizes()}"
  } catch e {
    "{e}"
  }
}

test "a limit of no reads, or a damaged image, is refused in plain words" {
  expect build_and_load(3, _ => {}) == "138 bytes, in blocks of [32, 16]"
  expect build_and_load(0, _ => {}) == "a lookup takes at least 1 read, but the limit is 0"
  expect build_and_load(3, image => { _ = image.pop() })
    == "the table's image is cut short, or has extra bytes"
  expect build_and_load(3, image => { image[0] = 'X' })
    == "this isn't the image of a character table"
  expect build_and_load(3, image => { image[21] = 33 })
    == "the table's header describes an impossible layout"
}

test "blocks of up to 4096 entries are tried" {
  set_time_limit(120s)
  var rng = random.new(1)
  pattern = List.filled_by(4096, _ => i32(1 + rng.below(255)))
  ranges = List.filled_by(4 * 4096, code => (code, code, pattern[code % 4096]))

  // Stored once, the pattern needs a directory of no bits at all.
  image = build([property(0, ranges)], 2)
  expect Table.load(image).block_sizes() == [4096]
  expect image.size == 29 + 1 + 4096
}

// With blocks that repeat and overlap, and codes on both sides of the shortcut's end.
fn scripts() -> List<Property> {
  [
    property(1, [(0x300, 0x36F, 0), (0x4E00, 0x9FFF, 2), (0x1F600, 0x1F64F, 2)]),
    property(0, [(0x61, 0x7A, -32), (0x430, 0x44F, -32), (0x10428, 0x1044F, -40)]),
  ]
}

const compiled_image: List<u8> = build(scripts(), 3)
const compiled_table: Table = Table.load(compiled_image)
const compiled_packed_table: Table = Table.load_packed(compiled_image)

test "building and loading in a const give what they give at run time" {
  set_time_limit(120s)
  properties = scripts()
  expect compiled_image == build(properties, 3) and compiled_table.reads() == 3
  for code in -1..0x20000 {
    for index, each_property in properties {
      value = given(each_property, code)
      expect compiled_table.get(code, index) == value
      expect compiled_packed_table.record(code).get(index) == value
    }
  }
}

test "of several problems, the one that README.md names is reported" {
  clashing = Property {
    ..property(0, [(50, 59, 1), (55, 55, 2), (0, 9, 1), (5, 14, 2)]),
    name: "clashing",
  }

  malformed = Property { ..property(0, [(0, 9, 1), (5, 14, 2), (99, 98, 0)]), name: "malformed" }
  expect build([malformed, clashing], 0) fails TooFewReads { max_reads: 0 }
  expect build([malformed, clashing], 1) fails BadRange { property: "malformed", .. }
  expect build([clashing, malformed], 1) fails Contradiction { property: "clashing", code: 5, .. }
}

fn size_and_reads(properties: [Property], max_reads: Int) -> (Int, Int) {
  image = build(properties, max_reads)
  (image.size, Table.load_packed(image).reads())
}

test "the image is as small as the plain version's best" (sketches: Sketches, max_reads: MaxReads) {
  set_time_limit(120s)
  properties = sketches.map(sketch => sketch.property())
  expect size_and_reads(properties, max_reads) == plain.best_image(properties, max_reads)
}

test "so it is for several properties of thousands of codes" {
  set_time_limit(120s)
  var rng = random.new(each(1, 2))
  properties = [3000, 2000, 500].map(size => repetitive_property(edit rng, size))
  expect size_and_reads(properties, 4) == plain.best_image(properties, 4)
}

test "so it is when five reads pay" {
  set_time_limit(120s)
  properties = [
    property(0, [(700, 702, 1 << 30), (9000, 9100, 5)]),
    property(1, [(16000, 16383, 9), (4444, 4444, 7)]),
  ]
  best = plain.best_image(properties, 5)
  expect size_and_reads(properties, 5) == best
  expect best.1 == 5
}
