// Times building and lookups at full size, and checks every code of every table that it builds.

import chartable { Property, Range, Table, max_code }
import random
import ../demo/unicode_data

const lookup_count = 1 << 22

data WrongAnswer { code: Int, property: Text }
data TooManyReads { reads: Int }

fn main() {
  var rng = random.new(1)
  measure("unicode", unicode_data.properties())

  // The rest have a range for every code, and are as hard as we could make them.
  measure("random bits", [each_code(edit rng, (_, edit r) => r.below(2))])
  measure("rare bits", [each_code(edit rng, (_, edit r) => Int(r.below(300) == 0))])
  measure("all different", [each_code(edit rng, (code, _) => code)])
  measure("period 1021", [each_code(edit rng, (code, _) => code % 1021)])
  measure("parity", [each_code(edit rng, (code, _) => u32(code).count_ones() % 2)])
  measure("3 random words", List.filled_by(3, _ => {
    each_code(edit rng, (_, edit r) => r.below(1 << 32) - (1 << 31))
  }))
}

// Gives each code a range of its own, and shuffles them.
fn each_code(edit rng: random.Rng, value_of: fn(Int, edit random.Rng) -> Int) -> Property {
  var ranges = List.filled_by(max_code + 1, code => {
    Range { first: code, last: code, value: i32(value_of(code, edit rng)) }
  })

  rng.shuffle(edit ranges)
  Property { name: "generated", ranges }
}

fn measure(name: Str, properties: [Property]) {
  var rng = random.new(2)
  codes = List.filled_by(lookup_count, _ => u32(rng.below(max_code + 1)))
  arrays = properties.map(flat_array)
  Console.print("{name}: a flat array takes {time_lookups(codes, code => arrays[0][code])}")

  for max_reads in [1, 2, 3, 4, 22] {
    start = Clock.monotonic()
    image = chartable.build(properties, max_reads)
    build_time = Clock.monotonic() - start

    table = Table.load(image)
    if table.reads() > max_reads { fail TooManyReads { reads: table.reads() } }
    for index, array in arrays {
      for code, value in array {
        if table.get(code, index) != value {
          fail WrongAnswer { code, property: properties[index].name }
        }
      }
    }

    lookups = time_lookups(codes, code => table.get(code, 0))
    Console.print(
      "  limit {max_reads}: {table.reads()} reads, {image.size.with_commas()} bytes, "
        + "built in {build_time.ms()} ms, {lookups}"
    )
  }
}

fn flat_array(property: Property) -> List<i32> {
  var array = List.filled(max_code + 1, property.default)
  for range in property.ranges { array[range.first..range.last + 1].fill(range.value) }
  array
}

// The sum is shown so that the compiler can't drop the lookups.
fn time_lookups(codes: [u32], get: fn(Int) -> i32) -> Text {
  start = Clock.monotonic()
  var sum = 0
  for code in codes { sum +%= Int(get(code)) }
  nanoseconds = (Clock.monotonic() - start).float_seconds() * 1e9 / F64(codes.size)
  "{nanoseconds.to_fixed(1)} ns a lookup (sum {sum})"
}
