// Full-size inputs, for the benchmark and for test/full_size.stet.

import chartable { Property, Range, max_code }
import random
import ../demo/unicode_data
import ./text_properties

// Apart from the first two, these have a range for every code, and are meant to be hard.
pub type Workload =
  | unicode
  | sixteen_properties
  | random_bits
  | rare_bits
  | all_different
  | odd_period
  | parity
  | three_random_words

pub fn Workload.properties(self) -> List<Property> {
  var rng = random.new(1)
  match self {
    :unicode => unicode_data.properties()
    :sixteen_properties => text_properties.properties()
    :random_bits => [each_code(_ => rng.below(2))]
    :rare_bits => [each_code(_ => Int(rng.below(300) == 0))]
    :all_different => [each_code(code => code)]
    :odd_period => [each_code(code => code % 1021)]
    :parity => [each_code(code => u32(code).count_ones() % 2)]
    :three_random_words =>
      List.filled_by(3, _ => each_code(_code => rng.below(1 << 32) - (1 << 31)))
  }
}

// Gives each code a range of its own, and shuffles them.
fn each_code(value_of: fn(Int) -> Int) -> Property {
  var ranges = List.filled_by(max_code + 1, code => {
    Range { first: code, last: code, value: i32(value_of(code)) }
  })

  var rng = random.new(2)
  rng.shuffle(edit ranges)
  Property { name: "generated", ranges }
}

// The plain way to store a property, with an item for each code.
pub fn flat_array(property: Property) -> List<i32> {
  var array = List.filled(max_code + 1, property.default)
  for range in property.ranges { array[range.first..range.last + 1].fill(range.value) }
  array
}
