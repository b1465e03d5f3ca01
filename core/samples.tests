// Inputs that several modules' tests share, and the plain meaning of a list of properties.

import random
import ./ranges { Property, Range }

pub fn property(default: i32, ranges: [(Int, Int, i32)]) -> Property {
  Property {
    name: "sample",
    default,
    ranges: ranges.map(((first, last, value)) => Range { first, last, value }),
  }
}

// Returns the value that the spec says a code has.
pub fn given(property: Property, code: Int) -> i32 {
  property.ranges.first_where(range => range.first <= code <= range.last)?.value
    else property.default
}

// With only a few values, generated blocks are often equal, or overlap.
type Choice = Int where 0 <= it < 4
type Extent = Int where 0 <= it < 32
type Strokes = List<(u8, Extent, Choice)> where it.size <= 40

// A property of the first few hundred codes. The first of its values is the default.
pub data Sketch { values: [i32; 4], strokes: Strokes }
pub type Sketches = List<Sketch> where it.size <= 3

// Keeps the ranges that don't contradict an earlier one. They may still overlap.
pub fn Sketch.property(self) -> Property {
  var ranges = List<Range>()
  for (first, extent, choice) in @strokes {
    new = Range { first, last: first + extent, value: @values[choice] }
    if ranges.all(
      kept => kept.value == new.value or kept.last < new.first or new.last < kept.first
    ) {
      ranges.push(new)
    }
  }

  Property { name: "sketch", default: @values[0], ranges }
}

// Copies of earlier stretches, at any distance, make blocks that are equal or overlap at many
// sizes.
pub fn repetitive_property(edit rng: random.Rng, size: Int) -> Property {
  kinds = 2 + rng.below(6)
  var values: List<i32> = [1]
  while values.size < size {
    length = 1 + rng.below(1 << rng.below(9))
    if rng.below(2) == 0 {
      values.grow_by(length, i32(rng.below(kinds)))
    } else {
      start = rng.below(values.size)
      for at in start..start + length { values.push(values[at]) }
    }
  }

  ranges =
    List.filled_by(values.size, code => Range { first: code, last: code, value: values[code] })
  Property { name: "repetitive", ranges }
}
