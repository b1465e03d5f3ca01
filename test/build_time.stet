// Checks that values which crowd a multiplying hash take no longer to build than others.

import chartable { Property, Range }
import random
import ./cpu_clock { cpu_time }

const code_count = 100_000

// That's far more than a busy machine adds, and far less than a quadratic search does.
const max_slowdown = 20

data TooSlow { pattern: Text, slowdown: Int }

TooSlow is Shown {
  fn text(self) -> Text { "{@pattern} took {@slowdown} times as long as random values" }
}

fn main() {
  var rng = random.new(1)
  usual = build_micros(List.filled_by(code_count, _ => rng.below(1 << 31)))
  expect_quick("crowded records", crowded_records(), usual)
  expect_quick("crowded pairs", crowded_pairs(), usual)
}

fn expect_quick(pattern: Str, values: [Int], usual_micros: Int) {
  slowdown = build_micros(values) / usual_micros
  if slowdown > max_slowdown { fail TooSlow { pattern, slowdown } }
}

// Returns the CPU time of a few builds, since it's only sampled.
fn build_micros(values: [Int]) -> Int {
  ranges = List.filled_by(values.size, code => {
    Range { first: code, last: code, value: i32(values[code]) }
  })

  properties = [Property { name: "timed", ranges }]
  start = cpu_time()
  for _ in 0..10 { _ = chartable.build(properties, 3) }

  (cpu_time() - start).micros()
}

// Whether multiplying by the golden ratio puts a key in the first 1/256 of a table.
fn is_crowded(key: Int) -> Bool { (u64(key) *% 0x9E37_79B9_7F4A_7C15) >> 56 == 0 }

fn crowded_records() -> List<Int> {
  var values = List<Int>(), value = 0
  while values.size < code_count {
    if is_crowded(value) { values.push(value) }
    value += 1
  }

  values
}

// The first codes make each value its own record's id.
fn crowded_pairs() -> List<Int> {
  kinds = 8192
  var values = List.filled_by(kinds, id => id), pair = 0
  while values.size < code_count {
    (left, right) = (pair / kinds, pair % kinds)
    if is_crowded((left << 21) + right) { values.extend([left, right]) }
    pair += 1
  }

  values
}
