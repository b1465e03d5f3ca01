// Times building at full size, and lookups of random codes.

import chartable { Table, max_code }
import random
import ./workloads { Workload, flat_array }

const lookup_count = 1 << 22

fn main() {
  var rng = random.new(3)
  codes = List.filled_by(lookup_count, _ => u32(rng.below(max_code + 1)))
  for workload in Workload.all {
    properties = workload.properties()
    array = flat_array(properties[0])
    Console.print("{workload}: a flat array takes {time_lookups(codes, code => array[code])}")

    for max_reads in [1, 2, 3, 4, 5, 22] {
      start = Clock.monotonic()
      image = chartable.build(properties, max_reads)
      build_time = Clock.monotonic() - start

      table = Table.load(image)
      Console.print(
        "  limit {max_reads}: {table.reads()} reads, {image.size.with_commas()} bytes, "
          + "built in {build_time.ms()} ms, {time_lookups(codes, code => table.get(code, 0))}"
      )
    }
  }
}

// The sum is shown so that the compiler can't drop the lookups.
fn time_lookups(codes: [u32], get: fn(Int) -> i32) -> Text {
  start = Clock.monotonic()
  var sum = 0
  for code in codes { sum +%= Int(get(code)) }
  nanoseconds = (Clock.monotonic() - start).float_seconds() * 1e9 / F64(codes.size)
  "{nanoseconds.to_fixed(1)} ns a lookup (sum {sum})"
}
