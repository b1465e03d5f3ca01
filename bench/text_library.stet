// Times a text library's work: building and loading tables of real properties, and looking up
// running text in them. The times go to standard error, and the answers to standard output.

import chartable { Property, Table }
import io
import ../demo/unicode_data
import ./running_text
import ./text_properties

const builds = 20
const text_size = 1_000_000
const passes = 50

fn main() {
  text = running_text.generate(text_size)
  total =
    time_tables(unicode_data.properties(), text) + time_tables(text_properties.properties(), text)
  io.print_error("{total.ms()} ms in all")
}

fn time_tables(properties: [Property], text: [Char]) -> Duration {
  range_count = properties.sum(property => property.ranges.size)
  Console.print("{properties.size} properties, {range_count.with_commas()} ranges")

  first_start = Clock.monotonic()
  for max_reads in 2..=4 {
    var image = List<u8>(), table = Table.load(chartable.build([], 1))
    build_time = time(builds, () => { image = chartable.build(properties, max_reads) })
    load_time = time(builds, () => { table = Table.load(image) })

    var one = 0, three = 0
    one_time = time(passes, () => { one += sum_one(table, text) })
    three_time = time(passes, () => { three += sum_three(table, text) })

    Console.print("  {image.size} bytes in blocks of {table.block_sizes()}, sums {one} {three}")
    io.print_error(
      "{properties.size} properties, {max_reads} reads: "
        + "build {build_time.micros()} us, load {load_time.micros()} us, "
        + "one property {per_char(one_time)} ns, three {per_char(three_time)} ns"
    )
  }

  Clock.monotonic() - first_start
}

fn sum_one(table: Table, text: [Char]) -> Int {
  var sum = 0
  for char in text { sum += table.get(Int(char), 1) }
  sum
}

fn sum_three(table: Table, text: [Char]) -> Int {
  var sum = 0
  for char in text {
    record = table.record(Int(char))
    sum += Int(record.get(0)) + record.get(1) + record.get(2)
  }

  sum
}

// Returns the time of the quickest round, which a busy machine disturbs least.
fn time<E>(rounds: Int, round: fn() fails E) -> Duration fails E {
  var best = 1h
  for _ in 0..rounds {
    start = Clock.monotonic()
    round()
    best = min(best, Clock.monotonic() - start)
  }

  best
}

fn per_char(pass: Duration) -> F64 {
  (pass.float_seconds() * 1e11 / F64(text_size)).round() / 100.0
}
