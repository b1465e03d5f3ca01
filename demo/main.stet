// Builds a table of three real Unicode properties, and describes a few characters with it.

import chartable { Table }
import ./unicode_data { capital_offset, is_letter, width }

fn main() {
  properties = unicode_data.properties()
  Console.print("{properties.sum(property => property.ranges.size).with_commas()} ranges")
  for max_reads in 1..=5 {
    image = chartable.build(properties, max_reads)
    Console.print(
      "read limit {max_reads}: {image.size.with_commas()} bytes, "
        + "in blocks of {Table.load(image).block_sizes()}"
    )
  }

  table = Table.load(chartable.build(properties, max_reads: 3))
  for char in "aé7ж字😀".chars { Console.print(describe(table, char)) }
}

fn describe(table: Table, char: Char) -> Text {
  record = table.record(Int(char))
  kind = if record.get(is_letter) == 1 { "a letter" } else { "not a letter" }
  capital = Char.of(u32(Int(char) + record.get(capital_offset))) else panic("it came from a Char")
  "{char}: {kind}, {record.get(width)} wide, capital {capital}"
}
