// Reads two properties from a data file and loads their table, all as the program is compiled.

import chartable { Reading, Table, read_property }

const text: Str = embed "scripts.txt"
const script: Reading = read_property(text, "script", :any_name(field: 1, default: "Unknown"))
const is_greek: Reading = read_property(text, "is Greek", :flag, keep: ["Greek"])
const table: Table = Table.load(chartable.build([script.property, is_greek.property], max_reads: 3))

fn main() {
  for char in "q7Δ字".chars {
    record = table.record(Int(char))
    Console.print("{char}: {script.names[record.get(0)]} {record.get(1)}")
  }
}
