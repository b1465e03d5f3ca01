// Checks that a table's shortcut keeps no more memory than README.md says.

import chartable { Property, Range, Table }
import runtime
import tasks

const shortcut_bytes = 384 << 10

// Memory is only sampled, and is handed out in large pieces, so many tables are measured at once.
const table_count = 200

data TooLarge { width: Int, bytes: Int }

TooLarge is Shown {
  fn text(self) -> Text {
    "the shortcut for {@width} properties keeps {@bytes >> 10} KB"
  }
}

fn main() {
  var tables = List<Table>()
  for width in [15, 5, 3, 1] {
    image = chartable.build(filling_properties(width), 2)
    packed = bytes_each(edit tables, () => Table.load_packed(image))
    bytes = bytes_each(edit tables, () => Table.load(image)) - packed

    // The allocator's own overhead is a few percent.
    if bytes > shortcut_bytes + shortcut_bytes / 10 { fail TooLarge { width, bytes } }
  }

  if tables.any(table => table.reads() != 2) { panic("a table of one read has no shortcut") }
}

// The tables are kept, so that later ones can't reuse their memory.
fn bytes_each<E>(edit tables: List<Table>, load: fn() -> Table fails E) -> Int fails E {
  before = memory()
  for _ in 0..table_count { tables.push(load()) }

  (memory() - before) / table_count
}

// They have enough distinct records to fill the shortcut, and repeat so that two reads pay.
fn filling_properties(width: Int) -> List<Property> {
  ranges =
    List.filled_by(0x20000, code => Range { first: code, last: code, value: i32(code % 0x10000) })
  List.filled_by(width, at => Property {
    name: "filling",
    ranges: if at == 0 { ranges } else { [] },
  })
}

fn memory() -> Int {
  _ = tasks.sleep(30ms)
  runtime.read(:memory) else panic("a native program counts its memory")
}
