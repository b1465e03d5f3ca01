#!/bin/bash
# Releases programs that add the package, each in a new project, and checks what they print. A
# user's release proves the package's claims again, assumes less, and has no proofs/found/, so the
# gate can pass while this fails. Each takes over a minute.
set -eu
package=$(cd "$(dirname "$0")/.." && pwd)
work=$(mktemp -d)
trap 'rm -rf "$work"' EXIT

# Takes a name and what the program should print, and reads its source from standard input.
release() (
  source=$(cat)
  stet new "$work/$1" tool empty > /dev/null
  cd "$work/$1"
  stet add "$package" local/chartable > log 2>&1 || { cat log; exit 1; }
  echo "$source" > src/main.stet
  stet release --fresh > log 2>&1 || { cat log; echo "$1: not released"; exit 1; }
  printed=$(out/main)
  [ "$printed" = "$2" ] || { echo "$1: printed $printed, and not $2"; exit 1; }
  echo "$1: released, and printed $printed"
)

readme_example() {
  awk -v wanted="$1" '/^```/ { inside = /stet/ && ++count == wanted; next } inside' \
    "$package/README.md"
}

# Each of README.md's examples has what it prints in a comment.
for number in $(seq "$(grep -c '^```stet' "$package/README.md")"); do
  expected=$(readme_example "$number" | sed -n 's|.*Console.print.*  // ||p')
  readme_example "$number" | release "example_$number" "$expected"
done

properties='[
  Property { name: "width", default: 1, ranges: [Range { first: 0x4E00, last: 0x9FFF, value: 2 }] },
  Property { name: "capital offset", ranges: [Range { first: 0x61, last: 0x7A, value: -32 }] },
]'

for load in load load_packed; do
  release "const_image_$load" "2 -32" <<END
import local/chartable { Property, Range, Table }

const properties: List<Property> = $properties
const image: List<u8> = chartable.build(properties, max_reads: 3)

fn main() {
  table = Table.$load(image)
  Console.print("{table.get(0x5B57, 0)} {table.get('q', 1)}")
}
END
done

# A release only proves the claims that the program reaches, so this one makes every call.
release every_call "1 1 true 1 1" <<'END'
import local/chartable { Table }

fn main() {
  reading = chartable.read_property("0041; A", "a", :any_name(1, "-"), ["A"], matching: :loose)
  image = chartable.build([reading.property], max_reads: 3)
  (table, packed) = (Table.load(image), Table.load_packed(image))
  Console.print(
    "{table.get('A', 0)} {packed.record('A').get(0)} {table.reads() <= 3} "
      + "{table.property_count()} {table.reads() - table.block_sizes().size}"
  )
}
END

# Likewise, these constants reach all the code that making a table can.
release const_tables "1 1 -32" <<END
import local/chartable { Property, Range, Table, build, read_property }

const properties: List<Property> = $properties
const image: List<u8> = build(properties, max_reads: 3)
const from_image: Table = Table.load(image)
const full: Table = Table.load(image_from_text())
const packed: Table = Table.load_packed(image_from_text())

fn image_from_text() -> List<u8> {
  reading = read_property("0041; A", "a", :any_name(1, "-"), ["A"], matching: :loose)
  build([reading.property], max_reads: 3)
}

fn main() {
  Console.print("{full.get('A', 0)} {packed.record('A').get(0)} {from_image.get('q', 1)}")
}
END
