// Builds small multi-stage tables that give the properties of any character code in a few reads.

pub module

import ./core/blocks { Blocks }
import ./core/format
import ./core/layout
import ./core/ranges
import ./core/reader
import ./core/records
import ./core/search
import ./core/text/data_file
import ./core/text/entries
import ./core/text/lines
import ./core/text/names
import ./core/text/values
import ./core/writer

pub const max_code = ranges.max_code

pub type Range = ranges.Range
pub type Property = ranges.Property
pub type NamedRange = ranges.NamedRange
pub type BadRange = ranges.BadRange
pub type Contradiction = ranges.Contradiction

pub type Table = reader.Table
pub type Record = reader.Record
pub type BadImage = format.BadImage

pub type Kind = values.Kind
pub type Matching = names.Matching
pub type BadKind = values.BadKind
pub type KindFault = values.KindFault
pub type BadLine = data_file.BadLine
pub type LineFault = lines.Fault
pub type NothingKept = data_file.NothingKept
pub type ContradictingLines = entries.ContradictingLines

pub data TooFewReads { max_reads: Int }

TooFewReads is Shown {
  fn text(self) -> Text {
    "a lookup takes at least 1 read, but the limit is {@max_reads}"
  }
}

// Returns the smallest image that it can find in which a lookup takes at most max_reads array
// reads. `Table.load` reads it, and numbers the properties from 0 in the order that they have here.
pub fn build(properties: [Property], max_reads: Int) -> List<u8>
    fails TooFewReads | BadRange | Contradiction {
  claim never panics except [too_many_properties]
  claim if properties.size < 1 << 32 { too_many_properties never called }
  claim terminates

  // The image loads, and every code gives back what it was given, or else the default.
  claim if succeeds {
    gives(Table.load(result), properties) and gives(Table.load_packed(result), properties)
  }

  // It refuses just what's wrong, and what it says is wrong really is.
  claim succeeds
    == (max_reads >= 1 and every property in properties { ranges.is_consistent(property.ranges) })

  // Of several problems, it reports the read limit, or else one in the first property that has any.
  // There a malformed range comes first, and then the contradiction at the lowest code.
  claim (fails TooFewReads(_)) == (max_reads < 1)
  claim if fails BadRange(bad) {
    any at, property in properties {
      bad.is_true_of(property) and ranges.are_consistent(properties, at)
    }
  }

  claim if fails Contradiction(found) {
    any at, property in properties {
      found.is_true_of(property)
        and ranges.are_consistent(properties, at)
        and ranges.is_consistent_below(property.ranges, found.code)
    }
  }

  // The image keeps to the read limit.
  claim if succeeds { format.directory_count(result) < max_reads }
  claim if succeeds {
    Table.load(result).reads() <= max_reads and Table.load_packed(result).reads() <= max_reads
  }

  // No layout that keeps to the limit is smaller, or as small with fewer reads. That includes the
  // ones that the search rules out without packing them.
  claim if succeeds {
    is_smallest(result, records.merge(properties), Blocks.new(records.merge(properties)), max_reads)
  }

  // As a `require`, this would keep a Table in a const from being released. AGENTS.md says why.
  if properties.size >= 1 << 32 { too_many_properties() }
  if max_reads < 1 { fail TooFewReads { max_reads } }

  merged = records.merge(properties)
  blocks = Blocks.new(merged)
  record_width = format.record_width(merged.fields)
  cuts = search.promising_cuts(blocks, merged.code_limit, record_width, max_reads)
  chosen = layout.choose(cuts, merged.code_limit, record_width, max_reads)
  writer.write_image(merged, blocks, chosen.stages(cuts))
}

// An image has four bytes for their number.
fn too_many_properties() -> never { panic("an image can't have 2^32 or more properties") }

// For the kind `any_name`, a value is a position in `names`. The other kinds leave that empty.
pub data Reading { property: Property, names: List<Text> }

// Reads a property for `build` from a text in the format of Unicode's data files. If `keep` has any
// words, only the lines whose field 1 is one of them give values. `matching` is for a kind's names,
// and the words to keep are always matched exactly.
pub fn read_property(
  text: Str,
  name: Str,
  kind: Kind,
  keep: [Str] = [],
  matching: Matching = :exact,
) -> Reading fails BadKind | BadLine | NothingKept | ContradictingLines {
  claim never panics except [names.too_many_names]
  claim terminates

  // `build` never refuses what was read.
  claim if succeeds { ranges.is_consistent(result.property.ranges) }

  // There's no property unless each word to keep is on a data line.
  claim if succeeds {
    every word in keep { data_file.keeps_data(word, lines.lines_of(text)) }
  }

  // Every code gets the value that the lines give it, and no two data lines disagree.
  claim if succeeds {
    data_file.parse(text, name, kind, keep, matching) returns said and every code: Int {
      result.property.given(code) == entries.value_at(said.entries, said.default, code)
        and entries.agree_at(said.entries, code)
    }
  }

  // The names are the ones that the lines' values are positions in.
  claim if succeeds {
    data_file.parse(text, name, kind, keep, matching) returns said and result.names == said.names
  }

  // Lines that could all be read are only refused if two disagree, and then for the lowest code.
  claim if data_file.parse(text, name, kind, keep, matching) returns said {
    succeeds
      or (fails ContradictingLines(found)
        and entries.names_first_two(found, said.entries)
        and every code in 0..found.code { entries.agree_at(said.entries, code) })
  }

  parsed = data_file.parse(text, name, kind, keep, matching)
  Reading { property: entries.combine(name, parsed.default, parsed.entries), names: parsed.names }
}

// Whether a table has just these properties, for any number that it's asked about.
pub spec fn gives(table: Table, properties: [Property]) -> Bool {
  table.property_count() == properties.size and every at, property in properties {
    every code: Int {
      table.get(code, at) == property.given(code)
        and table.record(code).get(at) == property.given(code)
    }
  }
}

// Whether none of the layouts of these blocks would make a better image.
spec fn is_smallest(image: [u8], merged: records.Records, blocks: Blocks, max_reads: Int) -> Bool {
  every other: List<layout.Cut> {
    if layout.is_tried(other, blocks, max_reads) {
      (image.size, format.directory_count(image)) <= (writer.image_size(merged, other), other.size)
    }
  }
}
