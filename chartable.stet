// Builds small multi-stage tables that give the properties of any character code in a few reads.

pub module

import ./core/format
import ./core/ranges
import ./core/reader

pub const max_code = ranges.max_code

pub type Range = ranges.Range
pub type Property = ranges.Property
pub type NamedRange = ranges.NamedRange
pub type BadRange = ranges.BadRange
pub type Contradiction = ranges.Contradiction

pub type Table = reader.Table
pub type Record = reader.Record
pub type BadImage = format.BadImage
