// How a name gets its number: which spellings match, and then either the caller's list or the order
// of the names that a text has.

import ./lines { Line }
import ./statements { statement_at }

pub type Matching =
  // Names match if they have the same bytes.
  | exact

  // Spaces, tabs, hyphens and underscores are dropped first, and A to Z are taken as a to z.
  | loose

pub spec fn Matching.matches(self, a: Str, b: Str) -> Bool {
  match self {
    :exact => a.bytes == b.bytes
    :loose => loosened(a) == loosened(b)
  }
}

spec fn loosened(name: Str) -> [u8] {
  name.bytes
    .filter(byte => byte != ' ' and byte != '\t' and byte != '-' and byte != '_')
    .map(byte => if 'A' <= byte <= 'Z' { u8(byte - 'A' + 'a') } else { byte })
}

// Returns what's left of a name to compare, when names are matched loosely.
fn loose_key(name: Str) -> List<u8> {
  claim result == loosened(name)

  name.bytes.filter(byte => byte is not (' ' | '\t' | '-' | '_')).map(byte => byte.lower_ascii())
}

// The numbers that names have been given. Exact names are looked up without making a key.
pub type Numbering {
  pub readonly matching: Matching,
  by_key: Map<List<u8>, i32> = Map(),

  // If they were gathered from a text, these are the names, and a number is a position here.
  pub readonly names: List<Text> = [],
}

pub fn Numbering.empty(matching: Matching) -> Numbering { Numbering { matching } }

// This listed name matches an earlier one that has another number.
pub data Clash { name: Text }

pub fn Numbering.of_list(list: [(Text, i32)], matching: Matching) -> Numbering fails Clash {
  claim if succeeds { result.matching == matching }
  claim if succeeds {
    (every listed in list { result.number_of(listed.0) == listed.1 }) and every name: Text {
      result.number_of(name) is none or any listed in list { matching.matches(listed.0, name) }
    }
  }

  var numbers = Numbering.empty(matching)
  for (name, number) in list {
    if numbers.get_or_insert(name, number) != number { fail Clash { name } }
  }

  numbers
}

// Numbers the default, and the names in one field of the kept lines.
pub fn Numbering.of_text(
  lines: [Line],
  field: Int,
  default: Str,
  keep: [Str],
  matching: Matching,
) -> Numbering {
  claim result.matching == matching
  claim every name: Text {
    if result.number_of(name) is some(at) {
      0 <= at < result.names.size and matching.matches(result.names[at], name)
    }
  }

  names = gather(lines, field, default, keep, matching)
  var numbers = Numbering.empty(matching)
  for number, name in names {
    _ = numbers.get_or_insert(name, i32.of(number) else too_many_names())
  }

  numbers.names = names
  numbers
}

pub fn too_many_names() -> never { panic("a value can't number more than 2^31 names") }

pub fn Numbering.into_names(take self) -> List<Text> { @names }

pub spec fn Numbering.number_of(self, name: Str) -> i32? {
  @by_key.get(if @matching is :loose { loosened(name) } else { name.bytes })
}

pub fn Numbering.get(self, name: Str) -> i32? {
  claim result == @number_of(name)

  match @matching {
    :exact => @by_key.get(name.bytes)
    :loose => @by_key.get(loose_key(name))
  }
}

// Returns the name's number, after giving it this one if it had none.
fn Numbering.get_or_insert(edit self, name: Str, number: i32) -> i32 {
  claim result == ((old self).number_of(name) else number) and @matching == old @matching
  claim every other: Text {
    @number_of(other)
      == if @matching.matches(name, other) { result } else { (old self).number_of(other) }
  }

  match @matching {
    :exact => @by_key.get_or_insert(name.bytes, number)
    :loose => @by_key.get_or_insert(loose_key(name), number)
  }
}

// Returns each name once, in the order that they're numbered.
fn gather(lines: [Line], field: Int, default: Str, keep: [Str], matching: Matching) -> List<Text> {
  var met = NamesMet(matching)
  met.add(default, is_data: false)
  for at in 0..lines.size {
    statement = statement_at(lines, at) else continue
    if not statement.is_kept(keep) { continue }
    met.add_field(statement.line, field)
    if statement.form is :pair(last_half) { met.add_field(last_half, field) }
  }

  met.in_order()
}

// An exact name has only one spelling, so it needs no key and no `Spellings`.
type NamesMet = exact(Set<Text>) | loose(Map<List<u8>, Spellings>)

// `sorted_as` can't just be the first, since the order of data lines mustn't change a name's
// number. It's the lowest in a data line, until the default or a comment settles it.
type Spellings { first: Text, sorted_as: Text, is_settled: Bool = false }

fn NamesMet.new(matching: Matching) -> NamesMet {
  match matching {
    :exact => :exact(Set())
    :loose => :loose(Map())
  }
}

fn NamesMet.add_field(edit self, line: Line, field: Int) {
  if line.field(field) is some(name) and not name.is_empty() and not line.means_default(name) {
    @add(name, is_data: line.role is :data)
  }
}

fn NamesMet.add(edit self, name: Str, is_data: Bool) {
  match edit self {
    :exact(names) => { names.add(name) }
    :loose(by_key) => {
      edit known =
        by_key.get_or_insert_by(loose_key(name), () => Spellings { first: name, sorted_as: name })
      if not known.is_settled and (not is_data or name < known.sorted_as) {
        known.sorted_as = name
        known.is_settled = not is_data
      }
    }
  }
}

// Returns each name as it was first spelled. They're in byte order, loose ones by `sorted_as`.
fn NamesMet.in_order(self) -> List<Text> {
  match self {
    :exact(names) => names.keys().sorted()
    :loose(by_key) => {
      var names = by_key.values()
      names.sort_by(name => name.sorted_as[..])
      names.map(name => name.first)
    }
  }
}
