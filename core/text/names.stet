// When two spellings are the same name.

pub type Matching =
  // Names match if they have the same bytes.
  | exact

  // Spaces, tabs, hyphens and underscores are dropped first, and A to Z are taken as a to z.
  | loose

pub spec fn Matching.matches(self, a: Str, b: Str) -> Bool {
  match self {
    :exact => a.bytes == b.bytes
    :loose => loosened(a) == loosened(b)
  }
}

spec fn loosened(name: Str) -> [u8] {
  name.bytes
    .filter(byte => byte != ' ' and byte != '\t' and byte != '-' and byte != '_')
    .map(byte => if 'A' <= byte <= 'Z' { u8(byte - 'A' + 'a') } else { byte })
}

// Returns what's left of a name to compare, when names are matched loosely.
fn loose_key(name: Str) -> List<u8> {
  claim result == loosened(name)

  name.bytes.filter(byte => byte is not (' ' | '\t' | '-' | '_')).map(byte => byte.lower_ascii())
}

// The numbers that names have been given. Exact names are looked up without making a key.
pub type Numbering { pub readonly matching: Matching, by_key: Map<List<u8>, i32> }

pub fn Numbering.new(matching: Matching) -> Numbering { Numbering { matching, by_key: Map() } }

pub spec fn Numbering.number_of(self, name: Str) -> i32? {
  @by_key.get(if @matching is :loose { loosened(name) } else { name.bytes })
}

pub fn Numbering.get(self, name: Str) -> i32? {
  claim result == @number_of(name)

  match @matching {
    :exact => @by_key.get(name.bytes)
    :loose => @by_key.get(loose_key(name))
  }
}

// Returns the name's number, after giving it this one if it had none.
pub fn Numbering.get_or_insert(edit self, name: Str, number: i32) -> i32 {
  claim result == ((old self).number_of(name) else number) and @matching == old @matching
  claim every other: Text {
    @number_of(other)
      == if @matching.matches(name, other) { result } else { (old self).number_of(other) }
  }

  match @matching {
    :exact => @by_key.get_or_insert(name.bytes, number)
    :loose => @by_key.get_or_insert(loose_key(name), number)
  }
}

// The names that have been met, where spellings that match loosely count as one.
pub type LooseNames { by_key: Map<List<u8>, Spellings> }

// `sorted_as` can't just be the first, since the order of data lines mustn't change a name's
// number. It's the lowest in a data line, until the default or a comment settles it.
type Spellings { first: Text, sorted_as: Text, is_settled: Bool = false }

pub fn LooseNames.new() -> LooseNames { LooseNames { by_key: Map() } }

pub fn LooseNames.add(edit self, name: Str, is_data: Bool) {
  edit known =
    @by_key.get_or_insert_by(loose_key(name), () => Spellings { first: name, sorted_as: name })
  if not known.is_settled and (not is_data or name < known.sorted_as) {
    known.sorted_as = name
    known.is_settled = not is_data
  }
}

// Returns each name's first spelling, in the order that they're numbered.
pub fn LooseNames.in_order(self) -> List<Text> {
  var names = @by_key.values()
  names.sort_by(name => name.sorted_as[..])
  names.map(name => name.first)
}
