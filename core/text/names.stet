// When two spellings are the same name.

// Returns what's left of a name to compare, when names are matched loosely.
pub fn loose_key(name: Str) -> List<u8> {
  name.bytes.filter(byte => byte is not (' ' | '\t' | '-' | '_')).map(byte => byte.lower_ascii())
}

// The names that have been met, where spellings that match loosely count as one.
pub type LooseNames { by_key: Map<List<u8>, Spellings> }

// `sorted_as` can't just be the first, since the order of data lines mustn't change a name's
// number. It's the lowest in a data line, until the default or a comment settles it.
type Spellings { first: Text, sorted_as: Text, is_settled: Bool = false }

pub fn LooseNames.new() -> LooseNames { LooseNames { by_key: Map() } }

pub fn LooseNames.add(edit self, name: Str, is_data: Bool) {
  edit known =
    @by_key.get_or_insert_by(loose_key(name), () => Spellings { first: name, sorted_as: name })
  if not known.is_settled and (not is_data or name < known.sorted_as) {
    known.sorted_as = name
    known.is_settled = not is_data
  }
}

// Returns each name's first spelling, in the order that they're numbered.
pub fn LooseNames.in_order(self) -> List<Text> {
  var names = @by_key.values()
  names.sort_by(name => name.sorted_as[..])
  names.map(name => name.first)
}
