// When two spellings are the same name.

// Returns what's left of a name to compare, when names are matched loosely.
pub fn loose_key(name: Str) -> List<u8> {
  name.bytes.filter(byte => byte is not (' ' | '\t' | '-' | '_')).map(byte => byte.lower_ascii())
}
