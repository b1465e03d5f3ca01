// Numbers distinct keys in order of first use. Every key has the same number of words, and they're
// kept end to end.

// It keeps each key twice. `ids` finds a key's id, and has to own its keys. `words` has them by id,
// which is how the claims speak of them, and is handed over as it is to become the records.
pub type WordSet {
  pub readonly key_size: Size,
  pub readonly size: Size = 0,
  words: List<u64> = [],

  // The keys are the caller's values. A Map's hash is seeded, so no choice of them makes it slow.
  ids: Map<List<u64>, u32> = Map(),
}
  claim @words.size == @size * @key_size
  claim every id in 0..@size { @ids.get(@key(id)) is some(found) and found == id }
  claim every key: List<u64> {
    if @ids.get(key) is some(id) { id < @size and @key(id) == key }
  }

// Returns one of some keys that are end to end.
pub spec fn key_in(words: [u64], id: Int, key_size: Int) -> [u64] {
  start = id * key_size
  if 0 <= start <= start + key_size <= words.size { words[start..start + key_size] } else { [] }
}

pub spec fn are_distinct(words: [u64], count: Int, key_size: Int) -> Bool {
  every id in 0..count {
    every earlier in 0..id {
      key_in(words, earlier, key_size) != key_in(words, id, key_size)
    }
  }
}

pub spec fn WordSet.key(self, id: Int) -> [u64] { key_in(@words, id, @key_size) }

pub fn WordSet.new(key_size: Size) -> WordSet {
  claim result.size == 0 and result.key_size == key_size

  WordSet { key_size }
}

// Returns a key's id, which is the next one if the key is new.
pub inline fn WordSet.add(edit self, key: [u64]) -> u32 {
  // A plain `require` would keep a Table in a const from being released. AGENTS.md says why.
  proved require key.size == @key_size, @size < 1 << 31
  claim never panics
  claim @key_size == old @key_size and old @size <= @size <= old @size + 1
  claim result < @size and @key(result) == key and (@size == old @size or result == old @size)
  claim every id in 0..old @size { @key(id) == (old self).key(id) }

  id = @ids.get_or_insert(key, u32(@size))
  if id == @size {
    for word in key { @words.push(word) }
    @size += 1
  }

  id
}

// Returns the keys end to end.
pub fn WordSet.into_words(take self) -> List<u64> {
  claim result.size == @size * @key_size
  claim every id in 0..@size { key_in(result, id, @key_size) == @key(id) }
  claim are_distinct(result, @size, @key_size)

  @words
}
