// Numbers distinct keys in order of first use. Every key has the same number of words, so unlike a
// Map of Lists, this keeps them end to end and allocates nothing for each one.

pub type WordSet {
  pub readonly key_size: Size,
  pub readonly size: Size = 0,
  words: List<u64> = [],

  // An open-addressed table of ids, whose size is a power of two.
  slots: List<u32>,
}
  claim @words.size == @size * @key_size and @size < empty
  claim @slots.size > 0 and every id in @slots { id == empty or id < @size }

// Returns one of some keys that are end to end.
pub spec fn key_in(words: [u64], id: Int, key_size: Int) -> [u64] {
  start = id * key_size
  if 0 <= start <= start + key_size <= words.size { words[start..start + key_size] } else { [] }
}

pub spec fn WordSet.key(self, id: Int) -> [u64] { key_in(@words, id, @key_size) }

pub proof fn key_is_inside(id: Int, count: Int, key_size: Int) {
  require 0 <= id < count, key_size >= 0
  claim 0 <= id * key_size and id * key_size + key_size <= count * key_size
}

const empty = u32.max_value()

pub fn WordSet.new(key_size: Size) -> WordSet {
  claim result.size == 0 and result.key_size == key_size

  WordSet { key_size, slots: List.filled(16, empty) }
}

// Returns a key's id, which is the next one if the key is new.
pub inline fn WordSet.add(edit self, key: [u64]) -> u32 {
  require key.size == @key_size, @size < 1 << 31
  claim never panics
  claim @key_size == old @key_size and old @size <= @size <= old @size + 1
  claim result < @size and @key(result) == key and (@size == old @size or result == old @size)
  claim every id in 0..old @size { @key(id) == (old self).key(id) }

  var at = @home(key)
  while @slots[at] != empty {
    if are_equal(@words.chunk(@slots[at], key.size), key) { return @slots[at] }
    at = (at + 1) & (@slots.size - 1)
  }

  id = u32(@size)
  @slots[at] = id
  for word in key { @words.push(word) }
  @size += 1

  if 2 * @size > @slots.size { @grow() }
  id
}

// Returns the keys end to end.
pub fn WordSet.into_words(take self) -> List<u64> {
  claim result.size == @size * @key_size
  claim every id in 0..@size { key_in(result, id, @key_size) == @key(id) }

  @words
}

fn WordSet.grow(edit self) {
  proved require @slots.size < 1 << 33
  claim never panics
  claim @words == old @words and @size == old @size and @key_size == old @key_size

  // Growing eightfold saves most of the rehashing, but would waste memory in a large set.
  @slots = List.filled(@slots.size * if @size < 1 << 12 { 8 } else { 2 }, empty)
  for id in 0..@size {
    var at = @home(@words.chunk(id, @key_size))
    while @slots[at] != empty { at = (at + 1) & (@slots.size - 1) }
    @slots[at] = u32(id)
  }
}

// Returns the slot where a search for the key starts.
inline fn WordSet.home(self, key: [u64]) -> Int {
  claim 0 <= result < @slots.size

  var hash: u64 = 0
  for word in key {
    mixed = hash ^ word
    hash = (mixed ^ (mixed >> 29)) *% 0x9E37_79B9_7F4A_7C15
  }

  Int(hash.mul_high(u64(@slots.size)))
}

// Keys are short, so this is quicker than the call that `==` makes.
inline fn are_equal(a: [u64], b: [u64]) -> Bool {
  require a.size == b.size
  claim result == (a == b)

  for at in 0..a.size {
    if a[at] != b[at] { return false }
  }

  true
}
