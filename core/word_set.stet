// Numbers distinct keys in order of first use. Every key has the same number of words, so unlike a
// Map of Lists, this keeps them end to end and allocates nothing for each one.

pub type WordSet {
  key_size: Size,
  pub readonly size: Size = 0,
  words: List<u64> = [],

  // An open-addressed table of ids, whose size is a power of two.
  slots: List<u32>,
}

const empty = u32.max_value()

pub fn WordSet.new(key_size: Size) -> WordSet {
  WordSet { key_size, slots: List.filled(16, empty) }
}

// Returns a key's id, which is the next one if the key is new.
pub inline fn WordSet.add(edit self, key: [u64]) -> u32 {
  require key.size == @key_size

  var at = @home(key)
  while @slots[at] != empty {
    if are_equal(@words.chunk(@slots[at], key.size), key) { return @slots[at] }
    at = (at + 1) & (@slots.size - 1)
  }

  id = u32(@size)
  @slots[at] = id
  for word in key { @words.push(word) }
  @size += 1
  if 2 * @size > @slots.size { @grow() }
  id
}

// Returns the keys end to end.
pub fn WordSet.into_words(take self) -> List<u64> { @words }

fn WordSet.grow(edit self) {
  // Growing eightfold saves most of the rehashing, but would waste memory in a large set.
  @slots = List.filled(@slots.size * if @size < 1 << 12 { 8 } else { 2 }, empty)
  for id in 0..@size {
    var at = @home(@words.chunk(id, @key_size))
    while @slots[at] != empty { at = (at + 1) & (@slots.size - 1) }
    @slots[at] = u32(id)
  }
}

// Returns the slot where a search for the key starts.
inline fn WordSet.home(self, key: [u64]) -> Int {
  var hash: u64 = 0
  for word in key {
    mixed = hash ^ word
    hash = (mixed ^ (mixed >> 29)) *% 0x9E37_79B9_7F4A_7C15
  }

  Int(hash.mul_high(u64(@slots.size)))
}

// Keys are short, so this is quicker than the call that `==` makes.
inline fn are_equal(a: [u64], b: [u64]) -> Bool {
  require a.size == b.size

  for at in 0..a.size {
    if a[at] != b[at] { return false }
  }

  true
}
