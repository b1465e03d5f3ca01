import random

type KeySize = Int where 1 <= it <= 4
type Count = Int where 0 <= it <= 600

test "it numbers keys as a Map would" (seed: u64, key_size: KeySize, count: Count) {
  var rng = random.new(seed), set = WordSet.new(key_size), ids = Map<List<u64>, Int>()
  for _ in 0..count {
    key = List.filled_by(key_size, _ => u64(rng.below(3)) << (10 * rng.below(6)))
    expect set.add(key) == ids.get_or_insert(key, ids.size)
  }

  expect set.size == ids.size and set.into_words() == ids.keys().flatten()
}
