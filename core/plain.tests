// Slow and obvious versions of the builder's work. They call none of its code.

// Overlaps blocks greedily, and returns the array with where each block starts in it.
pub fn overlapped(blocks: [List<Int>], alignment: Int = 0) -> (List<Int>, List<Int>) {
  block_size = blocks.first()?.size else return ([], [])

  // Each chain lists its blocks, with how far each one overlaps the one before.
  var chains = List.filled_by(blocks.size, block => List.filled(1, (block, 0)))
  for overlap in reverse 1..block_size {
    if overlap % (1 << alignment) != 0 { continue }
    for block in 0..blocks.size {
      left = chains.find_where(chain => chain[chain.size - 1].0 == block) else continue
      right = chains.find_where(chain => {
        chain != chains[left]
          and blocks[chain[0].0][..overlap] == blocks[block][block_size - overlap..]
      }) else continue

      var moved = chains[right]
      moved[0].1 = overlap
      chains[left].append(moved)
      chains.remove(right)
    }
  }

  var array = List<Int>(), starts = List.filled(blocks.size, 0)
  for (block, overlap) in chains.flatten() {
    starts[block] = array.size - overlap
    array.extend(blocks[block][overlap..])
  }

  (array, starts)
}
