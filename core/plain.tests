// Slow and obvious versions of the builder's work. They call none of its code.

import ./ranges { Property }

// Overlaps blocks greedily, and returns the array with where each block starts in it.
pub fn overlapped(blocks: [List<Int>], alignment: Int = 0) -> (List<Int>, List<Int>) {
  block_size = blocks.first()?.size else return ([], [])

  // Each chain lists its blocks, with how far each one overlaps the one before.
  var chains = List.filled_by(blocks.size, block => List.filled(1, (block, 0)))
  for overlap in reverse 1..block_size {
    if overlap % (1 << alignment) != 0 { continue }
    for block in 0..blocks.size {
      left = chains.find_where(chain => chain[chain.size - 1].0 == block) else continue
      right = chains.find_where(chain => {
        chain != chains[left]
          and blocks[chain[0].0][..overlap] == blocks[block][block_size - overlap..]
      }) else continue

      var moved = chains[right]
      moved[0].1 = overlap
      chains[left].append(moved)
      chains.remove(right)
    }
  }

  var array = List<Int>(), starts = List.filled(blocks.size, 0)
  for (block, overlap) in chains.flatten() {
    starts[block] = array.size - overlap
    array.extend(blocks[block][overlap..])
  }

  (array, starts)
}

// Returns the size of the shortest array that holds some distinct blocks, by trying every order.
pub fn shortest_array(blocks: [List<Int>]) -> Int {
  block_size = blocks[0].size

  // `shortest[set][last]` is for the blocks whose bits are in the set, ending with block `last`.
  var shortest = List.filled(1 << blocks.size, List.filled(blocks.size, blocks.size * block_size))
  for block in 0..blocks.size { shortest[1 << block][block] = block_size }
  for set in 1..shortest.size {
    for last, before in blocks {
      for next, after in blocks {
        if (set >> last) & 1 == 0 or (set >> next) & 1 == 1 { continue }
        var step = 1
        while not after.starts_with(before[step..]) { step += 1 }
        larger = set | (1 << next)
        shortest[larger][next] = min(shortest[larger][next], shortest[set][last] + step)
      }
    }
  }

  shortest[shortest.size - 1].min() else panic("there's a block")
}

// Fills an array out to a power of two, by repeating each last block that has no partner.
pub fn padded<T: Plain>(used: [T]) -> List<T> {
  var array = copy used, block_size = 1
  while block_size < array.size {
    if array.size / block_size % 2 == 1 { array.append(copy array.last_items(block_size)) }
    block_size *= 2
  }

  array
}

// What a layout costs. `bits` counts the entries of all its stages.
pub data Cost { reads: Int, bits: Int }

// Really cuts, shares and overlaps an array in every way that takes at most max_reads, and returns
// the cost of each. The array's size is a power of two, and only its first `used` entries are ever
// looked up.
pub fn all_costs(
  array: [Int],
  used: Int,
  width: Int,
  max_reads: Int,
  min_block: Int = 1,
) -> List<Cost> {
  var costs: List<Cost> = [Cost { reads: 1, bits: used * width }]
  if max_reads == 1 { return costs }
  for block_bits in 0..=12 {
    block_size = 1 << block_bits
    if block_size < min_block or block_size >= array.size { continue }

    var distinct = List<List<Int>>()
    for block in array.chunks(block_size) { distinct.push_unique(copy block) }
    for alignment in 0..=block_bits {
      (packed, starts) = overlapped(distinct, alignment)
      directory = array.chunks(block_size).map(block => {
        starts[distinct.find_where(kept => kept == block) else panic("it was added")] >> alignment
      })

      var entry_width = 0
      while directory.any(entry => entry >= 1 << entry_width) { entry_width += 1 }
      for above in all_costs(directory, used.ceil_div(block_size), entry_width, max_reads - 1, 2) {
        costs.push(Cost { reads: above.reads + 1, bits: above.bits + packed.size * width })
      }
    }
  }

  costs
}

// Returns the bytes and the reads of the best image of some properties, by building every layout.
pub fn best_image(properties: [Property], max_reads: Int) -> (Int, Int) {
  defaults = properties.map(property => property.default)
  var rows = List<List<i32>>(), width = 0
  for at, property in properties {
    var lowest = property.default, highest = property.default
    for range in property.ranges {
      rows.grow_to(range.last + 1, defaults)
      for code in range.first..=range.last { rows[code][at] = range.value }
      (lowest, highest) = (min(lowest, range.value), max(highest, range.value))
    }

    width += u64(Int(highest) - lowest).bit_width()
  }

  while rows.last() == defaults { _ = rows.pop() }
  var ids = Map<List<i32>, Int>()
  codes = rows.map(row => ids.get_or_insert(row, ids.size))
  all_costs(padded(codes), codes.size, width, max_reads)
      .map(cost => {
        header = 17 + 5 * properties.size + 7 * (cost.reads - 1)
        (header + (width + cost.bits).ceil_div(8), cost.reads)
      })
      .min()
    else panic("one read is always possible")
}
