// The plain version of search.stet, which rules nothing out.

import ./blocks { Blocks }
import ./layout { Cut, max_block_bits }
import ./overlap

// Packs the blocks of every size at every grain.
pub fn all_cuts(blocks: Blocks) -> List<Cut> {
  var cuts = List<Cut>()
  for level in 0..blocks.top_level() {
    for grain in reverse max(level - max_block_bits, 0)..level + 1 {
      items = blocks.columns(level, grain)[level - grain]
      cuts.push(Cut { level, grain, packing: overlap.pack(items, 1 << (level - grain)) })
    }
  }

  cuts
}
