// Chooses how to cut the codes into stages.
//
// Two blocks of a directory are equal, or overlap, just when the blocks of codes that they stand
// for do. So how a stage packs doesn't depend on the other stages, which only set the width of its
// entries. Each block size is packed at most once, and dynamic programming then finds the best of
// all the ways to stack them.

part proofs/layout

import ./blocks { Blocks }
import ./format { CodeLimit, RecordWidth, Shift, directory_header_size, max_code_bits }
import ./overlap { Packing }

// Blocks have up to 4096 entries. Even for the sparsest table, the best is near the square root of
// the number of codes.
pub const max_block_bits = 12

// The distinct blocks of 2^level codes, overlapped in steps of 2^grain codes. A coarser grain finds
// less overlap, but the directory above needs fewer bits to say where a block starts.
pub data Cut { level: Shift, grain: Shift, packing: Packing }
  where grain <= level and 1 << (level - grain) <= packing.size <= 1 << (max_code_bits - grain)

// Whether the packing has room for every distinct block, and they agree wherever they overlap.
pub spec fn Cut.is_of(self, blocks: Blocks) -> Bool {
  (starts, block_size) = (@packing.starts, 1 << (@level - @grain))
  @level < blocks.top_level()
    and starts.size == blocks.count_at(@level)
    and (every start in starts { start + block_size <= @packing.size })
    and every a in 0..starts.size {
      every b in 0..starts.size {
        every at in 0..block_size {
          in_b = starts[a] + at - starts[b]
          if 0 <= in_b < block_size {
            blocks.part(@level, a, @grain, at) == blocks.part(@level, b, @grain, in_b)
          }
        }
      }
    }
}

// Whether this is the cut that packing gives, for its level and grain.
pub spec fn Cut.is_tried(self, blocks: Blocks) -> Bool {
  opaque

  claim if result { @is_of(blocks) }

  @is_of(blocks) and @level - @grain <= 12 and every columns: List<u32> {
    if blocks.are_columns(columns, @level, @grain) {
      if overlap.pack(columns, 1 << (@level - @grain)) returns packing { packing == @packing }
    }
  }
}

// Returns how many bits it takes to say where any of the blocks starts.
pub fn Cut.pointer_width(self) -> Int { u64(@packing.size - (1 << (@level - @grain))).bit_width() }

// Returns how many entries the blocks take, if each entry stands for 2^shift codes.
pub fn Cut.entry_count(self, shift: Int) -> Int { @packing.size << (@grain - shift) }

// `cuts` has the position of each stage's Cut, in the order that a lookup reads them. The first
// stage isn't cut, so it isn't listed. `size` is in bytes, and leaves out the parts of the header
// that every layout has.
pub data Layout { cuts: List<Int>, size: Int }

// Returns the cuts themselves, from those that it was chosen among.
pub fn Layout.stages(self, cuts: [Cut]) -> List<Cut> {
  proved require every position in @cuts { 0 <= position < cuts.size }
  claim never panics
  claim identical(result, picked(cuts, @cuts))

  @cuts.map(position => cuts[position])
}

pub spec fn Layout.is_of(self, cuts: [Cut], code_limit: Int, record_width: Int) -> Bool {
  (every position in @cuts { 0 <= position < cuts.size })
    and is_made_of(picked(cuts, @cuts), cuts)
    and @size == size_of(picked(cuts, @cuts), code_limit, record_width)
}

// In claims, a layout is a list of its stages' cuts, in the order that a lookup reads them. This is
// how many codes, as a power of two, an entry stands for in the stage that's read before them.
pub spec fn shift_over(stages: [Cut]) -> Int { stages.first()?.level else 0 }

// And this is how many bits that entry has.
pub spec fn width_over(stages: [Cut], record_width: Int) -> Int {
  cut = stages.first() else return record_width
  (cut.packing.size - (1 << (cut.level - cut.grain))).bit_width()
}

// Whether each stage's blocks are made of whole entries, and have from 2 to 4096 of them. The
// records' blocks may have just one.
pub spec fn is_layout(stages: [Cut]) -> Bool {
  every at, cut in stages {
    below = stages.get(at + 1)?.level else 0
    below <= cut.grain and cut.level <= below + 12 and (below < cut.level or at == stages.size - 1)
  }
}

// Returns the bits of these stages, with the default record and a 7-byte header for each directory.
pub spec fn bits_of(stages: [Cut], record_width: Int) -> Int {
  cut = stages.first() else return record_width
  below = stages[1..]
  entries = cut.packing.size << max(cut.grain - shift_over(below), 0)
  56 + entries * width_over(below, record_width) + bits_of(below, record_width)
}

// Returns the size in bytes with the first stage added, but not the header that all layouts have.
pub spec fn size_of(stages: [Cut], code_limit: Int, record_width: Int) -> Int {
  entries = code_limit.ceil_div(1 << shift_over(stages))
  (entries * width_over(stages, record_width) + bits_of(stages, record_width)).ceil_div(8)
}

// Whether the stages are a layout of some of these cuts.
pub spec fn is_made_of(stages: [Cut], cuts: [Cut]) -> Bool {
  is_layout(stages) and every cut in stages { cuts.has(cut) }
}

// Whether the stages are one of the layouts that the builder chooses from, for this read limit.
pub spec fn is_tried(stages: [Cut], blocks: Blocks, max_reads: Int) -> Bool {
  is_layout(stages) and stages.size < max_reads and every cut in stages { cut.is_tried(blocks) }
}

// Whether no layout of these cuts that keeps to the limit is smaller, or as small with fewer reads.
pub spec fn is_smallest(
  stages: [Cut],
  cuts: [Cut],
  code_limit: Int,
  record_width: Int,
  max_reads: Int,
) -> Bool {
  every other: List<Cut> {
    if is_made_of(other, cuts) and other.size < max_reads {
      (size_of(stages, code_limit, record_width), stages.size)
        <= (size_of(other, code_limit, record_width), other.size)
    }
  }
}

// Returns the cuts at some positions.
pub spec fn picked(cuts: [Cut], positions: [Int]) -> [Cut] {
  require every position in positions { 0 <= position < cuts.size }
  claim result.size == positions.size
  claim every at, cut in result { identical(cut, cuts[positions[at]]) }

  first = positions.first() else return []
  [cuts[first]] + picked(cuts, positions[1..])
}

// The lower stages of a layout, as the positions of their packed cuts from the top down. They take
// `bits` in all. A stage on top of them would have an entry of `width` bits for each 2^shift codes.
type CutStack { cuts: List<Int>, bits: Int, shift: Shift, width: RecordWidth }

// Returns the smallest layout that takes at most max_reads. Of equal ones, it has the fewest reads.
pub fn choose(
  cuts: [Cut],
  code_limit: CodeLimit,
  record_width: RecordWidth,
  max_reads: Int,
) -> Layout {
  // A plain `require` would keep a Table in a const from being released. AGENTS.md says why.
  proved require max_reads >= 1
  claim never panics
  claim result.cuts.size < max_reads
  claim result.is_of(cuts, code_limit, record_width)
  claim is_smallest(picked(cuts, result.cuts), cuts, code_limit, record_width, max_reads)

  // Every image starts with the default record.
  bottom = CutStack { cuts: [], bits: record_width, shift: 0, width: record_width }
  var best = bottom.finish(code_limit), stacks: List<CutStack> = [bottom]
  for depth in 1..max_reads {
    invariant are_best(stacks, cuts, record_width, depth - 1)
    invariant best.cuts.size < depth and best.is_of(cuts, code_limit, record_width)
    invariant best.beats_all(cuts, code_limit, record_width, depth)

    spec shorter = stacks
    stacks = add_stage(stacks, cuts)
    proof best_stacks_grow(shorter, stacks, cuts, record_width, depth - 1)
    if stacks.is_empty() {
      proof none_is_taller(cuts, record_width, depth)
      break
    }

    for at, stack in stacks {
      invariant best.cuts.size <= depth and best.is_of(cuts, code_limit, record_width)
      invariant best.beats_all(cuts, code_limit, record_width, depth)
      invariant every done in stacks[..at] { best.size <= done.finished_size(code_limit) }

      layout = stack.finish(code_limit)
      if layout.size < best.size { best = layout }
    }

    proof best_stacks_are_enough(stacks, cuts, code_limit, record_width, depth)
  }

  best
}

// For each cut, returns the smallest stack that it can be put on top of, with it added. The larger
// ones can be dropped, since the stages above only depend on that cut.
fn add_stage(stacks: [CutStack], cuts: [Cut]) -> List<CutStack> {
  proved require every stack in stacks { stack.is_in_range() }
  claim never panics
  claim are_all_added(result, stacks, cuts) and has_best_for(result, stacks, cuts, cuts.size)

  var taller = List<CutStack>()
  for index, cut in cuts {
    var best: (Int, Int)? = none
    for at, stack in stacks {
      invariant if best is some((found, fewest)) {
        0 <= found < at and stacks[found].can_carry(cut) and fewest == stacks[found].bits_with(cut)
      }

      invariant every done in stacks[..at] {
        if done.can_carry(cut) { best is some((_, fewest)) and fewest <= done.bits_with(cut) }
      }

      if not stack.can_carry(cut) { continue }
      proof stage_is_in_range(stack, cut)
      bits = stack.bits + 8 * directory_header_size + cut.entry_count(stack.shift) * stack.width
      if best is some((_, fewest)) and fewest <= bits { continue }
      best = (at, bits)
    }

    (at, bits) = best else continue
    taller.push(CutStack {
      cuts: [index] + stacks[at].cuts,
      bits,
      shift: cut.level,
      width: cut.pointer_width(),
    })
  }

  taller
}

// Only the records can be cut into blocks of one, which stores each distinct record once.
fn CutStack.can_carry(self, cut: Cut) -> Bool {
  @shift <= cut.grain
    and cut.level - @shift <= max_block_bits
    and (@shift < cut.level or @cuts.is_empty())
}

// Adds the first stage, which has entries up to the code limit.
fn CutStack.finish(self, code_limit: CodeLimit) -> Layout {
  proved require @is_in_range()
  claim never panics
  claim result.cuts == @cuts and result.size == @finished_size(code_limit)

  Layout { cuts: @cuts, size: (@bits + code_limit.ceil_div(1 << @shift) * @width).ceil_div(8) }
}
