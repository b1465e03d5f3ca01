// Chooses how to cut the codes into stages.
//
// Two blocks of a directory are equal, or overlap, just when the blocks of codes that they stand
// for do. So how a stage packs doesn't depend on the other stages, which only set the width of its
// entries. Each block size is packed at most once, and dynamic programming then finds the best of
// all the ways to stack them.

import ./format { directory_header_size }
import ./overlap { Packing }

// Blocks have up to 4096 entries. Even for the sparsest table, the best is near the square root of
// the number of codes.
pub const max_block_bits = 12

// The distinct blocks of 2^level codes, overlapped in steps of 2^grain codes. A coarser grain finds
// less overlap, but the directory above needs fewer bits to say where a block starts.
pub data Cut { level: Int, grain: Int, packing: Packing }

// Returns how many bits it takes to say where any of the blocks starts.
pub fn Cut.pointer_width(self) -> Int { u64(@packing.size - (1 << (@level - @grain))).bit_width() }

// Returns how many entries the blocks take, if each entry stands for 2^shift codes.
pub fn Cut.entry_count(self, shift: Int) -> Int { @packing.size << (@grain - shift) }

// `cuts` has the position of each stage's Cut, starting with the records. The first stage that a
// lookup reads isn't cut, so it isn't listed. `size` is in bytes, and leaves out the parts of the
// header that every layout has.
pub data Layout { cuts: List<Int>, size: Int }

// Some stages that take `bits` in all. A stage on top of them would have an entry of `width` bits
// for each 2^shift codes.
type Stack { cuts: List<Int>, bits: Int, shift: Int, width: Int }

// Returns the smallest layout that takes at most max_reads. Of equal ones, it has the fewest reads.
pub fn choose(cuts: [Cut], code_limit: Int, record_width: Int, max_reads: Int) -> Layout {
  require max_reads >= 1
  claim result.cuts.size < max_reads

  // Every image starts with the default record.
  bottom = Stack { cuts: [], bits: record_width, shift: 0, width: record_width }
  var best = bottom.finish(code_limit), stacks: List<Stack> = [bottom]
  for depth in 1..max_reads {
    invariant every stack in stacks { stack.cuts.size < depth }

    stacks = add_stage(stacks, cuts)
    if stacks.is_empty() { break }
    for stack in stacks {
      layout = stack.finish(code_limit)
      if layout.size < best.size { best = layout }
    }
  }

  best
}

// For each cut, returns the smallest stack that it can be put on top of, with it added. The larger
// ones can be dropped, since the stages above only depend on that cut.
fn add_stage(stacks: [Stack], cuts: [Cut]) -> List<Stack> {
  claim every taller in result {
    any stack in stacks { taller.cuts.size == stack.cuts.size + 1 }
  }

  var taller = List<Stack>()
  for index, cut in cuts {
    var best: (Int, Int)? = none
    for at, stack in stacks {
      if not stack.can_carry(cut) { continue }
      bits = stack.bits + 8 * directory_header_size + cut.entry_count(stack.shift) * stack.width
      if best is some((_, fewest)) and fewest <= bits { continue }
      best = (at, bits)
    }

    (at, bits) = best else continue
    taller.push(Stack {
      cuts: stacks[at].cuts + [index],
      bits,
      shift: cut.level,
      width: cut.pointer_width(),
    })
  }

  taller
}

// Only the records can be cut into blocks of one, which stores each distinct record once.
fn Stack.can_carry(self, cut: Cut) -> Bool {
  @shift <= cut.grain
    and cut.level - @shift <= max_block_bits
    and (@shift < cut.level or @cuts.is_empty())
}

// Adds the first stage, which has entries up to the code limit.
fn Stack.finish(self, code_limit: Int) -> Layout {
  Layout { cuts: @cuts, size: (@bits + code_limit.ceil_div(1 << @shift) * @width).ceil_div(8) }
}
