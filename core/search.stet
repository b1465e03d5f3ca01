// Packs just the cuts that could be part of the smallest layout.
//
// Packing is most of a build's work, and most cuts are hopeless. This goes up through the levels,
// and skips a cut if every layout that has it must be larger than one that's known to exist. So
// `layout.choose` finds the same layout as it would among all the cuts, even in a tie.

part proofs/ceiling, proofs/floors, proofs/pruning, proofs/search

import ./blocks { Blocks }
import ./format { CodeLimit, RecordWidth, Shift, directory_header_size, max_code_bits }
import ./layout {
  Cut, bits_of, is_layout, is_made_of, is_tried, max_block_bits, shift_over, size_of, width_over,
}
import ./overlap

const directory_header_bits = 8 * directory_header_size

// What the lower stages of a layout cost, going by their shapes. Unlike layout.stet's `CutStack`,
// it doesn't say which cuts they are, so it can stand for some that haven't been packed.
//
// They take `bits` in all, and leave room for `cuts_left` more cuts. A stage on top of them would
// have an entry of `width` bits for each 2^shift codes.
type ShapeStack {
  cuts_left: Shift,
  bits: Int,
  shift: Shift,
  width: RecordWidth,
  is_bottom: Bool = false,
}

// A cut that may not have been packed yet, which takes `size` items of 2^grain codes.
type Shape { level: Shift, grain: Shift, size: Int }
  where grain <= level and 1 << (level - grain) <= size <= 1 << (max_code_bits + 1 - grain)

type Search {
  blocks: read Blocks,
  code_limit: CodeLimit,

  // Some layout takes no more bits than this, once it's padded to a whole byte.
  ceiling: Int,

  // The stacks of the cuts so far that aren't yet known to be too large.
  stacks: List<ShapeStack>,

  // For each grain, the fewest codes that the blocks of the current level could be packed into.
  floors: List<Int>,

  // `roofs[cuts_left][level]` is how few bits the stages above a cut of whole blocks can take, if
  // nothing in them overlaps.
  roofs: List<List<Int>>,
}
  claim @floors.size == @blocks.top_level()
    and every floor in @floors { 0 <= floor <= 1 << max_code_bits }
  claim every stack in @stacks { stack.is_in_range(@blocks) }
  claim every row in @roofs {
    row.size == @blocks.top_level() and every roof in row { 0 <= roof <= max_directory_bits }
  }

// Whether some layout takes at most `size` bytes, and every one that does is made of these cuts.
pub spec fn are_enough(
  cuts: [Cut],
  blocks: Blocks,
  code_limit: Int,
  record_width: Int,
  max_reads: Int,
  size: Int,
) -> Bool {
  (any stages: List<Cut> {
    is_tried(stages, blocks, max_reads) and size_of(stages, code_limit, record_width) <= size
  })
    and every stages: List<Cut> {
      if is_tried(stages, blocks, max_reads) and size_of(stages, code_limit, record_width) <= size {
        is_made_of(stages, cuts)
      }
    }
}

// Returns the cuts in order of level, and then from the coarsest grain to the finest.
pub fn promising_cuts(
  blocks: Blocks,
  code_limit: CodeLimit,
  record_width: RecordWidth,
  max_reads: Int,
) -> List<Cut> {
  // A plain `require` would keep a Table in a const from being released. AGENTS.md says why.
  proved require max_reads >= 1
  claim never panics
  claim every cut in result { cut.is_tried(blocks) }
  claim any size: Int {
    are_enough(result, blocks, code_limit, record_width, max_reads, size)
  }

  var search = Search.new(blocks, code_limit, record_width, min(max_reads - 1, blocks.top_level()))
  var cuts = List<Cut>()
  spec goal = search.goal()
  for level in 0..blocks.top_level() {
    invariant are_floors(search.floors, blocks, level)
    invariant search.has_passed(cuts, level, max(level - max_block_bits, 0))

    level_start = cuts.size
    var columns = List<List<u32>>()
    proof whole_blocks_are_floor(blocks, level)
    proof floor_holds_for_coarser(blocks.count(level) << level, blocks, level, level)
    search.raise_floors(level, blocks.count(level) << level)

    // The finest grain goes first, since its floor can rule out the others.
    for grain in max(level - max_block_bits, 0)..level + 1 {
      invariant identical(search.goal(), goal) and search.is_sound() and search.has_ceiling()
      invariant columns.is_empty() or columns.size > level - grain
      invariant every at, each in columns { blocks.are_columns(each, level, level - at) }
      invariant are_floors(search.floors, blocks, level) and search.has_passed(cuts, level, grain)

      if not search.is_promising(level, grain) { continue }

      if columns.is_empty() { columns = blocks.columns(level, grain) }
      cut = pack_cut(columns[level - grain], level, grain, proof_only(blocks))
      proof floor_holds_for_coarser(cut.packing.least_size << grain, blocks, level, grain)
      search.raise_floors(grain, cut.packing.least_size << grain)
      spec (before, packed, ceiling) = (cuts, cut, search.ceiling)
      if search.add(cut) { cuts.insert(level_start, cut) }
      proof cut_is_kept(goal, before, cuts, packed, ceiling, search.ceiling)
    }

    proof floors_stay_true(search.floors, blocks, level)
    proof level_ends(goal, search.stacks, cuts, search.ceiling, level)
  }

  proof search_ends(
    goal,
    cuts,
    search.ceiling,
    max(blocks.top_level() - max_block_bits, 0),
    max_reads,
  )
  cuts
}

fn pack_cut(columns: [u32], level: Shift, grain: Shift, blocks: ProofOnly<Blocks>) -> Cut {
  proved require level < blocks.top_level(), level - grain <= max_block_bits
  proved require blocks.are_columns(columns, level, grain)
  claim never panics
  claim result.level == level and result.grain == grain and result.is_tried(blocks)
  claim 0 <= result.packing.least_size << grain <= 1 << max_code_bits
  claim is_only_one(result, blocks)
    and is_floor(result.packing.least_size << grain, blocks, level, grain)

  proof columns_are_whole(blocks.count(level), level, grain)
  packing = overlap.pack(columns, 1 << (level - grain))
  proof packing_makes_cut(blocks, columns, level, grain, packing)
  prove every other: List<u32> {
    if blocks.are_columns(other, level, grain) { other == columns }
  } by {
    columns_are_unique(blocks, level, grain, other, columns)
  }

  prove every other: Cut {
    if other.is_tried(blocks) and other.level == level and other.grain == grain {
      other.packing == packing
    }
  }

  prove every other: Cut {
    if other.is_of(blocks) and other.level == level and other.grain == grain {
      packing.least_size <= other.packing.size
    }
  } by {
    cut_is_a_rival(other, blocks, columns)
  }

  proof least_size_is_floor(packing.least_size, blocks, level, grain)
  Cut { level, grain, packing }
}

fn Search.new(
  blocks: Blocks,
  code_limit: CodeLimit,
  record_width: RecordWidth,
  max_cuts: Shift,
) -> Search {
  spec goal = Goal { blocks, code_limit, record_width, max_cuts }

  proved require max_cuts <= blocks.top_level()
  claim never panics
  claim identical(result.goal(), goal) and result.is_sound() and result.has_ceiling()
  claim are_floors(result.floors, blocks, 0) and result.has_passed([], 0, 0)

  // Every image starts with the default record.
  bottom = ShapeStack {
    cuts_left: max_cuts,
    bits: record_width,
    shift: 0,
    width: record_width,
    is_bottom: true,
  }

  prove goal.allows([]) and goal.summary([]) == bottom.summary()
  prove goal.can_build(bottom.summary())
  var search = Search {
    blocks,
    code_limit,
    ceiling: Int.max_value(),
    stacks: [bottom],
    floors: List.filled(blocks.top_level(), 0),
    roofs: [],
  }

  for cuts_left in 0..max_cuts {
    invariant identical(search.goal(), goal) and search.roofs.size == cuts_left
    invariant every floor in search.floors { floor == 0 }
    invariant search.stacks == [bottom] and search.has_roofs() and search.ceiling == Int.max_value()

    roofs = List.filled_by(blocks.top_level(), shift => search.roof(cuts_left, shift))
    search.roofs.push(roofs)
  }

  search.lower_ceiling(bottom)
  proof search_starts(goal, search.stacks, search.ceiling)
  proof floor_holds_for_coarser(0, blocks, 0, 0)
  search
}

fn Search.roof(self, cuts_left: Shift, level: Shift) -> Int {
  proved require @has_roofs(), cuts_left <= @roofs.size, level < @blocks.top_level()
  claim never panics
  claim 0 <= result <= max_directory_bits and @goal().is_roof(result, cuts_left, level)

  width = u64(@blocks.count(level) - 1).bit_width()
  @without_overlap(ShapeStack { cuts_left, bits: 0, shift: level, width })
}

// An array that holds the blocks of one level also holds those of the levels below, and a coarser
// grain only allows fewer arrays. So a floor holds for every later level and every coarser grain.
fn Search.raise_floors(edit self, grain: Int, codes: Int) {
  proved require 0 <= grain <= @floors.size, codes <= 1 << max_code_bits
  claim never panics
  claim identical(self, Search { ..old self, floors: @floors })
  claim every at, floor in @floors {
    floor == (old @floors)[at] or (at >= grain and floor == codes)
  }

  for edit floor in @floors[grain..] { floor = max(floor, codes) }
}

fn Search.lower_ceiling(edit self, stack: ShapeStack) {
  proved require @has_roofs(), stack.is_in_range(@blocks), stack.cuts_left <= @roofs.size
  proved require @goal().can_build(stack.summary()), @has_ceiling() or @ceiling == Int.max_value()
  claim never panics
  claim @has_ceiling() and @ceiling <= old @ceiling
  claim identical(self, Search { ..old self, ceiling: @ceiling })

  bits = @without_overlap(stack)
  @ceiling = min(@ceiling, bits.round_up(8))
}

fn Search.is_promising(self, level: Int, grain: Int) -> Bool {
  proved require 0 <= grain <= level < @blocks.top_level()
  proved require are_floors(@floors, @blocks, level),
    @goal().has_stacks(@stacks, @ceiling, level, grain)
  claim never panics
  claim result or @goal().is_hopeless(@ceiling, level, grain)

  proof shape_is_in_range(@blocks.count(level), @floors[grain], level, grain)

  // Distinct blocks can't start at the same place.
  staggered = @blocks.count(level) + (1 << (level - grain)) - 1
  shape = Shape { level, grain, size: max(staggered, @floors[grain].ceil_div(1 << grain)) }
  prove if @goal().has_added([], @stacks, shape, @ceiling) {
    @goal().is_hopeless(@ceiling, level, grain)
  } by {
    least_shape_rules_out(@goal(), @stacks, shape, @floors[grain], @ceiling)
  }

  @stacks.any(stack => stack.has_room_for(level, grain) and @could_win(stack.carry(shape)))
}

// Puts a packed cut on each stack that it suits, and returns whether any of those could win.
fn Search.add(edit self, cut: Cut) -> Bool {
  proved require @is_sound(), @has_ceiling(), cut.is_tried(@blocks)
  proved require is_only_one(cut, @blocks),
    @goal().has_stacks(@stacks, @ceiling, cut.level, cut.grain)
  claim never panics
  claim @goal().has_stacks(@stacks, @ceiling, cut.level, cut.grain + 1)
  claim result or @goal().is_hopeless(old @ceiling, cut.level, cut.grain)
  claim identical(@goal(), old @goal()) and @is_sound() and @floors == old @floors
  claim @has_ceiling() and @ceiling <= old @ceiling

  shape = Shape { level: cut.level, grain: cut.grain, size: cut.packing.size }
  var added = List<ShapeStack>()
  for at, stack in @stacks {
    invariant @goal().has_added(added, @stacks[..at], shape, @ceiling)
    invariant every each in added {
      each.shift == cut.level and each.width == cut.pointer_width() and not each.is_bottom
    }

    invariant every each in added { each.is_in_range(@blocks) and each.cuts_left <= @roofs.size }
    invariant every each in added { @goal().can_build(each.summary()) }

    if not stack.has_room_for(shape.level, shape.grain) { continue }
    taller = stack.carry(shape)
    proof cut_is_carried(@goal(), stack.summary(), cut)
    if not @could_win(taller) or added.any(other => other.is_as_good_as(taller)) { continue }
    added.retain(other => not taller.is_as_good_as(other))
    added.push(taller)
  }

  for stack in added { @lower_ceiling(stack) }

  proof stacks_are_added(@goal(), @stacks, added, cut, old @ceiling, @ceiling)
  @stacks.extend(added)
  not added.is_empty()
}

// Whether the stack might still be part of a layout that's within the ceiling.
fn Search.could_win(self, stack: ShapeStack) -> Bool {
  proved require stack.is_in_range(@blocks)
  claim never panics
  claim result == @goal().could_win(stack.summary(), @ceiling)

  // However the next stage is cut, it has an entry for each distinct block.
  least_cut = directory_header_bits + @blocks.count(stack.shift) * stack.width
  @finished(stack) <= @ceiling or (stack.cuts_left > 0 and stack.bits + least_cut <= @ceiling)
}

// Returns the bits of the layout that has just the first stage above the stack.
fn Search.finished(self, stack: ShapeStack) -> Int {
  proved require stack.is_in_range(@blocks)
  claim never panics
  claim stack.bits <= result <= stack.bits + (stack.width << max_code_bits)
  claim result == @goal().finished(stack.summary())

  stack.bits + ((@code_limit + (1 << stack.shift) - 1) >> stack.shift) * stack.width
}

// Returns the bits of the smallest layout that has only whole blocks above the stack.
fn Search.without_overlap(self, stack: ShapeStack) -> Int {
  proved require @has_roofs(), stack.is_in_range(@blocks), stack.cuts_left <= @roofs.size
  claim never panics
  claim 0 <= result <= @finished(stack)
  claim @goal().can_finish(stack.summary(), result - stack.bits)

  var fewest = @finished(stack)
  for level in stack.shift..@blocks.top_level() {
    if not stack.has_room_for(level, level) { continue }
    taller = stack.carry(Shape { level, grain: level, size: @blocks.count(level) })
    proof roof_finishes(@goal(), stack.summary(), level, @roofs[taller.cuts_left][level])
    fewest = min(fewest, taller.bits + @roofs[taller.cuts_left][level])
  }

  fewest
}

// This is `CutStack.can_carry` with the read limit added. The two are kept apart, since the search
// is tested against `layout.choose`.
fn ShapeStack.has_room_for(self, level: Int, grain: Int) -> Bool {
  @cuts_left > 0
    and @shift <= grain
    and level - @shift <= max_block_bits
    and (@shift < level or @is_bottom)
}

fn ShapeStack.carry(self, shape: Shape) -> ShapeStack {
  proved require @has_few_bits(), @has_room_for(shape.level, shape.grain)
  claim never panics
  claim result.has_few_bits() and result.summary() == @summary().carry(shape)

  proof stage_is_in_range(self, shape)
  ShapeStack {
    cuts_left: @cuts_left - 1,
    bits: @bits + directory_header_bits + (shape.size << (shape.grain - @shift)) * @width,
    shift: shape.level,
    width: u64(shape.size - (1 << (shape.level - shape.grain))).bit_width(),
  }
}

// Compares two stacks that have the same cut on top.
fn ShapeStack.is_as_good_as(self, other: ShapeStack) -> Bool {
  @cuts_left >= other.cuts_left and @bits <= other.bits
}
