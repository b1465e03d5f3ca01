// Why the search skips no cut that the smallest layout needs.
//
// Stages are hopeful if a layout that ends with them might be within the ceiling. For any hopeful
// stages that the search has passed, it has kept the top cut, and has a stack that's as good.

part of search

spec fn Goal.is_hopeful(self, stages: [Cut], ceiling: Int) -> Bool {
  opaque
  @allows(stages) and @could_win(@summary(stages), ceiling)
}

spec fn is_before(stages: [Cut], level: Int, grain: Int) -> Bool {
  top = stages.first() else return true
  top.level < level or (top.level == level and top.grain < grain)
}

spec fn is_at(stages: [Cut], level: Int, grain: Int) -> Bool {
  stages.first() is some(top) and top.level == level and top.grain == grain
}

spec fn has_as_good(stacks: [ShapeStack], top: Summary) -> Bool {
  any stack in stacks { stack.summary().is_as_good_as(top) }
}

spec fn Goal.has_stacks(self, stacks: [ShapeStack], ceiling: Int, level: Int, grain: Int) -> Bool {
  opaque
  every stages: List<Cut> {
    if @is_hopeful(stages, ceiling) and is_before(stages, level, grain) {
      has_as_good(stacks, @summary(stages))
    }
  }
}

spec fn Goal.has_cuts(self, cuts: [Cut], ceiling: Int, level: Int, grain: Int) -> Bool {
  opaque
  every stages: List<Cut> {
    if @is_hopeful(stages, ceiling) and is_before(stages, level, grain) {
      stages.is_empty() or cuts.has(stages[0])
    }
  }
}

spec fn Goal.is_hopeless(self, ceiling: Int, level: Int, grain: Int) -> Bool {
  opaque
  every stages: List<Cut> {
    if @is_hopeful(stages, ceiling) { not is_at(stages, level, grain) }
  }
}

// Whether it has all that it needs of the cuts before this level and grain.
spec fn Search.has_passed(self, cuts: [Cut], level: Int, grain: Int) -> Bool {
  @goal().has_stacks(@stacks, @ceiling, level, grain)
    and @goal().has_cuts(cuts, @ceiling, level, grain)
}

spec fn are_floors(floors: [Int], blocks: Blocks, level: Int) -> Bool {
  every grain, floor in floors { is_floor(floor, blocks, level, grain) }
}

proof fn floors_stay_true(floors: [Int], blocks: Blocks, level: Int) {
  require are_floors(floors, blocks, level)
  claim are_floors(floors, blocks, level + 1)
}

proof fn floor_holds_for_coarser(codes: Int, blocks: Blocks, level: Int, grain: Int) {
  require is_floor(codes, blocks, level, grain)
  claim every coarser in grain..blocks.top_level() { is_floor(codes, blocks, level, coarser) }
}

proof fn search_starts(goal: Goal, stacks: [ShapeStack], ceiling: Int) {
  require has_as_good(stacks, goal.summary([]))
  claim goal.has_stacks(stacks, ceiling, 0, 0) and goal.has_cuts([], ceiling, 0, 0)
  claim is_floor(0, goal.blocks, 0, 0)
}

// No cut is tried between one level's last grain and the next level's first.
proof fn level_ends(goal: Goal, stacks: [ShapeStack], cuts: [Cut], ceiling: Int, level: Int) {
  require goal.has_stacks(stacks, ceiling, level, level + 1),
    goal.has_cuts(cuts, ceiling, level, level + 1)

  spec grain = max(level + 1 - max_block_bits, 0)

  claim goal.has_stacks(stacks, ceiling, level + 1, grain)
    and goal.has_cuts(cuts, ceiling, level + 1, grain)
}

// However the stage above is cut, it has an entry for each distinct block.
proof fn lower_stages_are_hopeful(goal: Goal, stages: [Cut], ceiling: Int) {
  require stages.size > 0, goal.is_hopeful(stages, ceiling)

  spec cut = stages[0]
  spec below = goal.summary(stages[1..])

  claim goal.is_hopeful(stages[1..], ceiling) and cut.is_tried(goal.blocks)
  claim below.has_room_for(cut.level, cut.grain)
    and goal.summary(stages) == below.carry(shape_of(cut))
  claim goal.could_win(goal.summary(stages), ceiling)

  unfold goal.is_hopeful(stages, ceiling)
  prove goal.allows(stages[1..])
    and cut.is_tried(goal.blocks)
    and below.has_room_for(cut.level, cut.grain)
  stage_has_every_block(cut, goal.blocks, below.shift)
  prove goal.blocks.count_at(below.shift) * below.width
    <= (cut.packing.size << (cut.grain - below.shift)) * below.width
}

proof fn stage_has_every_block(cut: Cut, blocks: Blocks, shift: Shift) {
  require cut.is_of(blocks), shift <= cut.grain
  claim blocks.count_at(shift) <= cut.packing.size << (cut.grain - shift)

  whole_blocks_are_floor(blocks, shift)
  finer_size_is_in_range(cut, shift)
}

proof fn better_stack_could_win(
  goal: Goal,
  a: Summary,
  b: Summary,
  least: Shape,
  shape: Shape,
  ceiling: Int,
) {
  require a.is_as_good_as(b), b.width >= 0, goal.could_win(b.carry(shape), ceiling)
  require least.level == shape.level, least.grain == shape.grain, least.size <= shape.size
  require shape.level <= goal.blocks.top_level()
  claim goal.could_win(a.carry(least), ceiling)

  (better, worse) = (a.carry(least), b.carry(shape))
  (slots, count) = (goal.code_limit.ceil_div(1 << shape.level), goal.blocks.count(shape.level))
  prove better.bits <= worse.bits
  prove slots * better.width <= slots * worse.width and count * better.width <= count * worse.width
}

// Whether each stack that could win with this shape on it has one in `added` that's as good.
spec fn Goal.has_added(
  self,
  added: [ShapeStack],
  stacks: [ShapeStack],
  shape: Shape,
  ceiling: Int,
) -> Bool {
  every stack in stacks {
    taller = stack.summary().carry(shape)
    if stack.summary().has_room_for(shape.level, shape.grain) and @could_win(taller, ceiling) {
      has_as_good(added, taller)
    }
  }
}

// Returns a stack that's as good as the stages under some hopeful ones.
spec fn Goal.stack_under(self, stacks: [ShapeStack], stages: [Cut], ceiling: Int) -> Int {
  opaque

  require 0 < stages.size <= max_code_bits, @is_hopeful(stages, ceiling)
  require @has_stacks(stacks, ceiling, stages[0].level, stages[0].grain)
  claim 0 <= result < stacks.size and stacks[result].summary().is_as_good_as(@summary(stages[1..]))

  proof lower_stages_are_hopeful(self, stages, ceiling)
  proof unfold @has_stacks(stacks, ceiling, stages[0].level, stages[0].grain)
  prove is_before(stages[1..], stages[0].level, stages[0].grain)
  prove has_as_good(stacks, @summary(stages[1..]))

  stacks.find_where(stack => stack.summary().is_as_good_as(@summary(stages[1..]))) else 0
}

proof fn least_shape_rules_out(
  goal: Goal,
  stacks: [ShapeStack],
  least: Shape,
  floor: Int,
  ceiling: Int,
) {
  spec level = least.level
  spec grain = least.grain

  require goal.has_stacks(stacks, ceiling, level, grain), is_floor(floor, goal.blocks, level, grain)
  require least.size
    == max(goal.blocks.count_at(level) + (1 << (level - grain)) - 1, floor.ceil_div(1 << grain))
  require goal.max_cuts <= max_code_bits, goal.has_added([], stacks, least, ceiling)

  claim goal.is_hopeless(ceiling, level, grain)

  prove every stages: List<Cut> {
    if goal.is_hopeful(stages, ceiling) { not is_at(stages, level, grain) }
  } by {
    if is_at(stages, level, grain) {
      cut_is_above_floor(stages[0], goal.blocks, floor)
      stack = stacks[goal.stack_under(stacks, stages, ceiling)]
      better_stack_could_win(
        goal,
        stack.summary(),
        goal.summary(stages[1..]),
        least,
        shape_of(stages[0]),
        ceiling,
      )
    }
  }
}

proof fn cut_is_above_floor(cut: Cut, blocks: Blocks, floor: Int) {
  require cut.is_of(blocks), is_floor(floor, blocks, cut.level, cut.grain)
  claim floor.ceil_div(1 << cut.grain) <= cut.packing.size
  claim blocks.count_at(cut.level) + (1 << (cut.level - cut.grain)) - 1 <= cut.packing.size

  blocks_are_staggered(cut, blocks)
}

proof fn stacks_are_added(
  goal: Goal,
  stacks: [ShapeStack],
  added: [ShapeStack],
  cut: Cut,
  ceiling: Int,
  lower: Int,
) {
  require goal.has_stacks(stacks, ceiling, cut.level, cut.grain), is_only_one(cut, goal.blocks)
  require goal.max_cuts <= max_code_bits,
    goal.has_added(added, stacks, shape_of(cut), ceiling),
    lower <= ceiling
  claim goal.has_stacks(stacks + added, lower, cut.level, cut.grain + 1)
  claim added.size > 0 or goal.is_hopeless(ceiling, cut.level, cut.grain)

  prove every stages: List<Cut> {
    if goal.is_hopeful(stages, ceiling) and is_at(stages, cut.level, cut.grain) {
      has_as_good(added, goal.summary(stages))
    }
  } by {
    lower_stages_are_hopeful(goal, stages, ceiling)
    prove stages[0] == cut
    below = stacks[goal.stack_under(stacks, stages, ceiling)].summary()
    prove has_as_good(added, below.carry(shape_of(cut)))
  }
}

// Whether no other cut is tried for this level and grain.
spec fn is_only_one(cut: Cut, blocks: Blocks) -> Bool {
  opaque
  every other: Cut {
    if other.is_tried(blocks) and other.level == cut.level and other.grain == cut.grain {
      other == cut
    }
  }
}

proof fn cut_is_kept(goal: Goal, before: [Cut], cuts: [Cut], cut: Cut, ceiling: Int, lower: Int) {
  require goal.has_cuts(before, ceiling, cut.level, cut.grain), is_only_one(cut, goal.blocks)
  require cuts.has(cut) or goal.is_hopeless(ceiling, cut.level, cut.grain)
  require lower <= ceiling, every earlier in before { cuts.has(earlier) }
  claim goal.has_cuts(cuts, lower, cut.level, cut.grain + 1)
}

proof fn hopeful_cuts_are_kept(goal: Goal, cuts: [Cut], stages: [Cut], ceiling: Int, grain: Int) {
  require goal.has_cuts(cuts, ceiling, goal.blocks.top_level(), grain)
  require stages.size <= max_code_bits, goal.is_hopeful(stages, ceiling)
  decreases stages.size
  claim every cut in stages { cuts.has(cut) }

  if stages.size > 0 {
    lower_stages_are_hopeful(goal, stages, ceiling)
    hopeful_cuts_are_kept(goal, cuts, stages[1..], ceiling, grain)
  }
}

// Each stage has a level of its own.
proof fn few_stages_fit(stages: [Cut]) {
  require is_layout(stages)
  decreases stages.size
  claim stages.is_empty() or stages.size <= stages[0].level + 1

  if stages.size > 1 { few_stages_fit(stages[1..]) }
}

proof fn search_ends(goal: Goal, cuts: [Cut], ceiling: Int, grain: Int, max_reads: Int) {
  require goal.has_cuts(cuts, ceiling, goal.blocks.top_level(), grain)
  require ceiling % 8 == 0,
    goal.can_reach(ceiling),
    goal.max_cuts == min(max_reads - 1, goal.blocks.top_level())
  claim are_enough(cuts, goal.blocks, goal.code_limit, goal.record_width, max_reads, ceiling / 8)

  prove every stages: List<Cut> {
    if is_tried(stages, goal.blocks, max_reads)
        and size_of(stages, goal.code_limit, goal.record_width) <= ceiling / 8 {
      is_made_of(stages, cuts)
    }
  } by {
    few_stages_fit(stages)
    prove goal.allows(stages) and goal.finished(goal.summary(stages)) <= ceiling
    unfold goal.is_hopeful(stages, ceiling)
    hopeful_cuts_are_kept(goal, cuts, stages, ceiling, grain)
  }

  unfold goal.can_reach(ceiling)
}
