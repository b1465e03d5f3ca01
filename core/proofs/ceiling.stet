// Why some layout is always within the ceiling. Each stack stands for stages that could be built,
// and each roof for stages of whole blocks that could finish them.

part of search

// What's being searched for.
spec data Goal { blocks: Blocks, code_limit: CodeLimit, record_width: RecordWidth, max_cuts: Int }

// The first stack is always the bottom one.
spec fn Search.goal(self) -> Goal {
  Goal {
    blocks: @blocks,
    code_limit: @code_limit,
    record_width: @stacks.first()?.width else 0,
    max_cuts: @stacks.first()?.cuts_left else 0,
  }
}

spec fn Goal.allows(self, stages: [Cut]) -> Bool {
  is_layout(stages) and stages.size <= @max_cuts and every cut in stages { cut.is_tried(@blocks) }
}

// A ShapeStack whose numbers have no limits.
spec data Summary { cuts_left: Int, bits: Int, shift: Shift, width: Int, is_bottom: Bool }

spec fn ShapeStack.summary(self) -> Summary {
  Summary {
    cuts_left: @cuts_left,
    bits: @bits,
    shift: @shift,
    width: @width,
    is_bottom: @is_bottom,
  }
}

spec fn Goal.summary(self, stages: [Cut]) -> Summary {
  claim result.width >= 0

  Summary {
    cuts_left: @max_cuts - stages.size,
    bits: bits_of(stages, @record_width),
    shift: shift_over(stages),
    width: width_over(stages, @record_width),
    is_bottom: stages.is_empty(),
  }
}

spec fn shape_of(cut: Cut) -> Shape {
  Shape { level: cut.level, grain: cut.grain, size: cut.packing.size }
}

spec fn Summary.carry(self, shape: Shape) -> Summary {
  Summary {
    cuts_left: @cuts_left - 1,
    bits: @bits + 56 + (shape.size << max(shape.grain - @shift, 0)) * @width,
    shift: shape.level,
    width: (shape.size - (1 << (shape.level - shape.grain))).bit_width(),
    is_bottom: false,
  }
}

spec fn Summary.is_as_good_as(self, other: Summary) -> Bool {
  @cuts_left >= other.cuts_left
    and @bits <= other.bits
    and (@shift, @width, @is_bottom) == (other.shift, other.width, other.is_bottom)
}

spec fn Goal.finished(self, top: Summary) -> Int {
  top.bits + @code_limit.ceil_div(1 << top.shift) * top.width
}

spec fn Goal.could_win(self, top: Summary, ceiling: Int) -> Bool {
  @finished(top) <= ceiling
    or (top.cuts_left > 0 and top.bits + 56 + @blocks.count_at(top.shift) * top.width <= ceiling)
}

// Whether some layout takes no more than this many bits.
spec fn Goal.can_reach(self, bits: Int) -> Bool {
  opaque
  any stages: List<Cut> { @allows(stages) and @finished(@summary(stages)) <= bits }
}

spec fn Goal.can_build(self, top: Summary) -> Bool {
  opaque
  any stages: List<Cut> { @allows(stages) and @summary(stages) == top }
}

// Whether this many more bits can finish any stages that are like these, apart from their size.
spec fn Goal.can_finish(self, top: Summary, more: Int) -> Bool {
  opaque
  every other: Summary {
    if other == Summary { ..top, bits: other.bits } and @can_build(other) {
      @can_reach(other.bits + more)
    }
  }
}

spec fn Goal.is_roof(self, roof: Int, cuts_left: Int, level: Int) -> Bool {
  0 <= level <= max_code_bits
    and @can_finish(
      Summary {
        cuts_left,
        bits: 0,
        shift: level,
        width: max(@blocks.count_at(level) - 1, 0).bit_width(),
        is_bottom: false,
      },
      roof,
    )
}

spec fn Search.has_roofs(self) -> Bool {
  every cuts_left, row in @roofs {
    every level, roof in row { @goal().is_roof(roof, cuts_left, level) }
  }
}

// Whether each stack and each roof stands for stages that could really be built.
spec fn Search.is_sound(self) -> Bool {
  @has_roofs() and every stack in @stacks {
    stack.cuts_left <= @roofs.size and @goal().can_build(stack.summary())
  }
}

spec fn Search.has_ceiling(self) -> Bool { @ceiling % 8 == 0 and @goal().can_reach(@ceiling) }

spec fn Summary.has_room_for(self, level: Int, grain: Int) -> Bool {
  @cuts_left > 0 and @shift <= grain and level <= @shift + 12 and (@shift < level or @is_bottom)
}

proof fn cut_is_carried(goal: Goal, top: Summary, cut: Cut) {
  require goal.can_build(top), top.has_room_for(cut.level, cut.grain), cut.is_tried(goal.blocks)
  require goal.max_cuts <= max_code_bits
  claim goal.can_build(top.carry(shape_of(cut)))

  prove every stages: List<Cut> {
    if goal.allows(stages) and goal.summary(stages) == top {
      goal.can_build(top.carry(shape_of(cut)))
    }
  } by {
    taller = [cut] + stages
    prove goal.allows(taller) and goal.summary(taller) == top.carry(shape_of(cut))
  }
}

// Returns the cut in which a level's blocks don't overlap.
spec fn whole_cut(blocks: Blocks, level: Shift) -> Cut {
  opaque

  require level < blocks.top_level()
  claim result.is_tried(blocks)
  claim result.level == level
    and result.grain == level
    and result.packing.size == blocks.count_at(level)

  count = blocks.count(level)
  starts = range_list(0, count).map(id => u32(id.clamp(0, count)))
  cut = Cut {
    level,
    grain: level,
    packing: overlap.Packing { starts, size: count, least_size: count },
  }

  prove cut.is_of(blocks)
  proof unfold cut.is_tried(blocks)
  cut
}

proof fn roof_finishes(goal: Goal, top: Summary, level: Shift, roof: Int) {
  require level < goal.blocks.top_level(), top.has_room_for(level, level)
  require goal.is_roof(roof, top.cuts_left - 1, level), goal.max_cuts <= max_code_bits

  spec cut = whole_cut(goal.blocks, level)
  spec more = top.carry(shape_of(cut)).bits - top.bits + roof

  claim goal.can_finish(top, more)

  prove every other: Summary {
    if other == Summary { ..top, bits: other.bits } and goal.can_build(other) {
      goal.can_reach(other.bits + more)
    }
  } by {
    cut_is_carried(goal, other, cut)
  }
}
