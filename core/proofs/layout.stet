// Why `choose` finds the smallest layout.
//
// After each round, every layout of that many cuts has a stack that needs the same stage above it
// and takes no more bits.

part of layout

// Only the records' stage can be very large, and each stage above it raises the shift.
spec fn CutStack.is_in_range(self) -> Bool {
  @cuts.size <= @shift + 1
    and if @cuts.is_empty() {
      @bits == @width
    } else {
      0 <= @bits <= (1 << 59) + @cuts.size * (1 << 27) and @width <= max_code_bits
    }
}

spec fn CutStack.bits_with(self, cut: Cut) -> Int {
  @bits + 56 + (cut.packing.size << max(cut.grain - @shift, 0)) * @width
}

spec fn CutStack.finished_size(self, code_limit: Int) -> Int {
  (@bits + code_limit.ceil_div(1 << @shift) * @width).ceil_div(8)
}

// Whether the same stage would go on top of the stack and of these stages.
spec fn CutStack.ends_like(self, stages: [Cut], record_width: Int) -> Bool {
  @cuts.size == stages.size
    and @shift == shift_over(stages)
    and @width == width_over(stages, record_width)
}

spec fn CutStack.is_of(self, cuts: [Cut], record_width: Int) -> Bool {
  (every position in @cuts { 0 <= position < cuts.size })
    and is_made_of(picked(cuts, @cuts), cuts)
    and @ends_like(picked(cuts, @cuts), record_width)
    and @bits == bits_of(picked(cuts, @cuts), record_width)
    and @is_in_range()
}

spec fn has_as_good(stacks: [CutStack], stages: [Cut], record_width: Int) -> Bool {
  any stack in stacks {
    stack.ends_like(stages, record_width) and stack.bits <= bits_of(stages, record_width)
  }
}

spec fn are_best(stacks: [CutStack], cuts: [Cut], record_width: Int, depth: Int) -> Bool {
  (every stack in stacks { stack.cuts.size == depth and stack.is_of(cuts, record_width) })
    and every other: List<Cut> {
      if is_made_of(other, cuts) and other.size == depth {
        has_as_good(stacks, other, record_width)
      }
    }
}

spec fn Layout.beats_all(
  self,
  cuts: [Cut],
  code_limit: Int,
  record_width: Int,
  reads: Int,
) -> Bool {
  every other: List<Cut> {
    if is_made_of(other, cuts) and other.size < reads {
      (@size, @cuts.size) <= (size_of(other, code_limit, record_width), other.size)
    }
  }
}

spec fn CutStack.is_added_to(self, below: CutStack, cuts: [Cut]) -> Bool {
  @cuts.first() is some(index)
    and 0 <= index < cuts.size
    and below.can_carry(cuts[index])
    and @cuts == [index] + below.cuts
    and @bits == below.bits_with(cuts[index])
    and @shift == cuts[index].level
    and @width == width_over([cuts[index]], 0)
}

spec fn are_all_added(taller: [CutStack], stacks: [CutStack], cuts: [Cut]) -> Bool {
  every stack in taller {
    any below in stacks { stack.is_added_to(below, cuts) }
  }
}

spec fn has_best_for(taller: [CutStack], stacks: [CutStack], cuts: [Cut], count: Int) -> Bool {
  every index, cut in cuts {
    every below in stacks {
      if index < count and below.can_carry(cut) {
        any stack in taller {
          stack.cuts.first() == index and stack.bits <= below.bits_with(cut)
        }
      }
    }
  }
}

proof fn stage_is_in_range(stack: CutStack, cut: Cut) {
  require stack.shift <= cut.grain

  spec entries = cut.packing.size << (cut.grain - stack.shift)

  claim 0 <= entries <= 1 << max_code_bits
  claim 0 <= entries * stack.width <= (1 << max_code_bits) * stack.width
  claim width_over([cut], 0) <= max_code_bits
}

proof fn added_stack_is_right(stack: CutStack, below: CutStack, cuts: [Cut], record_width: Int) {
  require below.is_of(cuts, record_width), stack.is_added_to(below, cuts)
  claim stack.is_of(cuts, record_width)

  cut = cuts[stack.cuts[0]]
  stage_is_in_range(below, cut)
  prove stack.cuts[1..] == below.cuts
  prove identical(picked(cuts, stack.cuts), [cut] + picked(cuts, below.cuts))
  prove identical(picked(cuts, stack.cuts)[1..], picked(cuts, below.cuts))
}

pub proof fn lower_stages_are_layout(stages: [Cut], cuts: [Cut], from: Int) {
  require is_made_of(stages, cuts), 0 <= from <= stages.size
  claim is_made_of(stages[from..], cuts)
}

proof fn best_stacks_grow(
  stacks: [CutStack],
  taller: [CutStack],
  cuts: [Cut],
  record_width: Int,
  depth: Int,
) {
  require depth >= 0, are_best(stacks, cuts, record_width, depth)
  require are_all_added(taller, stacks, cuts), has_best_for(taller, stacks, cuts, cuts.size)
  claim are_best(taller, cuts, record_width, depth + 1)

  prove every stack in taller {
    stack.cuts.size == depth + 1 and stack.is_of(cuts, record_width)
  } by {
    if stacks.first_where(below => stack.is_added_to(below, cuts)) is some(below) {
      added_stack_is_right(stack, below, cuts, record_width)
    }
  }

  prove every other: List<Cut> {
    if is_made_of(other, cuts) and other.size == depth + 1 {
      has_as_good(taller, other, record_width)
    }
  } by {
    one_is_as_good(stacks, taller, cuts, record_width, other)
  }
}

proof fn one_is_as_good(
  stacks: [CutStack],
  taller: [CutStack],
  cuts: [Cut],
  record_width: Int,
  other: [Cut],
) {
  require other.size > 0, is_made_of(other, cuts), has_as_good(stacks, other[1..], record_width)
  require are_all_added(taller, stacks, cuts), has_best_for(taller, stacks, cuts, cuts.size)
  require every stack in taller { stack.cuts.size == other.size }
  claim has_as_good(taller, other, record_width)

  lower = other[1..]
  bits = bits_of(lower, record_width)
  if stacks.first_where(s => s.ends_like(lower, record_width) and s.bits <= bits) is some(below) {
    prove cuts.has(other[0])
    if cuts.find(other[0]) is some(index) {
      prove below.can_carry(cuts[index])
      prove below.bits_with(cuts[index]) <= bits_of(other, record_width)
    }
  }
}

proof fn none_is_taller(cuts: [Cut], record_width: Int, depth: Int) {
  require depth >= 0, are_best([], cuts, record_width, depth)
  claim every other: List<Cut> {
    if other.size >= depth { not is_made_of(other, cuts) }
  } by {
    if is_made_of(other, cuts) { lower_stages_are_layout(other, cuts, other.size - depth) }
  }
}

proof fn best_stacks_are_enough(
  stacks: [CutStack],
  cuts: [Cut],
  code_limit: Int,
  record_width: Int,
  depth: Int,
) {
  require are_best(stacks, cuts, record_width, depth)
  claim every other: List<Cut> {
    if is_made_of(other, cuts) and other.size == depth {
      any stack in stacks {
        stack.finished_size(code_limit) <= size_of(other, code_limit, record_width)
      }
    }
  }
}
