// What the caller supplies, and the checks on it.

pub const max_code = 0x10FFFF

// Gives a value to the codes from first to last, including both.
pub data Range { first: Int, last: Int, value: i32 }

// One thing to know about every code, such as its width. The ranges may be in any order, and may
// overlap where they agree. The name is only used to report a problem.
pub data Property { name: Text, default: i32 = 0, ranges: List<Range> }

// A range that was refused, with its position in the property's list.
pub data NamedRange { index: Int, range: Range }

pub data BadRange { property: Text, culprit: NamedRange }

// Two ranges give different values to one code. `earlier` is the one that's listed first.
pub data Contradiction { property: Text, code: Int, earlier: NamedRange, later: NamedRange }

NamedRange is Shown {
  fn text(self) -> Text {
    "range {@index} ({code_text(@range.first)}..{code_text(@range.last)} = {@range.value})"
  }
}

BadRange is Shown {
  fn text(self) -> Text {
    "{@property}: {@culprit} runs backward, or goes outside U+0000..{code_text(max_code)}"
  }
}

Contradiction is Shown {
  fn text(self) -> Text {
    "{@property}: {@earlier} and {@later} contradict each other at {code_text(@code)}"
  }
}

pub fn code_text(code: Int) -> Text {
  if code < 0 { "{code}" } else { "U+{code.hex(4).upper_ascii()}" }
}

// Returns the value that the caller gave a code, or else the default.
pub spec fn Property.given(self, code: Int) -> i32 {
  @ranges.first_where(range => range.first <= code <= range.last)?.value else @default
}

pub spec fn is_well_formed(range: Range) -> Bool { 0 <= range.first <= range.last <= 0x10FFFF }
pub spec fn covers(range: Range, code: Int) -> Bool { range.first <= code <= range.last }

spec fn agree(a: Range, b: Range) -> Bool {
  a.value == b.value or a.last < b.first or b.last < a.first
}

pub spec fn is_consistent(ranges: [Range]) -> Bool {
  (every range in ranges { is_well_formed(range) }) and every i in 0..ranges.size {
    every j in 0..ranges.size { agree(ranges[i], ranges[j]) }
  }
}

spec fn is_listed(named: NamedRange, ranges: [Range]) -> Bool {
  0 <= named.index < ranges.size and ranges[named.index] == named.range
}

pub spec fn BadRange.is_true_of(self, property: Property) -> Bool {
  @property == property.name
    and is_listed(@culprit, property.ranges)
    and not is_well_formed(@culprit.range)
}

pub spec fn Contradiction.is_true_of(self, property: Property) -> Bool {
  @property == property.name
    and @earlier.index < @later.index
    and is_listed(@earlier, property.ranges)
    and is_listed(@later, property.ranges)
    and covers(@earlier.range, @code)
    and covers(@later.range, @code)
    and @earlier.range.value != @later.range.value
}

// Whether a property's ranges are all well formed, and none of them disagree below this code.
pub spec fn is_consistent_below(ranges: [Range], code: Int) -> Bool {
  (every range in ranges { is_well_formed(range) }) and every i in 0..ranges.size {
    every j in 0..ranges.size {
      agree(ranges[i], ranges[j]) or code <= max(ranges[i].first, ranges[j].first)
    }
  }
}

// Whether each of the first `count` properties is consistent.
pub spec fn are_consistent(properties: [Property], count: Int) -> Bool {
  every at, property in properties { at >= count or is_consistent(property.ranges) }
}

// Whether `order` lists every range's position, in order of their first codes.
pub spec fn is_order_of(order: [Int], ranges: [Range]) -> Bool {
  order.size == ranges.size
    and (every index in order { 0 <= index < ranges.size })
    and (every index in 0..ranges.size { order.has(index) })
    and every i in 0..order.size {
      every j in 0..i { ranges[order[j]].first <= ranges[order[i]].first }
    }
}

// Returns the positions of the property's ranges, in order of their first codes. It fails if a
// range is malformed, or if two contradict each other.
pub fn checked_order(property: Property) -> List<Int> fails BadRange | Contradiction {
  claim never panics
  claim succeeds == is_consistent(property.ranges)
  claim if succeeds { is_order_of(result, property.ranges) }
  claim if fails BadRange(bad) { bad.is_true_of(property) }
  claim if fails Contradiction(found) {
    found.is_true_of(property) and is_consistent_below(property.ranges, found.code)
  }

  ranges = property.ranges
  if ranges.find_where(range => not (0 <= range.first <= range.last <= max_code)) is some(index) {
    fail BadRange { property: property.name, culprit: NamedRange { index, range: ranges[index] } }
  }

  var order = List.filled_by(ranges.size, index => index)
  order.sort_by_int(index => ranges[index].first)
  if find_clash(ranges, order) is some((a, b)) {
    (earlier, later) = (min(a, b), max(a, b))
    fail Contradiction {
      property: property.name,
      code: ranges[b].first,
      earlier: NamedRange { index: earlier, range: ranges[earlier] },
      later: NamedRange { index: later, range: ranges[later] },
    }
  }

  order
}

// Returns the positions of two ranges that disagree about the second one's first code. No two
// disagree about a lower one.
fn find_clash(ranges: [Range], order: [Int]) -> (Int, Int)? {
  proved require every index in order { 0 <= index < ranges.size and is_well_formed(ranges[index]) }
  proved require every i in 0..order.size {
    every j in 0..i { ranges[order[j]].first <= ranges[order[i]].first }
  }

  claim if result is some((a, b)) {
    0 <= a < ranges.size
      and 0 <= b < ranges.size
      and ranges[a].value != ranges[b].value
      and covers(ranges[a], ranges[b].first)
      and every i in 0..order.size {
        every j in 0..i {
          agree(ranges[order[j]], ranges[order[i]]) or ranges[b].first <= ranges[order[i]].first
        }
      }
  } else {
    every i in 0..order.size {
      every j in 0..i { agree(ranges[order[j]], ranges[order[i]]) }
    }
  }

  // The earlier ranges that reach a code all agree, so the one that reaches furthest speaks for
  // the rest.
  var furthest = try order.first()
  for at, index in order {
    invariant every i in at..order.size { ranges[furthest].first <= ranges[order[i]].first }
    invariant every j in 0..at { ranges[order[j]].last <= ranges[furthest].last }
    invariant every j in 0..at { agree(ranges[order[j]], ranges[furthest]) }

    range = ranges[index]
    if range.first <= ranges[furthest].last and range.value != ranges[furthest].value {
      return (furthest, index)
    }

    if range.last > ranges[furthest].last { furthest = index }
  }

  none
}
