// Why a track's changes give each code the value that its property gave it.

part of records

spec fn Track.given(self, code: Int) -> i32 { @property.given(code) }

// Whether the first `count` changes rise from code 0, and each has the value up to the next.
spec fn are_changes_of(
  changes: [Change],
  count: Int,
  property: Property,
  lowest: Int,
  highest: Int,
) -> Bool {
  1 <= count <= changes.size and changes[0].code == 0 and every at in 0..count - 1 {
    changes[at].code < changes[at + 1].code
      and lowest <= changes[at].value <= highest
      and every code in changes[at].code..changes[at + 1].code {
        property.given(code) == changes[at].value
      }
  }
}

spec fn Track.is_valid(self) -> Bool {
  limit = @field.base + (1 << @field.width)
  @changes.last() == never_reached
    and are_changes_of(@changes, @changes.size, @property, @field.base, limit - 1)
    and 0 <= @end <= max_code + 1
    and @shift + @field.width <= max_word_bits
    and every code: Int {
      @field.base <= @given(code) < limit
        and (0 <= code < @end or @given(code) == @property.default)
    }
}

// Whether the sweep has passed just the changes before this code.
spec fn Track.is_at(self, code: Int) -> Bool {
  @passed < @changes.size
    and code <= @changes[@passed].code
    and (@passed == 0 or @changes[@passed - 1].code < code)
    and @value == @given(code - 1)
}

// Whether the first `count` ranges give nothing but the default from `end` on.
spec fn have_passed(property: Property, order: [Int], count: Int, end: Int) -> Bool {
  every at, index in order {
    if at < count and property.ranges.get(index) is some(range) {
      range.value == property.default or range.last < end
    }
  }
}

proof fn next_range_is_given(property: Property, order: [Int], at: Int, end: Int) {
  require ranges.is_consistent(property.ranges), ranges.is_order_of(order, property.ranges)
  require 0 <= at < order.size, have_passed(property, order, at, end)

  spec range = property.ranges[order[at]]

  claim every code in end..range.first { property.given(code) == property.default }
  claim every code in range.first..range.last + 1 { property.given(code) == range.value }
}

proof fn rest_has_default(property: Property, order: [Int], end: Int) {
  require ranges.is_consistent(property.ranges), ranges.is_order_of(order, property.ranges)
  require have_passed(property, order, order.size, end)
  claim every code: Int { 0 <= code < end or property.given(code) == property.default }
}

proof fn changes_bound_values(changes: [Change], property: Property, lowest: Int, highest: Int) {
  require are_changes_of(changes, changes.size, property, lowest, highest)
  claim every code in 0..changes[changes.size - 1].code {
    lowest <= property.given(code) <= highest
  }
}

spec fn fields_of(tracks: [Track]) -> [Field] { tracks.map(track => track.field) }

// Whether its field comes before another's, in a record.
spec fn Track.is_clear_of(self, later: Track) -> Bool {
  @word != later.word or @shift + @field.width <= later.shift
}

// Whether each field is inside its word and apart from the others, and has the offset that an image
// needs once the words are put end to end.
spec fn are_placed(tracks: [Track], widths: [WordWidth]) -> Bool {
  every at, track in tracks {
    track.word < widths.size
      and track.shift + track.field.width <= widths[track.word]
      and widths[..track.word].sum() + track.shift == format.offset(fields_of(tracks), at)
      and every earlier in 0..at { tracks[earlier].is_clear_of(track) }
  }
}
