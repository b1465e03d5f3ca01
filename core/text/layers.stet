// Cuts ranges around the ones that are laid over them.

import ../ranges { Range, covers, is_well_formed, max_code }

// Whether a range is part of one layer, and no later layer covers any of it.
pub spec fn is_visible(range: Range, layers: [Range]) -> Bool {
  any at, layer in layers {
    layer.value == range.value
      and layer.first <= range.first <= range.last <= layer.last
      and every above in at + 1..layers.size {
        layers[above].last < range.first or range.last < layers[above].first
      }
  }
}

pub spec fn reach(ranges: [Range], code: Int) -> Bool {
  any range in ranges { covers(range, code) }
}

pub spec fn are_apart(ranges: [Range]) -> Bool {
  every i in 0..ranges.size {
    every j in 0..i { ranges[j].last < ranges[i].first }
  }
}

// Returns ranges that don't overlap, and give each code the value of the last layer that covers it.
// The work depends on the number of layers, and not on how many codes they cover or share.
pub fn flatten(layers: [Range]) -> List<Range> {
  proved require every layer in layers { is_well_formed(layer) }
  claim never panics
  claim terminates
  claim are_apart(result) and every range in result { is_visible(range, layers) }
  claim every code in 0..max_code + 1 {
    if reach(layers, code) { reach(result, code) }
  }

  var order = List.filled_by(layers.size, index => index)
  order.sort_by_int(index => layers[index].first)

  // `started` has the positions of the layers that may cover `code`, with the top one first. A
  // layer that has ended stays there until it comes to the top.
  var visible = List<Range>(), started = Heap<Int>(), next = 0, code = 0
  while code <= max_code {
    decreases (max_code + 1 - code, order.size - next, started.size)
    invariant is_heap(started.items(), is_above)
    invariant every at in started.items() { 0 <= at < layers.size and layers[at].first <= code }
    invariant every done in 0..next {
      layers[order[done]].last < code or started.items().has(order[done])
    }

    // The codes below `code` are finished.
    invariant every range in visible { range.last < code and is_visible(range, layers) }
    invariant every passed in 0..code {
      if reach(layers, passed) { reach(visible, passed) }
    }

    proof heap_root_is_minimum(started.items(), is_above)
    next_start = if next < order.size { layers[order[next]].first } else { max_code + 1 }
    prove every at, layer in layers {
      layer.last < code or next_start <= layer.first or started.items().has(at)
    }

    if next_start <= code {
      started.push(order[next], is_above)
      next += 1
    } else if started.peek() is some(top) {
      if layers[top].last < code {
        started.pop(is_above)
      } else {
        last = min(layers[top].last, next_start - 1)
        visible.push(Range { first: code, last, value: layers[top].value })
        code = last + 1
      }
    } else {
      code = next_start
    }
  }

  visible
}

fn is_above(a: Int, b: Int) -> Bool { a > b }
