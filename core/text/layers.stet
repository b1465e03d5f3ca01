// Cuts ranges around the ones that are laid over them.

import ../ranges { Range, max_code }

// Returns ranges that don't overlap, and give each code the value of the last layer that covers it.
// The work depends on the number of layers, and not on how many codes they cover or share.
pub fn flatten(layers: [Range]) -> List<Range> {
  var order = List.filled_by(layers.size, index => index)
  order.sort_by_int(index => layers[index].first)

  // `started` has the positions of the layers that may cover `code`, with the top one first. A
  // layer that has ended stays there until it comes to the top.
  var visible = List<Range>(), started = Heap<Int>(), next = 0, code = 0
  while code <= max_code {
    next_start = if next < order.size { layers[order[next]].first } else { max_code + 1 }
    if next_start <= code {
      started.push(order[next], is_above)
      next += 1
    } else if started.peek() is some(top) {
      if layers[top].last < code {
        started.pop(is_above)
      } else {
        last = min(layers[top].last, next_start - 1)
        visible.push(Range { first: code, last, value: layers[top].value })
        code = last + 1
      }
    } else {
      code = next_start
    }
  }

  visible
}

fn is_above(a: Int, b: Int) -> Bool { a > b }
