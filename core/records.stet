// Merges the properties into one record for each code. The codes are kept as runs, so the work
// depends on the number of ranges, and not on the number of codes that they cover.

import ./ranges { Property, checked_order }

// The positions from the end of the previous run up to `end` all hold this item.
pub data Run<T> { end: u32, item: T }

// Continues the runs up to `end`, lengthening the last one if it holds the same item.
pub fn add_run<T: Plain + Equal>(edit runs: List<Run<T>>, end: Int, item: T) {
  if edit runs.last() is some(last) and last.item == item {
    last.end = u32(end)
  } else {
    runs.push(Run { end: u32(end), item })
  }
}

// A record has one value for each property.
pub data Records {
  defaults: List<i32>,

  // Every code from here on has the defaults, so a table needn't store it.
  code_limit: Int,

  // The distinct records, end to end, in order of first use. A record's id is its position.
  values: List<i32>,
  count: Int,

  // The id for each code below code_limit.
  runs: List<Run<u32>>,
}

pub fn Records.get(self, id: Int) -> [i32] { @values.chunk(id, @defaults.size) }

pub fn merge(properties: [Property]) -> Records {
  columns = properties.map(value_runs)
  defaults = properties.map(property => property.default)
  var code_limit = 0
  for column in columns {
    if column.last() is some(last) { code_limit = max(code_limit, last.end) }
  }

  var ids = Map<List<i32>, u32>(), values = List<i32>(), runs = List<Run<u32>>()
  var cursors = List.filled(columns.size, 0), record = copy defaults
  var code = 0
  while code < code_limit {
    var end = code_limit
    for property, column in columns {
      if column.get(cursors[property]) is some(passed) and passed.end == code {
        cursors[property] += 1
      }

      if column.get(cursors[property]) is some(run) {
        record[property] = run.item
        end = min(end, run.end)
      } else {
        record[property] = defaults[property]
      }
    }

    next_id = u32(ids.size)
    id: u32 = ids.get_or_insert(record, next_id)
    if id == next_id { values.extend(record) }
    add_run(edit runs, end, id)
    code = end
  }

  Records { defaults, code_limit, values, count: ids.size, runs }
}

// Returns a property's values from code 0 to the last code that doesn't have the default.
fn value_runs(property: Property) -> List<Run<i32>> {
  var runs = List<Run<i32>>(), covered = 0
  for index in checked_order(property) {
    range = property.ranges[index]
    if range.value == property.default or range.last < covered { continue }
    if range.first > covered { add_run(edit runs, range.first, property.default) }
    covered = range.last + 1
    add_run(edit runs, covered, range.value)
  }

  runs
}
