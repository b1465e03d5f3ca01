// Builds tables of all 1,114,112 codes, and compares every answer with a flat array's.

import chartable { Table }
import ../bench/workloads { Workload, flat_array }

data Mistake { workload: Workload, max_reads: Int, what: Text }

Mistake is Shown {
  fn text(self) -> Text { "{@workload} with a limit of {@max_reads} reads: {@what}" }
}

fn main() {
  for workload in Workload.all {
    properties = workload.properties()
    arrays = properties.map(flat_array)
    var smallest = Int.max_value()
    for max_reads in [1, 2, 3, 4, 22] {
      image = chartable.build(properties, max_reads)
      if image.size > smallest {
        fail Mistake { workload, max_reads, what: "a lower limit did better" }
      }

      smallest = image.size

      table = Table.load(image)
      if table.reads() > max_reads { fail Mistake { workload, max_reads, what: "too many reads" } }
      for property, array in arrays {
        for code, value in array {
          if table.get(code, property) != value {
            fail Mistake {
              workload,
              max_reads,
              what: "property {property} of code {code} is wrong",
            }
          }
        }
      }
    }
  }
}
