// Builds tables of all 1,114,112 codes, and compares every answer with a flat array's.

import chartable { Table }
import crc
import ../bench/workloads { Workload, flat_array }

data Mistake { workload: Workload, max_reads: Int, what: Text }

Mistake is Shown {
  fn text(self) -> Text { "{@workload} with a limit of {@max_reads} reads: {@what}" }
}

// The CRC-32 of a workload's five images, as the builder made them when it still packed every cut.
// The first two will change with the unicode library's version.
table expected_checksum(workload: Workload) -> u32 {
  :unicode            => 0xC589F3FB
  :sixteen_properties => 0x04C9E15A
  :random_bits        => 0xBBF8F1E1
  :rare_bits          => 0x4C2D5EEE
  :all_different      => 0x6B93A055
  :odd_period         => 0xD4286B45
  :parity             => 0x6B684ADC
  :three_random_words => 0x0A08D8B3
}

data ChangedImages { workload: Workload, checksum: u32 }

ChangedImages is Shown {
  fn text(self) -> Text {
    "{@workload}'s images have changed, and their CRC is {@checksum.hex(8)}"
  }
}

fn main() {
  for workload in Workload.all {
    properties = workload.properties()
    arrays = properties.map(flat_array)
    var smallest = Int.max_value(), checksum: u32 = 0
    for max_reads in [1, 2, 3, 4, 22] {
      image = chartable.build(properties, max_reads)
      if image.size > smallest {
        fail Mistake { workload, max_reads, what: "a lower limit did better" }
      }

      smallest = image.size
      checksum = crc.crc32(checksum, image)

      table = Table.load(image)
      if table.reads() > max_reads { fail Mistake { workload, max_reads, what: "too many reads" } }
      for property, array in arrays {
        for code, value in array {
          if table.get(code, property) != value {
            fail Mistake {
              workload,
              max_reads,
              what: "property {property} of code {code} is wrong",
            }
          }
        }
      }
    }

    if checksum != expected_checksum(workload) { fail ChangedImages { workload, checksum } }
  }
}
