// Reads texts with a line for each of the 1,114,112 codes, and checks the time and every answer.

import chartable { Kind, Matching, Table, max_code }
import ./cpu_clock { cpu_time }

// Each takes a fraction of this, and a quadratic reader would take many minutes.
const max_cpu_time = 10s

data Mistake { workload: Text, what: Text }

Mistake is Shown {
  fn text(self) -> Text { "{@workload}: {@what}" }
}

fn main() {
  check("numbers", :number(1, 0), code => "{code.hex(4)}; {code % 7}", code => code % 7)
  check(
    "a name for each",
    :any_name(1, "none"),
    code => "{code.hex(4)};{code.hex(6)}",
    code => code,
  )
  check("overlapping lines", :flag, code => "0000..{code.hex(4)}; A", _ => 1)
  check(
    "nested comments",
    :number(1, 0),
    code => "# @missing: 0000..{code.hex(4)}; {code % 7}",
    code => code % 7,
  )
  check(
    "lines that end in CR",
    :number(1, 0),
    code => "{code.hex(4)}; {code % 7}",
    code => code % 7,
    line_end: "\r",
  )
  check("pairs", :number(2, 0), pair_half, code => code / 2 % 7)
  check(
    "a loose name for each",
    :any_name(1, "none"),
    code => "{code.hex(4)};Name_{code.hex(6)}",
    code => code,
    :loose,
  )
  check("a spelling for each", :any_name(1, "none"), respelled, code => code % 7, :loose)
}

// Gives one of seven names, followed by the code's bits as hyphens and underscores.
fn respelled(code: Int) -> Text {
  "{code.hex(4)};{code % 7}{code.to_radix(2, 21).replace("0", "-").replace("1", "_")}"
}

fn pair_half(position: Int) -> Text {
  code = position ^ 1
  "{code.hex(4)};<a, {if code % 2 == 0 { "First" } else { "Last" }}>;{code / 2 % 7}"
}

fn check(
  workload: Str,
  kind: Kind,
  line_for: fn(Int) -> Text,
  value_of: fn(Int) -> Int,
  matching: Matching = :exact,
  line_end: Str = "\n",
) {
  var text = ""
  for code in reverse 0..=max_code { text.add("{line_for(code)}{line_end}") }

  start = cpu_time()
  reading = chartable.read_property(text, workload, kind, [], matching)
  spent = cpu_time() - start
  Console.print("{workload}: read in {spent}")
  if spent > max_cpu_time { fail Mistake { workload, what: "it took {spent}" } }

  table = Table.load(chartable.build([reading.property], 3))
  for code in 0..=max_code {
    if table.get(code, 0) != value_of(code) {
      fail Mistake { workload, what: "code {code} is wrong" }
    }
  }
}
