import system { FakeStdout }

test "the demo prints each character's script, and whether that's Greek" {
  var stdout = FakeStdout.new()
  with Console = edit stdout { main() }
  expect stdout.out.utf8_lossy() == "q: Latin 0\n7: Common 0\nΔ: Greek 1\n字: Unknown 0\n"
}
