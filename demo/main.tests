import system { FakeStdout }

// The sizes will change with the unicode library's version. Otherwise, they should only go down.
test "the demo prints each table's size, and describes its characters" {
  set_time_limit(120s)
  var stdout = FakeStdout.new()
  code = with Console = edit stdout { main() }
  expect code == 0
  expect stdout.out.utf8_lossy() == """
    1,875 ranges
    read limit 1: 2,295,035 bytes, in blocks of []
    read limit 2: 64,129 bytes, in blocks of [64]
    read limit 3: 12,839 bytes, in blocks of [64, 8]
    read limit 4: 7,606 bytes, in blocks of [32, 8, 4]
    read limit 5: 6,137 bytes, in blocks of [16, 8, 4, 4]
    a: a letter, 1 wide, capital A
    é: a letter, 1 wide, capital É
    7: not a letter, 1 wide, capital 7
    ж: a letter, 1 wide, capital Ж
    字: a letter, 2 wide, capital 字
    😀: not a letter, 2 wide, capital 😀

    """
}
