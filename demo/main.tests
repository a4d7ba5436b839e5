import system { FakeLog, FakeStdout }

test "the demo shows each change of storage" {
  var stdout = FakeStdout.new()
  code = with Console = edit stdout, Log = FakeLog.new() { main() }
  expect code == 0
  expect stdout.out.utf8_lossy().trim().lines() == [
    "An array starts as bytes, and widens when it has to:",
    "  [0: 0, 1: 10, 2: 20, 3: 30] as bytes, in 4 cells",
    "  [0: 0, 1: 100, 2: 200, 3: 300] as ints, in 4 cells",
    "Its site remembers, so a thousand more don't convert:",
    "  1002 arrays, 1 conversion, and the next starts as ints",
    "A distant write leaves a gap, which isn't zero:",
    "  [0: 0, 1: 10, 2: 20, 3: 30, 1000000000000: 7] as sparse bytes, in 4 cells",
    "  index 0 has 0, and index 4 has gap",
    "A loop that converts its own array visits each element once:",
    "  [0: 0.0, 1: 5.0, 2: 10.0, 3: 15.0, 1000000000000: 3.5] as sparse mixed, in 4 cells",
  ]
}
