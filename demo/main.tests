import system { FakeLog, FakeStdout }

test "the solver stops at the answer, and only the coarse simulation is reported" {
  var stdout = FakeStdout.new()
  with Console = edit stdout, Log = FakeLog.new() { main() }

  printed = stdout.out.utf8_lossy()
  [rod, coarse, fine] = printed.lines() else panic("expected three lines")
  expect rod == "The rod settles at 0.000, 25.000, 50.000, 75.000, 100.000"
  expect coarse.starts_with("10 steps: differs at position[1]: 5.585500000000001 vs 5.095 (")
  expect fine == "10000 steps: close to the reference"
}
