import system { FakeEnv, FakeLog, FakeStdout }

// Returns the exit code and what was printed.
fn run(take arguments: List<Text>) -> (u8, Text) {
  var stdout = FakeStdout.new()
  code = with Console = edit stdout, Log = FakeLog.new(), Env = FakeEnv { arguments } { main() }
  (code, stdout.out.utf8_lossy())
}

test "the bits that one run prints make another run repeat it" {
  (code, printed) = run([])
  hex = printed.words().last() else panic("it printed nothing")
  expect code == 0 and run([hex]) == (0, printed)
}

test "too few bits, or bits that aren't in hex, are reported" {
  expect run(["ab"]) == (1, "Dice: 6 and 3\n")
  expect run(["xyz"]) == (2, "")
}
