import system { FakeLog, FakeStdout }

test "the pictures show what their captions say" {
  var stdout = FakeStdout.new()
  with Console = edit stdout, Log = FakeLog.new() { expect main() == 0 }
  output = stdout.out.utf8_lossy()
  expect output.contains("joined.\n  mmKKKKKKKKKKKKppppppppp..ttttttvvvvvvvvvvKKII.")
  expect output.contains("aside.\n  mmKKKKKKKKKKKKKKKKKKKKKKKKKppp.")
  expect output.contains("is refused") and output.contains("list: 2+28\n")
  expect output.ends_with("a kernel of 4096 bytes, a config of 6\n")
}
