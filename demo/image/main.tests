import system { FakeDisk, FakeLog, FakeStdout }

test "a second run finds the image that the first one made"
    with Fs, Disk, FileInfo, FileControl = FakeDisk.new() {
  var stdout = FakeStdout.new()
  with Console = edit stdout, Log = FakeLog.new() { expect main() == 0 and main() == 0 }
  expect stdout.out.utf8_lossy() == "installed\ninstalled\nupdated\n"
}
