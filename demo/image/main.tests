import random
import system { FakeDisk, FakeLog, FakeStdout }

test "a second run finds the image that the first one made"
    with Fs, Disk, FileInfo, FileControl = FakeDisk.new() {
  var stdout = FakeStdout.new()
  with Console = edit stdout, Log = FakeLog.new() { expect main() == 0 and main() == 0 }
  expect stdout.out.utf8_lossy() == "installed\ninstalled\nupdated\n"
}

test "an empty image is formatted" with Fs, Disk, FileInfo, FileControl = FakeDisk.new() {
  Fs.write_file("disk.img", [])
  var stdout = FakeStdout.new()
  with Console = edit stdout, Log = FakeLog.new() { expect main() == 0 }
  expect stdout.out.utf8_lossy() == "installed\n"
}

fn expect_left_alone(contents: [u8], complaint: Str) {
  var disk = FakeDisk.new(), stdout = FakeStdout.new(), log = FakeLog.new()
  disk.write_file("disk.img", contents)
  with Fs, Disk, FileInfo, FileControl = edit disk, Console = edit stdout, Log = edit log {
    expect main() == 1
  }

  expect log.lines.any(line => line.contains(complaint)) and stdout.out.is_empty()
  expect disk.files["disk.img"] == contents
}

test "an image that holds other data is left alone" {
  var rng = random.new(1)
  expect_left_alone(rng.bytes(1 << 20), "no volume")
}

type ImageSize = Int where 1 <= it <= 4096

test "so is any other that isn't empty, however short or blank" (size: ImageSize, start: [u8]) {
  var contents = copy start.first_items(size)
  contents.grow_to(size, 0)
  expect_left_alone(contents, "no volume")
}

test "so is an image whose catalog is damaged" {
  var disk = FakeDisk.new()
  with Fs, Disk, FileInfo, FileControl = edit disk,
      Console = FakeStdout.new(),
      Log = FakeLog.new() {
    expect main() == 0
  }

  var image = copy disk.files["disk.img"]
  image[image.size - block_size] ^= 1  // The last block holds the catalog.
  expect_left_alone(image, "the catalog of folders and files is damaged")
}
