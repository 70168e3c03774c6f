// Follows a small disk through its life, and draws it after each step. Capitals are startup files.

import random
import ../bootmap { Volume }
import ../device { Device }
import ../loader
import ../memory_disk { Fate, MemoryDisk }

const disk_blocks = 72

fn blocks_of(letter: u8, count: Size) -> List<u8> { List.filled(count * 512, letter) }

// Draws a letter for each block: the first of its file's name, or m for the two maps.
fn show(volume: Volume, caption: Str) {
  var picture = blocks_of('.', 1)
  picture[..2].fill('m')
  marked = volume.startup_paths()
  for entry in volume.list("/") {
    :file(name, _) = entry else continue
    letter = if marked.has("/{name}") { name.upper_ascii()[0] } else { name[0] }
    for run in volume.pieces("/{name}") { picture[run.start..run.start + run.count].fill(letter) }
  }

  list = volume.startup_runs().map(run => "{run.start}+{run.count}").join(" ")
  Console.print("{caption}\n  {picture[..disk_blocks].utf8_lossy()}  list: {list}\n")
}

fn live_through_updates() {
  var volume = bootmap.format(3)
  for (name, size) in [
    ("kernel", 12),
    ("photos", 9),
    ("initrd", 2),
    ("todo", 6),
    ("config", 1),
    ("video", 10),
  ] {
    volume.write("/{name}", blocks_of(name[0], size))
  }

  volume.set_startup(["/kernel", "/initrd", "/config"])
  show(volume, "Three files are marked for a loader that can follow three runs.")
  volume.append("/kernel", blocks_of('k', 2))
  show(volume, "The kernel grows. That would be a fourth run, so the cheapest pieces are joined.")
  volume.apply([:remove("/todo"), :write("/kernel", blocks_of('K', 17))])
  show(volume, "A larger kernel replaces it, without touching a block of the old one.")
  volume.write("/kernel", blocks_of('L', 25))
  show(volume, "No holes would do for the next, so other files are moved aside.")
  volume.write("/kernel", blocks_of('!', 30)) catch problem {
    show(volume, "One that's larger still is refused, as {problem}.")
  }

  volume.remove("/video")
  volume.defragment()
  show(volume, "The video is removed, and the disk is defragmented.")
}

// Tries the same update again and again, cutting the power one call later each time.
fn cut_at_every_write(start: MemoryDisk) {
  Console.print("The kernel and its config are replaced together, and the power is cut.")
  var rng = random.new(1), calls = 0, has_finished = false
  while not has_finished {
    var disk = copy start
    disk.fail_after(calls)
    with Device = edit disk {
      var volume = bootmap.mount()
      has_finished = true
      volume.apply([
        :write("/kernel", blocks_of('2', 8)),
        :write("/config", "splash"),
      ]) catch :device_failed {
        has_finished = false
      }
    }

    disk.restart(_ => Fate.all[rng.below(3)])
    files = with Device = edit disk { loader.load_all() }
    Console.print(
      "  cut after {calls} calls: a kernel of {files[0].size} bytes, a config of {files[2].size}"
    )
    calls += 1
  }
}

fn main() {
  var disk = MemoryDisk.new(disk_blocks)
  with Device = edit disk { live_through_updates() }
  cut_at_every_write(disk)
}
