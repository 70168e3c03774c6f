// Times the main operations on a 1 GiB disk in memory, and checks what they produce.

import bootmap { Change, Volume }
import random
import ../device { Device }
import ../loader
import ../memory_disk { MemoryDisk }

const mebibyte = 1 << 20
const small_files = 200_000

fn timed(label: Str, work: fn() fails bootmap.Problem | loader.LoadError) {
  start = Clock.monotonic()
  work()
  Console.print("{label.pad_end(52)} {(Clock.monotonic() - start).ms()} ms")
}

fn write_small_files(edit volume: Volume, paths: [Text], bytes: [u8]) {
  for batch in paths.chunks(10_000) { volume.apply(batch.map(path => Change.write(path, bytes))) }
}

fn main() {
  var rng = random.new(1)
  small = rng.bytes(4500)
  kernel = rng.bytes(64 * mebibyte)
  paths = List.filled_by(small_files, number => "/files/{number}")
  with Device = MemoryDisk.new(1024 * mebibyte / 512) {
    var volume = bootmap.format(8)
    volume.make_folder("/files")
    timed(
      "write 200,000 small files in batches",
      () => write_small_files(edit volume, paths, small),
    )
    timed("write 10,000 of them again, one update each", () => {
      for path in paths[..10_000] { volume.write(path, small) }
    })

    timed("write and mark a 64 MiB kernel", () => {
      volume.apply([:write("/kernel", kernel), :set_startup(["/kernel"])])
    })

    timed("replace it when the disk is 90% full", () => volume.write("/kernel", kernel))
    timed("append to it 1,000 times", () => {
      for _ in 0..1000 { volume.append("/kernel", small) }
    })

    timed("fill the rest of the disk", () => {
      volume.write("/filler", rng.bytes((volume.free_blocks() - 15_000) * 512))
    })

    timed("remove every other small file", () => {
      volume.apply(paths.chunks(2).map(pair => Change.remove(pair[0])))
    })

    timed("write a 64 MiB file into the small holes", () => volume.write("/initrd", kernel))
    timed("replace the kernel, with only small holes free", () => volume.write("/kernel", kernel))
    timed("mark the file, which is in {volume.pieces("/initrd").size.with_commas()} pieces", () => {
      volume.set_startup(["/kernel", "/initrd"])
    })

    timed("defragment", () => volume.defragment())
    timed("defragment again, with 0.3% of the disk free", () => {
      volume.write("/filler 2", rng.bytes((volume.free_blocks() - 6000) * 512))
      volume.remove(paths[10_001])
      volume.defragment()
    })

    timed("mount", () => { volume = bootmap.mount() })
    timed("load 128 MiB through one sector", () => {
      if loader.load_all() != [kernel, kernel] { panic("the loader got the wrong files") }
    })

    volume.apply(paths[20_000..].chunks(4).map(four => Change.remove(four[1])))
    timed("keep them, with only small holes free", () => volume.keep_fallback())
    timed("keep them again, with nothing to change", () => volume.keep_fallback())
    volume.remove("/filler 2")
    timed("replace 10,000 small files, with a fallback", () => {
      for _ in 0..10_000 { volume.write(paths[1], small) }
    })

    volume.write("/kernel", small)
    timed("go back, to a kernel that has changed", () => volume.go_back())
    timed("defragment, with a fallback", () => volume.defragment())
    timed("load the fallback", () => {
      var buffer = [u8(0); 512], size = 0
      _ = loader.load_fallback(edit buffer, (_, bytes) => size += bytes.size)
      if size != 2 * kernel.size { panic("the loader got the wrong fallback") }
    })

    timed("drop it", () => volume.drop_fallback())
    if loader.load_all() != [kernel, kernel] { panic("going back gave the wrong files") }
    if volume.read(paths[small_files - 1]) != small { panic("a file has changed") }
  }
}
