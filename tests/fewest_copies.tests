// Keeps and goes back after random edits, on a disk with one large hole. What's copied is compared
// with trying every way to lay out the set, with any other files moved out of its way.

import random { Rng }
import ../bootmap { Run, Volume, format, mount }
import ../device { Device }
import ../memory_disk { MemoryDisk }
import ./support/calls { Call }
import ./support/devices { Recorder }
import ./support/model { observe }
import ./support/unchanged_files { leaves_alone, target_blocks }

const disk_blocks = 1000
const paths: List<Text> = ["/a", "/b", "/c", "/d", "/e", "/f"]

fn random_file(edit rng: Rng) -> List<u8> {
  List.filled(512 * rng.between(1, if rng.chance(0.5) { 2 } else { 12 }), u8(rng.below(256)))
}

fn edit_at_random(edit volume: Volume, edit rng: Rng) {
  if rng.chance(0.6) {
    volume.write(paths[rng.below(paths.size)], random_file(edit rng))
  } else {
    volume.set_startup(rng.sample(paths, rng.between(1, 4)).map(path => path[..]))
  }
}

// A part of the new set. It has a start if it's unchanged, and so is on the disk already.
data Part { count: Size, start: Size? }

// The blocks that can't be had, and those that have to be copied out of the way first.
data Blocks { fixed: Set<Int>, movable: Set<Int> }

fn blocks_of(runs: [Run]) -> List<Int> {
  runs.flat_map(run => List.filled_by(run.count, index => run.start + index))
}

// Returns the blocks of the fallback's list and the catalog, by the documented layout.
fn linked_blocks() -> List<Int> {
  var sector = [u8(0); 512]
  expect Device.read(0, edit sector) is :done
  var found: List<Int> = [sector.load_le32(8)], link = Int(sector.load_le32(16))
  while link != 0 {
    found.push(link)
    expect Device.read(link, edit sector) is :done
    link = sector.load_le32(0)
  }

  found
}

// Returns the fewest copies that put these parts in this many runs, which avoid the taken blocks.
// Each run either goes in the large hole, or is laid around one of its parts, which stays.
fn Blocks.fewest_copies(self, parts: [Part], runs: Int, taken: [Int]) -> Int? {
  if parts.is_empty() { return 0 }
  if runs == 0 { return none }
  var costs = List<Int>()
  for end in 1..=parts.size {
    size = parts[..end].sum(part => part.count)
    if @fewest_copies(parts[end..], runs - 1, taken) is some(rest) { costs.push(size + rest) }
    for index, part in parts[..end] {
      start = (part.start else continue) - parts[..index].sum(earlier => earlier.count)
      blocks = List.filled_by(size, offset => start + offset)
      if blocks.any(block => taken.has(block)) { continue }
      cost = @cost_of_run(parts[..end], start) else continue
      costs.push(cost + (@fewest_copies(parts[end..], runs - 1, taken + blocks) else continue))
    }
  }

  costs.min()
}

fn Blocks.cost_of_run(self, parts: [Part], start: Int) -> Int? {
  var cost = 0, next = start
  for part in parts {
    next += part.count
    if part.start is some(now) and now == next - part.count { continue }
    for block in next - part.count..next {
      if not (2 <= block < disk_blocks) or @fixed.has(block) { return none }
      cost += if @movable.has(block) { 2 } else { 1 }
    }
  }

  cost
}

// Makes the call, and returns how many blocks it copied, and the fewest that it could have.
fn copies(call: Call, edit volume: Volume, limit: Int) -> (Int, Int) {
  before = observe(volume)
  expected = call.expected_after(before) else panic("there's a startup set and a fallback")
  var parts = List<Part>()
  for file in expected.fallback {
    if leaves_alone(call, before, file) {
      runs = target_blocks(call, volume, before, file.0)
      parts.append(runs.map(run => Part { count: run.count, start: run.start }))
    } else {
      parts.push(Part { count: file.1.size / 512, start: none })
    }
  }

  blocks = Blocks {
    fixed: Set.of(blocks_of(volume.startup_runs() + volume.fallback_runs()) + linked_blocks()),
    movable: Set.of(blocks_of(paths.flat_map(path => volume.pieces(path)))),
  }

  var recorder = Recorder {}
  with Device = edit recorder { call.run(edit volume) }
  expect observe(mount()) == expected and mount().free_blocks() == volume.free_blocks()

  // A file's block is one byte repeated, and no other block is.
  copied =
    recorder.bytes_written.chunks(512).list().count(block => block.all(byte => byte == block[0]))
  (copied, blocks.fewest_copies(parts, limit, []) else panic("the large hole takes it all"))
}

test "no way of moving other files would copy fewer blocks" (seed: u32) {
  var rng = random.new(seed)
  limit = rng.between(1, 3)
  with Device = MemoryDisk.new(disk_blocks) {
    var volume = format(limit)
    for path in paths { volume.write(path, random_file(edit rng)) }
    volume.set_startup(["/a", "/b"])
    volume.keep_fallback()
    for _ in 0..8 {
      for _ in 0..rng.between(1, 4) { edit_at_random(edit volume, edit rng) }
      (copied, fewest) = copies([Call.keep, :go_back][rng.below(2)], edit volume, limit)
      expect copied <= fewest
    }
  }
}
