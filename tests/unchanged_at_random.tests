// Keeps and goes back after random edits, on disks whose free space is scarce and in small holes.

import random { Rng }
import ../bootmap { RunLimit, Volume, format, mount }
import ../device { Device }
import ./support/calls { Call }
import ./support/disks { fill }
import ./support/helpers { with_same_checksum }
import ./support/model { Model, observe }
import ./support/unchanged_files { block_count, leaves_alone, target_blocks }
import ./support/watchdog { WatchedDisk }

const paths: List<Text> = ["/a", "/b", "/c", "/d"]

fn edit_at_random(edit volume: Volume, edit rng: Rng) {
  path = paths[rng.below(paths.size)]
  bytes = volume.read(path)
  match rng.below(6) {
    0 => volume.write(path, bytes)
    1 if bytes.size >= 5 => volume.write(path, with_same_checksum(bytes, rng.below(bytes.size - 4)))
    2 => volume.append(path, rng.bytes(rng.below(1500)))
    3 => volume.write(path, rng.bytes(rng.below(4000)))
    else => volume.set_startup(rng.sample(paths, rng.between(1, 4)).map(marked => marked[..]))
  }
}

// Removes the files that `fill` wrote, in any order, until this many blocks are free or none is
// left.
fn leave_free(edit volume: Volume, edit rng: Rng, count: Int) {
  var fillers = volume.list("/").filter_map(entry => {
    if entry is :file(name, _) and name.to_int() is not none { some("/{name}") } else { none }
  })

  rng.shuffle(edit fillers)
  while volume.free_blocks() < count and fillers.pop() is some(path) { volume.remove(path) }
}

// README.md allows about 20 bytes and a name for each file.
fn catalog_blocks(model: Model) -> Int {
  ((model.files.size + paths.size) * (20 + 3)).ceil_div(512)
}

// What README.md says is always enough.
fn ample_room(model: Model) -> Int {
  startup = model.startup.map(path => (path, model.file(path)))
  3 * max(block_count(startup), block_count(model.fallback)) + 2 * catalog_blocks(model) + 10
}

fn check(call: Call, edit device: WatchedDisk, edit volume: Volume, limit: RunLimit) {
  before = with Device = edit device { observe(volume) }
  expected = call.expected_after(before) else panic("there's a startup set and a fallback")
  unchanged = expected.fallback.filter(file => leaves_alone(call, before, file))
  places = unchanged.map(((path, _)) => target_blocks(call, volume, before, path))
  to_copy = block_count(expected.fallback) - block_count(unchanged)
  (free, written) = (volume.free_blocks(), device.disk.blocks_written)

  // Nothing has to move if the list could take each copied block as a run of its own.
  is_easy_fit = places.sum(runs => runs.size) + to_copy <= limit
  with Device = edit device {
    call.run(edit volume) catch :no_space | :list_overflow {
      expect expected != before and free < ample_room(before)
      expect not is_easy_fit or free < to_copy + 1 + 2 * catalog_blocks(before)
      expect observe(mount()) == before and mount().free_blocks() == volume.free_blocks()
      return
    }

    expect observe(mount()) == expected and mount().free_blocks() == volume.free_blocks()
  }

  cost = device.disk.blocks_written - written
  expect (cost == 0) == (expected == before)
  if is_easy_fit {
    expect cost <= to_copy + catalog_blocks(before) + 3  // The 3 are the list and the maps.
    expect unchanged.map(((path, _)) => target_blocks(call, volume, expected, path)) == places
  }
}

test "only what has changed is written, and only that needs room" (seed: u32) {
  var rng = random.new(seed)
  limit = if rng.chance(0.25) { 36 } else { rng.between(1, 5) }
  var device = WatchedDisk.new(u32(rng.between(100, 170)))
  var volume = with Device = edit device { format(limit) }
  with Device = edit device {
    for path in paths { volume.write(path, rng.bytes(rng.below(4000))) }
    volume.set_startup(["/a", "/b", "/c"])
    volume.keep_fallback()
  }

  for _ in 0..8 {
    with Device = edit device {
      leave_free(edit volume, edit rng, 20)
      for _ in 0..rng.below(4) {
        edit_at_random(edit volume, edit rng) catch :no_space | :list_overflow {}
      }

      if rng.chance(0.3) { fill(edit volume) }
      room = if rng.chance(0.25) { ample_room(observe(volume)) } else { rng.below(25) }
      leave_free(edit volume, edit rng, room)
    }

    check([Call.keep, :go_back][rng.below(2)], edit device, edit volume, limit)
  }
}
