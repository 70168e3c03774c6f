// Makes each kind of call on a random, crowded disk, and then again with a block that goes bad just
// as the call writes to it. The disk watches for writes to any block on either copy's lists.

import random { Rng }
import ../bootmap { Problem, Volume, mount }
import ../device { Device }
import ./support/calls { Call }
import ./support/devices { Recorder, Wear, WornBlock }
import ./support/disks { riddled }
import ./support/helpers { noise }
import ./support/model { Model, observe }
import ./support/watchdog { WatchedDisk }

fn calls() -> List<Call> {
  [
    :write("/0", noise(-1, 5000)),
    :append("/2", noise(-2, 1500)),
    :defragment,
    :keep,
    :go_back,
    :drop,
    :format(4),
  ]
}

// The holes are small and the two sets differ, so many calls take several steps.
fn crowded(edit rng: Rng) -> WatchedDisk {
  var device = WatchedDisk.new(u32(rng.between(70, 110)))
  with Device = edit device {
    var volume = riddled(rng.between(1, 3), rng.between(2, 4))
    volume.set_startup(["/0", "/2"])
    volume.keep_fallback()
    volume.write(if rng.chance(0.5) { "/0" } else { "/2" }, rng.bytes(rng.below(3000)))
  }

  device
}

data Outcome { problem: Problem?, written: List<Size>, found: Model }

fn outcome(call: Call, edit volume: Volume) -> Outcome {
  var recorder = Recorder {}
  problem = with Device = edit recorder { call.attempt(edit volume) }
  found = observe(mount())
  expect observe(volume) == found and mount().free_blocks() == volume.free_blocks()
  Outcome { problem, written: recorder.written, found }
}

fn on_sound_disk(call: Call, start: WatchedDisk) -> Outcome {
  with Device = copy start {
    var volume = mount()
    outcome(call, edit volume)
  }
}

// The block that goes bad is the last of these, at its last write.
fn on_worn_disk(
  call: Call,
  start: WatchedDisk,
  written: [Size],
  wear: Wear,
  is_cached: Bool,
) -> Outcome {
  block = written[written.size - 1]
  with Device = copy start {
    var volume = mount()
    with Device = WornBlock {
      block,
      wear,
      good_writes: written.count(earlier => earlier == block) - 1,
      is_cached,
    } {
      outcome(call, edit volume)
    }
  }
}

test "a call stops at a copy of the map that doesn't take, and succeeds only if it took effect" (
  seed: u32,
) {
  var rng = random.new(seed)
  start = crowded(edit rng)
  before = with Device = copy start { observe(mount()) }
  for call in calls() {
    sound = on_sound_disk(call, start)
    for index, block in sound.written {
      if block >= 2 { continue }
      written = sound.written[..=index]
      expect on_worn_disk(call, start, written, Wear.all[rng.below(2)], rng.chance(0.5))
        == if written == sound.written and sound.problem is none {
          sound
        } else {
          Outcome { problem: :bad_map_block(block), written, found: before }
        }
    }
  }
}

fn maps_in(written: [Size]) -> Size { written.count(block => block < 2) }

test "no step takes effect with any other block that doesn't read back" (seed: u32) {
  var rng = random.new(seed)
  start = crowded(edit rng)
  before = with Device = copy start { observe(mount()) }
  for call in calls() {
    sound = on_sound_disk(call, start)
    for index, block in sound.written {
      if block < 2 or rng.below(sound.written.size) >= 8 { continue }
      written = sound.written[..=index]
      wear = Wear.all[rng.below(2)]
      worn = on_worn_disk(call, start, written, wear, rng.chance(0.5))

      // A frozen block may already hold what's written to it, and then does no harm.
      if wear is :frozen and worn == sound { continue }
      expect worn.problem == :bad_block(block) and worn.found == before
      expect sound.written.starts_with(worn.written)
      expect wear is :frozen or maps_in(worn.written) == maps_in(written)
    }
  }
}
