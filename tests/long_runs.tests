// Random updates on small, crowded disks that keep failing, compared with the model at each step.

import random { Rng }
import ../bootmap { Change, Volume, format, mount }
import ../device { Device }
import ../memory_disk { Fate }
import ./support/calls { Call }
import ./support/helpers { pick }
import ./support/model { Model, observe }
import ./support/watchdog { WatchedDisk }

const files: List<Text> = ["/a", "/b", "/c", "/f", "/g", "/h", "/d/a", "/d/b", "/e/a"]
const folders: List<Text> = ["/d", "/e", "/d/a"]

fn random_change(edit rng: Rng, bytes: [u8], marks: [Str]) -> Change {
  from bytes, marks

  match rng.below(20) {
    0..=5 => :write(pick(edit rng, files), bytes)
    6..=10 => :append(pick(edit rng, files), bytes.first_items(rng.below(1500)))
    11 | 12 => :remove(pick(edit rng, files))
    13 | 14 => :move(pick(edit rng, files), pick(edit rng, files))
    15 => match rng.below(4) {
      0 => :remove(pick(edit rng, folders))
      1 => :move(pick(edit rng, folders), pick(edit rng, folders))
      else => :make_folder(pick(edit rng, folders))
    }
    else => :set_startup(marks)
  }
}

fn startup_blocks(model: Model) -> Int {
  model.startup.sum(path => model.file(path).size.ceil_div(512))
}

fn fallback_blocks(model: Model) -> Int {
  model.fallback.sum(((_, bytes)) => bytes.size.ceil_div(512))
}

fn random_call(edit rng: Rng, changes: [Change], uses_fallback: Bool) -> Call {
  from changes

  if rng.chance(0.1) { return :defragment }
  if not uses_fallback { return :apply(changes) }
  match rng.below(30) {
    0..=3 => :keep
    4 | 5 => :go_back
    6 => :drop
    else => :apply(changes)
  }
}

// Room for the catalog to be written while files are moved aside, and then again.
const catalog_margin = 3

// Moving a fallback takes more steps. README.md allows twice the catalog and 10 blocks for those.
const margin_with_fallback = 12

type Trial {
  rng: Rng,
  device: WatchedDisk,
  volume: Volume,
  uses_fallback: Bool,
  model: Model = Model {},

  // After a failure that leaves the power on, a later cut may still bring these back.
  not_yet_replaced: List<Model> = [],
  may_be_stale: Bool = false,
}

fn Trial.step(edit self) {
  contents = List.filled_by(1 + @rng.below(3), _ => {
    size = if @rng.chance(0.3) { 512 * @rng.below(4) } else { @rng.below(8000) }
    @rng.bytes(size)
  })

  marked = @rng.sample(@model.files.keys(), min(@rng.below(5), @model.files.size))
  marks = marked.map(path => path[..])
  var changes = List<Change>()
  for bytes in contents { changes.push(random_change(edit @rng, bytes, marks)) }

  call = random_call(edit @rng, changes, @uses_fallback)
  defragments = call is :defragment
  expected = call.expected_after(@model)
  if @rng.chance(0.25) {
    @device.disk.fail_after(@rng.below(if defragments { 80 } else { 20 }))
  }

  problem = with Device = edit @device { call.attempt(edit @volume) }
  @device.disk.reconnect()
  match problem {
    some(:device_failed) => return @recover(expected else @model)
    some(:stale) => {
      expect @may_be_stale
      @volume = with Device = edit @device { mount() }
    }
    some(:no_space | :list_overflow) => {
      wanted = expected else panic("a wrong batch was refused for lack of room")
      written = if call is :apply(_) { contents.sum(bytes => bytes.size / 512 + 2) } else { 0 }
      larger_set = max(startup_blocks(@model), fallback_blocks(@model))
      needed = max(3 * larger_set, startup_blocks(wanted) + written)
      margin = if wanted.fallback.is_empty() { catalog_margin } else { margin_with_fallback }
      expect call is not :drop and @volume.free_blocks() < needed + margin
    }
    some(_) => expect expected is none
    none => @model = expected else panic("a batch that should be refused was accepted")
  }

  @not_yet_replaced.clear()
  @may_be_stale = false
  with Device = edit @device {
    again = mount()
    expect observe(@volume) == @model and observe(again) == @model
    expect again.free_blocks() == @volume.free_blocks()
  }

  if defragments and problem is none {
    expect @volume.startup_runs().size <= 1 and @volume.fallback_runs().size <= 1
    for path, _ in @model.files { expect @volume.pieces(path).size <= 1 }
  }
}

fn Trial.recover(edit self, attempted: Model) {
  @not_yet_replaced.push(@model)
  is_cut = @rng.chance(0.6)
  if is_cut { @device.restart(_ => Fate.all[@rng.below(3)]) }
  with Device = edit @device {
    found = observe(mount())
    expect found == attempted or @not_yet_replaced.has(found)
    @model = found
  }

  // A careless caller goes on with the volume that it had.
  @may_be_stale = @rng.chance(0.5)
  if not @may_be_stale {
    @volume = with Device = edit @device { mount() }
  }

  if is_cut { @not_yet_replaced.clear() }
}

fn run_trial(seed: u32, uses_fallback: Bool) {
  var rng = random.new(seed)
  var device = WatchedDisk.new(u32(rng.between(20, 120)))
  limit = rng.between(1, 5)
  volume = with Device = edit device { format(limit) }
  var trial = Trial { rng, device, volume, uses_fallback }
  for _ in 0..150 { trial.step() }
}

test "a volume agrees with the model through updates, refusals and cuts" (seed: u32) {
  run_trial(seed, uses_fallback: false)
}

test "so does one whose fallback is kept, gone back to and dropped along the way" (seed: u32) {
  run_trial(seed, uses_fallback: true)
}

test "the fallback makes way for a startup set that's partly in its place already" {
  run_trial(2_464_971, uses_fallback: true)
}
