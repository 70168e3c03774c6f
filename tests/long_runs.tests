// Random updates on small, crowded disks that keep failing, compared with the model at each step.

import random { Rng }
import ../bootmap { Change, Problem, Volume, format, mount }
import ../device { Device }
import ../memory_disk { Fate }
import ./model { Model, observe }
import ./watchdog { WatchedDisk }

const files: List<Text> = ["/a", "/b", "/c", "/f", "/g", "/h", "/d/a", "/d/b", "/e/a"]
const folders: List<Text> = ["/d", "/e", "/d/a"]

fn pick(edit rng: Rng, paths: [Text]) -> Str {
  from paths

  paths[rng.below(paths.size)]
}

fn random_change(edit rng: Rng, bytes: [u8], marks: [Str]) -> Change {
  from bytes, marks

  match rng.below(20) {
    0..=5 => :write(pick(edit rng, files), bytes)
    6..=10 => :append(pick(edit rng, files), bytes.first_items(rng.below(1500)))
    11 | 12 => :remove(pick(edit rng, files))
    13 | 14 => :move(pick(edit rng, files), pick(edit rng, files))
    15 => match rng.below(4) {
      0 => :remove(pick(edit rng, folders))
      1 => :move(pick(edit rng, folders), pick(edit rng, folders))
      else => :make_folder(pick(edit rng, folders))
    }
    else => :set_startup(marks)
  }
}

fn startup_blocks(model: Model) -> Int {
  model.startup.sum(path => model.file(path).size.ceil_div(512))
}

// Room for the catalog to be written while files are moved aside, and then again.
const catalog_margin = 3

type Trial {
  rng: Rng,
  device: WatchedDisk,
  volume: Volume,
  model: Model = Model {},

  // After a failure that leaves the power on, a later cut may still bring these back.
  not_yet_replaced: List<Model> = [],
  may_be_stale: Bool = false,
}

fn Trial.step(edit self) {
  contents = List.filled_by(1 + @rng.below(3), _ => {
    size = if @rng.chance(0.3) { 512 * @rng.below(4) } else { @rng.below(8000) }
    @rng.bytes(size)
  })

  marked = @rng.sample(@model.files.keys(), min(@rng.below(5), @model.files.size))
  marks = marked.map(path => path[..])
  var changes = List<Change>()
  for bytes in contents { changes.push(random_change(edit @rng, bytes, marks)) }

  defragments = @rng.chance(0.1)
  expected = @model.after(if defragments { [] } else { changes })
  if @rng.chance(0.25) {
    @device.disk.fail_after(@rng.below(if defragments { 80 } else { 20 }))
  }

  problem: Problem? = with Device = edit @device {
    {
      if defragments { @volume.defragment() } else { @volume.apply(changes) }
      none
    } catch failure {
      some(failure)
    }
  }

  @device.disk.reconnect()
  match problem {
    some(:device_failed) => return @recover(expected else @model)
    some(:stale) => {
      expect @may_be_stale
      @volume = with Device = edit @device { mount() }
    }
    some(:no_space | :list_overflow) => {
      wanted = expected else panic("a wrong batch was refused for lack of room")
      written = contents.sum(bytes => bytes.size / 512 + 2)
      needed = max(3 * startup_blocks(@model), startup_blocks(wanted) + written)
      expect @volume.free_blocks() < needed + catalog_margin
    }
    some(_) => expect expected is none
    none => @model = expected else panic("a batch that should be refused was accepted")
  }

  @not_yet_replaced.clear()
  @may_be_stale = false
  with Device = edit @device {
    again = mount()
    expect observe(@volume) == @model and observe(again) == @model
    expect again.free_blocks() == @volume.free_blocks()
  }

  if defragments and problem is none {
    expect @volume.startup_runs().size <= 1
    for path, _ in @model.files { expect @volume.pieces(path).size <= 1 }
  }
}

fn Trial.recover(edit self, attempted: Model) {
  @not_yet_replaced.push(@model)
  is_cut = @rng.chance(0.6)
  if is_cut { @device.restart(_ => Fate.all[@rng.below(3)]) }
  with Device = edit @device {
    found = observe(mount())
    expect found == attempted or @not_yet_replaced.has(found)
    @model = found
  }

  // A careless caller goes on with the volume that it had.
  @may_be_stale = @rng.chance(0.5)
  if not @may_be_stale {
    @volume = with Device = edit @device { mount() }
  }

  if is_cut { @not_yet_replaced.clear() }
}

test "a volume agrees with the model through updates, refusals and cuts" (seed: u32) {
  var rng = random.new(seed)
  var device = WatchedDisk.new(u32(rng.between(20, 120)))
  limit = rng.between(1, 5)
  volume = with Device = edit device { format(limit) }
  var trial = Trial { rng, device, volume }
  for _ in 0..150 { trial.step() }
}
