// Long random batches on a few paths, so that files often take each other's places.

import random { Rng }
import ../bootmap { Change, Volume, format, mount }
import ../device { Device }
import ../loader
import ../memory_disk { MemoryDisk }
import ./support/helpers { damage_file, pick }
import ./support/model { Model, observe }

const files: List<Text> = ["/a", "/ab", "/c", "/d/a", "/d/b", "/de/a", "/de/b"]
const folders: List<Text> = ["/d", "/de", "/c", "/e"]

// Every file has its own bytes, and is in several pieces if it's large enough.
fn random_volume(edit rng: Rng) -> Volume {
  var volume = format(rng.between(1, 4))
  volume.apply([:make_folder("/d"), :make_folder("/de")])
  paths = rng.sample(files, 5)
  for path in paths { volume.write(path, rng.bytes(rng.between(8, 1200))) }
  for path in paths {
    size = volume.read(path).size
    volume.append(path, rng.bytes(if rng.chance(0.3) { 1536 - size } else { rng.below(1200) }))
  }

  volume.set_startup(paths[..rng.below(4)].map(path => path[..]))
  volume
}

// Returns changes that the model allows one after the other. They borrow from `bytes` and `marks`.
fn random_batch(edit rng: Rng, start: Model, bytes: [u8], marks: [Str]) -> List<Change> {
  from bytes, marks

  var batch = List<Change>()
  for _ in 0..rng.below(16) {
    // A move is often followed by another into the place that it left.
    if batch.last() is some(:move(left, _)) and rng.chance(0.4) {
      batch.push(
        :move(pick(edit rng, if left == "/d" or left == "/de" { folders } else { files }), left)
      )
      if start.begin(batch) is none { _ = batch.pop() }
    }

    batch.push(match rng.below(16) {
      0 | 1 => :write(pick(edit rng, files), bytes.first_items(rng.below(bytes.size)))
      2 | 3 => :append(pick(edit rng, files), bytes.first_items(rng.below(bytes.size)))
      4 => :remove(pick(edit rng, files))
      5 => :make_folder(pick(edit rng, folders))
      6..=8 => :move(pick(edit rng, folders), pick(edit rng, folders))
      9 | 10 => :set_startup(marks[rng.below(marks.size)..].first_items(rng.below(4)))
      else => :move(pick(edit rng, files), pick(edit rng, files))
    })

    if start.begin(batch) is none { _ = batch.pop() }
  }

  batch
}

// Finds where a file was by its bytes, which moves and appends leave at its start.
fn former_path(before: Model, bytes: [u8]) -> Text? {
  before.files.keys().first_where(path => bytes.starts_with(before.file(path)))
}

fn try_batch_on_damaged_files(edit rng: Rng) {
  var volume = random_volume(edit rng)
  before = observe(volume)
  bytes = rng.bytes(1100)
  marks = rng.sample(files, files.size)
  mark_paths = marks.map(path => path[..])
  batch = random_batch(edit rng, before, bytes, mark_paths)
  after = before.after(batch) else return  // The last test has the batches that would mix two sets.

  damaged = rng.sample(before.files.keys(), rng.below(5))
  offsets = damaged.map(path => rng.below(before.file(path).size))
  for index, path in damaged { damage_file(volume, path, offsets[index]) }

  sources = after.startup.map(path => former_path(before, after.file(path)))
  newcomers = sources.filter_map(source => source).filter(path => not before.startup.has(path))
  if newcomers.first_where(path => damaged.has(path)) is some(first) {
    expect volume.apply(batch) fails :damaged_file(first)

    // Flipping the same bits again shows that nothing else has changed.
    for index, path in damaged { damage_file(volume, path, offsets[index]) }
    expect observe(volume) == before and observe(mount()) == before
    return
  }

  volume.apply(batch)
  expect mount().startup_paths() == after.startup
  match sources.find_where(source => source is some(path) and damaged.has(path)) {
    some(position) => expect loader.load_all() fails :damaged_file(position)
    none => expect loader.load_all() == after.startup.map(path => after.file(path))
  }
}

test "a batch is refused just when it would bring a damaged file into the set" (seed: u32) {
  var rng = random.new(seed)
  for _ in 0..20 {
    with Device = MemoryDisk.new(256) { try_batch_on_damaged_files(edit rng) }
  }
}

fn try_batch_on_marks(edit rng: Rng) {
  var volume = random_volume(edit rng)
  before = observe(volume)
  bytes = rng.bytes(1100)
  marks = rng.sample(files, files.size)
  mark_paths = marks.map(path => path[..])
  batch = random_batch(edit rng, before, bytes, mark_paths)
  begun = before.begin(batch) else panic("the model allowed each change")
  after = begun.end() catch :marked_for_startup(path) {
    expect volume.apply(batch) fails :marked_for_startup(path)
    expect observe(volume) == before and observe(mount()) == before
    return
  }

  volume.apply(batch)
  expect observe(volume) == after and observe(mount()) == after

  // Whatever the rule, a file at a path that the user marked is never passed over.
  chosen = match batch.last_where(change => change is :set_startup(_)) {
    some(:set_startup(paths)) => paths.map(path => copy path)
    else => before.startup
  }

  for position, path in chosen {
    if after.files.has(path) { expect loader.load_all()[position] == volume.read(path) }
  }
}

test "after any batch, the loader gets the files at the paths that were marked" (seed: u32) {
  var rng = random.new(seed)
  for _ in 0..20 {
    with Device = MemoryDisk.new(256) { try_batch_on_marks(edit rng) }
  }
}
