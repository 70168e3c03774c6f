// A file system that keeps a one-sector map of its startup files, for a loader that's too small to
// understand folders. Each update is atomic, and is safely on the disk when its call returns.

pub module

part updating, lists, damage_checks, fallback
part finding_room, planning, clearing, moving_sets, defragmenting, volume_spec

import crc
import ./device { Device, block_size }
import ./layout/boot_map { BootMap, BootSet, Link, Sector, StartupFile }
import ./layout/runs { blocks_for }
import ./problem
import ./storage/block_set { BlockSet }
import ./storage/catalog { Catalog, File, Key }
import ./storage/disk
import ./storage/joining { Piece, Plan }
import ./storage/journal { Journal }
import ./storage/space { Space }
import ./storage/transfer

// Nothing reaches the device except by the three functions whose claims make a cut safe.
claim never uses Device.write except [disk.settle, disk.switch_to, disk.write]

// The claims on Volume only cover the methods that edit one, so nothing else may write or switch.
claim never uses disk.write except [Volume.commit]
claim never uses disk.switch_to except [format, Volume.commit]

// Released blocks become free only in an update's commit, whose claims say when, or in mounting.
claim never uses Space.commit except [Volume.commit, journal.load]

pub type Problem = problem.Problem

// A block's number, or a count of blocks.
pub type Blocks = runs.Blocks

// Consecutive blocks, as a `start` and a `count`.
pub type Run = runs.Run

// How many runs the loader can follow, from 1 to 36.
pub type RunLimit = boot_map.RunLimit

// A mounted file system. Every call on it has to be given the same Device.
pub unique type Volume {
  map: BootMap,
  kept_runs: List<Run> = [],  // The runs on the fallback's list, which `map` links to.
  catalog: Catalog,
  journal: Journal,
  space: Space,
}
  // Nothing is written until both copies hold this volume's map, and each write is checked
  // against that map, or the one that has since been switched to. After a failed switch nobody
  // knows which map is on the disk, so nothing more is written.
  claim every pub method {
    before disk.write(_, _, _, _) { has_settled_on(old @map) }
  }
  claim every pub method {
    before disk.switch_to(_) { has_settled_on(old @map) }
  }
  claim every method except [update, if_there_is_room] {
    before disk.write(current, _, _, _) { is_latest(current, old @map) }
  }

  claim every method except [update, if_there_is_room] {
    before disk.switch_to(_) { disk.switch_to never failed }
  }

  // Nor is anything written after a switch that left the second copy naming the old blocks.
  claim every method except [update, if_there_is_room] {
    before disk.write(_, _, _, _) { has_switched_both() }
  }
  claim every method except [update, if_there_is_room] {
    before disk.switch_to(_) { has_switched_both() }
  }

  // So if the second copy doesn't take, the call is refused as that block, unless that was its last
  // step. Left out are the commits themselves, the two that run their callers' work, and the
  // methods that can neither switch nor fail.
  claim every method except [
    commit,
    commit_last_step,
    update,
    if_there_is_room,
    roll_back,
    take_all,
    relocate,
    place_set,
    plan_around_twins,
    stage_keep,
  ] {
    has_switched_both()
      or fails :bad_map_block(1)
      or (succeeds and Volume.commit_last_step returned _)
  }

  // Until it has found its own map on the disk, it writes no other, so it can't bring back an older
  // one.
  //
  // To check a rule about `Device.write`, the prover reads through every function that a call runs,
  // except one that has such a rule of its own. `apply_and_fit` and `tidy` have one for that
  // reason, as they take too many steps to be read through in good time.
  claim every pub method {
    before Device.write(_, data) { disk.settle returned _ or boot_map.spells(data, old @map) }
  }

  // Only a switch changes the map, or what a roll back returns to. The two exceptions here and
  // above just run their callers' work, and are proved as part of those.
  claim every method except [update, if_there_is_room] {
    ((fails and disk.switch_to failed _) or is_latest(@map, old @map))
      and (disk.switch_to returned _ or @has_same_commit(old self))
  }

  // No call leaves anything staged, and one that doesn't switch the map leaves the catalog
  // and the free space just as they were.
  claim every pub method {
    if (old self).is_at_rest() { @is_at_rest() }
  }
  claim every pub method {
    if (old self).is_at_rest() and disk.switch_to never returned _ { @is_same_as(old self) }
  }

  // A call that fails may have moved blocks as it looked for room, but it has changed no file.
  claim every pub method {
    if (old self).is_at_rest() and fails { @has_files_of(old self) }
  }

  // No other call changes what the fallback holds, though one may move it.
  claim every pub method except [keep_fallback, drop_fallback] {
    if (old self).is_at_rest() { @has_fallback_of(old self) }
  }

pub type Change =
  | write(Str, [u8])
  | append(Str, [u8])
  | make_folder(Str)
  | remove(Str)
  | move(Str, Str)
  | set_startup([Str])

pub type Entry = folder(Text) | file(Text, Size)

// Makes an empty volume that fills the device, in place of whatever was there.
pub fn format(run_limit: RunLimit) -> Volume fails Problem uses Device {
  // It writes nothing until both copies of an earlier map are whole, or there's known to be none.
  claim before disk.switch_to(_) { disk.settle returned _ or disk.settle failed :no_volume }
  claim before disk.switch_to(_) { disk.flush returned _ }
  claim if succeeds { result.is_at_rest() }

  block_count = Blocks.of(Device.block_count()) else fail Problem.unsupported_device_size
  if block_count < boot_map.copies { fail Problem.unsupported_device_size }

  // An earlier volume is replaced like any other update, so that a cut leaves one or the other.
  earlier = boot_map.decode(disk.settle()) catch :no_volume { none }
  map = BootMap {
    generation: (earlier?.generation else 0) +% 1,
    block_count,
    catalog: Link {},
    run_limit,
    files: [],
    runs: [],
  }

  disk.flush()
  _ = disk.switch_to(boot_map.encode(map))
  Volume { map, catalog: Catalog.new(), journal: Journal.new(), space: Space.new(block_count) }
}

// Opens the volume on the device. It writes nothing, even after a power cut.
pub fn mount() -> Volume fails Problem uses Device {
  claim never uses Device.write
  claim if succeeds { result.is_at_rest() }

  map = boot_map.decode(disk.current_map()) else panic("the current map is a usable one")
  if not (boot_map.copies <= map.block_count <= Device.block_count()) {
    fail Problem.unsupported_device_size
  }

  var free_space = Space.new(map.block_count)
  if not list_blocks(map).all(run => free_space.take_exactly(run)) { fail Problem.damaged_catalog }
  (saved, entries) = journal.load(map.catalog, edit free_space)
  if listed_files(entries, :startup) != map.files or listed_runs(entries, :startup) != map.runs {
    fail Problem.damaged_catalog
  }

  // The fallback's list isn't read, so that damage to it can't keep the disk from mounting.
  kept_runs = listed_runs(entries, :fallback)
  is_kept = not entries.keys_in(:fallback).is_empty()
  if is_kept != (map.fallback_list is not none) or kept_runs.size > map.run_limit {
    fail Problem.damaged_catalog
  }

  Volume { map, kept_runs, catalog: entries, journal: saved, space: free_space }
}

// Returns a whole file, once it has matched its checksum.
pub fn Volume.read(self, path: Str) -> List<u8> fails Problem uses Device {
  file = @catalog.file(path)
  var bytes = List.filled(file.size, u8(0))
  transfer.read(file.runs, 0, edit bytes)
  if crc.crc32c(0, bytes) != file.checksum { fail Problem.damaged_file(path) }
  bytes
}

// Reads part of a file, and returns how many bytes that was, which is fewer than `into` holds only
// at the file's end. A checksum covers a whole file, so this can't notice damage.
pub fn Volume.read_unchecked(self, path: Str, offset: Size, edit into: [u8]) -> Size fails Problem
    uses Device {
  file = @catalog.file(path)
  if offset >= file.size { return 0 }
  size = min(into.size, file.size - offset)
  transfer.read(file.runs, offset, edit into[..size])
  size
}

// Returns what's in a folder, in order of name. The top one is "/".
pub fn Volume.list(self, path: Str) -> List<Entry> fails Problem {
  @catalog.children(path).map((key, node) => match node {
    :folder(_) => Entry.folder(key.name)
    :file(file) => Entry.file(key.name, file.size)
  })
}

// Returns where a file's blocks are.
pub fn Volume.pieces(self, path: Str) -> List<Run> fails Problem { @catalog.file(path).runs }

// Not all of these can hold data, as an update also has to leave room to rewrite the catalog.
pub fn Volume.free_blocks(self) -> Size { @space.free.size }

// Returns the marked paths, in the order that the loader reads them.
pub fn Volume.startup_paths(self) -> List<Text> { @catalog.startup }

// Returns the loader's list.
pub fn Volume.startup_runs(self) -> List<Run> { @map.runs }

// Returns the paths that the fallback's files were kept from, in load order. It's empty just when
// there's no fallback.
pub fn Volume.fallback_paths(self) -> List<Text> { @catalog.fallback_paths() }

// Returns the loader's list for the fallback.
pub fn Volume.fallback_runs(self) -> List<Run> { @kept_runs }

// Makes all of the changes, in order, or none of them. After `:device_failed` it may be either.
// A file that would join the startup set has to match its checksum. Marks that were moved go back
// to their paths if those all hold files again at the end, and if only some do, it's refused.
pub fn Volume.apply(edit self, changes: [Change]) fails Problem uses Device {
  @update((edit volume) => volume.apply_and_fit(:batch(changes)))
}

// Creates or replaces a file.
pub fn Volume.write(edit self, path: Str, bytes: [u8]) fails Problem uses Device {
  @apply([:write(path, bytes)])
}

// Adds to the end of a file that exists.
pub fn Volume.append(edit self, path: Str, bytes: [u8]) fails Problem uses Device {
  @apply([:append(path, bytes)])
}

pub fn Volume.make_folder(edit self, path: Str) fails Problem uses Device {
  @apply([:make_folder(path)])
}

// Removes an empty folder, or a file that isn't marked for startup.
pub fn Volume.remove(edit self, path: Str) fails Problem uses Device { @apply([:remove(path)]) }

// Moves a file or a folder. A file replaces any file that's already at the target. A mark goes
// with the file that's moved, and stays on a path whose file is replaced.
pub fn Volume.move(edit self, source: Str, target: Str) fails Problem uses Device {
  @apply([:move(source, target)])
}

// Marks just these files for startup. The loader reads them in this order.
pub fn Volume.set_startup(edit self, paths: [Str]) fails Problem uses Device {
  @apply([:set_startup(paths)])
}

// Makes a copy of the startup set the fallback, in place of any earlier one. Something has to be
// marked, and each startup file has to match its checksum. A file isn't copied if the fallback
// already has the same bytes from the same path.
pub fn Volume.keep_fallback(edit self) fails Problem uses Device {
  claim not (Volume.are_sets_alike returned true)
    or Volume.is_list_intact returned false
    or (succeeds and has_only_settled())

  @update((edit volume) => {
    if volume.catalog.startup.is_empty() { fail Problem.nothing_marked }
    volume.check_set(:startup, volume.catalog.startup)
    twins = volume.twins_of(:startup, volume.catalog.startup)
    if not volume.are_sets_alike(twins) {
      volume.apply_and_fit(:keep(twins))
    } else if not volume.is_list_intact() {
      volume.commit_last_step(Draft { rewrites_list: true })
    }
  })
}

// Writes the fallback's files to the paths that they were kept from, making any missing folders,
// and marks just those. Each has to match its checksum. The fallback stays. A path that already
// holds the same bytes isn't written.
pub fn Volume.go_back(edit self) fails Problem uses Device {
  claim not (Volume.are_sets_alike returned true) or (succeeds and has_only_settled())

  @update((edit volume) => {
    if volume.map.fallback_list is none { fail Problem.no_fallback }
    volume.check_set(:fallback, volume.fallback_paths())
    twins = volume.twins_of(:fallback, volume.fallback_paths())
    if not volume.are_sets_alike(twins) { volume.apply_and_fit(:go_back(twins)) }
  })
}

// Frees the fallback's blocks, if there is one.
pub fn Volume.drop_fallback(edit self) fails Problem uses Device {
  @update((edit volume) => {
    volume.space.release(volume.catalog.set_fallback([]))
    volume.commit_last_step(Draft {})
  })
}

// Puts each file and the fallback in one piece, with the startup set first and the free space last.
// If there isn't room to finish, it does what it can and fails with `:no_space`. No file's contents
// change.
pub fn Volume.defragment(edit self) fails Problem uses Device {
  claim if (old self).is_at_rest() { @has_files_of(old self) }

  // Each step only passes on that the files are those of some commit, so this starts the chain.
  prove if @is_at_rest() { @catalog.has_files_committed_in(@catalog) }
  @update((edit volume) => volume.tidy())
}
