// An update is first worked out in memory, where it can still be refused. Only then is anything
// written, to free blocks, and the switch of the map makes all of it take effect at once.

part of bootmap

import ./storage/run_lists

// An update that has to find room for a set. One that copies a set has each file's twin, if any,
// which is an unchanged copy that's already in place. Those are found just once, so that a job
// comes out the same each time that it's staged.
type Job = batch([Change]) | keep([Key?]) | go_back([Key?])

fn Job.set(self) -> BootSet {
  if self is :keep(_) { :fallback } else { :startup }
}

// The writing that an update has put off.
type Draft {
  // The bytes at the end of each file that have yet to be written.
  unwritten: Map<Key, Tail> = Map(),
  moves: List<run_lists.Move> = [],

  // For each file that's to be copied from the other set, the blocks that it has there.
  copied: Map<Key, List<Run>> = Map(),

  // Whether these are written whole, to new blocks, even if nothing in them has changed.
  rewrites_list: Bool = false,
  rewrites_catalog: Bool = false,
}

fn Draft.unwritten_blocks(self) -> Int {
  @unwritten.map((_, tail) => blocks_for(tail.bytes().size)).sum()
    + @copied.map((_, source) => run_lists.total(source)).sum()
}

// A whole file is written straight from the caller's memory. An append has to gather its bytes.
type Tail = borrowed([u8]) | gathered(List<u8>)

fn Tail.bytes(self) -> [u8] {
  match self {
    :borrowed(bytes) => bytes
    :gathered(bytes) => bytes
  }
}

// Runs work that stages and commits, and forgets what it had staged if it fails.
fn Volume.update(edit self, work: fn(edit Volume) fails Problem) fails Problem {
  // With any other map on the disk, the blocks that this volume takes for free may not be.
  _ = disk.settle(expected: @map)
  work(edit self) catch failure {
    @roll_back()
    fail failure
  }
}

// Runs work that stages and commits. If that runs out of room, it forgets what was staged and
// returns false.
fn Volume.if_there_is_room(edit self, work: fn(edit Volume) fails Problem) -> Bool fails Problem {
  work(edit self) catch :no_space {
    @roll_back()
    return false
  }

  true
}

fn Volume.roll_back(edit self) {
  claim @is_at_rest()
  claim @catalog.is_rearrangement_of(old @catalog) and @catalog.has_files_committed_in(old @catalog)

  @catalog.roll_back()
  @space.roll_back()
}

// Returns how many blocks are free beyond those that are kept for rewriting the catalog.
fn Volume.spare_blocks(self) -> Int { @space.free.size - @journal.reserve() }

fn Volume.stage(edit self, job: Job) -> Draft {
  from job
  claim if job is not :keep(_) { @has_fallback_of(old self) }

  match job {
    :batch(changes) => @stage_batch(changes)
    :keep(twins) => @stage_keep(twins)
    :go_back(twins) => @stage_go_back(twins)
  }
}

fn Volume.stage_batch(edit self, changes: [Change]) -> Draft {
  from changes

  var draft = Draft {}, chosen = @catalog.startup
  for change in changes {
    match change {
      :write(path, bytes) => {
        size = boot_map.FileSize.of(bytes.size) else fail Problem.no_space
        file = File { size, checksum: crc.crc32c(0, bytes), runs: [] }
        @space.release(@catalog.put_file(path, file))
        draft.unwritten[@catalog.key_of(path)] = :borrowed(bytes)
      }
      :append(path, bytes) => @stage_append(edit draft, path, bytes)
      :set_startup(paths) => {
        @catalog.set_startup(paths)
        chosen = @catalog.startup
      }
      :make_folder(path) => @catalog.make_folder(path)
      :remove(path) => {
        @space.release(@catalog.remove(path))
        _ = draft.unwritten.swap_remove(@catalog.key_of(path))
      }
      :move(source, target) => {
        source_key = @catalog.key_of(source)
        @space.release(@catalog.move(source, target))
        target_key = @catalog.key_of(target)
        match draft.unwritten.swap_remove(source_key) {
          some(tail) => draft.unwritten[target_key] = tail
          none => _ = draft.unwritten.swap_remove(target_key)
        }
      }
    }
  }

  @catalog.return_marks(chosen)
  draft
}

fn Volume.stage_append(edit self, edit draft: Draft, path: Str, bytes: [u8]) {
  var file = copy @catalog.file(path)
  if bytes.is_empty() { return }
  key = @catalog.key_of(path)
  var tail: List<u8> = match take draft.unwritten.swap_remove(key) {
    some(:borrowed(earlier)) => copy earlier
    some(:gathered(earlier)) => earlier
    none => {
      // A partly filled block is rewritten elsewhere, since a cut could tear it where it is.
      whole = file.size / block_size
      var partial = List.filled(file.size % block_size, u8(0))
      transfer.read(file.runs, whole * block_size, edit partial)
      @space.release(run_lists.slice(file.runs, whole, 1))
      file.runs = run_lists.slice(file.runs, 0, whole)
      partial
    }
  }

  tail.extend(bytes)
  draft.unwritten[key] = :gathered(tail)
  file.size = boot_map.FileSize.of(file.size + bytes.size) else fail Problem.no_space
  file.checksum = crc.crc32c(file.checksum, bytes)
  _ = @catalog.put_file(path, file)  // The file is still using the runs that this returns.
}

// Takes the blocks that a plan has counted on.
fn Volume.take_all(edit self, targets: [Run]) {
  for run in targets {
    if not @space.take_exactly(run) { panic("a file was to be moved onto blocks in use") }
  }
}

// Puts the first blocks of a file in these runs. Those that are new to it have to have been taken.
fn Volume.relocate(edit self, edit draft: Draft, key: Key, wanted: [Run]) {
  claim @catalog.is_rearrangement_of(old @catalog)
  claim @has_fallback_of(old self)

  current = @catalog.file_at(key).runs
  moves = run_lists.moves(current, wanted)
  if moves.is_empty() { return }
  for move in moves {
    if move.source is some(start) { @space.release([Run { start, count: move.target.count }]) }
  }

  var file_runs = List<Run>()
  for run in wanted { run_lists.extend(edit file_runs, run) }
  for run in run_lists.slice(current, run_lists.total(wanted), runs.max_blocks) {
    run_lists.extend(edit file_runs, run)
  }

  @catalog.set_runs(key, file_runs)
  draft.moves.append(moves)
}

// Commits a step that doesn't complete its call. If the second copy of the map didn't take, it
// still names the blocks that the step gave up, so the call can't go on.
fn Volume.commit_step(edit self, draft: Draft) {
  if @commit(draft) is :first_only { fail Problem.bad_map_block(1) }
}

// Commits the step that completes its call. The first copy of the map is enough for that to have
// taken effect, and the next call has to mend the second before it can write.
fn Volume.commit_last_step(edit self, draft: Draft) {
  // These pass on what its callers need to know of `commit`.
  claim if succeeds { @is_at_rest() } else { @has_same_commit(old self) }
  claim if fails { has_switched_both() }
  claim if fails :no_space { disk.switch_to never called }
  claim @catalog.is_rearrangement_of(old @catalog)
  claim @has_fallback_of(old self)

  _ = @commit(draft)
}

// Both sets have to fit their lists by now. Any other file that needs blocks gets them here.
fn Volume.commit(edit self, draft: Draft) -> disk.Switched {
  // Everything is written before the one switch, and is checked against the old lists.
  claim before disk.write(current, kept_runs, _, _) {
    current == old @map and kept_runs == old @kept_runs and disk.switch_to never called
  }

  claim before disk.switch_to(_) { disk.switch_to never called and has_flushed_all() }
  claim before transfer.read_back(_, _, _) { has_flushed_all() }

  // A block that doesn't read back stops the switch.
  claim before disk.switch_to(_) { transfer.read_back never failed }
  claim if succeeds { was_switched_to(@map) } else { @map == old @map }
  claim if fails and not (fails :device_failed or fails :bad_map_block(0)) {
    disk.switch_to never called
  }

  // If the map comes to link to another list, one that the loader can use was written there.
  claim if succeeds
      and @map.fallback_list is some(link)
      and @map.fallback_list != (old @map).fallback_list {
    any disk.write(_, _, block, data) returned _ { block == link and boot_map.is_map(data) }
  }

  // What the update gave up stays out of use until the map has switched.
  claim before Space.commit(_) { disk.switch_to returned _ }
  claim if succeeds { @is_at_rest() } else { @has_same_commit(old self) }
  claim @catalog.is_rearrangement_of(old @catalog)
  claim @has_fallback_of(old self)

  for key, _ in draft.unwritten {
    file = @catalog.file_at(key)
    var file_runs = copy file.runs
    @space.grow(edit file_runs, file.size)
    @catalog.set_runs(key, file_runs)
  }

  list = @prepare_list(draft.rewrites_list)
  addition = @journal.prepare(@catalog, edit @space, draft.rewrites_catalog)
  next = BootMap {
    ..@map,
    generation: @map.generation +% 1,
    catalog: addition.head,
    fallback_list: list.link,
    files: listed_files(@catalog, :startup),
    runs: listed_runs(@catalog, :startup),
  }

  // From here on, only the device can fail.
  @visit_writes(draft, addition, list, (block, data) => disk.write(@map, @kept_runs, block, data))

  // Until it's flushed, a bad block could read back from the device's cache.
  disk.flush()
  var buffer = List<u8>()
  @visit_writes(draft, addition, list, (block, data) => {
    transfer.read_back(block, data, edit buffer)
  })

  switched = disk.switch_to(boot_map.encode(next))

  @map = next
  @kept_runs = list.runs
  @journal.commit(addition)
  @catalog.commit()
  @space.commit()
  switched
}

// Calls `visit` with the place and the bytes of all that a step has to write, apart from the map. A
// moved block is read from its old place, which stays as it is until the switch.
fn Volume.visit_writes(
  self,
  draft: Draft,
  addition: journal.Addition,
  list: NextList,
  visit: fn(Size, [u8]) fails Problem,
) {
  transfer.visit_copies(draft.moves, visit)
  for key, tail in draft.unwritten {
    file = @catalog.file_at(key)
    bytes = tail.bytes()
    count = blocks_for(bytes.size)
    last_blocks = run_lists.slice(file.runs, blocks_for(file.size) - count, count)
    transfer.visit_bytes(last_blocks, bytes, visit)
  }

  transfer.visit_bytes(addition.runs, addition.bytes, visit)
  if list.link is some(block) and list.sector is some(sector) { visit(block, sector) }
}
