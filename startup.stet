// Keeps damaged files out of the startup set, and the set in few enough runs for the loader's list.

part of bootmap

import ./storage/run_lists

fn startup_files(entries: Catalog) -> List<StartupFile> {
  entries.startup_keys().map(key => {
    file = entries.file_at(key)
    StartupFile { size: file.size, checksum: file.checksum }
  })
}

fn startup_runs(entries: Catalog) -> List<Run> {
  var list = List<Run>()
  for key in entries.startup_keys() {
    for run in entries.file_at(key).runs { run_lists.extend(edit list, run) }
  }

  list
}

// Stages the changes, joins pieces if the list would overflow, and commits it all at once.
fn Volume.apply_and_fit(edit self, changes: [Change]) {
  claim if succeeds { @is_at_rest() }
  claim if fails {
    catalog.has_same_files(@catalog.committed, old @catalog.committed)
      and @catalog.committed_startup == old @catalog.committed_startup
  }

  var draft = @stage(changes)
  @check_newcomers(changes, draft)
  if draft.unwritten_blocks() > @space.free.size { fail Problem.no_space }
  pieces = @startup_pieces()
  plan = @space.plan_joins(pieces, @map.run_limit) else {
    for_other_files = draft.unwritten_blocks() - unplaced_blocks(pieces)
    @roll_back()
    cleared = @make_room(pieces, @spare_blocks() - for_other_files)
    draft = @stage(changes)
    cleared
  }

  @place_startup(edit draft, plan)
  @commit(draft)
}

// Tests the checksum of each file that the staged changes bring from the disk into the set. Those
// that were in it already are let through, so that a damaged one can't hold up its own replacement.
fn Volume.check_newcomers(self, changes: [Change], draft: Draft) {
  for path in @catalog.startup {
    former = path_before(changes, path) else continue
    if @catalog.committed_startup.has(former) { continue }

    // After an append, the end of the file is in the draft, along with any partly filled block.
    key = @catalog.key_of(path)
    file = @catalog.file_at(key)
    tail: [u8] = if draft.unwritten.get(key) is some(unwritten) { unwritten.bytes() } else { [] }
    stored = transfer.checksum(file.runs, file.size - tail.size)
    if crc.crc32c(stored, tail) != file.checksum { fail Problem.damaged_file(former) }
  }
}

// Returns where the file that these changes leave at `path` was, or none if they write it whole.
fn path_before(changes: [Change], path: Str) -> Text? {
  var former: Text = path
  for change in reverse changes {
    match change {
      :write(written, _) if written == former => return none
      :move(source, target) => catalog.follow_move(edit former, target, source)
      else => {}
    }
  }

  former
}

// For when the holes are too small. It plans as if only the current startup files were on the disk,
// and then moves whatever is in the way. The plan may write up to `spare` blocks.
fn Volume.make_room(edit self, pieces: [Piece], spare: Int) -> Plan {
  claim @catalog.only_moves_from(old @catalog)

  var unlisted = @unlisted_blocks()
  plan = match joining.fit(pieces, @map.run_limit, edit unlisted) {
    some(found) if run_lists.total(found.fresh) <= spare => found
    else => @plan_behind_old_set(pieces.sum(piece => piece.count()), spare)
  }

  @clear(plan.fresh)
  plan
}

// The last resort, for when the old set itself cuts up the disk. It's moved to the front, which
// leaves the rest in one stretch for the new one.
fn Volume.plan_behind_old_set(edit self, count: Size, spare: Int) -> Plan {
  claim @catalog.only_moves_from(old @catalog)

  if count > spare or not @gather_startup() { fail Problem.list_overflow }
  run = Run { start: boot_map.copies + run_lists.total(@map.runs), count }
  Plan { runs: [run], fresh: [run] }
}

fn Volume.spare_blocks(self) -> Int { @space.free.size - @journal.reserve() }

// Returns the blocks that can hold files, and that the loader's list doesn't name.
fn Volume.unlisted_blocks(self) -> BlockSet {
  var unlisted = BlockSet.of([space.file_area(@map.block_count)])
  for run in @map.runs { unlisted.remove(run) }
  unlisted
}

fn unplaced_blocks(pieces: [Piece]) -> Int {
  pieces.sum(piece => if piece is :unplaced(count) { count } else { 0 })
}

// Returns the pieces of the startup set as it's been staged.
fn Volume.startup_pieces(self) -> List<Piece> {
  var pieces = List<Piece>()
  for key in @catalog.startup_keys() {
    file = @catalog.file_at(key)
    for run in file.runs {
      if edit pieces.last() is some(:placed(last)) and last.end() == run.start {
        last.count += run.count
      } else {
        pieces.push(:placed(run))
      }
    }

    unplaced = blocks_for(file.size) - run_lists.total(file.runs)
    if unplaced > 0 { pieces.push(:unplaced(unplaced)) }
  }

  pieces
}

// Shares out a new list among the startup files.
fn Volume.place_startup(edit self, edit draft: Draft, plan: Plan) {
  claim @catalog.only_moves_from(old @catalog)

  @take_all(plan.fresh)
  var position = 0
  for key in @catalog.startup_keys() {
    invariant @catalog.only_moves_from(old @catalog)

    count = blocks_for(@catalog.file_at(key).size)
    @relocate(edit draft, key, run_lists.slice(plan.runs, position, count))
    position += count
  }
}
