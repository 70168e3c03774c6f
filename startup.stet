// Keeps the startup files in few enough runs for the loader's list.

part of bootmap

fn startup_files(entries: Catalog) -> List<StartupFile> {
  entries.startup_keys().map(key => {
    file = entries.file_at(key)
    StartupFile { size: file.size, checksum: file.checksum }
  })
}

fn startup_runs(entries: Catalog) -> List<Run> {
  var list = List<Run>()
  for key in entries.startup_keys() {
    for run in entries.file_at(key).runs { runs.extend(edit list, run) }
  }

  list
}

// Stages the changes, joins pieces if the list would overflow, and commits it all at once.
fn Volume.apply_and_fit(edit self, changes: [Change]) {
  var draft = @stage(changes)
  if draft.unwritten_blocks() > @space.free.size { fail Problem.no_space }
  plan = @space.plan_joins(@startup_pieces(), @map.run_limit) else fail Problem.list_overflow
  @place_startup(edit draft, plan.runs)
  @commit(draft)
}

// Returns the pieces of the startup set as it's been staged.
fn Volume.startup_pieces(self) -> List<Piece> {
  var pieces = List<Piece>()
  for key in @catalog.startup_keys() {
    file = @catalog.file_at(key)
    for run in file.runs {
      if edit pieces.last() is some(:placed(last)) and last.end() == run.start {
        last.count += run.count
      } else {
        pieces.push(:placed(run))
      }
    }

    unplaced = blocks_for(file.size) - runs.total(file.runs)
    if unplaced > 0 { pieces.push(:unplaced(unplaced)) }
  }

  pieces
}

// Shares out a new list among the startup files.
fn Volume.place_startup(edit self, edit draft: Draft, list: [Run]) {
  var position = 0
  for key in @catalog.startup_keys() {
    count = blocks_for(@catalog.file_at(key).size)
    @relocate(edit draft, key, runs.slice(list, position, count))
    position += count
  }
}
