// Keeps damaged files out of the startup set and the fallback.

part of bootmap

// Tests the checksum of each file that the staged changes bring from the disk into the set. Those
// that were in it already are let through, so that a damaged one can't hold up its own replacement.
fn Volume.check_newcomers(self, changes: [Change], draft: Draft) {
  for path in @catalog.startup {
    former = path_before(changes, path) else continue
    if @catalog.committed_startup.has(former) { continue }

    // After an append, the end of the file is in the draft, along with any partly filled block.
    key = @catalog.key_of(path)
    file = @catalog.file_at(key)
    tail: [u8] = if draft.unwritten.get(key) is some(unwritten) { unwritten.bytes() } else { [] }
    stored = transfer.checksum(file.runs, file.size - tail.size)
    if crc.crc32c(stored, tail) != file.checksum { fail Problem.damaged_file(former) }
  }
}

// Returns where the file that these changes leave at `path` was, or none if they write it whole.
fn path_before(changes: [Change], path: Str) -> Text? {
  var former: Text = path
  for change in reverse changes {
    match change {
      :write(written, _) if written == former => return none
      :move(source, target) => catalog.follow_move(edit former, target, source)
      else => {}
    }
  }

  former
}

// Tests the checksum of each of a set's files, which go by these paths.
fn Volume.check_set(self, set: BootSet, paths: [Text]) {
  for position, key in @catalog.keys_in(set) {
    file = @catalog.file_at(key)
    if transfer.checksum(file.runs, file.size) != file.checksum {
      fail Problem.damaged_file(paths[position])
    }
  }
}
