// The fallback is a copy of a startup set, in blocks of its own. The map links to its list, so it's
// switched along with everything else.

part of bootmap

// Returns each of a set's files' twin, if it has one. That's a file that already has its contents,
// where a copy of it would go.
fn Volume.twins_of(self, set: BootSet, paths: [Text]) -> List<Key?> {
  var twins = List<Key?>()
  for position, key in @catalog.keys_in(set) {
    place: Key? = match set {
      :startup => @catalog.key_kept_from(paths[position])
      :fallback => @catalog.key_of(paths[position]) catch _ { none }
    }

    twins.push(@twin_at(place, @catalog.file_at(key)))
  }

  twins
}

// Returns the place, if it holds a twin of this file. Matching checksums aren't enough, as two
// files can share one, and the blocks may have been damaged since it was taken.
fn Volume.twin_at(self, place: Key?, file: File) -> Key? {
  key = try place
  some(:file(other)) = @catalog.entries.get(key) else return none
  if other.size != file.size or other.checksum != file.checksum { return none }
  if transfer.is_copy(other.runs, file.runs, file.size) { key } else { none }
}

// Whether the two sets have the same paths in the same order, and the same contents.
fn Volume.are_sets_alike(self, twins: [Key?]) -> Bool {
  @fallback_paths() == @catalog.startup and twins.all(twin => twin is not none)
}

// Returns what each of a set's files is to be in the other set: its twin, or else a copy that has
// no blocks yet.
fn Volume.copies_of(self, set: BootSet, twins: [Key?]) -> List<File> {
  var files = List<File>()
  for position, file in listed_files(@catalog, set) {
    files.push(match twins[position] {
      some(twin) => @catalog.file_at(twin)
      none => File { size: file.size, checksum: file.checksum, runs: [] }
    })
  }

  files
}

fn Volume.stage_keep(edit self, twins: [Key?]) -> Draft {
  files = @copies_of(:startup, twins)
  kept = List.filled_by(files.size, position => (@catalog.startup[position], files[position]))
  @space.release(@catalog.set_fallback(kept))
  Draft { copied: @blocks_to_copy(:startup, :fallback) }
}

fn Volume.stage_go_back(edit self, twins: [Key?]) -> Draft {
  paths = @fallback_paths()
  for position, file in @copies_of(:fallback, twins) {
    if twins[position] is not none { continue }
    @catalog.make_missing_folders(paths[position])
    @space.release(@catalog.put_file(paths[position], file))
  }

  @catalog.set_startup(paths.map(path => path[..]))
  Draft { copied: @blocks_to_copy(:fallback, :startup) }
}

// For each file that the target set has been staged with but has no blocks for, returns the blocks
// of the file at the same position in the source set.
fn Volume.blocks_to_copy(self, source: BootSet, target: BootSet) -> Map<Key, List<Run>> {
  sources = @catalog.keys_in(source)
  var copied = Map<Key, List<Run>>()
  for position, key in @catalog.keys_in(target) {
    if @catalog.file_at(key).runs.is_empty() {
      copied[key] = @catalog.file_at(sources[position]).runs
    }
  }

  copied
}
