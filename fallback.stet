// The fallback is a copy of a startup set, in blocks of its own. The map links to its list, so it's
// switched along with everything else.

part of bootmap

// Tests the checksum of each of a set's files, which go by these paths.
fn Volume.check_set(self, set: BootSet, paths: [Text]) {
  for position, key in @catalog.keys_in(set) {
    file = @catalog.file_at(key)
    if transfer.checksum(file.runs, file.size) != file.checksum {
      fail Problem.damaged_file(paths[position])
    }
  }
}

// Returns a set's files under these paths, with no blocks yet.
fn Volume.copies_of(self, set: BootSet, paths: [Text]) -> List<(Text, File)> {
  files = listed_files(@catalog, set)
  List.filled_by(files.size, position => {
    (
      paths[position],
      File { size: files[position].size, checksum: files[position].checksum, runs: [] },
    )
  })
}

fn Volume.stage_keep(edit self) -> Draft {
  files = @copies_of(:startup, @catalog.startup)
  @space.release(@catalog.set_fallback(files))
  Draft { copied: @map.runs }
}

fn Volume.stage_go_back(edit self) -> Draft {
  paths = @fallback_paths()
  for (path, file) in @copies_of(:fallback, paths) {
    @catalog.make_missing_folders(path)
    @space.release(@catalog.put_file(path, file))
  }

  @catalog.set_startup(paths.map(path => path[..]))
  Draft { copied: @kept_runs }
}

// Returns the block that holds the fallback's list, if there is one.
fn list_blocks(map: BootMap) -> List<Run> {
  if map.fallback_list is some(start) { [Run { start, count: 1 }] } else { [] }
}

// A list is never changed where it is, since a cut could tear it. It goes at the end of the disk
// with the catalog, where it's least likely to split a large hole.
fn Volume.new_list_block(edit self) -> Blocks? {
  @space.release(list_blocks(@map))
  if @catalog.keys_in(:fallback).is_empty() { return none }
  @space.allocate_from_end(1)[0].start
}

fn Volume.write_fallback_list(self, block: Blocks) {
  claim before disk.write(current, kept_runs, _, _) { current == @map and kept_runs == @kept_runs }
  claim before disk.write(_, _, _, data) { boot_map.is_map(data) }
  claim if fails { fails :device_failed }

  sector = boot_map.encode(BootMap {
    generation: 0,
    block_count: @map.block_count,
    catalog: Link {},
    run_limit: @map.run_limit,
    files: listed_files(@catalog, :fallback),
    runs: listed_runs(@catalog, :fallback),
  })

  if not boot_map.is_usable(sector) {
    panic("a list that the loader can't use was about to be written")
  }

  disk.write(@map, @kept_runs, block, sector)
}
