// Works out the loader's two lists from the catalog. The startup set's is in the map, and the
// fallback's has a block of its own.

part of bootmap

import ./storage/run_lists

fn listed_files(entries: Catalog, set: BootSet) -> List<StartupFile> {
  entries.keys_in(set).map(key => {
    file = entries.file_at(key)
    StartupFile { size: file.size, checksum: file.checksum }
  })
}

fn listed_runs(entries: Catalog, set: BootSet) -> List<Run> {
  var list = List<Run>()
  for key in entries.keys_in(set) {
    for run in entries.file_at(key).runs { run_lists.extend(edit list, run) }
  }

  list
}

// Returns the block that holds the fallback's list, if there is one.
fn list_blocks(map: BootMap) -> List<Run> {
  if map.fallback_list is some(start) { [Run { start, count: 1 }] } else { [] }
}

// The fallback's list as a step leaves it, with the block that the map is to link to. It has a
// sector only if that block has yet to be written.
type NextList { link: Blocks? = none, runs: List<Run> = [], sector: Sector? = none }

// A list is never changed where it is, since a cut could tear it. A new one goes at the end of the
// disk with the catalog, where it's least likely to split a large hole.
fn Volume.prepare_list(edit self, force_rewrite: Bool) -> NextList {
  if not force_rewrite and not @catalog.is_fallback_changed() {
    return NextList { link: @map.fallback_list, runs: @kept_runs }
  }

  @space.release(list_blocks(@map))
  if @catalog.keys_in(:fallback).is_empty() { return NextList {} }
  link = @space.allocate_from_end(1)[0].start
  sector = @fallback_list()
  if not boot_map.is_usable(sector) {
    panic("a list that the loader can't use was about to be written")
  }

  NextList { link, runs: listed_runs(@catalog, :fallback), sector }
}

fn Volume.fallback_list(self) -> Sector {
  boot_map.encode(BootMap {
    generation: 0,
    block_count: @map.block_count,
    catalog: Link {},
    run_limit: @map.run_limit,
    files: listed_files(@catalog, :fallback),
    runs: listed_runs(@catalog, :fallback),
  })
}

// Whether the fallback's list can be read from the disk, just as it should be.
fn Volume.is_list_intact(self) -> Bool {
  var sector = [u8(0); block_size]
  disk.read(@map.fallback_list else return false, edit sector) catch _ { return false }
  sector == @fallback_list()
}
