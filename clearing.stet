// Frees chosen blocks by moving what's in them. That's an update of its own, since the blocks can't
// be used again until it has been committed.

part of bootmap

import ./storage/run_lists

// None of the targets may be on either list.
fn Volume.clear(edit self, targets: [Run]) {
  claim if fails :no_space { disk.switch_to never failed }
  claim @catalog.is_rearrangement_of(old @catalog)

  zone = BlockSet.of(targets)
  in_the_way = @catalog.entries.iter().filter_map((key, node) => {
    if node is :file(file) and zone.overlaps(file.runs) { some(copy key) } else { none }
  })

  holds_catalog = zone.overlaps(@journal.runs)
  holds_list = zone.overlaps(list_blocks(@map))
  if in_the_way.is_empty() and not holds_catalog and not holds_list { return }

  var draft = Draft { rewrites_list: holds_list, rewrites_catalog: holds_catalog }
  for run in targets { @space.set_aside(run) }
  for key in in_the_way { @relocate(edit draft, key, @runs_outside(key, zone)) }

  @commit_step(draft)
}

// Returns a file's runs, with newly taken blocks in place of those that are in the zone.
fn Volume.runs_outside(edit self, key: Key, zone: BlockSet) -> List<Run> {
  var wanted = List<Run>()
  for piece in joining.pieces_leaving(@catalog.file_at(key).runs, zone) {
    match piece {
      :placed(run) => run_lists.extend(edit wanted, run)
      :unplaced(count) => @space.allocate(edit wanted, count)
    }
  }

  wanted
}
