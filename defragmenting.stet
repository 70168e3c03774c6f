// Puts the startup set at the front of the disk in one run, and packs the fallback and the other
// files in behind it. Each step is an ordinary update, so a cut loses at most the step that it
// interrupts.

part of bootmap

import ./storage/run_lists

fn Volume.tidy(edit self) {
  claim if succeeds { @is_at_rest() }
  claim @catalog.is_rearrangement_of(old @catalog)

  // It never mends a copy of the map, as `update` has done that. Saying so keeps the proof of
  // Volume's rule about `Device.write` short, as bootmap.stet explains.
  claim before Device.write(_, _) { disk.settle never called }

  is_gathered = @gather_startup() and (@is_fallback_between_slots() or @gather_fallback())
  @pack_other_files()

  // Emptying the disk's last blocks lets the fallback's list and the catalog go just there.
  if is_gathered and @map.fallback_list is not none {
    count = @journal.reserve() + 1
    _ = @if_there_is_room((edit volume) => {
      volume.clear([Run { start: volume.map.block_count - count, count }])
    })
  }

  // This takes their blocks out of the middle of the free space.
  draft = Draft { rewrites_list: @spare_blocks() > 0, rewrites_catalog: true }
  if not is_gathered {
    @commit_step(draft)
    fail Problem.no_space
  }

  @commit_last_step(draft)
}

// Whether the fallback is in one run that the other files can be packed around, with none split.
// It can stay there, so a disk that's already tidy needs no room to move it.
fn Volume.is_fallback_between_slots(self) -> Bool {
  [run] = @kept_runs else return false
  offset = run.start - boot_map.copies - run_lists.total(@map.runs)
  @slots().any(slot => slot.end == offset)
}

// Where a file belongs, counted in the blocks that the two sets leave for the others.
type Slot { key: Key, start: Size, end: Size }

fn Volume.pack_other_files(edit self) {
  claim @catalog.is_rearrangement_of(old @catalog)

  slots = @slots()
  area = @blocks_outside(@map.runs + @kept_runs).runs()
  size = slots.last()?.end else 0
  var packed = 0
  while packed < size {
    invariant is_latest(@map, old @map) and has_switched_both()

    // The other half is for the catalog, which grows while files are being moved aside.
    var step = max(@spare_blocks() / 2, 1)
    while not @if_there_is_room((edit volume) => volume.pack(slots, area, packed, packed + step)) {
      invariant is_latest(@map, old @map) and has_switched_both()
      invariant disk.switch_to returned _ or @has_same_commit(old self)

      if step == 1 { fail Problem.no_space }
      step /= 2
    }

    packed += step
  }
}

// Files keep their order on the disk, so that those which are already packed stay where they are.
fn Volume.slots(self) -> List<Slot> {
  marked = @catalog.keys_in(:startup)
  var keys = @catalog.entries.iter().filter_map((key, node) => {
    if node is :file(file) and file.size > 0 and not marked.has(key) and not key.is_kept() {
      some((file.runs[0].start, copy key))
    } else {
      none
    }
  })

  keys.sort_by_int(((first_block, _)) => first_block)
  var slots = List<Slot>(), start: Size = 0
  for (_, key) in take keys {
    end = start + blocks_for(@catalog.file_at(key).size)
    slots.push(Slot { key, start, end })
    start = end
  }

  slots
}

// Fills one stretch of the area with the blocks that belong there. All before it is already done.
fn Volume.pack(edit self, slots: [Slot], area: [Run], start: Size, end: Size) {
  claim if fails :no_space { disk.switch_to never failed }
  claim @catalog.is_rearrangement_of(old @catalog)

  due = slots[
    slots.partition_point(slot => slot.end <= start)..slots.partition_point(
      slot => slot.start < end
    )
  ]
  places = due.map(slot => run_lists.slice(area, slot.start, min(slot.end, end) - slot.start))
  var targets = List<Run>()
  for index, slot in due {
    for move in run_lists.moves(@catalog.file_at(slot.key).runs, places[index]) {
      run_lists.extend(edit targets, move.target)
    }
  }

  if targets.is_empty() { return }
  @clear(targets)
  @take_all(targets)
  var draft = Draft {}
  for index, slot in due { @relocate(edit draft, slot.key, places[index]) }

  @commit_step(draft)
}
