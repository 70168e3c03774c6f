// Moves the startup set or the fallback to other blocks. Unlike other files, a set has to fit its
// list after every step. Each of these returns false or none if there's no room for that.

part of bootmap

import ./storage/run_lists

// Moves the fallback out of the way of a plan for these pieces, and returns that plan.
fn Volume.move_fallback_for(
  edit self,
  pieces: [Piece],
  write_limit: Int = runs.max_blocks,
  avoided: [Run] = [],
) -> Plan? {
  claim @catalog.is_rearrangement_of(old @catalog)

  (plan, aside) = try @plan_over_fallback(pieces, write_limit, avoided)
  if @move_set(:fallback, aside) { plan } else { none }
}

// The last resort, for when the old sets themselves cut up the disk. They're moved to the front,
// which leaves the rest in one stretch, and it returns a plan for the new set there.
fn Volume.gather_sets_for(edit self, job: Job, count: Size, write_limit: Int) -> Plan? {
  claim @catalog.is_rearrangement_of(old @catalog)

  if unplaced_blocks(@pieces_now(job, count)) > write_limit or not @gather_startup() { return none }
  _ = @gather_fallback()  // If it can't be moved, there may still be room around it.
  @plan_over_files(@pieces_now(job, count), write_limit)
}

// The set goes to the front in one step, so that needs as many free blocks as there are to move.
fn Volume.gather_startup(edit self) -> Bool {
  claim @catalog.is_rearrangement_of(old @catalog)

  front = Run { start: boot_map.copies, count: run_lists.total(@map.runs) }
  if BlockSet.of([front]).overlaps(@kept_runs) {
    // If it's also clear of the place that it's gathered in, it can go there in one step.
    wider = Run { ..front, count: front.count + run_lists.total(@kept_runs) }
    if not @move_fallback_from([wider]) and not @move_fallback_from([front]) { return false }
  }

  // Blocks that are in the front, but not in their own places there, have to move out first.
  pieces = joining.pieces_leaving(@map.runs, BlockSet.of(unfilled(front, @map.runs)))
  if unplaced_blocks(pieces) > 0 {
    plan = @plan_over_files(pieces, avoided: [front])
      else @move_fallback_for(pieces, avoided: [front])
      else return false
    if not @move_set(:startup, plan) { return false }
  }

  @move_set(:startup, Plan { runs: [front], fresh: unfilled(front, @map.runs) })
}

// Puts the fallback right behind the startup set, which has to be in the front.
fn Volume.gather_fallback(edit self) -> Bool {
  claim @catalog.is_rearrangement_of(old @catalog)

  place = Run {
    start: boot_map.copies + run_lists.total(@map.runs),
    count: run_lists.total(@kept_runs),
  }

  @move_fallback_from(unfilled(place, @kept_runs))
    and @move_set(:fallback, Plan { runs: [place], fresh: unfilled(place, @kept_runs) })
}

// Moves any of the fallback's blocks that are in the zone out of it.
fn Volume.move_fallback_from(edit self, zone: [Run]) -> Bool {
  claim @catalog.is_rearrangement_of(old @catalog)

  @plan_fallback_from(zone) is some(plan) and @move_set(:fallback, plan)
}

fn Volume.move_set(edit self, set: BootSet, plan: Plan) -> Bool {
  claim @catalog.is_rearrangement_of(old @catalog)

  plan.fresh.is_empty() or @if_there_is_room((edit volume) => {
    var draft = Draft {}
    volume.clear(plan.fresh)
    volume.place_set(set, edit draft, plan)
    volume.commit_step(draft)
  })
}

// Shares out a new list among a set's files.
fn Volume.place_set(edit self, set: BootSet, edit draft: Draft, plan: Plan) {
  claim @catalog.is_rearrangement_of(old @catalog)
  claim @has_fallback_of(old self)

  @take_all(plan.fresh)
  var position = 0
  for key in @catalog.keys_in(set) {
    count = blocks_for(@catalog.file_at(key).size)
    @relocate(edit draft, key, run_lists.slice(plan.runs, position, count))
    position += count
  }
}

// Returns the parts of a place that don't yet hold the block of the list that belongs there.
fn unfilled(place: Run, list: [Run]) -> List<Run> {
  run_lists.moves(list, [place]).map(move => move.target)
}
