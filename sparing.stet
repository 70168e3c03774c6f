// Keeping and going back would rather move other files than copy an unchanged one, if that copies
// fewer blocks.

part of bootmap

import ./storage/run_lists

// Returns a plan that copies less than the one that the next ways would give, if there is one.
fn Volume.plan_to_spare_twins(edit self, pieces: [Piece], spare: Int) -> Plan? {
  usual = @space.plan_joins(pieces, @map.run_limit) else @plan_over_files(pieces, spare)
  if usual is some(plan) and plan.written() == unplaced_blocks(pieces) { return none }

  // The planner can't tell what it takes to move the catalog, so it's also asked to leave that.
  room = @blocks_outside(@map.runs + @kept_runs)
  beside_catalog = @blocks_outside(@map.runs + @kept_runs + @journal.runs)
  plans = [beside_catalog, room].filter_map(blocks => {
    joining.fit_by_displacing(pieces, @map.run_limit, @space.free, blocks)
  })

  plan = try plans.min_by(plan => @cost_of(plan))
  is_better = if usual is some(rival) {
    @cost_of(plan) < @cost_of(rival)
  } else {
    plan.written() <= spare
  }

  // A file that can't be read mustn't stop a call that has no need to move it.
  if is_better and transfer.is_readable(@in_the_way_of(plan)) { plan } else { none }
}

// Returns how many blocks a plan copies, along with all that's moved out of its way.
fn Volume.cost_of(self, plan: Plan) -> Size {
  holds_catalog = BlockSet.of(plan.fresh).overlaps(@journal.runs)
  plan.written()
    + run_lists.total(@in_the_way_of(plan))
    + if holds_catalog { @journal.reserve() } else { 0 }
}

fn Volume.in_the_way_of(self, plan: Plan) -> List<Run> {
  var in_use = BlockSet.of(plan.fresh)
  for hole in plan.fresh.flat_map(run => @space.free.within(run)) { in_use.remove(hole) }
  in_use.runs()
}
