// Plans where a set could go. Nothing here changes the disk or the volume.
//
// A plan that's made "over" something may take its blocks, so that has to be moved out of the way
// before the plan is carried out. A `write_limit` is how many blocks the call can afford for a
// plan.

part of bootmap

import ./storage/run_lists

// Plans as if only the two current sets were on the disk.
fn Volume.plan_over_files(
  self,
  pieces: [Piece],
  write_limit: Int = runs.max_blocks,
  avoided: [Run] = [],
) -> Plan? {
  @plan_outside(@map.runs + @kept_runs + avoided, pieces, write_limit)
}

// Plans as if the fallback weren't there either. It returns the set's plan, and then one that moves
// the fallback aside for it.
fn Volume.plan_over_fallback(
  self,
  pieces: [Piece],
  write_limit: Int,
  avoided: [Run],
) -> (Plan, Plan)? {
  if @kept_runs.is_empty() { return none }
  plan = try @plan_outside(@map.runs + avoided, pieces, write_limit)

  // The fallback mustn't push out a piece that the plan leaves where it is, either.
  aside = try @plan_fallback_from(plan.fresh + avoided, avoided: plan.runs)

  // In a keep, those pieces are the fallback's own. If it has to move some to fit its list, they
  // have to be brought back, so their places are fresh too.
  var vacated = BlockSet.of(@kept_runs)
  for run in aside.runs + plan.fresh { vacated.remove(run) }
  fresh = plan.fresh + plan.runs.flat_map(run => vacated.within(run))
  if run_lists.total(fresh) > write_limit { return none }
  (Plan { ..plan, fresh }, aside)
}

fn Volume.plan_outside(self, excluded: [Run], pieces: [Piece], write_limit: Int) -> Plan? {
  var holes = @blocks_outside(excluded)
  plan = try joining.fit(pieces, @map.run_limit, edit holes)
  if plan.written() <= write_limit { plan } else { none }
}

// Plans to move the fallback's blocks out of a zone, to blocks other than the avoided ones.
fn Volume.plan_fallback_from(self, zone: [Run], avoided: [Run] = []) -> Plan? {
  pieces = joining.pieces_leaving(@kept_runs, BlockSet.covering(zone))
  if unplaced_blocks(pieces) == 0 { return Plan { runs: @kept_runs } }
  var elsewhere = @blocks_outside(@map.runs + @kept_runs + zone + avoided)
  joining.fit(pieces, @map.run_limit, edit elsewhere)
}

// Plans to move other files so that twins can stay where they are. It returns none unless that
// copies less than a plan in the free space would, or failing that, a plan over files.
fn Volume.plan_around_twins(edit self, pieces: [Piece], write_limit: Int) -> Plan? {
  claim never uses Device.write

  usual = @space.plan_joins(pieces, @map.run_limit) else @plan_over_files(pieces, write_limit)
  if usual is some(plan) and plan.written() == unplaced_blocks(pieces) { return none }

  // The planner can't tell what it takes to move the catalog, so it's also asked to leave that.
  room = @blocks_outside(@map.runs + @kept_runs)
  beside_catalog = @blocks_outside(@map.runs + @kept_runs + @journal.runs)
  plans = [beside_catalog, room].filter_map(blocks => {
    joining.fit_by_displacing(pieces, @map.run_limit, @space.free, blocks)
  })

  plan = try plans.min_by(plan => @cost_of(plan))
  is_better = if usual is some(rival) {
    @cost_of(plan) < @cost_of(rival)
  } else {
    plan.written() <= write_limit
  }

  // A file that can't be read mustn't stop a call that has no need to move it.
  if is_better and transfer.is_readable(@in_the_way_of(plan)) { plan } else { none }
}

// Returns how many blocks a plan copies, along with all that's moved out of its way.
fn Volume.cost_of(self, plan: Plan) -> Size {
  holds_catalog = BlockSet.of(plan.fresh).overlaps(@journal.runs)
  plan.written()
    + run_lists.total(@in_the_way_of(plan))
    + if holds_catalog { @journal.reserve() } else { 0 }
}

fn Volume.in_the_way_of(self, plan: Plan) -> List<Run> {
  var in_use = BlockSet.of(plan.fresh)
  for hole in plan.fresh.flat_map(run => @space.free.within(run)) { in_use.remove(hole) }
  in_use.runs()
}

// Returns the blocks that can hold files, apart from these.
fn Volume.blocks_outside(self, excluded: [Run]) -> BlockSet {
  var blocks = BlockSet.of([space.file_area(@map.block_count)])
  for run in excluded { blocks.remove(run) }
  blocks
}

// Returns the pieces of a set as it's been staged.
fn Volume.pieces_of(self, set: BootSet) -> List<Piece> {
  var pieces = List<Piece>()
  for key in @catalog.keys_in(set) { add_pieces(edit pieces, @catalog.file_at(key)) }
  pieces
}

// Returns the pieces of the set of `count` blocks that a job makes, without staging it. Twins are
// found wherever they've been moved to, but a batch's files are all written anew.
fn Volume.pieces_now(self, job: Job, count: Size) -> List<Piece> {
  files = match job {
    :batch(_) => return [:unplaced(count)]
    :keep(twins) => @copies_of(:startup, twins)
    :go_back(twins) => @copies_of(:fallback, twins)
  }

  var pieces = List<Piece>()
  for file in files { add_pieces(edit pieces, file) }
  pieces
}

fn add_pieces(edit pieces: List<Piece>, file: File) {
  for run in file.runs {
    if edit pieces.last() is some(:placed(last)) and last.end() == run.start {
      last.count += run.count
    } else {
      pieces.push(:placed(run))
    }
  }

  unplaced = blocks_for(file.size) - run_lists.total(file.runs)
  if unplaced > 0 { pieces.push(:unplaced(unplaced)) }
}

fn unplaced_blocks(pieces: [Piece]) -> Int {
  pieces.sum(piece => if piece is :unplaced(count) { count } else { 0 })
}
