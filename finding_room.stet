// Finds room for the set that a job makes, in few enough runs for its list, and commits the job.
//
// The job is staged at the start of each try, and a try that returns false leaves it staged for the
// next. A step that moves something would commit the job along with it, so the job is rolled back
// for just as long as those steps take.

part of bootmap

import ./storage/run_lists

// What a try moves out of the way first.
type Obstacle =
  | files_beside_twins  // Files in neither set, if that copies less than moving the twins would.
  | other_files         // Files in neither set.
  | fallback            // The fallback, and then any such files.
  | both_sets           // Both sets, to the front of the disk, and then any such files.

// What's tried when the free space won't do. Gathering both sets may put the fallback where the new
// set needs to go, so that gets a second turn.
const obstacles: List<Obstacle> = [:other_files, :fallback, :both_sets, :fallback]

type Search {
  draft: Draft,                       // From the latest staging of the job.
  write_limit: Int,                   // How many blocks the call can afford for the set.
  refusal: Problem = :list_overflow,  // What the job gets if no try works.
}

// Stages the job, joins pieces if the list would overflow, and commits it all at once. It's refused
// only if no try both fits the list and leaves room for the rest.
fn Volume.apply_and_fit(edit self, job: Job) {
  claim if succeeds { @is_at_rest() }
  claim if succeeds and job is not :keep(_) and (old self).is_at_rest() {
    @has_fallback_of(old self)
  }

  claim if fails { @has_committed_files_of(old self) }

  // It never mends a copy of the map, as `update` has done that. Saying so keeps the proof of
  // Volume's rule about `Device.write` short, as bootmap.stet explains.
  claim before Device.write(_, _) { disk.settle never called }

  draft = @stage(job)
  if job is :batch(changes) { @check_newcomers(changes, draft) }
  if draft.unwritten_blocks() > @space.free.size { fail Problem.no_space }

  for_set = unplaced_blocks(@pieces_of(job.set()))
  for_other_files = draft.unwritten_blocks() - for_set
  var search = Search { draft, write_limit: @spare_blocks() - for_other_files }
  if job is not :batch(_) and @try_moving(:files_beside_twins, job, edit search) { return }
  if @try_free_space(job, edit search) { return }
  for obstacle in obstacles {
    // The volume has the disk's map, and both copies hold it.
    invariant is_latest(@map, old @map) and has_switched_both()

    // Only a switch changes what a roll back returns to.
    invariant disk.switch_to returned _ or @has_same_commit(old self)

    // The tries so far have only moved blocks.
    invariant @has_committed_files_of(old self)

    // Only a keep stages a change to the fallback.
    invariant if job is not :keep(_) and (old self).is_at_rest() { @has_committed_fallback() }

    if for_set > search.write_limit { break }
    if @try_moving(obstacle, job, edit search) { return }
  }

  fail search.refusal
}

// Tries to commit the job without moving anything else.
fn Volume.try_free_space(edit self, job: Job, edit search: Search) -> Bool {
  from job

  plan = @space.plan_joins(@pieces_of(job.set()), @map.run_limit) else return false
  @try_to_commit(job, plan, edit search)
}

// Tries to move an obstacle out of the way, and then to commit the job.
fn Volume.try_moving(edit self, obstacle: Obstacle, job: Job, edit search: Search) -> Bool {
  from job

  // Unless it commits the job, no file has changed, and it's safe to go on writing.
  claim if succeeds and result { @is_at_rest() } else { @has_committed_files_of(old self) }
  claim if succeeds and not result { has_switched_both() }
  claim if succeeds and job is not :keep(_) and (old self).has_committed_fallback() {
    @has_fallback_of(old self) and @has_committed_fallback()
  }

  pieces = @pieces_of(job.set())
  @roll_back()
  found = @make_room(obstacle, job, pieces, edit search)
  search.draft = @stage(job)
  found is some(plan) and @try_to_commit(job, plan, edit search)
}

// Returns a plan for these pieces, once all that was in its way has been moved. Nothing may be
// staged.
fn Volume.make_room(
  edit self,
  obstacle: Obstacle,
  job: Job,
  pieces: [Piece],
  edit search: Search,
) -> Plan? {
  claim @catalog.is_rearrangement_of(old @catalog)

  limit = search.write_limit
  plan = try match obstacle {
    :files_beside_twins => @plan_around_twins(pieces, limit)
    :other_files => @plan_over_files(pieces, limit)
    :fallback => @move_fallback_for(pieces, limit)
    :both_sets => @gather_sets_for(job, pieces.sum(piece => piece.count()), limit)
  }

  if @if_there_is_room((edit volume) => volume.clear(plan.fresh)) { return plan }
  search.refusal = :no_space
  none
}

// Commits the job with its set where the plan says, unless that leaves too little room for the
// rest.
fn Volume.try_to_commit(edit self, job: Job, plan: Plan, edit search: Search) -> Bool {
  from job

  // Unless it commits the job, no file has changed, and it's safe to go on writing.
  claim if succeeds and result { @is_at_rest() } else { @has_committed_files_of(old self) }
  claim if succeeds and not result { has_switched_both() }
  claim if succeeds and job is not :keep(_) and (old self).has_committed_fallback() {
    @has_fallback_of(old self) and @has_committed_fallback()
  }

  if @commit_if_there_is_room(job.set(), edit search.draft, plan) { return true }

  // Only a plan that writes less could leave enough.
  search.write_limit = min(search.write_limit, plan.written() - 1)
  search.refusal = :no_space
  search.draft = @stage(job)
  false
}

// If this returns false, the job has been rolled back, and the draft is no more use.
fn Volume.commit_if_there_is_room(edit self, set: BootSet, edit draft: Draft, plan: Plan) -> Bool {
  claim if succeeds { @is_at_rest() }
  claim if succeeds and result { @has_fallback_of(old self) } else { @has_same_commit(old self) }
  claim if succeeds and not result { disk.switch_to never called }

  @if_there_is_room((edit volume) => {
    volume.place_set(set, edit draft, plan)
    for key, source in draft.copied {
      draft.moves.append(run_lists.moves(source, volume.catalog.file_at(key).runs))
    }

    volume.commit_last_step(draft)
  })
}
