// Finds room for the set that a job makes, in few enough runs for its list, and commits the job.

part of bootmap

import ./storage/run_lists

// How to find room for a set. All but `free_space` first move something else, in steps of their
// own.
type Way = spare_twins | free_space | move_files | move_fallback | gather_sets

// Gathering may put the fallback where the new set needs to go, so that way gets a second turn.
const ways: List<Way> = [
  :spare_twins,
  :free_space,
  :move_files,
  :move_fallback,
  :gather_sets,
  :move_fallback,
]

// The ways after `free_space` are only taken if their plans write at most `write_limit` blocks. If
// no way works, the job gets the `refusal`.
type Search { write_limit: Int, refusal: Problem = :list_overflow }

// Stages the job, joins pieces if the list would overflow, and commits it all at once. It's refused
// only if none of the ways both fits the list and leaves room for the rest.
fn Volume.apply_and_fit(edit self, job: Job) {
  claim if succeeds { @is_at_rest() }
  claim if succeeds and job is not :keep(_) and (old self).is_at_rest() {
    @has_fallback_of(old self)
  }

  claim if fails { @has_committed_files_of(old self) }

  // With a rule of its own about writes, its callers' proofs needn't read it.
  claim before Device.write(_, _) { disk.settle never called }

  set = if job is :keep(_) { BootSet.fallback } else { :startup }
  var draft = @stage(job)
  if job is :batch(changes) { @check_newcomers(changes, draft) }
  if draft.unwritten_blocks() > @space.free.size { fail Problem.no_space }

  for_other_files = draft.unwritten_blocks() - unplaced_blocks(@pieces_of(set))
  var search = Search { write_limit: @spare_blocks() - for_other_files }
  for way in ways {
    invariant is_latest(@map, old @map) and has_switched_both()
    invariant disk.switch_to returned _ or @has_same_commit(old self)
    invariant @has_committed_files_of(old self)
    invariant if job is not :keep(_) and (old self).is_at_rest() { @has_committed_fallback() }

    if way is :spare_twins and job is :batch(_) { continue }
    pieces = @pieces_of(set)
    var found: Plan? = none
    if way is :free_space {
      found = @space.plan_joins(pieces, @map.run_limit)
    } else if way is :spare_twins or unplaced_blocks(pieces) <= search.write_limit {
      found = @try_to_make_room(way, job, pieces, edit search)
      draft = @stage(job)
    }

    plan = found else continue
    if @try_to_commit(set, draft, plan) { return }

    // Only a plan that writes less could leave enough for the rest of the call.
    search = Search { write_limit: min(search.write_limit, plan.written() - 1), refusal: :no_space }
    draft = @stage(job)
  }

  fail search.refusal
}

// Ends a job, whose set goes where the plan says. If that leaves too little room for the rest, it
// forgets what was staged and returns false.
fn Volume.try_to_commit(edit self, set: BootSet, take draft: Draft, plan: Plan) -> Bool {
  claim if succeeds { @is_at_rest() }
  claim if succeeds and result { @has_fallback_of(old self) } else { @has_same_commit(old self) }
  claim if succeeds and not result { disk.switch_to never called }

  @if_there_is_room((edit volume) => {
    volume.place_set(set, edit draft, plan)
    for key, source in draft.copied {
      draft.moves.append(run_lists.moves(source, volume.catalog.file_at(key).runs))
    }

    _ = volume.commit(draft)
  })
}

// Forgets what was staged, and moves whatever is in the way of a plan, if this way gives one.
fn Volume.try_to_make_room(
  edit self,
  way: Way,
  job: Job,
  pieces: [Piece],
  edit search: Search,
) -> Plan? {
  claim has_switched_both() or fails :bad_map_block(1)
  claim @catalog.only_moved_since(old @catalog)

  @roll_back()
  plan = try match way {
    :spare_twins => @plan_around_twins(pieces, search.write_limit)
    :free_space => panic("that way moves nothing")
    :move_files => @plan_over_files(pieces, search.write_limit)
    :move_fallback => @move_fallback_for(pieces, search.write_limit)
    :gather_sets => @gather_sets_for(job, pieces.sum(piece => piece.count()), search.write_limit)
  }

  if @if_there_is_room((edit volume) => volume.clear(plan.fresh)) { return plan }
  search.refusal = :no_space
  none
}
