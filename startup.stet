// Keeps damaged files out of the startup set, and each set in few enough runs for its list.

part of bootmap

import ./storage/run_lists

// How to find room for a set. All but `free_space` first move something else, in steps of their
// own.
type Way = spare_twins | free_space | move_files | move_fallback | gather_sets

// Gathering may put the fallback where the new set needs to go, so that way gets a second turn.
const ways: List<Way> = [
  :spare_twins,
  :free_space,
  :move_files,
  :move_fallback,
  :gather_sets,
  :move_fallback,
]

// The ways after `free_space` are only taken if their plans write at most `spare` blocks. If no way
// works, the job gets the `refusal`.
type Search { spare: Int, refusal: Problem = :list_overflow }

// Stages the job, joins pieces if the list would overflow, and commits it all at once. It's refused
// only if none of the ways both fits the list and leaves room for the rest.
fn Volume.apply_and_fit(edit self, job: Job) {
  claim if succeeds { @is_at_rest() }
  claim if succeeds and job is not :keep(_) and (old self).is_at_rest() {
    @has_fallback_of(old self)
  }

  claim if fails { @has_committed_files_of(old self) }

  // With a rule of its own about writes, its callers' proofs needn't read it.
  claim before Device.write(_, _) { disk.settle never called }

  set = if job is :keep(_) { BootSet.fallback } else { :startup }
  var draft = @stage(job)
  if job is :batch(changes) { @check_newcomers(changes, draft) }
  if draft.unwritten_blocks() > @space.free.size { fail Problem.no_space }

  for_other_files = draft.unwritten_blocks() - unplaced_blocks(@pieces_of(set))
  var search = Search { spare: @spare_blocks() - for_other_files }
  for way in ways {
    invariant is_latest(@map, old @map) and has_switched_both()
    invariant disk.switch_to returned _ or @has_same_commit(old self)
    invariant @has_committed_files_of(old self)
    invariant if job is not :keep(_) and (old self).is_at_rest() { @has_committed_fallback() }

    if way is :spare_twins and job is :batch(_) { continue }
    pieces = @pieces_of(set)
    var found: Plan? = none
    if way is :free_space {
      found = @space.plan_joins(pieces, @map.run_limit)
    } else if way is :spare_twins or unplaced_blocks(pieces) <= search.spare {
      found = @try_to_make_room(way, job, pieces, edit search)
      draft = @stage(job)
    }

    plan = found else continue
    if @try_to_commit(set, draft, plan) { return }

    // Only a plan that writes less could leave enough for the rest of the call.
    search = Search { spare: min(search.spare, plan.written() - 1), refusal: :no_space }
    draft = @stage(job)
  }

  fail search.refusal
}

// Ends a job, whose set goes where the plan says. If that leaves too little room for the rest, it
// forgets what was staged and returns false.
fn Volume.try_to_commit(edit self, set: BootSet, take draft: Draft, plan: Plan) -> Bool {
  claim if succeeds { @is_at_rest() }
  claim if succeeds and result { @has_fallback_of(old self) } else { @has_same_commit(old self) }
  claim if succeeds and not result { disk.switch_to never called }

  @if_there_is_room((edit volume) => {
    volume.place_set(set, edit draft, plan)
    for key, source in draft.copied {
      draft.moves.append(run_lists.moves(source, volume.catalog.file_at(key).runs))
    }

    _ = volume.commit(draft)
  })
}

// Tests the checksum of each file that the staged changes bring from the disk into the set. Those
// that were in it already are let through, so that a damaged one can't hold up its own replacement.
fn Volume.check_newcomers(self, changes: [Change], draft: Draft) {
  for path in @catalog.startup {
    former = path_before(changes, path) else continue
    if @catalog.committed_startup.has(former) { continue }

    // After an append, the end of the file is in the draft, along with any partly filled block.
    key = @catalog.key_of(path)
    file = @catalog.file_at(key)
    tail: [u8] = if draft.unwritten.get(key) is some(unwritten) { unwritten.bytes() } else { [] }
    stored = transfer.checksum(file.runs, file.size - tail.size)
    if crc.crc32c(stored, tail) != file.checksum { fail Problem.damaged_file(former) }
  }
}

// Returns where the file that these changes leave at `path` was, or none if they write it whole.
fn path_before(changes: [Change], path: Str) -> Text? {
  var former: Text = path
  for change in reverse changes {
    match change {
      :write(written, _) if written == former => return none
      :move(source, target) => catalog.follow_move(edit former, target, source)
      else => {}
    }
  }

  former
}

// Forgets what was staged, and moves whatever is in the way of a plan, if this way gives one.
fn Volume.try_to_make_room(
  edit self,
  way: Way,
  job: Job,
  pieces: [Piece],
  edit search: Search,
) -> Plan? {
  claim has_switched_both() or fails :bad_map_block(1)
  claim @catalog.only_moved_since(old @catalog)

  @roll_back()
  plan = try match way {
    :spare_twins => @plan_to_spare_twins(pieces, search.spare)
    :free_space => panic("that way moves nothing")
    :move_files => @plan_over_files(pieces, search.spare)
    :move_fallback => @plan_over_fallback(pieces, search.spare)
    :gather_sets => @plan_behind_old_sets(job, pieces.sum(piece => piece.count()), search.spare)
  }

  if @if_there_is_room((edit volume) => volume.clear(plan.fresh)) { return plan }
  search.refusal = :no_space
  none
}

// Plans as if only the two current sets were on the disk.
fn Volume.plan_over_files(
  self,
  pieces: [Piece],
  spare: Int = runs.max_blocks,
  avoided: [Run] = [],
) -> Plan? {
  @plan_outside(@map.runs + @kept_runs + avoided, pieces, spare)
}

// Plans without the fallback too, and moves that aside.
fn Volume.plan_over_fallback(
  edit self,
  pieces: [Piece],
  spare: Int = runs.max_blocks,
  avoided: [Run] = [],
) -> Plan? {
  claim has_switched_both() or fails :bad_map_block(1)
  claim @catalog.only_moves_from(old @catalog)

  if @kept_runs.is_empty() { return none }
  plan = try @plan_outside(@map.runs + avoided, pieces, spare)

  // The fallback mustn't push out a piece that the plan leaves where it is, either.
  aside = try @plan_fallback_from(plan.fresh + avoided, avoided: plan.runs)

  // In a keep, those pieces are the fallback's own. If it has to move some to fit its list, they
  // have to be brought back, so their places are fresh too.
  var vacated = BlockSet.of(@kept_runs)
  for run in aside.runs + plan.fresh { vacated.remove(run) }
  fresh = plan.fresh + plan.runs.flat_map(run => vacated.within(run))
  if run_lists.total(fresh) > spare or not @move_set(:fallback, aside) { return none }
  Plan { ..plan, fresh }
}

fn Volume.plan_outside(self, excluded: [Run], pieces: [Piece], spare: Int) -> Plan? {
  var holes = @blocks_outside(excluded)
  plan = try joining.fit(pieces, @map.run_limit, edit holes)
  if plan.written() <= spare { plan } else { none }
}

// The last resort, for when the old sets themselves cut up the disk. They're moved to the front,
// which leaves the rest in one stretch for the new one.
fn Volume.plan_behind_old_sets(edit self, job: Job, count: Size, spare: Int) -> Plan? {
  claim has_switched_both() or fails :bad_map_block(1)
  claim @catalog.only_moves_from(old @catalog)

  if unplaced_blocks(@pieces_now(job, count)) > spare or not @gather_startup() { return none }
  _ = @gather_fallback()  // If it can't be moved, there may still be room around it.
  @plan_over_files(@pieces_now(job, count), spare)
}

// Returns the pieces of the set of `count` blocks that a job makes, without staging it. Twins are
// found wherever they've been moved to, but a batch's files are all written anew.
fn Volume.pieces_now(self, job: Job, count: Size) -> List<Piece> {
  files = match job {
    :batch(_) => return [:unplaced(count)]
    :keep(twins) => @copies_of(:startup, twins)
    :go_back(twins) => @copies_of(:fallback, twins)
  }

  var pieces = List<Piece>()
  for file in files { add_pieces(edit pieces, file) }
  pieces
}

fn Volume.spare_blocks(self) -> Int { @space.free.size - @journal.reserve() }

// Returns the blocks that can hold files, apart from these.
fn Volume.blocks_outside(self, excluded: [Run]) -> BlockSet {
  var blocks = BlockSet.of([space.file_area(@map.block_count)])
  for run in excluded { blocks.remove(run) }
  blocks
}

fn unplaced_blocks(pieces: [Piece]) -> Int {
  pieces.sum(piece => if piece is :unplaced(count) { count } else { 0 })
}

// Returns the pieces of a set as it's been staged.
fn Volume.pieces_of(self, set: BootSet) -> List<Piece> {
  var pieces = List<Piece>()
  for key in @catalog.keys_in(set) { add_pieces(edit pieces, @catalog.file_at(key)) }
  pieces
}

fn add_pieces(edit pieces: List<Piece>, file: File) {
  for run in file.runs {
    if edit pieces.last() is some(:placed(last)) and last.end() == run.start {
      last.count += run.count
    } else {
      pieces.push(:placed(run))
    }
  }

  unplaced = blocks_for(file.size) - run_lists.total(file.runs)
  if unplaced > 0 { pieces.push(:unplaced(unplaced)) }
}

// Shares out a new list among a set's files.
fn Volume.place_set(edit self, set: BootSet, edit draft: Draft, plan: Plan) {
  claim @catalog.only_moves_from(old @catalog)
  claim @has_fallback_of(old self)

  @take_all(plan.fresh)
  var position = 0
  for key in @catalog.keys_in(set) {
    count = blocks_for(@catalog.file_at(key).size)
    @relocate(edit draft, key, run_lists.slice(plan.runs, position, count))
    position += count
  }
}
