// The free blocks of a volume. A block that an update gives up stays out of reach until that update
// is committed, as the maps and the catalog on the disk go on naming it until then.

import ../device { block_size }
import ../layout/boot_map { RunLimit }
import ../layout/runs { Blocks, Run, blocks_for, covers }
import ../problem { Problem }
import ./block_set { BlockSet }
import ./joining { Piece, Plan }
import ./run_lists { block_at, length }

// A file with fewer pieces than this is packed in tightly, as most never grow much.
const few_pieces = 4

pub type Space {
  pub readonly free: BlockSet,
  pub readonly free_at_commit: ProofOnly<BlockSet>,
  taken: List<Run> = [],
  released: List<Run> = [],
  released_count: Size = 0,
}
  // A block is only free, or taken, if it was free at the last commit. So releasing one isn't
  // enough.
  claim every block: Int {
    @free_at_commit.has(block) == (@free.has(block) or covers(@taken, block))
  }
  claim every method except [commit] { identical(@free_at_commit, old @free_at_commit) }

// Whether nothing has been taken or released since the last commit.
pub spec fn Space.is_at_rest(self) -> Bool { @taken.is_empty() and @released.is_empty() }

pub fn Space.new(block_count: Blocks) -> Space {
  claim result.is_at_rest()
  claim every block: Int { result.free.has(block) == (2 <= block < block_count) }

  free = BlockSet.of([file_area(block_count)])
  Space { free, free_at_commit: proof_only(free) }
}

// Returns all of a volume's blocks but the maps'.
pub fn file_area(block_count: Blocks) -> Run {
  Run { start: boot_map.copies, count: block_count - boot_map.copies }
}

pub fn Space.free_after_commit(self) -> Size { @free.size + @released_count }

// Adds blocks to the end of a file's runs, in as few new runs as it can.
pub fn Space.allocate(edit self, edit file_runs: List<Run>, count: Size) {
  claim fails == (count > old @free.size)
  claim if succeeds { length(file_runs) == length(old file_runs) + count }
  claim every position in length(old file_runs)..length(file_runs) {
    (old @free).has(block_at(file_runs, position)) and not @free.has(block_at(file_runs, position))
  }

  if count > @free.size { fail Problem.no_space }
  var left = count
  while left > 0 {
    invariant every block: Int {
      if @free.has(block) { (old @free).has(block) }
    }

    invariant length(file_runs) + left == length(old file_runs) + count

    run = @free.take_run(left, file_runs.last()) else panic("the free blocks were miscounted")
    @taken.push(run)
    run_lists.extend(edit file_runs, run)
    left -= run.count
  }
}

// Gives a file the blocks that it lacks to hold `size` bytes. Each append saves the list of the
// file's pieces, so once it has a few, they're placed with the next append in mind.
pub fn Space.grow(edit self, edit file_runs: List<Run>, size: Size) {
  claim if succeeds { length(file_runs) == blocks_for(size) }

  had = run_lists.total(file_runs)
  lacking = blocks_for(size) - had
  if lacking == 0 or file_runs.size < few_pieces { return @allocate(edit file_runs, lacking) }

  whole = size / block_size - had
  if @room_to_grow(file_runs, whole) is some(run) and @take_exactly(run) {
    run_lists.extend(edit file_runs, run)
  } else {
    @allocate(edit file_runs, whole)
  }

  // The next append will rewrite a partly filled block, and mustn't find it in the way.
  for run in @allocate_from_end(lacking - whole) { run_lists.extend(edit file_runs, run) }
}

// Returns the blocks that follow a file if they're free, or else some in the largest hole. Those
// aren't its first, as the file that ends there may be growing too.
fn Space.room_to_grow(self, file_runs: [Run], count: Size) -> Run? {
  end = (try file_runs.last()).end()
  if @free.run_holding(end) is some(hole) and end + count <= hole.end() {
    return Run { start: end, count }
  }

  largest = try @free.largest()
  if largest.count < count { return none }
  skipped = min(run_lists.total(file_runs), (largest.count - count) / 2)
  Run { start: largest.start + skipped, count }
}

// Takes the last free blocks. The catalog goes there, where it's least likely to split a large
// hole.
pub fn Space.allocate_from_end(edit self, count: Size) -> List<Run> {
  claim fails == (count > old @free.size)
  claim if succeeds {
    length(result) == count and every block: Int {
      covers(result, block) == ((old @free).has(block) and not @free.has(block))
    }
  }

  if count > @free.size { fail Problem.no_space }
  var found = List<Run>(), left = count
  while left > 0 {
    invariant every block: Int {
      (old @free).has(block) == (@free.has(block) or covers(found, block))
    }

    hole = @free.last() else panic("the free blocks were miscounted")
    size = min(hole.count, left)
    run = Run { start: hole.end() - size, count: size }
    @free.remove(run)
    found.push(run)
    left -= size
  }

  @taken.extend(found)
  found
}

// Plans a list that uses only free blocks, and takes none of them yet.
pub fn Space.plan_joins(edit self, pieces: [Piece], limit: RunLimit) -> Plan? {
  claim if result is some(plan) { plan.holds(pieces) and plan.draws_on(old @free) }

  joining.fit(pieces, limit, edit @free)
}

// Takes this very run, and returns false if any of it isn't free.
pub fn Space.take_exactly(edit self, run: Run) -> Bool {
  claim if result {
    every block: Int {
      if run.has(block) { (old @free).has(block) and not @free.has(block) }
    }
  }

  if @free.within(run) != [run] { return false }
  @free.remove(run)
  @taken.push(run)
  true
}

// Keeps this update from using whichever of a run's blocks are free.
pub fn Space.set_aside(edit self, run: Run) {
  holes = @free.within(run)
  @free.remove(run)
  @taken.extend(holes)
  @release(holes)
}

pub fn Space.release(edit self, unused: [Run]) {
  claim @released == old @released + unused

  @released.extend(unused)
  @released_count += run_lists.total(unused)
}

pub fn Space.commit(edit self) {
  claim @is_at_rest()
  claim every block: Int {
    @free.has(block) == ((old @free).has(block) or covers(old @released, block))
  }

  @free.add_all(@released)
  @free_at_commit = proof_only(@free)
  @taken.clear()
  @forget_released()
}

pub fn Space.roll_back(edit self) {
  claim @is_at_rest()

  @free.add_all(@taken)
  @taken.clear()
  @forget_released()
}

fn Space.forget_released(edit self) {
  @released.clear()
  @released_count = 0
}
