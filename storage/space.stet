// The free blocks of a volume. A block that an update gives up stays out of reach until that update
// is committed, as the maps and the catalog on the disk go on naming it until then.

import ../layout/boot_map { RunLimit }
import ../layout/runs { Blocks, Run }
import ../problem { Problem }
import ./block_set { BlockSet }
import ./joining { Piece, Plan }
import ./run_lists

pub type Space {
  pub readonly free: BlockSet,
  taken: List<Run> = [],
  released: List<Run> = [],
  released_count: Size = 0,
}

pub fn Space.new(block_count: Blocks) -> Space {
  Space { free: BlockSet.of([file_area(block_count)]) }
}

// Returns all of a volume's blocks but the maps'.
pub fn file_area(block_count: Blocks) -> Run {
  Run { start: boot_map.copies, count: block_count - boot_map.copies }
}

pub fn Space.free_after_commit(self) -> Size { @free.size + @released_count }

// Adds blocks to the end of a file's runs, in as few new runs as it can.
pub fn Space.allocate(edit self, edit file_runs: List<Run>, count: Size) {
  if count > @free.size { fail Problem.no_space }
  var left = count
  while left > 0 {
    run = @free.take_run(left, file_runs.last()) else panic("the free blocks were miscounted")
    @taken.push(run)
    run_lists.extend(edit file_runs, run)
    left -= run.count
  }
}

// Takes the last free blocks. The catalog goes there, where it's least likely to split a large
// hole.
pub fn Space.allocate_from_end(edit self, count: Size) -> List<Run> {
  if count > @free.size { fail Problem.no_space }
  var found = List<Run>(), left = count
  while left > 0 {
    hole = @free.last() else panic("the free blocks were miscounted")
    size = min(hole.count, left)
    run = Run { start: hole.end() - size, count: size }
    @free.remove(run)
    found.push(run)
    left -= size
  }

  @taken.extend(found)
  found
}

// Plans a list that uses only free blocks, and takes none of them yet.
pub fn Space.plan_joins(edit self, pieces: [Piece], limit: RunLimit) -> Plan? {
  joining.fit(pieces, limit, edit @free)
}

// Takes this very run, and returns false if any of it isn't free.
pub fn Space.take_exactly(edit self, run: Run) -> Bool {
  if @free.within(run) != [run] { return false }
  @free.remove(run)
  @taken.push(run)
  true
}

// Keeps this update from using whichever of a run's blocks are free.
pub fn Space.set_aside(edit self, run: Run) {
  holes = @free.within(run)
  @free.remove(run)
  @taken.extend(holes)
  @release(holes)
}

pub fn Space.release(edit self, unused: [Run]) {
  @released.extend(unused)
  @released_count += run_lists.total(unused)
}

pub fn Space.commit(edit self) {
  for run in @released { @free.add(run) }
  @start_again()
}

pub fn Space.roll_back(edit self) {
  for run in @taken { @free.add(run) }
  @start_again()
}

fn Space.start_again(edit self) {
  @taken.clear()
  @released.clear()
  @released_count = 0
}
