// A set of blocks, kept as its longest possible runs. They're indexed by position and by size, so
// that finding room takes logarithmic time however scattered the set is.

import sorted { SortedMap, SortedSet }
import ../layout/runs { Blocks, Run }

pub type BlockSet {
  by_start: SortedMap<Int, Run> = SortedMap(),
  by_size: SortedSet<(Int, Int)> = SortedSet(),  // Each run's count and start.
  pub readonly size: Size = 0,
}

pub fn BlockSet.of(members: [Run]) -> BlockSet {
  var set = BlockSet {}
  for run in members { set.add(run) }
  set
}

pub fn BlockSet.runs(self) -> List<Run> { @by_start.values() }

pub fn BlockSet.last(self) -> Run? { @by_start.last()?.value }

// Returns the parts of a run that are in the set, in order.
pub fn BlockSet.within(self, run: Run) -> List<Run> {
  var parts = List<Run>()
  for entry in @by_start.iter().less_than(run.end()).descending() {
    start = max(entry.value.start, run.start)
    end = min(entry.value.end(), run.end())
    if end <= start { break }
    parts.push(Run { start, count: end - start })
  }

  parts.reverse()
  parts
}

pub fn BlockSet.overlaps(self, others: [Run]) -> Bool {
  others.any(run => @last_starting_before(run.end()) is some(member) and member.end() > run.start)
}

// None of the run's blocks may be in the set already.
pub fn BlockSet.add(edit self, run: Run) {
  if run.count == 0 { return }
  var start = run.start, end = run.end()
  if @last_starting_before(end) is some(before) and before.end() >= start {
    if before.end() > start { panic("a block was added to a set twice") }
    @forget(before)
    start = before.start
  }

  if @run_starting_at(end) is some(after) {
    @forget(after)
    end = after.end()
  }

  @record(Run { start, count: end - start })
}

// Removes whichever of the run's blocks are in the set, and returns how many that was.
pub fn BlockSet.remove(edit self, run: Run) -> ignorable Size {
  size_before = @size
  while run.count > 0
      and @last_starting_before(run.end()) is some(old_run)
      and old_run.end() > run.start {
    @forget(old_run)
    if old_run.start < run.start {
      @record(Run { start: old_run.start, count: run.start - old_run.start })
    }

    if old_run.end() > run.end() {
      @record(Run { start: run.end(), count: old_run.end() - run.end() })
    }
  }

  size_before - @size
}

// Removes and returns a run of up to `wanted` blocks, or none if the set is empty. It's the one
// that continues `previous` if there is one, or else from the smallest that's enough, or else the
// largest.
pub fn BlockSet.take_run(edit self, wanted: Size, previous: Run?) -> Run? {
  require wanted > 0

  following = if previous is some(run) { @run_starting_at(run.end()) } else { none }
  source = try (following else @best_fit(wanted))
  run = Run { start: source.start, count: min(source.count, wanted) }
  @remove(run)
  run
}

fn BlockSet.best_fit(self, wanted: Size) -> Run? {
  var large_enough = @by_size.iter().at_least((wanted, 0))
  if large_enough.next() is some((count, start)) { return Run { start, count } }
  (count, start) = try @by_size.last()
  Run { start, count }
}

fn BlockSet.run_starting_at(self, block: Size) -> Run? { try @by_start.get(block) }

fn BlockSet.last_starting_before(self, block: Size) -> Run? {
  var earlier = @by_start.iter().less_than(block).descending()
  earlier.next()?.value
}

fn BlockSet.record(edit self, run: Run) {
  _ = @by_start.put(run.start, run)
  _ = @by_size.add((run.count, run.start))
  @size += run.count
}

fn BlockSet.forget(edit self, run: Run) {
  _ = @by_start.remove(run.start)
  _ = @by_size.remove((run.count, run.start))
  @size -= run.count
}
