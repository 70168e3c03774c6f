// A set of blocks, kept as its longest possible runs. They're indexed by position and by size, so
// that finding room takes logarithmic time however scattered the set is.

import sorted { SortedMap }
import ../layout/runs { Blocks, Run, covers }

pub type BlockSet {
  by_start: SortedMap<Int, Run> = SortedMap(),
  by_size: SortedMap<(Int, Int), ()> = SortedMap(),  // Each run's count and start.
  pub readonly size: Size = 0,
}
  claim @by_start.is_valid() and @by_size.is_valid()
  claim every entry in @by_start.entries() {
    entry.key == entry.value.start and entry.value.count > 0
  }

  // No two runs overlap, or even touch.
  claim every one in @by_start.entries() {
    every other in @by_start.entries() {
      one.key >= other.key or one.key + one.value.count < other.key
    }
  }

  // The indexes agree, and so does the size.
  claim every entry in @by_start.entries() { @by_size.has((entry.value.count, entry.key)) }
  claim every entry in @by_size.entries() {
    @by_start.value_of(entry.key.1) is some(run) and run.count == entry.key.0
  }
  claim @size == @by_start.entries().sum(entry => entry.value.count)

pub spec fn BlockSet.has(self, block: Int) -> Bool {
  opaque
  any entry in @by_start.entries() { entry.value.has(block) }
}

// Whether this is one of the set's longest runs.
spec fn BlockSet.has_run(self, run: Run) -> Bool {
  any entry in @by_start.entries() { entry.value == run }
}

pub fn BlockSet.of(members: [Run]) -> BlockSet {
  claim every block: Int { result.has(block) == covers(members, block) }

  var set = BlockSet {}
  set.add_all(members)
  set
}

// Unlike `of`, this takes runs that may overlap.
pub fn BlockSet.covering(members: [Run]) -> BlockSet {
  claim every block: Int { result.has(block) == covers(members, block) }

  var set = BlockSet {}
  for run in members { set.include(run) }
  set
}

pub fn BlockSet.runs(self) -> List<Run> { @by_start.values() }

pub fn BlockSet.last(self) -> Run? {
  claim if result is some(run) {
    every block: Int {
      if run.has(block) { @has(block) }
    }
  }

  @by_start.last()?.value
}

// Returns the longest run in the set that has this block.
pub fn BlockSet.run_holding(self, block: Int) -> Run? {
  run = try @last_starting_before(block + 1)
  if block < run.end() { run } else { none }
}

// Returns the parts of a run that are in the set, in order.
pub fn BlockSet.within(self, run: Run) -> List<Run> {
  claim every block: Int { covers(result, block) == (@has(block) and run.has(block)) }

  var parts = List<Run>()
  for entry in @by_start.iter().less_than(run.end()).descending() {
    invariant _rest.is_valid() and _rest.is_reversed()
    invariant every left in _rest.entries() {
      @has_run(left.value) and left.key == left.value.start and left.key < run.end()
    }

    invariant every block: Int {
      (@has(block) and run.has(block))
        == (covers(parts, block)
          or (run.has(block) and any left in _rest.entries() { left.value.has(block) }))
    }

    start = max(entry.value.start, run.start)
    end = min(entry.value.end(), run.end())
    if end <= start { break }
    parts.push(Run { start, count: end - start })
  }

  parts.reverse()
  parts
}

pub fn BlockSet.overlaps(self, others: [Run]) -> Bool {
  others.any(run => @last_starting_before(run.end()) is some(member) and member.end() > run.start)
}

// None of the run's blocks may be in the set already.
pub fn BlockSet.add(edit self, run: Run) {
  claim every block: Int { @has(block) == ((old self).has(block) or run.has(block)) }
  claim @size == old @size + run.count

  if run.count == 0 { return }
  var start = run.start, end = run.end()
  if @last_starting_before(end) is some(before) and before.end() >= start {
    if before.end() > start { panic("a block was added to a set twice") }
    @forget(before)
    start = before.start
  }

  if @run_starting_at(end) is some(after) {
    @forget(after)
    end = after.end()
  }

  @record(Run { start, count: end - start })
}

pub fn BlockSet.add_all(edit self, members: [Run]) {
  claim every block: Int {
    @has(block) == ((old self).has(block) or covers(members, block))
  }

  for run in members { @add(run) }
}

// Adds whichever of the run's blocks aren't in the set yet.
pub fn BlockSet.include(edit self, run: Run) {
  claim every block: Int { @has(block) == ((old self).has(block) or run.has(block)) }

  // `add` panics at a block that's there already, so that it catches one that's freed twice.
  @remove(run)
  @add(run)
}

// Removes whichever of the run's blocks are in the set, and returns how many that was.
pub fn BlockSet.remove(edit self, run: Run) -> ignorable Size {
  claim every block: Int {
    @has(block) == ((old self).has(block) and not run.has(block))
  }

  size_before = @size
  while run.count > 0
      and @last_starting_before(run.end()) is some(old_run)
      and old_run.end() > run.start {
    invariant every block: Int {
      if @has(block) { (old self).has(block) }
    }

    invariant every block: Int {
      if (old self).has(block) { @has(block) or run.has(block) }
    }

    @forget(old_run)
    if old_run.start < run.start {
      @record(Run { start: old_run.start, count: run.start - old_run.start })
    }

    if old_run.end() > run.end() {
      @record(Run { start: run.end(), count: old_run.end() - run.end() })
    }
  }

  size_before - @size
}

// Removes and returns a run of up to `wanted` blocks, or none if the set is empty. It's the one
// that continues `previous` if there is one, or else from the smallest that's enough, or else the
// largest.
pub fn BlockSet.take_run(edit self, wanted: Size, previous: Run?) -> Run? {
  require wanted > 0
  claim (result is none) == (old @size == 0)
  claim if result is some(run) {
    0 < run.count <= wanted
      and (every block: Int {
        if run.has(block) { (old self).has(block) }
      })
      and every block: Int {
        @has(block) == ((old self).has(block) and not run.has(block))
      }
  } else {
    identical(self, old self)
  }

  following = if previous is some(run) { @run_starting_at(run.end()) } else { none }
  source = try (following else @best_fit(wanted))
  run = Run { start: source.start, count: min(source.count, wanted) }
  @remove(run)
  run
}

fn BlockSet.best_fit(self, wanted: Size) -> Run? {
  claim if result is some(run) { @has_run(run) } else { @size == 0 }

  var large_enough = @by_size.iter().at_least((wanted, 0))
  if large_enough.next()?.key is some((count, start)) { return Run { start, count } }
  @largest()
}

pub fn BlockSet.largest(self) -> Run? {
  (count, start) = try @by_size.last()?.key
  Run { start, count }
}

fn BlockSet.run_starting_at(self, block: Size) -> Run? {
  claim if result is some(run) {
    @has_run(run) and run.start == block
  } else {
    every entry in @by_start.entries() { entry.key != block }
  }

  try @by_start.get(block)
}

fn BlockSet.last_starting_before(self, block: Size) -> Run? {
  claim if result is some(run) { @has_run(run) and run.start < block }
  claim every entry in @by_start.entries() {
    if entry.key < block { result is some(run) and entry.key <= run.start }
  }

  var earlier = @by_start.iter().less_than(block).descending()
  earlier.next()?.value
}

fn BlockSet.record(edit self, run: Run) {
  proved require run.count > 0
  proved require every block: Int {
    if run.start - 1 <= block <= run.end() { not @has(block) }
  }

  claim every block: Int { @has(block) == ((old self).has(block) or run.has(block)) }
  claim @size == old @size + run.count

  prove every entry in @by_start.entries() {
    entry.value.end() < run.start or run.end() < entry.key
  } by {
    spec nearest = max(entry.key, run.start - 1)
    prove if entry.value.has(nearest) { @has(nearest) }
  }

  _ = @by_start.put(run.start, run)
  _ = @by_size.put((run.count, run.start), ())
  @size += run.count
}

fn BlockSet.forget(edit self, run: Run) {
  proved require @has_run(run)
  claim every block: Int {
    @has(block) == ((old self).has(block) and not run.has(block))
  }

  claim @size == old @size - run.count

  _ = @by_start.remove(run.start)
  _ = @by_size.remove((run.count, run.start))
  @size -= run.count
}
