// Works on lists of runs. A list stands for its blocks, in order.

import ../layout/runs { Blocks, Run }

pub spec fn length(list: [Run]) -> Int { list.sum(run => run.count) }

// The block at this position in a list, or -1 if the list has no such position.
pub spec fn block_at(list: [Run], position: Int) -> Int {
  last = list.last() else return -1
  earlier = list[..list.size - 1]
  if position < length(earlier) { return block_at(earlier, position) }
  if position < length(list) { last.start + position - length(earlier) } else { -1 }
}

pub fn total(runs: [Run]) -> Size { runs.sum(run => run.count) }

// Adds a run to the end of a list, as part of the last one if it follows on from it.
pub fn extend(edit runs: List<Run>, run: Run) {
  claim length(runs) == length(old runs) + run.count
  claim every position in 0..length(runs) {
    block_at(runs, position)
      == if position < length(old runs) {
        block_at(old runs, position)
      } else {
        run.start + position - length(old runs)
      }
  }

  if run.count == 0 { return }
  if edit runs.last() is some(last) and last.end() == run.start {
    last.count += run.count
  } else {
    runs.push(run)
  }
}

// Returns `count` of a list's blocks, starting `skip` blocks in, or as many of those as it has.
pub fn slice(runs: [Run], skip: Size, count: Size) -> List<Run> {
  var parts = List<Run>(), position = 0
  for run in runs {
    if position >= skip + count { break }
    first = max(skip - position, 0)
    end = min(skip + count - position, run.count)
    if first < end {
      parts.push(Run { start: run.start + first, count: end - first })
    }

    position += run.count
  }

  parts
}

// Blocks that have to get to `target`. They have no source if they aren't on the disk yet.
pub data Move { source: Blocks?, target: Run }

// Returns the moves that put the first blocks of one list where another has them.
pub fn moves(current: [Run], wanted: [Run]) -> List<Move> {
  var found = List<Move>(), index = 0, used = 0
  for run in wanted {
    var start = run.start
    while start < run.end() {
      if index == current.size {
        found.push(Move { source: none, target: Run { start, count: run.end() - start } })
        break
      }

      source = current[index].start + used
      count = min(current[index].count - used, run.end() - start)
      if source != start { found.push(Move { source, target: Run { start, count } }) }

      start += count
      used += count
      if used == current[index].count { (index, used) = (index + 1, 0) }
    }
  }

  found
}
