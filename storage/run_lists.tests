type Start = Int where 0 <= it <= 12
type Count = Int where 1 <= it <= 5
type Drawn = List<(Start, Count)>

fn runs_of(drawn: Drawn) -> List<Run> { drawn.map(((start, count)) => Run { start, count }) }

fn blocks_of(list: [Run]) -> List<Int> {
  list.flat_map(run => List.filled_by(run.count, i => run.start + i))
}

test "a slice has those of the list's blocks" (drawn: Drawn, skip: Start, count: Start) {
  all = blocks_of(runs_of(drawn))
  expect blocks_of(slice(runs_of(drawn), skip, count))
    == all[min(skip, all.size)..].first_items(count)
}

test "the moves are just the blocks that differ" (current: Drawn, wanted: Drawn) {
  var expected = List<(Int?, Int)>(), found = List<(Int?, Int)>()
  sources = blocks_of(runs_of(current))
  for index, target in blocks_of(runs_of(wanted)) {
    if sources.get(index) != target { expected.push((sources.get(index), target)) }
  }

  for move in moves(runs_of(current), runs_of(wanted)) {
    for i in 0..move.target.count {
      found.push((move.source.map(source => source + i), move.target.start + i))
    }
  }

  expect found == expected
}
