// Plans a list where other files may be moved out of its way. Each block that they give up is
// copied too, so the best plan isn't always the one that leaves the most in place. Like `Choices`,
// this only proposes places, and `find_room` decides whether those can be had.

part of joining

// A set that fits its list has no more pieces than this. With more, only the largest can stay, so
// that a file in thousands of pieces doesn't take long.
const most_pieces = boot_map.max_runs + boot_map.max_files

// Runs seldom clash, but the ways to part them could double with each one that does.
const most_layouts = 500

// More than any list could cost.
const blocked = 1 << 40

// Returns the plan that copies least, of those that it finds room for. A run that's laid around a
// piece which stays may take any blocks of `room`, and the others only those of them that are
// `free`.
pub fn fit_by_displacing(
  pieces: [Piece],
  limit: RunLimit,
  free: BlockSet,
  room: BlockSet,
) -> Plan? {
  claim if result is some(plan) { plan.runs.size <= limit and plan.holds(pieces) }
  claim if result is some(plan)
      and (every block: Int {
        if free.has(block) { room.has(block) }
      }) {
    plan.draws_on(room)
  }

  stretches = stretches_of(pieces)
  var shifts: List<Int?> = [none]
  for stretch in stretches {
    if stretch.pieces is [:placed(run)] { shifts.push_unique(run.start - stretch.position) }
  }

  rows = shifts.map(shift => Row {
    shift,
    costs: stretches.map(stretch => stretch.cost_at(shift, free, room)),
  })

  var layouts: List<Layout> = [Layout.cheapest(rows, limit)]
  for _ in 0..most_layouts {
    layout = layouts.remove(try layouts.find_min_by(other => other.cost))
    taken = layout.runs_taken(stretches)
    if first_clash(taken) is some((one, other)) {
      layouts.extend([layout.without_place_of(one), layout.without_place_of(other)])
      continue
    }

    var holes = with_cleared(free, taken, room)
    if find_room(pieces, places_in(taken, stretches), limit, edit holes) is some(plan) {
      return plan
    }

    // A smaller budget leaves runs over for gaps that no one hole can take.
    if layout.budget > 1 {
      layouts.push(Layout.cheapest(layout.rows, layout.budget - 1))
    }
  }

  none
}

// Pieces that go in the same run, and where they start in the set.
data Stretch { pieces: List<Piece>, position: Size, count: Size }

// Each of the largest pieces is a stretch, and so are those between two of them.
fn stretches_of(pieces: [Piece]) -> List<Stretch> {
  var by_size = List<Size>.filled_by(pieces.size, index => index)
  by_size.sort_by_int(index => -pieces[index].count())
  largest = Set.of(by_size.first_items(most_pieces))
  var stretches = List<Stretch>(), position: Size = 0
  for index, piece in pieces {
    if index == 0 or largest.has(index) or largest.has(index - 1) {
      stretches.push(Stretch { pieces: [], position, count: 0 })
    }

    edit stretch = stretches[stretches.size - 1]
    stretch.pieces.push(piece)
    stretch.count += piece.count()
    position += piece.count()
  }

  stretches
}

// A shift puts the set's block n at block `shift + n` of the disk. With none, it goes in any hole.
// `costs` has how many blocks are copied to put each stretch there.
data Row { shift: Int?, costs: List<Size> }

fn Stretch.cost_at(self, shift: Int?, free: BlockSet, room: BlockSet) -> Size {
  start = Blocks.of(@position + (shift else return @count)) else return blocked
  run = Run { start, count: @count }
  if @pieces == [:placed(run)] { return 0 }
  if room.within(run) != [run] { return blocked }
  displaced = @count - run_lists.total(free.within(run))
  @count + displaced
}

// A row for each stretch, in no more than `budget` runs. Two of those may want the same blocks.
data Layout { rows: List<Row>, budget: RunLimit, row_of: List<Size>, cost: Size }

// The last run of a layout of the first stretches, and what all of those cost.
data LastRun { first: Size = 0, row: Size = 0, cost: Size = blocked }

// A dynamic program over the stretches, which adds one run at a time.
fn Layout.cheapest(take rows: List<Row>, budget: RunLimit) -> Layout {
  count = rows[0].costs.size
  var by_budget = List.filled(budget + 1, List.filled(count + 1, LastRun {}))
  for edit best in by_budget { best[0].cost = 0 }
  for runs in 1..=budget {
    for row, prices in rows {
      var open = LastRun { row }
      for stretch, cost in prices.costs {
        before = by_budget[runs - 1][stretch].cost
        if before < open.cost { open = LastRun { first: stretch, row, cost: before } }
        open.cost += cost
        if open.cost < by_budget[runs][stretch + 1].cost { by_budget[runs][stretch + 1] = open }
      }
    }
  }

  var row_of = List<Size>.filled(count, 0), end = count
  for runs in reverse 1..=budget {
    last = by_budget[runs][end]
    row_of[last.first..end].fill(last.row)
    end = last.first
  }

  Layout { cost: by_budget[budget][count].cost, rows, budget, row_of }
}

// Returns the cheapest layout that doesn't put this stretch where this one does.
fn Layout.without_place_of(self, stretch: Size) -> Layout {
  var rows = copy @rows
  rows[@row_of[stretch]].costs[stretch] = blocked
  Layout.cheapest(rows, @budget)
}

// Returns the blocks that each stretch takes, or none for one that goes in any hole.
fn Layout.runs_taken(self, stretches: [Stretch]) -> List<Run?> {
  List.filled_by(stretches.size, index => @rows[@row_of[index]].shift.map(shift => Run {
    start: shift + stretches[index].position,
    count: stretches[index].count,
  }))
}

fn first_clash(taken: [Run?]) -> (Size, Size)? {
  for index, place in taken {
    run = place else continue
    earlier = taken[..index].find_where(other => {
      other is some(rival) and rival.start < run.end() and run.start < rival.end()
    })

    if earlier is some(other) { return (other, index) }
  }

  none
}

// Returns the free blocks, along with those of the room that are taken.
fn with_cleared(free: BlockSet, taken: [Run?], room: BlockSet) -> BlockSet {
  claim every block: Int {
    if result.has(block) { free.has(block) or room.has(block) }
  }

  var holes = copy free
  for place in taken {
    for run in room.within(place else continue) { holes.include(run) }
  }

  holes
}

// Returns where each piece starts.
fn places_in(taken: [Run?], stretches: [Stretch]) -> List<Blocks?> {
  var places = List<Blocks?>()
  for index, stretch in stretches {
    var offset = 0
    for piece in stretch.pieces {
      places.push(taken[index].map(run => Blocks(run.start + offset)))
      offset += piece.count()
    }
  }

  places
}
