import ./run_lists

// Pieces of these sizes, each 100 blocks after the last. A negative size is an unplaced piece.
fn pieces_of(sizes: [Int]) -> List<Piece> {
  List.filled_by(sizes.size, index => if sizes[index] < 0 {
    Piece.unplaced(-sizes[index])
  } else {
    Piece.placed(Run { start: 100 * (index + 1), count: sizes[index] })
  })
}

fn holes_of(sizes: [Int]) -> BlockSet {
  BlockSet.of(List.filled_by(sizes.size, index => Run {
    start: 10_000 * (index + 1),
    count: sizes[index],
  }))
}

fn sizes_after(sizes: [Int], limit: RunLimit, hole_sizes: [Int]) -> List<Int>? {
  var holes = holes_of(hole_sizes)
  (try fit(pieces_of(sizes), limit, edit holes)).runs.map(run => Int(run.count))
}

test sizes_after {
  [], 1, []                   => []
  [5, 1, 7], 3, []            => [5, 1, 7]       // Nothing is joined unless it has to be.
  [50, 1, 2, 60, 3], 4, [99]  => [50, 3, 60, 3]  // The cheapest neighbors are joined.
  [1, 2, 50, 3, 4], 3, [99]   => [3, 50, 7]      // It's done in two places, to spare the large one.
  [9, 8, -70, 1], 3, [99]     => [9, 8, 71]      // A piece joins one that has to be written anyway.
  [9, 8, -70, 1], 3, [40, 40] => [9, 40, 39]     // Small holes take more of the list.
  [9, 8, -70, 1], 2, [40, 40] => none
  [5, 5], 1, [9]              => none
}

test "a file can grow into the hole that follows it" {
  var holes = BlockSet.of([Run { start: 150, count: 3 }])
  expect fit(pieces_of([50, -3]), 1, edit holes)?.runs == [Run { start: 100, count: 53 }]
}

type PieceSize = Int where -9 <= it <= 30
type Sizes = List<PieceSize> where it.size <= 9
type Limit = Int where 1 <= it <= 6

fn without_zeros(sizes: [PieceSize]) -> List<Int> {
  sizes.map(size => if size == 0 { 1 } else { Int(size) })
}

// Tries every choice of the pieces that stay.
fn fewest_blocks_written(sizes: [Int], limit: Int) -> Int {
  var best = Int.max_value()
  for choice in 0..1 << sizes.size {
    var written = 0, list_size = 0, is_in_gap = false
    for index, size in sizes {
      stays = size > 0 and ((choice >> index) & 1) == 1
      if stays or not is_in_gap { list_size += 1 }
      if not stays { written += size.abs() }
      is_in_gap = not stays
    }

    if list_size <= limit { best = min(best, written) }
  }

  best
}

test "given one large hole, no other choice copies less" (drawn: Sizes, limit: Limit) {
  sizes = without_zeros(drawn)
  var holes = holes_of([1000])
  plan = try fit(pieces_of(sizes), limit, edit holes)
  expect run_lists.total(plan.fresh) == fewest_blocks_written(sizes, limit)
}

test "each block of a plan stays put or gets a free block of its own" (
  drawn: Sizes,
  hole_sizes: Sizes,
  limit: Limit,
) {
  sizes = without_zeros(drawn)
  original = holes_of(hole_sizes.map(size => size.abs() * 3))
  var holes = copy original
  found = fit(pieces_of(sizes), limit, edit holes)
  expect holes.runs() == original.runs()
  plan = found else return
  expect run_lists.total(plan.runs) == sizes.sum(size => size.abs())

  var position = 0
  for index, piece in pieces_of(sizes) {
    target = run_lists.slice(plan.runs, position, sizes[index].abs())
    position += sizes[index].abs()
    if piece is :placed(run) and target == [run] { continue }
    for run in target { expect holes.remove(run) == run.count }
  }
}

test "a piece that stays isn't given away, even if the holes include it" (
  drawn: Sizes,
  limit: Limit,
) {
  pieces = pieces_of(without_zeros(drawn))
  var holes = BlockSet.of([Run { start: 90, count: 1000 }])
  plan = try fit(pieces, limit, edit holes)
  expect holes.runs() == [Run { start: 90, count: 1000 }]
  for run in plan.runs { expect holes.remove(run) == run.count }
}

// One run of a known list: a piece that's in place, and the pieces that go before it and after it.
data Joined { before: Sizes, size: Int where 1 <= it <= 99, after: Sizes }
type KnownList = List<Joined> where 1 <= it.size <= 6

test "a plan is found that copies no more than one that's known to fit" (
  known: KnownList,
  has_large_hole: Bool,
) {
  var sizes = List<Int>(), staying = List<Size>()
  for joined in known {
    sizes.append(without_zeros(joined.before))
    staying.push(sizes.size)
    sizes.push(joined.size)
    sizes.append(without_zeros(joined.after))
  }

  // The pieces that stay are far from the others, with just enough free blocks on each side.
  var pieces = pieces_of(sizes), holes = BlockSet.of([]), written = 0
  for number, joined in known {
    run = Run { start: 20_000 + 1000 * number, count: joined.size }
    before = without_zeros(joined.before).sum(size => size.abs())
    after = without_zeros(joined.after).sum(size => size.abs())
    pieces[staying[number]] = :placed(run)
    holes.add_all([
      Run { start: run.start - before, count: before },
      Run { start: run.end(), count: after },
    ])
    written += before + after
  }

  if has_large_hole { holes.add(Run { start: 50_000, count: 10_000 }) }
  plan = fit(pieces, known.size, edit holes) else panic("no plan was found")
  expect run_lists.total(plan.fresh) <= written
}

test "the pieces that are in a zone have to leave it, and the rest stay" {
  zone = BlockSet.covering([
    Run { start: 12, count: 3 },
    Run { start: 14, count: 2 },
    Run { start: 28, count: 4 },
  ])
  expect pieces_leaving([Run { start: 30, count: 5 }, Run { start: 10, count: 10 }], zone) == [
    :unplaced(2),
    :placed(Run { start: 32, count: 3 }),
    :placed(Run { start: 10, count: 2 }),
    :unplaced(4),
    :placed(Run { start: 16, count: 4 }),
  ]
}
