// What the claims about a plan mean.

part of joining

spec fn blocks_in(pieces: [Piece]) -> Int {
  pieces.sum(piece => match piece {
    :placed(run) => Int(run.count)
    :unplaced(count) => Int(count)
  })
}

// Where the block at this position in the set is now, or -1 if it has no place yet.
spec fn place_of(pieces: [Piece], position: Int) -> Int {
  last = pieces.last() else return -1
  earlier = pieces[..pieces.size - 1]
  if position < blocks_in(earlier) { return place_of(earlier, position) }
  if last is :placed(run) { run.start + position - blocks_in(earlier) } else { -1 }
}

// Whether the list has a block for each one of the set, which either stays where it is or is fresh.
pub spec fn Plan.holds(self, pieces: [Piece]) -> Bool {
  length(@runs) == blocks_in(pieces) and @stays_or_is_fresh(pieces)
}

spec fn Plan.stays_or_is_fresh(self, pieces: [Piece]) -> Bool {
  every position in 0..length(@runs) {
    block_at(@runs, position) == place_of(pieces, position)
      or covers(@fresh, block_at(@runs, position))
  }
}

// Whether each of the first pieces that's been given a place is there already, or has fresh blocks
// there.
spec fn Plan.has_places(self, pieces: [Piece], places: [Blocks?], count: Int) -> Bool {
  count <= pieces.size and count <= places.size and every index in 0..count {
    if places[index] is some(start) {
      (pieces[index] is :placed(run) and run.start == start)
        or every block in start..start + pieces[index].count() { covers(@fresh, block) }
    }
  }
}

// Whether each fresh block is one of the holes', and is taken just once.
pub spec fn Plan.draws_on(self, holes: BlockSet) -> Bool {
  every block: Int {
    @fresh.count(run => run.has(block)) <= if holes.has(block) { 1 } else { 0 }
  }
}

// Whether the fresh blocks are just those that have gone from the holes.
spec fn Plan.has_taken(self, was: BlockSet, now: BlockSet) -> Bool {
  every block: Int {
    @fresh.count(run => run.has(block)) + (if now.has(block) { 1 } else { 0 })
      == if was.has(block) { 1 } else { 0 }
  }
}

spec fn Plan.grew_by_fresh_blocks(self, was: Plan) -> Bool {
  (every block: Int {
    if covers(was.fresh, block) { covers(@fresh, block) }
  })
    and every position in 0..length(@runs) {
      if position < length(was.runs) {
        block_at(@runs, position) == block_at(was.runs, position)
      } else {
        covers(@fresh, block_at(@runs, position))
      }
    }
}

proof fn place_in_piece(pieces: [Piece], index: Int) {
  require 0 <= index < pieces.size
  claim if pieces[index] is :placed(run) {
    every position in blocks_in(pieces[..index])..blocks_in(pieces[..index]) + run.count {
      place_of(pieces, position) == run.start + position - blocks_in(pieces[..index])
    }
  }

  if index < pieces.size - 1 { place_in_piece(pieces[..pieces.size - 1], index) }
}
