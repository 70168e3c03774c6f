// Decides which pieces of a set to join, so that it fits the loader's list. The set may be the
// startup set or the fallback.
//
// The set is one stream of blocks. Each piece of it either stays where it is, at the cost of one
// run, or is written somewhere new. Neighbors that are written anew form a gap, which takes just
// one run if there's a hole that's large enough, and none if it fits right beside the pieces that
// stay. So joining is a choice of the pieces that stay, and the best choice is the one that leaves
// the least to copy.

part choices, displacing, joining_spec

import ../layout/boot_map { RunLimit }
import ../layout/runs { Blocks, Run, covers }
import ./block_set { BlockSet }
import ./run_lists { block_at, length }

// An unplaced piece has to be written anyway, such as the new part of a file.
pub type Piece = placed(Run) | unplaced(Size)

pub fn Piece.count(self) -> Size {
  match self {
    :placed(run) => run.count
    :unplaced(count) => count
  }
}

// Cuts a list's runs at the edges of a zone. The pieces that are in the zone become unplaced, as
// they have to leave it.
pub fn pieces_leaving(list: [Run], zone: BlockSet) -> List<Piece> {
  var pieces = List<Piece>()
  for run in list {
    var start: Int = run.start
    for inside in zone.within(run) {
      if start < inside.start {
        pieces.push(:placed(Run { start, count: inside.start - start }))
      }

      pieces.push(:unplaced(inside.count))
      start = inside.end()
    }

    if start < run.end() {
      pieces.push(:placed(Run { start, count: run.end() - start }))
    }
  }

  pieces
}

pub data Plan {
  runs: List<Run> = [],   // The new list.
  fresh: List<Run> = [],  // The parts of it that come out of the holes.
}

// Returns the plan that copies least, of those that it finds room for. `holes` ends up as it began.
pub fn fit(pieces: [Piece], limit: RunLimit, edit holes: BlockSet) -> Plan? {
  claim if result is some(plan) { plan.runs.size <= limit }
  claim if result is some(plan) { plan.holds(pieces) and plan.draws_on(old holes) }
  claim every block: Int { holes.has(block) == (old holes).has(block) }

  all_stay = pieces.map(piece => if piece is :placed(run) { some(run.start) } else { none })
  if find_room(pieces, all_stay, limit, edit holes) is some(plan) { return plan }

  var best: Plan? = none
  for placement in Placement.all {
    plan = fit_by(placement, pieces, limit, edit holes) else continue
    if best is some(rival) and rival.written() <= plan.written() { continue }
    best = plan
  }

  best
}

pub fn Plan.written(self) -> Size { run_lists.total(@fresh) }

fn fit_by(placement: Placement, pieces: [Piece], limit: RunLimit, edit holes: BlockSet) -> Plan? {
  claim if result is some(plan) { plan.runs.size <= limit }
  claim if result is some(plan) { plan.holds(pieces) and plan.draws_on(old holes) }
  claim every block: Int { holes.has(block) == (old holes).has(block) }

  // A smaller budget copies more, but leaves runs over for gaps that no one hole can take.
  choices = Choices.of(pieces, limit, holes, placement)
  for budget in reverse 1..=limit {
    places = try choices.best(budget)
    if find_room(pieces, places, limit, edit holes) is some(plan) { return plan }
  }

  none
}

// `places` has the block at which each piece is to start, or none if it can go anywhere.
fn find_room(pieces: [Piece], places: [Blocks?], limit: RunLimit, edit holes: BlockSet) -> Plan? {
  claim if result is some(plan) { plan.runs.size <= limit }
  claim if result is some(plan) { plan.holds(pieces) and plan.draws_on(old holes) }
  claim every block: Int { holes.has(block) == (old holes).has(block) }

  // The holes may include blocks that could be cleared, but a piece that stays isn't one of those.
  var withheld = List<Run>(), plan = Plan {}
  for index, piece in pieces {
    invariant every block: Int {
      (old holes).has(block) == (holes.has(block) or covers(withheld, block))
    }

    if piece is :placed(run) and places[index] == run.start {
      withheld.append(holes.within(run))
      holes.remove(run)
    }
  }

  fits = lay_out(edit plan, pieces, places, limit, edit holes)
  holes.add_all(plan.fresh)
  holes.add_all(withheld)
  if fits and plan.runs.size <= limit { plan } else { none }
}

fn lay_out(
  edit plan: Plan,
  pieces: [Piece],
  places: [Blocks?],
  limit: RunLimit,
  edit holes: BlockSet,
) -> Bool {
  proved require plan.runs.is_empty() and plan.fresh.is_empty()
  claim plan.has_taken(old holes, holes)
  claim if result { plan.holds(pieces) }

  // The pieces that have to go in one place get it first, before a gap can.
  for index, piece in pieces {
    invariant plan.has_taken(old holes, holes) and plan.runs.is_empty()
    invariant plan.has_places(pieces, places, index)

    start = places[index] else continue
    run = Run { start, count: piece.count() }
    if piece == :placed(run) { continue }
    if holes.within(run) != [run] { return false }
    holes.remove(run)
    plan.fresh.push(run)
  }

  var gap: Size = 0
  for index, piece in pieces {
    invariant plan.has_taken(old holes, holes)
    invariant length(plan.runs) + gap == blocks_in(pieces[..index])
      and plan.stays_or_is_fresh(pieces)

    if places[index] is some(start) {
      if not fill_gap(edit plan, gap, limit, edit holes) { return false }
      gap = 0
      proof place_in_piece(pieces, index)
      run_lists.extend(edit plan.runs, Run { start, count: piece.count() })
    } else {
      gap += piece.count()
    }
  }

  fill_gap(edit plan, gap, limit, edit holes)
}

// Returns false if the holes run out, or the list does.
fn fill_gap(edit plan: Plan, count: Size, limit: RunLimit, edit holes: BlockSet) -> Bool {
  claim every was: BlockSet {
    if (old plan).has_taken(was, old holes) { plan.has_taken(was, holes) }
  }

  claim if result { length(plan.runs) == length((old plan).runs) + count }
  claim plan.grew_by_fresh_blocks(old plan)

  var left = count
  while left > 0 and plan.runs.size <= limit {
    invariant length(plan.runs) + left == length((old plan).runs) + count

    run = holes.take_run(left, plan.runs.last()) else return false
    run_lists.extend(edit plan.runs, run)
    plan.fresh.push(run)
    left -= run.count
  }

  left == 0
}
