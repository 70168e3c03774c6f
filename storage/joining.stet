// Decides which pieces of the startup set to join, so that the set fits the loader's list.
//
// The set is one stream of blocks. Each piece of it either stays where it is, at the cost of one
// run, or is written somewhere new. Neighbors that are written anew form a gap, which takes just
// one run if there's a hole that's large enough. So joining is a choice of the pieces that stay,
// and the best choice is the one that leaves the least to copy.

part joining_spec

import ../layout/boot_map { RunLimit, max_runs }
import ../layout/runs { Run, covers }
import ./block_set { BlockSet }
import ./run_lists { block_at, length }

// An unplaced piece has to be written anyway, such as the new part of a file.
pub type Piece = placed(Run) | unplaced(Size)

pub fn Piece.count(self) -> Size {
  match self {
    :placed(run) => run.count
    :unplaced(count) => count
  }
}

pub data Plan {
  runs: List<Run> = [],   // The new list.
  fresh: List<Run> = [],  // The parts of it that come out of the holes.
}

// Returns the plan that copies least, of those that it finds room for. `holes` ends up as it began.
pub fn fit(pieces: [Piece], limit: RunLimit, edit holes: BlockSet) -> Plan? {
  claim if result is some(plan) { plan.runs.size <= limit }
  claim if result is some(plan) { plan.holds(pieces) and plan.draws_on(old holes) }
  claim every block: Int { holes.has(block) == (old holes).has(block) }

  // A gap that follows on from the piece before it takes no run, so this may beat any choice below.
  if pieces.count(piece => piece is :placed(_)) <= limit {
    all_stay = pieces.map(piece => piece is :placed(_))
    if find_room(pieces, all_stay, limit, edit holes) is some(plan) { return plan }
  }

  // A smaller budget copies more, but leaves runs over for gaps that no one hole can take.
  choices = Choices.of(pieces, limit)
  for budget in reverse 1..=limit {
    if find_room(pieces, choices.best(budget), limit, edit holes) is some(plan) { return plan }
  }

  none
}

// The result of a dynamic program over the pieces, for every budget of runs at once. Bit n of an
// item says whether the piece before that one moves, in the best choice so far that takes n runs.
type Choices { if_it_stays: List<u64> = [], if_it_moves: List<u64> = [] }

const impossible = -1

fn Choices.of(pieces: [Piece], limit: RunLimit) -> Choices {
  // The most blocks that can stay, by budget, if the latest piece stays and if it moves.
  var stays = [0; max_runs + 1], moves = [impossible; max_runs + 1], choices = Choices {}
  for piece in pieces {
    var stay_bits = u64(0), move_bits = u64(0)
    for budget in reverse 1..=limit {
      if moves[budget - 1] > stays[budget - 1] { stay_bits |= u64(1) << budget }
      if moves[budget] >= stays[budget - 1] { move_bits |= u64(1) << budget }
      before = max(moves[budget - 1], stays[budget - 1])
      moves[budget] = max(moves[budget], stays[budget - 1])
      stays[budget] = if piece is :placed(run) and before != impossible {
        before + run.count
      } else {
        impossible
      }
    }

    stays[0] = impossible
    choices.if_it_stays.push(stay_bits)
    choices.if_it_moves.push(move_bits)
  }

  // The end is like one more piece, which stays and takes no run.
  var end_bits = u64(0)
  for budget in 1..=limit {
    if moves[budget] > stays[budget] { end_bits |= u64(1) << budget }
  }

  choices.if_it_stays.push(end_bits)
  choices
}

// Returns whether each piece stays, by following the choices back from the end.
fn Choices.best(self, budget: RunLimit) -> List<Bool> {
  count = @if_it_moves.size
  var stays = List.filled(count, false), left: Int = budget
  var is_moved = has_bit(@if_it_stays[count], left)
  for index in reverse 0..count {
    stays[index] = not is_moved
    previous_is_moved =
      has_bit(if is_moved { @if_it_moves[index] } else { @if_it_stays[index] }, left)
    if not (is_moved and previous_is_moved) { left -= 1 }
    is_moved = previous_is_moved
  }

  stays
}

fn has_bit(bits: u64, position: Int) -> Bool { ((bits >> position) & 1) == 1 }

fn find_room(pieces: [Piece], stays: [Bool], limit: RunLimit, edit holes: BlockSet) -> Plan? {
  claim if result is some(plan) { plan.runs.size <= limit }
  claim if result is some(plan) { plan.holds(pieces) and plan.draws_on(old holes) }
  claim every block: Int { holes.has(block) == (old holes).has(block) }

  // The holes may include blocks that could be cleared, but a piece that stays isn't one of those.
  var withheld = List<Run>(), plan = Plan {}
  for index, piece in pieces {
    invariant every block: Int {
      (old holes).has(block) == (holes.has(block) or covers(withheld, block))
    }

    if stays[index] and piece is :placed(run) {
      withheld.append(holes.within(run))
      holes.remove(run)
    }
  }

  fits = lay_out(edit plan, pieces, stays, limit, edit holes)
  holes.add_all(plan.fresh)
  holes.add_all(withheld)
  if fits and plan.runs.size <= limit { plan } else { none }
}

fn lay_out(
  edit plan: Plan,
  pieces: [Piece],
  stays: [Bool],
  limit: RunLimit,
  edit holes: BlockSet,
) -> Bool {
  proved require plan.runs.is_empty() and plan.fresh.is_empty()
  claim plan.has_taken(old holes, holes)
  claim if result { plan.holds(pieces) }

  var gap: Size = 0
  for index, piece in pieces {
    invariant plan.has_taken(old holes, holes)
    invariant length(plan.runs) + gap == blocks_in(pieces[..index])
      and plan.stays_or_is_fresh(pieces)

    if stays[index] and piece is :placed(run) {
      if not fill_gap(edit plan, gap, limit, edit holes) { return false }
      gap = 0
      proof place_in_piece(pieces, index)
      run_lists.extend(edit plan.runs, run)
    } else {
      gap += piece.count()
    }
  }

  fill_gap(edit plan, gap, limit, edit holes)
}

// Returns false if the holes run out, or the list does.
fn fill_gap(edit plan: Plan, count: Size, limit: RunLimit, edit holes: BlockSet) -> Bool {
  claim every was: BlockSet {
    if (old plan).has_taken(was, old holes) { plan.has_taken(was, holes) }
  }

  claim if result { length(plan.runs) == length((old plan).runs) + count }
  claim plan.grew_by_fresh_blocks(old plan)

  var left = count
  while left > 0 and plan.runs.size <= limit {
    invariant length(plan.runs) + left == length((old plan).runs) + count

    run = holes.take_run(left, plan.runs.last()) else return false
    run_lists.extend(edit plan.runs, run)
    plan.fresh.push(run)
    left -= run.count
  }

  left == 0
}
