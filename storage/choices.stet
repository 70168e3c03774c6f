// Chooses the pieces that stay, by a dynamic program over the pieces, for every budget of runs at
// once. It only proposes places for them, and `find_room` decides whether those can be had.

part of joining

// Where the pieces that move may go: into runs of their own, beside those that stay, or either. The
// last can find the best plan, but it may count on a hole twice, or on one that isn't there.
type Placement = apart | beside | either

// The pieces from `first` up to `end` could share a run with one that stays, as they'd fit in the
// holes on each side of it. That run puts the set's block n at block `shift + n` of the disk.
data Span { first: Size, end: Size, shift: Int }

// A piece that stays, and the step for the one that stays before it.
data Step { piece: Size, earlier: Size? }

// A choice that leaves `kept` blocks in place, and whose runs have room for the pieces before
// `reach`. `step` is for the last piece that stays.
data Choice { kept: Size, reach: Size, step: Size? }

// The choices that no other beats both ways. Each reaches further than the last, and keeps less.
type Frontier { choices: List<Choice> }

fn Frontier.best_reaching(self, piece: Size) -> Choice? {
  try @choices.get(@choices.partition_point(choice => choice.reach < piece))
}

// Returns false if it already has one that's as good.
fn Frontier.offer(edit self, choice: Choice) -> ignorable Bool {
  if @best_reaching(choice.reach) is some(rival) and rival.kept >= choice.kept { return false }
  first_beaten = @choices.partition_point(other => other.kept > choice.kept)
  @choices.remove_range(
    first_beaten,
    @choices.partition_point(other => other.reach <= choice.reach),
  )
  @choices.insert(first_beaten, choice)
  true
}

type Choices {
  positions: List<Size>,  // Where each piece starts in the set, and then where the set ends.
  spans: Map<Size, Span> = Map(),
  steps: List<Step> = [],
  by_budget: List<Frontier>,
}

fn Choices.of(pieces: [Piece], limit: RunLimit, holes: BlockSet, placement: Placement) -> Choices {
  var positions: List<Size> = [0]
  for index, piece in pieces { positions.push(positions[index] + piece.count()) }

  // A gap takes one run, however far it reaches. At first nothing stays.
  gap_reach = if placement is :beside { 0 } else { pieces.size }
  by_budget = List.filled_by(limit + 1, budget => Frontier {
    choices: [Choice { kept: 0, reach: if budget == 0 { 0 } else { gap_reach }, step: none }],
  })

  var choices = Choices { positions, by_budget }
  for index, piece in pieces {
    :placed(run) = piece else continue
    span =
      choices.span_of(index, run, if placement is :apart { run } else { room_around(run, holes) })
    choices.spans[index] = span
    for budget in reverse 1..=limit {
      before = choices.by_budget[budget - 1].best_reaching(span.first) else continue
      choice = Choice { kept: before.kept + run.count, reach: span.end, step: choices.steps.size }
      if not choices.by_budget[budget].offer(choice) { continue }
      choices.steps.push(Step { piece: index, earlier: before.step })
      if budget < limit {
        choices.by_budget[budget + 1].offer(Choice { ..choice, reach: gap_reach })
      }
    }
  }

  choices
}

// Returns a run along with the holes on each side of it.
fn room_around(run: Run, holes: BlockSet) -> Run {
  start = holes.run_holding(run.start - 1)?.start else run.start
  end = holes.run_holding(run.end())?.end() else run.end()
  Run { start, count: end - start }
}

fn Choices.span_of(self, piece: Size, run: Run, room: Run) -> Span {
  shift = run.start - @positions[piece]
  Span {
    first: @positions.partition_point(position => shift + position < room.start),
    end: @positions.partition_point(position => shift + position <= room.end()) - 1,
    shift,
  }
}

// Returns where each piece starts, if any choice is within the budget. A gap's pieces have no
// place.
fn Choices.best(self, budget: RunLimit) -> List<Blocks?>? {
  var end: Size = @positions.size - 1
  var places = List<Blocks?>.filled(end, none)
  choice = try @by_budget[budget].best_reaching(end)
  var next = choice.step
  while next is some(number) {
    step = @steps[number]
    span = @spans[step.piece]
    first =
      max(span.first, if step.earlier is some(earlier) { @steps[earlier].piece + 1 } else { 0 })
    for index in first..min(span.end, end) { places[index] = span.shift + @positions[index] }
    (end, next) = (first, step.earlier)
  }

  places
}
