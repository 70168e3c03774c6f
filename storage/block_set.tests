import ./run_lists

type Small = Int where 0 <= it <= 20
type Step = add(Small, Small) | include(Small, Small) | remove(Small, Small) | take_run(Small)

fn runs_of(flags: [Bool], from: Size, to: Size) -> List<Run> {
  var found = List<Run>()
  for block in from..to {
    if flags[block] { run_lists.extend(edit found, Run { start: block, count: 1 }) }
  }

  found
}

test "a set agrees with a flag for each block" (steps: List<Step>, from: Small, size: Small) {
  var set = BlockSet.of([]), flags = [false; 40]
  for step in steps {
    match step {
      :add(start, count) => if not flags[start..start + count].has(true) {
        set.add(Run { start, count })
        flags[start..start + count].fill(true)
      }
      :include(start, count) => {
        set.include(Run { start, count })
        flags[start..start + count].fill(true)
      }
      :remove(start, count) => {
        expect set.remove(Run { start, count }) == flags[start..start + count].count(flag => flag)
        flags[start..start + count].fill(false)
      }
      :take_run(fewer) => if set.take_run(fewer + 1, none) is some(run) {
        longest = try runs_of(flags, 0, 40).map(each_run => each_run.count).max()
        expect run.count == min(fewer + 1, longest) and not flags[run.start..run.end()].has(false)
        flags[run.start..run.end()].fill(false)
      } else {
        expect not flags.has(true)
      }
    }

    expect set.runs() == runs_of(flags, 0, 40) and set.size == flags.count(flag => flag)
    expect set.within(Run { start: from, count: size }) == runs_of(flags, from, from + size)
  }
}

test "room comes from the run that follows on, or else the smallest that's enough" {
  var set = BlockSet.of([
    Run { start: 0, count: 9 },
    Run { start: 20, count: 4 },
    Run { start: 30, count: 2 },
  ])
  expect set.take_run(3, none) == Run { start: 20, count: 3 }
  expect set.take_run(3, Run { start: 25, count: 5 }) == Run { start: 30, count: 2 }
}
