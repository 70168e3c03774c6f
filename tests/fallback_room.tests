// Finding room, and defragmenting, on disks where the fallback is in the way.

import random
import ../bootmap { Change, Run, RunLimit, Volume, format, mount }
import ../device { Device }
import ../storage/run_lists
import ./support/calls { Call }
import ./support/disks { Holding, laid_out, outgrown, riddled }
import ./support/helpers { blocks }
import ./support/model { observe }
import ./support/watchdog { WatchedDisk }

// Whether the files and the fallback fill the front of the disk, each in one piece, and one file
// can take all the free blocks but the catalog's, in one piece too.
fn expect_tidy(edit volume: Volume) {
  var used = volume.startup_runs() + volume.fallback_runs()
  expect used.size <= 2 and volume.startup_runs().all(run => run.start == 2)
  expect volume.fallback_runs().size == 1
  for path, _ in observe(volume).files {
    expect volume.pieces(path).size <= 1
    if not volume.startup_paths().has(path) { used.append(volume.pieces(path)) }
  }

  end = 2 + run_lists.total(used)
  expect used.all(run => run.end() <= end)
  count = volume.free_blocks() - 1
  volume.write("/rest", blocks(1000, count))
  expect volume.pieces("/rest") == [Run { start: end, count }]
}

test "the fallback is moved aside for a set that needs its place, and the old set stays"
    with Device = laid_out(1, [
      (:other_file, 5),
      (:startup_file, 100),
      (:source, 7),
      (:nothing, 58),
      (:fallback_part, 7),
      (:nothing, 73),
    ]) {
  var volume = mount()
  expect volume.fallback_runs() == [Run { start: 172, count: 7 }]
  expected = observe(volume).after([:write("/1", blocks(99, 120))])
  volume.write("/1", blocks(99, 120))
  expect observe(mount()) == expected and volume.fallback_runs()[0].start != 172
}

test "both sets are moved to the front if they cut up the disk between them"
    with Device = laid_out(1, [
      (:source, 10),
      (:nothing, 30),
      (:fallback_part, 10),
      (:nothing, 30),
      (:startup_file, 10),
      (:nothing, 30),
    ]) {
  var volume = mount()
  expected = observe(volume).after([:write("/4", blocks(99, 81))])
  volume.write("/4", blocks(99, 81))
  expect observe(mount()) == expected and volume.fallback_runs() == [Run { start: 12, count: 10 }]
}

test "a keep that can't fit the list is refused, and the earlier fallback stays"
    with Device = laid_out(1, [
      (:nothing, 30),
      (:startup_file, 50),
      (:source, 5),
      (:fallback_part, 5),
      (:nothing, 30),
    ]) {
  var volume = mount()
  before = observe(volume)
  expect volume.keep_fallback() fails :list_overflow
  expect observe(mount()) == before and mount().free_blocks() == volume.free_blocks()
}

test "going back is refused if it can't fit the list"
    with Device =
      laid_out(1, [(:source, 50), (:nothing, 30), (:fallback_part, 50), (:nothing, 30)]) {
  var volume = mount()
  volume.set_startup(["/source"])
  before = observe(volume)
  expect volume.go_back() fails :list_overflow
  expect observe(mount()) == before and mount().free_blocks() == volume.free_blocks()
}

test "a keep moves aside just the kept file that it replaces" with Device = outgrown(2, 10, 5) {
  var volume = mount()
  expected = observe(volume).after_keep()
  start = volume.fallback_runs()[0].start
  expect volume.free_blocks() < 20
  volume.keep_fallback()
  expect observe(mount()) == expected and mount().free_blocks() == volume.free_blocks()
  expect volume.fallback_runs() == [Run { start, count: 34 }]
}

test "an unchanged file that had to move aside with it is brought back"
    with Device = outgrown(1, 26, 30) {
  var volume = mount()
  expected = observe(volume).after_keep()
  start = volume.fallback_runs()[0].start
  volume.keep_fallback()
  expect observe(mount()) == expected and mount().free_blocks() == volume.free_blocks()
  expect volume.fallback_runs() == [Run { start, count: 50 }]
}

test "with no room to move an unchanged file that the list needs moved, a keep is refused"
    with Device = outgrown(1, 10, 5) {
  var volume = mount()
  before = observe(volume)
  expect volume.keep_fallback() fails :list_overflow
  expect observe(mount()) == before and mount().free_blocks() == volume.free_blocks()
}

test "a keep that's refused doesn't wear the disk by moving the fallback to and fro"
    with Device = laid_out(1, [
      (:source, 20),
      (:source, 4),
      (:nothing, 10),
      (:fallback_part, 24),
      (:other_file, 10),
      (:nothing, 26),
    ]) {
  var volume = mount()
  volume.apply([:move("/source", "/0"), :set_startup(["/0", "/1"])])
  volume.append("/1", blocks(99, 10))
  written = Device.disk.blocks_written
  expect volume.keep_fallback() fails :list_overflow
  expect Device.disk.blocks_written == written
}

test "a keep that has to gather the startup set still needs no room for the kernel"
    with Device = laid_out(2, [
      (:source, 30),
      (:other_file, 14),
      (:nothing, 10),
      (:startup_file, 2),
      (:nothing, 10),
      (:fallback_part, 30),
    ]) {
  var volume = mount()
  volume.apply([:move("/source", "/0"), :set_startup(["/0", "/1", "/3"])])
  expected = observe(volume).after_keep()
  kernel = volume.fallback_runs()[0]
  volume.keep_fallback()
  expect observe(mount()) == expected and mount().free_blocks() == volume.free_blocks()
  expect run_lists.slice(volume.fallback_runs(), 0, 30) == [kernel]
  expect volume.startup_runs().size == 1
}

test "nor does going back"
    with Device = laid_out(2, [(:source, 30), (:source, 16), (:nothing, 6), (:fallback_part, 46)]) {
  var volume = mount()
  volume.apply([:move("/source", "/0"), :set_startup(["/1", "/0"])])
  volume.keep_fallback()
  volume.apply([:set_startup([]), :remove("/1")])
  volume.write("/gone", blocks(98, 10))
  volume.write("/config", blocks(99, 5))
  volume.apply([:remove("/gone"), :set_startup(["/0", "/config"])])
  expect volume.pieces("/config") == [Run { start: 42, count: 5 }]

  expected = observe(volume).after_going_back()
  volume.go_back()
  expect observe(mount()) == expected and mount().free_blocks() == volume.free_blocks()
  expect volume.pieces("/0") == [Run { start: 2, count: 30 }]
}

test "defragmenting joins the fallback, and then moves nothing more"
    with Device = WatchedDisk.new(200) {
  var volume = riddled(4, 5)
  volume.set_startup(["/20", "/2", "/10"])
  volume.keep_fallback()
  before = observe(volume)
  expect volume.fallback_runs().size == 3
  volume.defragment()
  kept = volume.fallback_runs()
  volume.defragment()
  expect observe(mount()) == before and volume.fallback_runs() == kept
  expect_tidy(edit volume)
}

test "a fallback that's already packed in among the files needs no room to move"
    with Device = laid_out(1, [
      (:startup_file, 20),
      (:source, 30),
      (:fallback_part, 30),
      (:nothing, 6),
      (:other_file, 4),
    ]) {
  var volume = mount()
  before = observe(volume)
  volume.defragment()
  expect observe(mount()) == before
  expect_tidy(edit volume)
}

test "with no room to move the fallback, defragmenting fails and leaves it whole"
    with Device =
      laid_out(1, [(:fallback_part, 30), (:startup_file, 5), (:source, 30), (:nothing, 10)]) {
  var volume = mount()
  before = observe(volume)
  expect volume.defragment() fails :no_space
  expect observe(mount()) == before and mount().free_blocks() == volume.free_blocks()
}

// Scatters both sets, each in up to `parts` runs, with just `times` the larger one's size free.
fn scattered(edit rng: random.Rng, limit: RunLimit, parts: Int, times: Int) -> WatchedDisk {
  startup = List.filled_by(rng.between(1, parts), _ => (Holding.startup_file, rng.between(5, 12)))
  kept = List.filled_by(rng.between(1, parts), _ => (Holding.fallback_part, rng.between(5, 12)))
  kept_size = kept.sum(((_, size)) => size)
  var taken = startup + kept + [(Holding.source, kept_size), (:other_file, rng.between(1, 9))]
  rng.shuffle(edit taken)

  // Holes of one size are the least use, so half the disks have those.
  var free = times * max(startup.sum(((_, size)) => size), kept_size)
  var stretches = List<(Holding, Int)>()
  is_even = rng.chance(0.5)
  for index, stretch in taken {
    hole = if is_even { free / (taken.size - index + 1) } else { rng.below(free / 2 + 1) }
    stretches.extend([(:nothing, hole), stretch])
    free -= hole
  }

  laid_out(limit, stretches + [(:nothing, free + 2)])
}

// Each step that makes room may lengthen the catalog's chain. This is twice its one block, and 10.
const catalog_margin = 12

test "three times the larger set is enough free space, wherever the sets lie" (seed: u32) {
  var rng = random.new(seed)
  limit = rng.between(1, 4)
  start = scattered(edit rng, limit, limit, 3)
  kernel = blocks(99, with Device = copy start { mount().free_blocks() - catalog_margin })
  batch = [Change.write("/kernel", kernel), :set_startup(["/kernel"])]
  for call in [Call.apply(batch), :keep, :go_back, :defragment] {
    with Device = copy start {
      var volume = mount()
      expected = call.expected_after(observe(volume))
      call.run(edit volume)
      expect observe(mount()) == expected and mount().free_blocks() == volume.free_blocks()
      if call is :defragment { expect_tidy(edit volume) }
    }
  }
}

test "with runs to spare, room for a copy of the larger set is enough to defragment" (seed: u32) {
  var rng = random.new(seed)
  with Device = scattered(edit rng, 36, 3, 1) {
    var volume = mount()
    before = observe(volume)
    volume.defragment()
    expect observe(mount()) == before
    expect_tidy(edit volume)
  }
}

test "the free space that README.md gives is enough with a large catalog and one-block holes" (
  seed: u32,
) {
  var rng = random.new(seed)
  size = rng.between(1, 60)
  with Device = WatchedDisk.new(1200) {
    var volume = format(rng.between(1, 3)), count = 0
    volume.apply([:write("/kernel", blocks(-1, size)), :set_startup(["/kernel"])])
    volume.keep_fallback()
    loop {
      volume.write("/{count}", blocks(count, 1)) catch :no_space { break }
      count += 1
    }

    var names = List.filled_by(count, number => "/{number}")
    rng.shuffle(edit names)
    for step in 0..10 {
      catalog = (names.size * (20 + 4)).ceil_div(512)
      while volume.free_blocks() < 3 * size + 2 * catalog + 10 {
        volume.remove(names.pop() else panic("the disk is large enough"))
      }

      // Each write is followed by one of the other calls, so that those have something to copy.
      if step % 2 == 0 {
        volume.write("/kernel", blocks(step, rng.between(1, size)))
        continue
      }

      match rng.below(5) {
        0 | 1 => volume.keep_fallback()
        2 | 3 => volume.go_back()
        else => volume.defragment()
      }
    }

    expect observe(mount()) == observe(volume)
  }
}
