// Cuts the power at every write and flush of each kind of update.

import ../bootmap { format, mount }
import ../device { Device }
import ../memory_disk { Fate }
import ./support/calls { Call }
import ./support/disks { outgrown, riddled, with_config_to_restore, with_initrd_to_keep }
import ./support/helpers { blocks, noise }
import ./support/model { observe }
import ./support/watchdog { WatchedDisk }

// The maps and the other blocks meet each pair of fates, and then neighbors meet different ones.
fn fate_of(block: Size, pattern: Size) -> Fate {
  Fate.all[if pattern == 9 { block % 3 } else if block < 2 { pattern % 3 } else { pattern / 3 }]
}

// Makes the call on a disk that fails after this many writes and flushes.
fn finishes_within(edit device: WatchedDisk, call: Call, operations: Size) -> Bool {
  device.disk.fail_after(operations)
  with Device = edit device {
    var volume = mount()
    call.run(edit volume) catch :device_failed { return false }
  }

  true
}

fn expect_old_or_new(start: WatchedDisk, call: Call) {
  var whole = copy start
  (before, after) = with Device = edit whole {
    var volume = mount()
    first = observe(volume)
    call.run(edit volume)
    (first, observe(mount()))
  }

  var operations = 0, has_finished = false
  while not has_finished {
    var cut = copy start
    has_finished = finishes_within(edit cut, call, operations)
    for pattern in 0..10 {
      var restarted = copy cut
      restarted.restart(block => fate_of(block, pattern))
      with Device = edit restarted {
        var volume = mount()
        found = observe(volume)
        expect found == after or (found == before and not has_finished)

        // Writing to nearly every free block shows up any that's still in use.
        volume.write("/filler", blocks(operations, volume.free_blocks() - 2))
        volume.remove("/filler")
        expect observe(mount()) == found
      }
    }

    operations += 1
  }
}

fn installed() -> WatchedDisk {
  var device = WatchedDisk.new(48)
  with Device = edit device {
    var volume = format(2)
    volume.apply([
      :make_folder("/boot"),
      :write("/boot/kernel", noise(1, 3000)),
      :write("/new", noise(2, 1000)),
      :write("/boot/initrd", noise(3, 1500)),
      :write("/notes", noise(4, 100)),
      :set_startup(["/boot/kernel", "/boot/initrd"]),
    ])

    volume.append("/new", noise(5, 1000))
  }

  device
}

test "a cut while two startup files are replaced together" {
  expect_old_or_new(
    installed(),
    :apply([:write("/boot/kernel", noise(6, 4000)), :write("/boot/initrd", noise(7, 600))]),
  )
}

test "a cut while an append makes pieces be joined" {
  expect_old_or_new(installed(), :apply([:append("/boot/kernel", noise(6, 700))]))
}

test "a cut while a scattered file is moved onto a marked path" {
  expect_old_or_new(installed(), :apply([:move("/new", "/boot/kernel")]))
}

test "a cut while a scattered file is rotated in" {
  expect_old_or_new(
    installed(),
    :apply([:move("/boot/kernel", "/boot/kernel.old"), :move("/new", "/boot/kernel")]),
  )
}

test "a cut while the startup folder is moved" {
  expect_old_or_new(installed(), :apply([:move("/boot", "/system")]))
}

test "a cut while other files are marked and the old ones removed" {
  expect_old_or_new(
    installed(),
    :apply([:set_startup(["/notes", "/new"]), :remove("/boot/kernel"), :remove("/boot/initrd")]),
  )
}

test "a cut while other files are moved out of the way" {
  var device = WatchedDisk.new(48)
  with Device = edit device {
    var volume = riddled(1, 2)
    volume.set_startup(["/4"])
  }

  expect_old_or_new(device, :apply([:write("/4", blocks(99, 15))]))
}

test "a cut while the old set is moved out of the way" {
  var device = WatchedDisk.new(48)
  with Device = edit device {
    var volume = format(1)
    volume.apply([:write("/gone", blocks(1, 20)), :write("/kernel", blocks(2, 4))])
    volume.apply([:set_startup(["/kernel"]), :remove("/gone")])
  }

  expect_old_or_new(device, :apply([:write("/kernel", blocks(3, 30))]))
}

test "a cut while the disk is defragmented" {
  var device = installed()
  with Device = edit device {
    var volume = mount()
    volume.set_startup(["/boot/initrd", "/boot/kernel"])
  }

  expect_old_or_new(device, :defragment)
}

test "a cut while the disk is formatted again" { expect_old_or_new(installed(), :format(3)) }

test "a cut while one copy of the map is damaged" {
  var device = installed()
  device.disk.damage(each(30, 512 + 30))
  expect_old_or_new(device, :apply([:write("/boot/kernel", noise(6, 4000))]))
}

test "a cut while a disk with one damaged copy is formatted or defragmented" {
  var device = installed()
  device.disk.damage(each(30, 512 + 30))
  expect_old_or_new(device, each(Call.format(3), :defragment))
}

test "a cut in the work that follows an update that was itself cut" {
  kernel = noise(6, 600)
  update = Call.apply([:write("/boot/kernel", kernel)])

  // The last four writes and flushes are for the maps, so the copies are left torn or different.
  var device = installed()
  expect not finishes_within(edit device, update, operations_needed(device, update) - each(1..=4))
  fate = each(Fate.all)
  device.restart(_ => fate)
  expect_old_or_new(device, each(Call.format(3), :apply([:write("/boot/initrd", noise(7, 600))])))
}

// The fallback has the first kernel, and lies between the front of the disk and the second.
fn with_fallback() -> WatchedDisk {
  var device = WatchedDisk.new(48)
  with Device = edit device {
    var volume = format(1)
    volume.apply([
      :make_folder("/boot"),
      :write("/boot/kernel", noise(1, 5000)),
      :write("/boot/config", noise(2, 100)),
      :write("/notes", noise(3, 100)),
      :set_startup(["/boot/kernel", "/boot/config"]),
    ])

    volume.keep_fallback()
    volume.apply([:write("/boot/kernel", noise(4, 3000)), :move("/boot", "/system")])
  }

  device
}

test "a cut while the first fallback is kept" { expect_old_or_new(installed(), :keep) }

test "a cut in each kind of call on a disk with a fallback" {
  expect_old_or_new(with_fallback(), each(Call.keep, :go_back, :drop, :defragment, :format(3)))
}

test "a cut while the fallback is moved out of the way" {
  var device = with_fallback()
  kernel = blocks(5, 18)
  call = Call.apply([:write("/system/kernel", kernel)])
  expect_old_or_new(device, call)

  with Device = edit device {
    var volume = mount()
    kept = volume.fallback_runs()
    call.run(edit volume)
    expect volume.fallback_runs() != kept
  }
}

test "a cut while a keep or going back leaves the kernel alone" {
  var device = installed()
  with Device = edit device {
    var volume = mount()
    volume.keep_fallback()
    if each(false, true) { volume.write("/boot/initrd", noise(6, 1500)) }
    volume.set_startup(each<List<Str>>(["/boot/initrd", "/boot/kernel"], ["/boot/kernel"]))
  }

  expect_old_or_new(device, each(Call.keep, :go_back))
}

test "a cut while a keep or going back moves another file so that the kernel can stay" {
  var device = WatchedDisk.new(64)
  call = each(Call.keep, :go_back)
  with Device = edit device {
    _ = if call is :keep {
      with_initrd_to_keep(4000, 1000, 300)
    } else {
      with_config_to_restore(4000, 300, 300)
    }
  }

  expect_old_or_new(device, call)
}

test "a cut while a keep moves the fallback that it's replacing" {
  expect_old_or_new(each(outgrown(2, 10, 5), outgrown(1, 26, 30)), :keep)
}

test "a cut in the work that follows a keep or a drop that was itself cut" {
  var device = with_fallback()
  first = each(Call.keep, :drop)
  expect not finishes_within(edit device, first, operations_needed(device, first) - each(1..=4))
  fate = each(Fate.all)
  device.restart(_ => fate)
  expect_old_or_new(device, each(Call.keep, :apply([:write("/notes", "x")])))
}

// 1,024 blocks and a list of one run, with all the free space in holes of one block.
fn full_of_holes() -> WatchedDisk {
  var device = WatchedDisk.new(1024)
  with Device = edit device {
    var volume = format(1), count = 0
    volume.apply([
      :make_folder("/boot"),
      :write("/boot/kernel", blocks(-1, 50)),
      :write("/boot/config", noise(-2, 300)),
      :set_startup(["/boot/kernel", "/boot/config"]),
    ])

    loop {
      volume.write("/{count}", blocks(count, 1)) catch :no_space { break }
      count += 1
    }

    for number in 0..count by 2 { volume.remove("/{number}") }
  }

  device
}

test "a cut at each step of the whole routine, on a disk that's full of holes" {
  set_time_limit(120s)
  (kernel, config) = (blocks(-3, 50), noise(-4, 300))
  routine: List<Call> = [
    :keep,
    :apply([:write("/boot/kernel", kernel)]),
    :defragment,
    :keep,
    :apply([:write("/boot/config", config)]),
    :go_back,
    :drop,
  ]

  var device = full_of_holes()
  var before = with Device = edit device { observe(mount()) }
  for call in routine {
    after = call.expected_after(before)
    var operations = 0, has_finished = false
    while not has_finished {
      var cut = copy device
      has_finished = finishes_within(edit cut, call, operations)
      for fate in Fate.all {
        var restarted = copy cut
        restarted.restart(_ => fate)
        with Device = edit restarted {
          volume = mount()
          found = observe(volume)
          expect found == after or (found == before and not has_finished)
          expect volume.startup_runs().size == 1
          expect volume.fallback_runs().size == min(found.fallback.size, 1)
        }
      }

      if has_finished { device = cut }
      operations += 1
    }

    before = after else panic("each step is allowed")
  }
}

fn operations_needed(start: WatchedDisk, call: Call) -> Size {
  var operations = 0
  loop {
    var device = copy start
    if finishes_within(edit device, call, operations) { return operations }
    operations += 1
  }
}
