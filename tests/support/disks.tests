// Disks and volumes that tests start from.

import ../../bootmap { Change, Run, RunLimit, Volume, format, mount }
import ../../device { Device }
import ../../memory_disk { MemoryDisk }
import ./helpers { blocks, noise }
import ./watchdog { WatchedDisk }

// Fills a new volume with files of one size, named /0, /1 and so on, and removes the odd ones, so
// that its free space is in holes of about that size. File n holds `blocks(n, size)`.
pub fn riddled(run_limit: RunLimit, size: Size) -> Volume {
  var volume = format(run_limit)
  count = (volume.free_blocks() - 8) / size
  names = List.filled_by(count, number => "/{number}")
  contents = List.filled_by(count, number => blocks(number, size))
  var writes = List<Change>(), removals = List<Change>()
  for number, name in names {
    writes.push(:write(name, contents[number]))
    if number % 2 == 1 { removals.push(:remove(name)) }
  }

  volume.apply(writes)
  volume.apply(removals)
  volume
}

// Writes one-block files until one is refused.
pub fn fill(edit volume: Volume) {
  var number = 0
  loop {
    volume.write("/{number}", blocks(number, 1)) catch :no_space { return }
    number += 1
  }
}

// A kernel of 3,000 bytes and a config of 300, marked in that order.
pub fn kernel_and_config() -> MemoryDisk {
  var disk = MemoryDisk.new(256)
  with Device = edit disk {
    var volume = format(4)
    volume.apply([
      :make_folder("/boot"),
      :write("/boot/kernel", old_kernel()),
      :write("/boot/config", old_config()),
      :set_startup(["/boot/kernel", "/boot/config"]),
    ])
  }

  disk
}

pub fn old_kernel() -> List<u8> { noise(1, 3000) }

pub fn old_config() -> List<u8> { noise(2, 300) }

pub fn old_set() -> List<List<u8>> { [old_kernel(), old_config()] }

// A list of 4 runs, with a kernel of 100 blocks and a config marked and kept.
pub fn kept_disk(block_count: u32) -> WatchedDisk {
  var device = WatchedDisk.new(block_count)
  with Device = edit device {
    var volume = format(4)
    volume.apply([
      :make_folder("/boot"),
      :write("/boot/kernel", large_kernel()),
      :write("/boot/config", old_config()),
      :set_startup(["/boot/kernel", "/boot/config"]),
    ])

    volume.keep_fallback()
  }

  device
}

pub fn large_kernel() -> List<u8> { noise(1, 51_200) }

pub fn large_set() -> List<List<u8>> { [large_kernel(), old_config()] }

// Formats the device with a list of one run, and marks a kernel and a config.
pub fn with_one_run(kernel_size: Size, config_size: Size) -> Volume {
  var volume = format(1)
  volume.apply([
    :write("/kernel", noise(1, kernel_size)),
    :write("/config", noise(2, config_size)),
    :set_startup(["/kernel", "/config"]),
  ])

  volume
}

// The initrd is to be kept, and /log lies just behind the fallback.
pub fn with_initrd_to_keep(kernel_size: Size, initrd_size: Size, log_size: Size) -> Volume {
  var volume = with_one_run(kernel_size, 300)
  volume.write("/initrd", noise(3, initrd_size))
  volume.keep_fallback()
  volume.write("/log", noise(4, log_size))
  volume.set_startup(["/kernel", "/config", "/initrd"])
  volume
}

// The config is to be brought back, and /log lies in its old place.
pub fn with_config_to_restore(kernel_size: Size, config_size: Size, log_size: Size) -> Volume {
  var volume = with_one_run(kernel_size, config_size)
  volume.keep_fallback()
  volume.set_startup(["/kernel"])
  volume.remove("/config")
  volume.write("/log", noise(4, log_size))
  volume
}

// The source is an unmarked file of the fallback's size, which it was kept from. It's then moved to
// /source, so that going back has to write it again. If there are several, just the first is moved.
pub type Holding = startup_file | fallback_part | source | other_file | nothing

// Makes a disk with these stretches from block 2 on, and 4 more blocks for the catalog and the
// fallback's list. Each file is named for its stretch's position, as in /3.
pub fn laid_out(limit: RunLimit, stretches: [(Holding, Int)]) -> WatchedDisk {
  var device = WatchedDisk.new(u32(2 + stretches.sum(((_, size)) => size) + 4))
  paths = List.filled_by(stretches.size, number => "/{number}")
  contents = List.filled_by(stretches.size, number => blocks(number, stretches[number].1))
  var writes = List<Change>(), parts = List<Change>(), gaps = List<Change>()
  var marks = List<Str>(), source = List<Str>()
  for number, (holds, _) in stretches {
    writes.push(:write(paths[number], contents[number]))
    match holds {
      :startup_file => marks.push(paths[number])
      :fallback_part => parts.push(:remove(paths[number]))
      :source => source.push(paths[number])
      :other_file => {}
      :nothing => gaps.push(:remove(paths[number]))
    }
  }

  with Device = edit device {
    var volume = format(limit)
    volume.apply(writes)
    volume.apply(parts + [:set_startup(source)])
    volume.keep_fallback()
    volume.apply(gaps + [:move(source[0], "/source"), :set_startup(marks)])
  }

  device
}

// The fallback has a kernel of 20 blocks and an initrd of 4, which has since grown. The only place
// for the new initrd starts where the kept one is.
pub fn outgrown(limit: RunLimit, growth: Int, hole: Int) -> WatchedDisk {
  var device = laid_out(limit, [
    (:nothing, hole),
    (:source, 20),
    (:source, 4),
    (:nothing, growth),
    (:fallback_part, 24),
    (:nothing, growth - 1),
  ])

  with Device = edit device {
    var volume = mount()
    volume.apply([:move("/source", "/1"), :set_startup(["/1", "/2"])])
    volume.append("/2", blocks(99, growth))
    expect volume.startup_runs() == [Run { start: 2 + hole, count: 24 + growth }]
  }

  device
}
