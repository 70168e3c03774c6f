// Every write to the device is made here, along with the order of writes that makes a cut safe.
//
// Between updates the two copies of the map are the same. An update writes only to free blocks, and
// then replaces the first copy and the second in turn. The loader prefers the first, so the moment
// at which that's whole is the moment of the switch. The old blocks can be used again only once the
// second copy has been seen to stop naming them.

import ../device { Device, block_size }
import ../layout/boot_map { BootMap, Sector }
import ../layout/copies
import ../layout/runs { Run, covers }
import ../problem { Problem }

// Returns the map that the loader would use.
pub fn current_map() -> Sector {
  // It gives up only when neither copy is any use, and never takes an unreadable disk for a blank
  // one.
  claim if succeeds {
    copies.is_chosen(result)
  } else {
    copies.was_no_use(0) and copies.was_no_use(1)
  }

  claim if fails :no_volume { copies.was_damaged(0) and copies.was_damaged(1) }
  claim before Device.read(block, _) { block == Device.read.calls.size }

  choose(read_copy(0), read_copy(1))
}

// Finishes a switch that was interrupted, or mends a damaged copy, and returns the current map. An
// update has to start with this, as the other copy may still name blocks that look free.
//
// If the current map isn't the expected one, it fails with `:stale` and writes nothing, as that may
// only mean that one read of the newer copy went wrong. If the mended copy doesn't read back, it
// fails with `:bad_map_block`, as a switch would put the only good copy at risk.
pub fn settle(expected: BootMap? = none) -> Sector {
  claim before Device.write(_, data) {
    if expected is some(map) { boot_map.spells(data, map) }
  }

  claim if succeeds and expected is some(map) { boot_map.spells(result, map) }

  // It never writes over the copy that the loader would use, or before that copy is safe.
  claim before Device.write(block, data) {
    Device.flush returned :done and any read_copy(source) returned found {
      source + block == 1 and found is :usable(sector) and sector[..] == data
    }
  }

  claim before Device.write(block, _) {
    block == 1 or every read_copy(source) returned found { source == 1 or found is not :usable(_) }
  }

  claim Device.write.calls.size <= 1
  claim if succeeds { Device.flush returned :done and writes_are_flushed() }

  // It chooses as `current_map` does, and when it succeeds, either copy is enough to start from.
  claim if succeeds {
    copies.is_chosen(result) and reads_as(0, result) and reads_as(1, result)
  }

  claim if fails {
    (copies.was_no_use(0) and copies.was_no_use(1))
      or has_write_trouble()
      or (fails :stale and expected is not none)
      or (fails :bad_map_block(_) and has_bad_read_back())
  }

  claim if fails :no_volume { copies.was_damaged(0) and copies.was_damaged(1) }

  // It reads each copy in turn, and after that only one that it has written and flushed.
  claim before Device.read(block, _) {
    if Device.write called {
      Device.write(block, _) called and writes_are_flushed()
    } else {
      block == Device.read.calls.size
    }
  }

  first = read_copy(0)
  second = read_copy(1)
  sector = choose(first, second)

  // What was just read may only be in the device's cache, left there by an update that failed.
  flush()
  if expected is some(map) and boot_map.decode(sector) != map { fail Problem.stale }
  if first != second {
    block = if first is :usable(_) { 1 } else { 0 }
    write_copy(block, sector)
    if read_copy(block) != :usable(sector) { fail Problem.bad_map_block(block) }
  }

  sector
}

// Which copies read back as the new map. The first is enough for it to be the current one.
pub type Switched = both | first_only

// Makes this the current map, once all that it names has been flushed. If the device fails, the map
// may be the old one or the new one.
pub fn switch_to(sector: Sector) -> Switched {
  // The second copy is only touched once the first is safe.
  claim before Device.write(_, _) { writes_are_flushed() }
  claim before Device.write(block, data) { block == Device.write.calls.size and data == sector[..] }
  claim if succeeds { Device.write.calls.size == 2 and writes_are_flushed() }
  claim if fails {
    (fails :device_failed and has_write_trouble())
      or ((fails :device_failed or fails :bad_map_block(0)) and has_bad_read_back())
  }

  // The second copy is the only good one until the first has been seen to hold the new map.
  claim before Device.write(block, _) { block == 0 or reads_as(0, sector) }
  claim if succeeds {
    reads_as(0, sector) and (result is :both) == reads_as(1, sector)
  }

  claim before Device.read(block, _) { Device.write(block, _) called and writes_are_flushed() }

  // Both copies are about to go, so a map that the loader would refuse would leave it with none.
  claim before Device.write(_, data) { boot_map.is_map(data) }

  if not boot_map.is_usable(sector) {
    panic("a map that the loader can't use was about to be written")
  }

  write_copy(0, sector)
  if not holds(0, sector) { fail Problem.bad_map_block(0) }
  write_copy(1, sector)
  if holds(1, sector) { :both } else { :first_only }
}

// Writes any block but a map. The allocator shouldn't ever offer one that the current map names, or
// one of the fallback's, but a computer that won't start is too costly to leave to that alone.
pub fn write(current: BootMap, kept_runs: [Run], block: Size, data: [u8]) {
  claim before Device.write(start, bytes) {
    start >= 2 and every named: Int {
      if covers(current.runs, named)
          or covers(kept_runs, named)
          or (current.fallback_list is some(list) and list == named) {
        named < start or named * 512 >= start * 512 + bytes.size
      }
    }
  }

  require data.size % block_size == 0

  end = block + data.size / block_size
  if block < boot_map.copies
      or current.runs.any(run => block < run.end() and run.start < end)
      or kept_runs.any(run => block < run.end() and run.start < end)
      or (current.fallback_list is some(list) and block <= list < end) {
    panic("a block that the loader needs was about to be overwritten")
  }

  if Device.write(block, data) is not :done { fail Problem.device_failed }
}

pub fn read(block: Size, edit into: [u8]) {
  if Device.read(block, edit into) is not :done { fail Problem.device_failed }
}

pub fn flush() {
  claim succeeds == (Device.flush returned :done)

  if Device.flush() is not :done { fail Problem.device_failed }
}

// Whether each write so far has succeeded, and been followed by a flush that did.
spec fn writes_are_flushed() -> Bool {
  after Device.write(_, _) returned answer { answer is :done and Device.flush returned :done }
}

spec fn has_write_trouble() -> Bool {
  (any Device.write(_, _) returned answer { answer is not :done })
    or (any Device.flush() returned answer { answer is not :done })
}

spec fn has_bad_read_back() -> Bool {
  any Device.write(block, data) returned _ {
    last Device.read(source, bytes) returned answer
      and source == block
      and (answer is not :done or bytes != data)
  }
}

// Whether this copy has been read as this sector, and hasn't been written since.
spec fn reads_as(copy_number: Int, sector: [u8]) -> Bool {
  copies.was_read(copy_number, sector)
    and after Device.write(block, _) returned _ {
      block != copy_number or copies.was_read(copy_number, sector)
    }
}

type Found = usable(Sector) | unusable | unreadable

fn read_copy(block: Size) -> Found {
  var sector = [u8(0); block_size]
  if Device.read(block, edit sector) is not :done { return :unreadable }
  if boot_map.is_usable(sector) { :usable(sector) } else { :unusable }
}

fn choose(first: Found, second: Found) -> Sector {
  if first is :usable(sector) { return sector }
  if second is :usable(sector) { return sector }
  if first is :unreadable or second is :unreadable { fail Problem.device_failed }
  fail Problem.no_volume
}

fn write_copy(block: Size, sector: Sector) {
  if Device.write(block, sector) is not :done { fail Problem.device_failed }
  flush()
}

fn holds(block: Size, sector: Sector) -> Bool {
  var found = [u8(0); block_size]
  read(block, edit found)
  found == sector
}
