// A simulated first-stage loader. It knows nothing about folders, and its memory is one sector of
// buffer and a few numbers.

pub module

must not panic

import crc
import ./device { Device, block_size }
import ./layout/boot_map
import ./layout/copies

pub type Buffer = [u8; block_size]

// The startup set or the fallback.
pub type BootSet = boot_map.BootSet

// A file's position in its set and its next bytes, or word that all the bytes so far are no use.
pub type Delivery = bytes(Size, [u8]) | discard

pub data Loaded { set: BootSet, file_count: Size }

pub type LoadError =
  | no_map
  | map_changed
  | unreadable(Size)
  | damaged_file(Size)
  | no_fallback
  | damaged_fallback_list

LoadError is Shown {
  fn text(self) -> Text {
    match self {
      :no_map => "neither copy of the map is usable"
      :map_changed => "the map changed while the files were being loaded"
      :unreadable(block) => "block {block} can't be read"
      :damaged_file(position) => "startup file {position} doesn't match its checksum"
      :no_fallback => "no fallback has been kept"
      :damaged_fallback_list => "the fallback's list is damaged"
    }
  }
}

// Reads the startup files in order, and returns how many there are. `deliver` is given a file's
// position in the set and its next bytes, a block at a time, and is never called for an empty file.
// A file's checksum is only known at its end, so don't run anything until this has returned.
pub fn load<E>(edit buffer: Buffer, deliver: fn(Size, [u8]) fails E) -> Size fails LoadError | E
    uses Device {
  claim never uses Device.write except [deliver]
  claim before Device.read(_, into) { into.size == block_size } except [deliver]

  follow(:in_map, edit buffer, deliver)
}

// Returns the contents of all the startup files, for a caller that has the memory to hold them.
pub fn load_all() -> List<List<u8>> fails LoadError uses Device {
  var buffer = [u8(0); block_size], files = List<List<u8>>()
  count = load(edit buffer, (position, bytes) => {
    files.grow_to(position + 1, [])
    files[position].extend(bytes)
  })

  files.grow_to(count, [])
  files
}

// Reads the fallback's files, just as `load` reads the startup set's.
pub fn load_fallback<E>(edit buffer: Buffer, deliver: fn(Size, [u8]) fails E) -> Size
    fails LoadError | E uses Device {
  claim never uses Device.write except [deliver]
  claim before Device.read(_, into) { into.size == block_size } except [deliver]

  read_map(edit buffer)
  block = boot_map.fallback_list(buffer) else fail LoadError.no_fallback
  if block < boot_map.copies { fail LoadError.damaged_fallback_list }
  follow(:in_block(block), edit buffer, deliver)
}

// Reads the startup set. If one of its blocks is unreadable or a checksum is wrong, it delivers
// `:discard`, and starts again with the fallback. If that fails too, the error is the startup
// set's.
pub fn load_working<E>(edit buffer: Buffer, deliver: fn(Delivery) fails E) -> Loaded
    fails LoadError | E uses Device {
  claim never uses Device.write except [deliver]
  claim before Device.read(_, into) { into.size == block_size } except [deliver]

  file_count = load(
    edit buffer,
    (position, bytes) => deliver(:bytes(position, bytes)),
  ) catch LoadError(error) {
    if error is not (:unreadable(_) | :damaged_file(_)) { fail error }
    deliver(:discard)
    kept_count = load_fallback(
      edit buffer,
      (position, bytes) => deliver(:bytes(position, bytes)),
    ) catch LoadError(_) {
      fail error
    }

    return Loaded { set: :fallback, file_count: kept_count }
  }

  Loaded { set: :startup, file_count }
}

// The startup set's list is in the map, and the fallback's has a block of its own.
type ListPlace = in_map | in_block(Size)

fn follow<E>(place: ListPlace, edit buffer: Buffer, deliver: fn(Size, [u8]) fails E) -> Size
    fails LoadError | E {
  read_list(place, edit buffer)
  list_checksum = boot_map.checksum(buffer)
  file_count = boot_map.file_count(buffer)
  var run_index: Size = 0, block: Size = 0, run_end: Size = 0
  for position in 0..file_count {
    reread_list(place, edit buffer, list_checksum)
    file = boot_map.file_at(buffer, position) else fail LoadError.map_changed
    var checksum = u32(0)
    for offset in 0..file.size by block_size {
      if block >= run_end {
        reread_list(place, edit buffer, list_checksum)
        run = boot_map.run_at(buffer, run_index) else fail LoadError.map_changed
        (block, run_end) = (run.start, run.end())
        run_index += 1
      }

      if Device.read(block, edit buffer) is not :done { fail LoadError.unreadable(block) }
      bytes = buffer[..min(file.size - offset, block_size)]
      checksum = crc.crc32c(checksum, bytes)
      deliver(position, bytes)
      block += 1
    }

    if checksum != file.checksum { fail LoadError.damaged_file(position) }
  }

  file_count
}

// The first copy is always written first, so if it's usable, it's the newer one.
fn read_map(edit buffer: Buffer) {
  // It gives up only when neither copy is any use.
  claim if succeeds {
    copies.is_chosen(buffer)
  } else {
    copies.was_no_use(0) and copies.was_no_use(1)
  }

  claim before Device.read(block, _) { block == Device.read.calls.size }

  for block in 0..boot_map.copies {
    if Device.read(block, edit buffer) is :done and boot_map.is_usable(buffer) { return }
  }

  fail LoadError.no_map
}

fn read_list(place: ListPlace, edit buffer: Buffer) {
  :in_block(block) = place else return read_map(edit buffer)
  if Device.read(block, edit buffer) is not :done { fail LoadError.unreadable(block) }
  if not boot_map.is_usable(buffer) { fail LoadError.damaged_fallback_list }
}

// File data overwrites the list in the only buffer, so each step along the list reads it again. If
// the first copy could only be read some of the time, this might otherwise mix two different sets.
fn reread_list(place: ListPlace, edit buffer: Buffer, checksum: u32) {
  read_list(place, edit buffer)
  if boot_map.checksum(buffer) != checksum { fail LoadError.map_changed }
}
