import random
import ../bootmap { Change, RunLimit, Volume, format }

// Bytes that no other seed gives, so that a block from the wrong file can't pass for the right one.
pub fn noise(seed: Int, size: Size) -> List<u8> {
  var rng = random.new(seed)
  rng.bytes(size)
}

pub fn blocks(seed: Int, count: Size) -> List<u8> { noise(seed, count * 512) }

// Fills a new volume with files of one size, named /0, /1 and so on, and removes the odd ones, so
// that its free space is in holes of about that size. File n holds `blocks(n, size)`.
pub fn riddled(run_limit: RunLimit, size: Size) -> Volume {
  var volume = format(run_limit)
  count = (volume.free_blocks() - 8) / size
  names = List.filled_by(count, number => "/{number}")
  contents = List.filled_by(count, number => blocks(number, size))
  var writes = List<Change>(), removals = List<Change>()
  for number, name in names {
    writes.push(:write(name, contents[number]))
    if number % 2 == 1 { removals.push(:remove(name)) }
  }

  volume.apply(writes)
  volume.apply(removals)
  volume
}
