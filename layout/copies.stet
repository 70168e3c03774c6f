// Which copy of the map counts. The loader and the file system each have their own code for this,
// and both are proved against these terms, so they can't disagree.

import ../device { Device }
import ./boot_map { is_map }

// Whether the first copy was read and is this map, or else it was no use and the second is.
pub spec fn is_chosen(sector: [u8]) -> Bool {
  is_map(sector) and (was_read(0, sector) or (was_no_use(0) and was_read(1, sector)))
}

// Whether this copy was tried, and either couldn't be read or wasn't a map.
pub spec fn was_no_use(copy_number: Int) -> Bool {
  any Device.read(block, bytes) returned answer {
    block == copy_number and (answer is not :done or not is_map(bytes))
  }
}

// Whether this copy was read, and wasn't a map.
pub spec fn was_damaged(copy_number: Int) -> Bool {
  any Device.read(block, bytes) returned answer {
    block == copy_number and answer is :done and not is_map(bytes)
  }
}

pub spec fn was_read(copy_number: Int, sector: [u8]) -> Bool {
  any Device.read(block, bytes) returned answer {
    block == copy_number and answer is :done and bytes == sector
  }
}
