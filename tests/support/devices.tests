// Blocks that say that writes to them are done, and don't give them back.

import ../../device { Device }

pub type Wear = frozen | garbling

pub data WornBlock {
  block: Size,
  wear: Wear,

  // The block goes bad after this many more writes to it.
  good_writes: Size = 0,

  // Behind a cache, it reads back as it was written until the next flush.
  is_cached: Bool = false,
  once_flushed: List<u8>? = none,
}

pub WornBlock is Device {
  forward block_count, read

  fn write(edit self, block: Size, data: [u8]) -> Device.write {
    if not (block <= @block < block + data.size / 512) { return Device.write(block, data) }
    if @good_writes > 0 {
      @good_writes -= 1
      return Device.write(block, data)
    }

    var stored = copy data
    edit worn = stored[(@block - block) * 512..][..512]
    match @wear {
      :frozen => if Device.read(@block, edit worn) is not :done { return :failed }
      :garbling => worn[100] ^= 4
    }

    if not @is_cached { return Device.write(block, stored) }
    @once_flushed = copy worn
    Device.write(block, data)
  }

  fn flush(edit self) -> Device.flush {
    if @once_flushed.take() is some(bytes) and Device.write(@block, bytes) is not :done {
      return :failed
    }

    Device.flush()
  }
}

pub data UnreadableBlock { block: Size }

pub UnreadableBlock is Device {
  forward block_count, write, flush

  fn read(self, block: Size, edit into: [u8]) -> Device.read {
    if block <= @block < block + into.size / 512 { :failed } else { Device.read(block, edit into) }
  }
}
