// Devices that wrap the test's own, to make it fail in some way or to watch what it's asked to do.

import ../../device { Device }

// A frozen block keeps what it had, and a garbling one flips a bit of what it's given.
pub type Wear = frozen | garbling

// A block that says that writes to it are done, and doesn't give them back.
pub data WornBlock {
  block: Size,
  wear: Wear,
  garbled_byte: Size = 100,

  // The block goes bad after this many more writes to it.
  good_writes: Size = 0,

  // Behind a cache, it reads back as it was written until the next flush.
  is_cached: Bool = false,
  once_flushed: List<u8>? = none,
}

pub WornBlock is Device {
  forward block_count, read

  fn write(edit self, block: Size, data: [u8]) -> Device.write {
    if not includes(block, data, @block) { return Device.write(block, data) }
    if @good_writes > 0 {
      @good_writes -= 1
      return Device.write(block, data)
    }

    var stored = copy data
    edit worn = stored[(@block - block) * 512..][..512]
    match @wear {
      :frozen => if Device.read(@block, edit worn) is not :done { return :failed }
      :garbling => worn[@garbled_byte] ^= 4
    }

    if not @is_cached { return Device.write(block, stored) }
    @once_flushed = copy worn
    Device.write(block, data)
  }

  fn flush(edit self) -> Device.flush {
    if @once_flushed.take() is some(bytes) and Device.write(@block, bytes) is not :done {
      return :failed
    }

    Device.flush()
  }
}

// All of these but the last answer `:failed`, and differ in what they leave in the caller's buffer.
pub type ReadFault =
  | unreadable
  | unreadable_with_right_bytes
  | unreadable_with_flipped_bit
  | unreadable_with_rubbish
  | flipped_bit

// A block that takes writes, but spoils every read that includes it.
pub data MisreadBlock {
  block: Size,
  fault: ReadFault,
  flipped_byte: Size = 0,
  is_mended_by_a_write: Bool = false,
  is_mended: Bool = false,
}

pub MisreadBlock is Device {
  forward block_count, flush

  fn read(self, block: Size, edit into: [u8]) -> Device.read {
    if @is_mended or not includes(block, into, @block) { return Device.read(block, edit into) }
    if @fault is :unreadable { return :failed }
    answer = Device.read(block, edit into)
    if @fault is :unreadable_with_rubbish { into.fill(0xee) }
    if @fault is (:unreadable_with_flipped_bit | :flipped_bit) {
      into[(@block - block) * 512 + @flipped_byte] ^= 1
    }

    if @fault is :flipped_bit { answer } else { :failed }
  }

  fn write(edit self, block: Size, data: [u8]) -> Device.write {
    if @is_mended_by_a_write and includes(block, data, @block) { @is_mended = true }
    Device.write(block, data)
  }
}

// Whether a read or a write of these bytes, from `start` on, takes in this block.
fn includes(start: Size, bytes: [u8], block: Size) -> Bool {
  start <= block < start + bytes.size / 512
}

// Fails one read, once this many have been made.
pub data OneBadRead { reads_left: Int, failed_block: Size? = none }

pub OneBadRead is Device {
  forward block_count, write, flush

  fn read(edit self, block: Size, edit into: [u8]) -> Device.read {
    @reads_left -= 1
    if @reads_left != -1 { return Device.read(block, edit into) }
    @failed_block = block
    :failed
  }
}

// Only the two copies of the map can be read.
pub data UnreadableFiles {}

pub UnreadableFiles is Device {
  forward block_count, write, flush

  fn read(self, block: Size, edit into: [u8]) -> Device.read {
    if block < 2 { Device.read(block, edit into) } else { :failed }
  }
}

// Fails every write and flush, and counts them.
pub data WriteProtected { refusals: Size = 0 }

pub WriteProtected is Device {
  forward block_count, read

  fn write(edit self, _block: Size, _data: [u8]) -> Device.write {
    @refusals += 1
    :failed
  }

  fn flush(edit self) -> Device.flush {
    @refusals += 1
    :failed
  }
}

// Passes everything on, and notes what was asked.
pub data Recorder {
  written: List<Size> = [],  // The blocks that were written, in order.
  bytes_written: List<u8> = [],
  longest_read: Size = 0,
}

pub Recorder is Device {
  forward block_count, flush

  fn read(edit self, block: Size, edit into: [u8]) -> Device.read {
    @longest_read = max(@longest_read, into.size)
    Device.read(block, edit into)
  }

  fn write(edit self, block: Size, data: [u8]) -> Device.write {
    for index in 0..data.size / 512 { @written.push(block + index) }
    @bytes_written.extend(data)
    Device.write(block, data)
  }
}
