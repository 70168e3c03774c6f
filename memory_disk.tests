fn filled(byte: u8, blocks: Size = 1) -> List<u8> { List.filled(blocks * block_size, byte) }

test "a cut decides the fate of each unflushed block, and spares the flushed ones" {
  var disk = MemoryDisk.new(4)
  with Device = edit disk {
    expect Device.write(0, filled(1, 4)) is :done and Device.flush() is :done
    expect Device.write(1, filled(2, 3)) is :done
  }

  disk.restart(block => if block == 1 { :kept } else if block == 3 { :torn } else { :lost })
  torn = List.filled(256, u8(2)) + List.filled(256, ~u8(2))
  expect disk.bytes == filled(1) + filled(2) + filled(1) + torn
}

test "a disk that has failed refuses every call, and keeps its cache until the power is cut" {
  var disk = MemoryDisk.new(2), buffer = filled(0)
  disk.fail_after(1)
  with Device = edit disk {
    expect Device.write(0, filled(1)) is :done and Device.flush() is :failed
    expect Device.write(1, filled(1)) is :failed and Device.read(0, edit buffer) is :failed
  }

  disk.reconnect()
  with Device = edit disk {
    expect Device.read(0, edit buffer) is :done and buffer == filled(1)
  }

  disk.restart(_ => :lost)
  expect disk.bytes == filled(0, 2)
}

test "only whole blocks inside the disk can be used" with Device = MemoryDisk.new(2) {
  var buffer = filled(0, 2)
  expect Device.read(1, edit buffer) is :failed
  expect Device.write(2, filled(0)) is :failed and Device.write(0, "short") is :failed
}

test "a block that was written twice can still be torn" {
  var disk = MemoryDisk.new(1)
  with Device = edit disk {
    expect Device.write(0, filled(1)) is :done and Device.write(0, filled(2)) is :done
  }

  disk.restart(_ => :torn)
  expect disk.bytes == List.filled(256, u8(2)) + List.filled(256, ~u8(2))
}

data Write { block: Int where 0 <= it <= 2, count: Int where 1 <= it <= 2, byte: u8 }

test "each unflushed block meets one fate, however the writes overlap" (
  writes: List<Write>,
  fates: [Fate; 4],
) {
  var disk = MemoryDisk.new(4), newest = Map<Int, u8>(), asked = List<Int>()
  for write in writes {
    with Device = edit disk {
      expect Device.write(write.block, filled(write.byte, write.count)) is :done
    }

    for block in write.block..write.block + write.count { newest[block] = write.byte }
  }

  disk.restart(block => {
    asked.push(block)
    fates[block]
  })

  for block, byte in newest {
    expect disk.bytes[block * block_size..][..block_size] == match fates[block] {
      :kept => filled(byte)
      :lost => filled(0)
      :torn => List.filled(256, byte) + List.filled(256, ~byte)
    }
  }

  expect asked.sorted() == newest.keys().sorted()
}
