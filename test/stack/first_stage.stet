// The loader as a C library, over a disk image in memory, for loader_stack.sh to measure.

import ../../device { Device, block_size }
import ../../loader { Buffer, Delivery, LoadError, Loaded }

type Image { bytes: [u8] }

Image is Device {
  fn block_count(self) -> Size { @bytes.size / block_size }

  fn read(self, block: Size, edit into: [u8]) -> Device.read {
    if block >= @bytes.size / block_size { return :failed }
    start = block * block_size
    into.copy_from(@bytes.slice(start, start + into.size) else return :failed)
    :done
  }

  fn write(self, _block: Size, _data: [u8]) -> Device.write { :failed }

  fn flush(self) -> Device.flush { :failed }
}

// The host provides `deliver`, so the compiler can't optimize away a buffer that's passed to it.
export fn load(image: [u8], edit buffer: Buffer, deliver: fn(Size, [u8])) waits -> Size
    fails LoadError {
  with Device = Image { bytes: image } { loader.load(edit buffer, deliver) }
}

export fn load_fallback(image: [u8], edit buffer: Buffer, deliver: fn(Size, [u8])) waits -> Size
    fails LoadError {
  with Device = Image { bytes: image } { loader.load_fallback(edit buffer, deliver) }
}

export fn load_working(image: [u8], edit buffer: Buffer, deliver: fn(Delivery)) waits -> Loaded
    fails LoadError {
  with Device = Image { bytes: image } { loader.load_working(edit buffer, deliver) }
}
