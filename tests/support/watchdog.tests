// A disk that panics at any write to a block that a usable list names. It reads the maps for
// itself, from the documented layout, and counts every list that a cut could leave in either copy,
// and the fallback's lists that those link to.

import crc
import ../../device { Device }
import ../../memory_disk { Fate, MemoryDisk }
import ./unchanged_files { block_count }

type Named { start: Int, end: Int }

pub type WatchedDisk { pub disk: MemoryDisk, named: List<Named> = [] }

pub fn WatchedDisk.new(block_count: u32) -> WatchedDisk {
  WatchedDisk { disk: MemoryDisk.new(block_count) }
}

// For a test that damages a set on purpose.
pub fn WatchedDisk.unwatched(self) -> MemoryDisk { @disk }

pub fn WatchedDisk.restart(edit self, fate_of: fn(Size) -> Fate) {
  @disk.restart(fate_of)
  @forget_replaced_lists()
}

fn WatchedDisk.forget_replaced_lists(edit self) {
  @named = @reached_from(@disk.bytes[..512]) + @reached_from(@disk.bytes[512..1024])
}

fn WatchedDisk.reached_from(self, map: [u8]) -> List<Named> {
  if not is_sealed(map) or map[27] != 1 { return named_by(map) }
  list = Int(map.load_le32(8))
  named_by(map)
    + [Named { start: list, end: list + 1 }]
    + named_by(@disk.bytes[list * 512..][..512])
}

fn is_sealed(sector: [u8]) -> Bool {
  sector[..4] == "BMP1".bytes and sector.le32(508) == crc.crc32c(0, sector[..508])
}

fn named_by(sector: [u8]) -> List<Named> {
  if not is_sealed(sector) { return [] }
  if sector[26] > sector[24] { panic("a list has more runs than the loader can follow") }
  List.filled_by(sector[26], index => {
    start = Int(sector.load_le32(220 + 8 * index))
    Named { start, end: start + sector.load_le32(224 + 8 * index) }
  })
}

pub WatchedDisk is Device {
  fn block_count(self) -> Size { @disk.bytes.size / 512 }

  fn read(self, block: Size, edit into: [u8]) -> Device.read {
    into.copy_from(@disk.bytes[block * 512..][..into.size])
    :done
  }

  fn write(edit self, block: Size, data: [u8]) -> Device.write {
    end = block + data.size / 512
    if @named.any(run => block < run.end and run.start < end) {
      panic("blocks {block} to {end} were written while a usable list named some of them")
    }

    if block < 2 { @named.append(@reached_from(data)) }
    with Device = edit @disk { Device.write(block, data) }
  }

  fn flush(edit self) -> Device.flush {
    answer = with Device = edit @disk { Device.flush() }
    if answer is :done { @forget_replaced_lists() }
    answer
  }
}
