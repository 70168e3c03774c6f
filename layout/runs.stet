// Block numbers, and runs of consecutive blocks.

import ../device { block_size }

pub const max_blocks = 0xffff_ffff

// A block's number, or a count of blocks.
pub type Blocks = Int where 0 <= it <= max_blocks

pub data Run { start: Blocks, count: Blocks }

pub fn Run.end(self) -> Size { @start + @count }

pub fn blocks_for(bytes: Size) -> Size { (bytes + block_size - 1) / block_size }

pub spec fn Run.has(self, block: Int) -> Bool { @start <= block < @start + @count }

pub spec fn covers(list: [Run], block: Int) -> Bool {
  any run in list { run.has(block) }
}
