// The disk, as the file system and the loader see it. The program that uses them provides it.

pub module

pub const block_size = 512

// Reads and writes cover whole blocks, starting at `block`. Safety after a power cut rests on two
// things that a provider has to promise:
// - Once `flush` has answered `:done`, everything that a read would return survives a cut.
// - A cut harms only the blocks that were written since then. Each of those may be left old, new or
//   garbled, in any combination.
//
// There's no time limit, because a write that was given up on could still land, and out of order.
pub port Device {
  block_count() readonly -> Size
  read(block: Size, edit into: [u8]) readonly within forever -> done | failed
  write(block: Size, data: [u8]) keeps within forever -> done | failed
  flush() keeps within forever -> done | failed
}
