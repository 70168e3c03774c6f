import random

// Bytes that no other seed gives, so that a block from the wrong file can't pass for the right one.
pub fn noise(seed: Int, size: Size) -> List<u8> {
  var rng = random.new(seed)
  rng.bytes(size)
}

pub fn blocks(seed: Int, count: Size) -> List<u8> { noise(seed, count * 512) }
