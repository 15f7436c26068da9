// Calls the package as a user would, on buffers that have been used before.

import random
import squeeze

const stale: u8 = 0xee

pub fn compressed(input: [u8]) -> List<u8> {
  var block = List.filled(squeeze.max_compressed_size(input.size), stale)
  block.truncate(squeeze.compress(input, edit block))
  block
}

// Also expects what follows the result to be left as it was.
pub fn decompressed(block: [u8], room: Size) -> List<u8> {
  var output = List.filled(room, stale)
  size = squeeze.decompress(block, edit output)
  expect output[size..].all(byte => byte == stale)
  output.truncate(size)
  output
}

// Bytes that won't shrink.
pub fn noise(size: Size, seed: Int = 1) -> List<u8> {
  var rng = random.new(seed)
  rng.bytes(size)
}
