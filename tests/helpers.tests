// Calls the package as a user would, on buffers that have been used before.

import random
import squeeze { Dictionary }

const stale: u8 = 0xee

pub fn compress(input: [u8], edit output: [u8], dictionary: read Dictionary?) -> Size {
  given = dictionary else return squeeze.compress(input, edit output)
  squeeze.compress_with(input, edit output, given)
}

// Also expects what follows the worst-case size to be left as it was.
pub fn compressed(input: [u8], dictionary: read Dictionary? = none) -> List<u8> {
  worst = squeeze.max_compressed_size(input.size)
  var block = List.filled(worst + 40, stale)
  size = compress(input, edit block, dictionary)
  expect block[worst..].all(byte => byte == stale)
  block.truncate(size)
  block
}

pub fn decompress(block: [u8], edit output: [u8], dictionary: read Dictionary?) -> Size {
  given = dictionary else return squeeze.decompress(block, edit output)
  squeeze.decompress_with(block, edit output, given)
}

// Also expects what follows the result to be left as it was.
pub fn decompressed(block: [u8], room: Size, dictionary: read Dictionary? = none) -> List<u8> {
  var output = List.filled(room, stale)
  size = decompress(block, edit output, dictionary)
  expect output[size..].all(byte => byte == stale)
  output.truncate(size)
  output
}

// Bytes that won't shrink.
pub fn noise(size: Size, seed: Int = 1) -> List<u8> {
  var rng = random.new(seed)
  rng.bytes(size)
}
