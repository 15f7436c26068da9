// Calls the package as a user would, on buffers that have been used before.

import codec
import random
import squeeze { Dictionary }
import ./model { Step, packed_block }
import /bench/calls
import /bench/samples

const stale: u8 = 0xee

// Also expects what follows the worst-case size to be left as it was.
pub fn compressed(input: [u8], dictionary: read Dictionary? = none) -> List<u8> {
  worst = squeeze.max_compressed_size(input.size)
  var block = List.filled(worst + 40, stale)
  size = calls.compress(input, edit block, dictionary)
  expect block[worst..].all(byte => byte == stale)
  block.truncate(size)
  block
}

// Also expects what follows the result to be left as it was.
pub fn decompressed(block: [u8], room: Size, dictionary: read Dictionary? = none) -> List<u8> {
  var output = List.filled(room, stale)
  size = calls.decompress(block, edit output, dictionary)
  expect output[size..].all(byte => byte == stale)
  output.truncate(size)
  output
}

// A block that names `abcdefgh`, and has no literals and one copy of 10 bytes.
pub fn one_copy(distance: Int, original_size: Int = 10) -> List<u8> {
  packed_block(original_size, [Step { run: [], size: 10, distance }], "", width: 1, id: 0xaeef_2a50)
}

// Reads bytes as FORMAT.md writes them, with a space between each two.
pub fn from_hex(text: Str) -> List<u8> {
  codec.from_hex(text.replace(" ", "")) else panic("this isn't hex: {text}")
}

// Bytes that won't shrink.
pub fn noise(size: Size, seed: Int = 1) -> List<u8> {
  var rng = random.new(seed)
  rng.bytes(size)
}

// Messages with nothing between them.
pub fn shipments(first: Size, count: Size) -> Text {
  List.filled_by(count, i => samples.shipment(first + i)).join("")
}
