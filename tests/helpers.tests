// Calls the package as a user would, on buffers that have been used before.

import codec
import random
import squeeze { Dictionary, OutputTooSmall }
import /bench/samples

const stale: u8 = 0xee

pub fn compress(input: [u8], edit output: [u8], dictionary: read Dictionary?) -> Size {
  given = dictionary else return squeeze.compress(input, edit output)
  squeeze.compress_with(input, edit output, given)
}

// Also expects what follows the worst-case size to be left as it was.
pub fn compressed(input: [u8], dictionary: read Dictionary? = none) -> List<u8> {
  worst = squeeze.max_compressed_size(input.size)
  var block = List.filled(worst + 40, stale)
  size = compress(input, edit block, dictionary)
  expect block[worst..].all(byte => byte == stale)
  block.truncate(size)
  block
}

// Compresses into a buffer of this size. Also expects a failure to leave it as it was.
pub fn in_slot(input: [u8], slot_size: Size, dictionary: read Dictionary? = none) -> List<u8> {
  var slot = List.filled(slot_size, stale)
  size = compress(input, edit slot, dictionary) catch e {
    expect slot == List.filled(slot_size, stale)
    fail e
  }

  slot.truncate(size)
  slot
}

// Expects a buffer of the block's size to get the block, and one of a byte less to be refused.
pub fn expect_exact_fit(input: [u8], block: [u8], dictionary: read Dictionary? = none) {
  expect in_slot(input, block.size, dictionary) == block
  expect in_slot(input, block.size - 1, dictionary) fails OutputTooSmall { needed }
    and needed == input.size + 8
}

pub fn decompress(block: [u8], edit output: [u8], dictionary: read Dictionary?) -> Size {
  given = dictionary else return squeeze.decompress(block, edit output)
  squeeze.decompress_with(block, edit output, given)
}

// Also expects what follows the result to be left as it was.
pub fn decompressed(block: [u8], room: Size, dictionary: read Dictionary? = none) -> List<u8> {
  var output = List.filled(room, stale)
  size = decompress(block, edit output, dictionary)
  expect output[size..].all(byte => byte == stale)
  output.truncate(size)
  output
}

// Reads bytes as FORMAT.md writes them, with a space between each two.
pub fn from_hex(text: Str) -> List<u8> {
  codec.from_hex(text.replace(" ", "")) else panic("this isn't hex: {text}")
}

// Bytes that won't shrink.
pub fn noise(size: Size, seed: Int = 1) -> List<u8> {
  var rng = random.new(seed)
  rng.bytes(size)
}

// Messages with nothing between them.
pub fn shipments(first: Size, count: Size) -> Text {
  List.filled_by(count, i => samples.shipment(first + i)).join("")
}
