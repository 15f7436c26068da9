// Prepares dictionaries, and checks what a block says about the one that it needs.

import squeeze { Damaged, Dictionary, DictionaryNeeded, Sizes }
import ./helpers { compressed, decompressed, noise }
import ./model { Step, packed_block }
import /bench/samples

test "a dictionary's id is gzip's CRC-32" {
  expect Dictionary("123456789").id == 0xcbf4_3926
  expect Dictionary("").id == 0
  expect Dictionary("abcdefgh").id == 0xaeef_2a50
  expect Dictionary("abcdefgX").id == 0x8836_1afc

  shipments = Dictionary(samples.early_shipments())
  expect shipments.bytes.size == 12_373 and shipments.id == 0x4509_6bb7
}

test "only the last 65,536 bytes count" {
  bytes = noise(each(65_536, 65_537, 70_000))
  dictionary = Dictionary(bytes)
  expect dictionary.bytes == bytes[bytes.size - 65_536..]
  expect dictionary.id == Dictionary(bytes[bytes.size - 65_536..]).id
  expect dictionary.id != Dictionary(bytes[bytes.size - 65_535..]).id
}

// It names `abcdefgh`, and has no literals and one copy of 10 bytes.
fn one_copy(distance: Int, original_size: Int = 10) -> List<u8> {
  packed_block(original_size, [Step { run: [], size: 10, distance }], "", width: 1, id: 0xaeef_2a50)
}

test "a block's sizes and id can be read with no dictionary, whatever follows it" (
  after: List<u8>,
) {
  block = one_copy(distance: 3)
  expect block == [0xc1, 10, 0, 1, 0x50, 0x2a, 0xef, 0xae, 0x60, 2, 0]
  expect squeeze.sizes(block + after) == Sizes { block: 11, original: 10 }
  expect squeeze.dictionary_id(block + after) == 0xaeef_2a50
  expect squeeze.dictionary_id(compressed(each("", "plain", "abcabcabcabcabc!")) + after) is none
}

test "a block that names a dictionary is refused without it, before the buffer's size counts" {
  before = noise(each(100, 9))
  var output = copy before
  expect squeeze.decompress(one_copy(distance: 3), edit output) fails DictionaryNeeded {
    id: 0xaeef_2a50,
  }

  expect output == before
  expect "{DictionaryNeeded { id: 0xbeef }}"
    == "the block needs the dictionary with the id 0000beef"
}

test "the header is checked before the dictionary" {
  block = one_copy(distance: 3)
  for size in 0..block.size {
    expect decompressed(block[..size], 100) fails Damaged.truncated
    expect squeeze.dictionary_id(block[..size]) fails Damaged.truncated
  }

  expect decompressed(block + [0], 100) fails Damaged.trailing_bytes
}
