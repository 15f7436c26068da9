// Checks how a dictionary is prepared, which one a block needs, and how far a copy reaches into it.
// Compressing with one is in compressing.tests.

import squeeze { Damaged, Dictionary, DictionaryNeeded }
import tasks
import ./checks { in_output }
import ./helpers { compressed, decompressed, from_hex, noise, one_copy }
import ./model { Step, packed_block }
import /bench/samples

test "a dictionary's id is gzip's CRC-32" {
  expect Dictionary("123456789").id == 0xcbf4_3926
  expect Dictionary("").id == 0
  expect Dictionary("abcdefgh").id == 0xaeef_2a50
  expect Dictionary("abcdefgX").id == 0x8836_1afc

  shipments = Dictionary(samples.early_shipments())
  expect shipments.bytes.size == 12_373 and shipments.id == 0x4509_6bb7
}

test "only the last 65,536 bytes count" {
  bytes = noise(each(65_536, 65_537, 70_000))
  dictionary = Dictionary(bytes)
  expect dictionary.bytes == bytes[bytes.size - 65_536..]
  expect dictionary.id == Dictionary(bytes[bytes.size - 65_536..]).id
  expect dictionary.id != Dictionary(bytes[bytes.size - 65_535..]).id
}

test "a block is refused without its dictionary, before the buffer's size or its records count" {
  (block, room) = (one_copy(distance: each(3, 9)), each(100, 9))
  other = Dictionary(each("abcdefgX", ""))
  expect in_output(block, room) fails DictionaryNeeded { id: 0xaeef_2a50 }
  expect in_output(block, room, other) fails DictionaryNeeded { id: 0xaeef_2a50 }
  expect "{DictionaryNeeded { id: 0xbeef }}"
    == "the block needs the dictionary with the id 0000beef"
}

test "a copy can start in the dictionary, run on into the output, and overlap itself" {
  letters = Dictionary("abcdefgh")
  expect decompressed(one_copy(distance: 3), 100, letters) == "fghfghfghf".bytes
  expect decompressed(one_copy(distance: 8), 100, letters) == "abcdefghab".bytes
  expect decompressed(one_copy(distance: 9), 100, letters) fails Damaged.copy_before_start
  expect decompressed(one_copy(3, original_size: 9), 100, letters) fails Damaged.copy_past_end
}

test "a block that names no dictionary can't reach into one" {
  (letters, start) = (Dictionary("abcdefgh"), concat([[u8(0x81), 0x10, 4, 1], "abc!"]))
  expect decompressed(start + [0x83, 2, 0], 100, letters) == "abcabcabcabcabc!".bytes
  expect decompressed(start + [0x83, 3, 0], 100, letters) fails Damaged.copy_before_start
}

test "a copy reaches 65,536 bytes back into a dictionary" {
  dictionary = Dictionary(noise(65_536))
  block = packed_block(5, [Step { run: ['x'], size: 4, distance: 65_536 }], "", id: dictionary.id)
  expect decompressed(block, 5, dictionary) == concat(["x", dictionary.bytes[1..5]])
}

test "an id of 0 isn't the same as none" {
  block = packed_block(5, [Step { run: ['x'], size: 4, distance: 1 }], "", id: 0)
  expect squeeze.dictionary_id(block) == 0
  expect decompressed(block, 5) fails DictionaryNeeded { id: 0 }
  expect decompressed(block, 5, Dictionary("")) == "xxxxx".bytes
}

test "a block can read out all of a dictionary, and can't tell two with the same id apart" {
  text = each("plumless was paid in full today", "buckeroo was paid in full today")
  dictionary = Dictionary(text)
  expect dictionary.id == 0xa516_7d92
  expect decompressed(from_hex("c1 1f 01 01 92 7d 16 a5 0c f0 1e 00"), 100, dictionary)
    == text.bytes
}

test "several tasks can use one dictionary at the same time" {
  dictionary = Dictionary(samples.early_shipments())
  messages = List.filled_by(40, i => samples.shipment(1000 + i))
  blocks = tasks.map(messages, message => {
    block = compressed(message, dictionary)
    expect decompressed(block, message.size, dictionary) == message.bytes
    block
  })

  expect blocks == messages.map(message => compressed(message, dictionary))
}
