// Prepares dictionaries, and checks what a block says about the one that it needs.

import squeeze { Damaged, Dictionary, DictionaryNeeded, OutputTooSmall, Sizes }
import tasks
import ./helpers { compressed, decompressed, from_hex, noise }
import ./model { Step, packed_block }
import /bench/samples

test "a dictionary's id is gzip's CRC-32" {
  expect Dictionary("123456789").id == 0xcbf4_3926
  expect Dictionary("").id == 0
  expect Dictionary("abcdefgh").id == 0xaeef_2a50
  expect Dictionary("abcdefgX").id == 0x8836_1afc

  shipments = Dictionary(samples.early_shipments())
  expect shipments.bytes.size == 12_373 and shipments.id == 0x4509_6bb7
}

test "only the last 65,536 bytes count" {
  bytes = noise(each(65_536, 65_537, 70_000))
  dictionary = Dictionary(bytes)
  expect dictionary.bytes == bytes[bytes.size - 65_536..]
  expect dictionary.id == Dictionary(bytes[bytes.size - 65_536..]).id
  expect dictionary.id != Dictionary(bytes[bytes.size - 65_535..]).id
}

// It names `abcdefgh`, and has no literals and one copy of 10 bytes.
fn one_copy(distance: Int, original_size: Int = 10) -> List<u8> {
  packed_block(original_size, [Step { run: [], size: 10, distance }], "", width: 1, id: 0xaeef_2a50)
}

test "a block's sizes and id can be read with no dictionary, whatever follows it" (
  after: List<u8>,
) {
  block = one_copy(distance: 3)
  expect block == [0xc1, 10, 0, 1, 0x50, 0x2a, 0xef, 0xae, 0x60, 2, 0]
  expect squeeze.sizes(block + after) == Sizes { block: 11, original: 10 }
  expect squeeze.dictionary_id(block + after) == 0xaeef_2a50
  expect squeeze.dictionary_id(compressed(each("", "plain", "abcabcabcabcabc!")) + after) is none
}

test "a block that names a dictionary is refused without it, before the buffer's size counts" {
  before = noise(each(100, 9))
  var output = copy before
  expect squeeze.decompress(one_copy(distance: 3), edit output) fails DictionaryNeeded {
    id: 0xaeef_2a50,
  }

  expect output == before
  expect "{DictionaryNeeded { id: 0xbeef }}"
    == "the block needs the dictionary with the id 0000beef"
}

test "the header is checked before the dictionary" {
  block = one_copy(distance: 3)
  for size in 0..block.size {
    expect decompressed(block[..size], 100) fails Damaged.truncated
    expect squeeze.dictionary_id(block[..size]) fails Damaged.truncated
  }

  expect decompressed(block + [0], 100) fails Damaged.trailing_bytes
}

test "a copy can start in the dictionary, run on into the output, and overlap itself" {
  letters = Dictionary("abcdefgh")
  expect decompressed(one_copy(distance: 3), 100, letters) == "fghfghfghf".bytes
  expect decompressed(one_copy(distance: 8), 100, letters) == "abcdefghab".bytes
  expect decompressed(one_copy(distance: 9), 100, letters) fails Damaged.copy_before_start
  expect decompressed(one_copy(3, original_size: 9), 100, letters) fails Damaged.copy_past_end
}

test "the dictionary is checked before the buffer's size, and that before the records" {
  block = one_copy(distance: each(3, 9))
  before = noise(100)
  var output = copy before
  expect squeeze.decompress_with(
    block,
    edit output[..each(100, 9)],
    Dictionary(each("abcdefgX", "")),
  ) fails DictionaryNeeded { id: 0xaeef_2a50 }
  expect squeeze.decompress_with(
    block,
    edit output[..9],
    Dictionary("abcdefgh"),
  ) fails OutputTooSmall { needed: 10 }
  expect output == before
}

test "a block that names no dictionary can't reach into one" {
  (letters, start) = (Dictionary("abcdefgh"), concat([[u8(0x81), 0x10, 4, 1], "abc!"]))
  expect decompressed(start + [0x83, 2, 0], 100, letters) == "abcabcabcabcabc!".bytes
  expect decompressed(start + [0x83, 3, 0], 100, letters) fails Damaged.copy_before_start
}

test "a copy reaches 65,536 bytes back into a dictionary" {
  dictionary = Dictionary(noise(65_536))
  block = packed_block(5, [Step { run: ['x'], size: 4, distance: 65_536 }], "", id: dictionary.id)
  expect decompressed(block, 5, dictionary) == concat(["x", dictionary.bytes[1..5]])
}

test "an id of 0 isn't the same as none" {
  block = packed_block(5, [Step { run: ['x'], size: 4, distance: 1 }], "", id: 0)
  expect squeeze.dictionary_id(block) == 0
  expect decompressed(block, 5) fails DictionaryNeeded { id: 0 }
  expect decompressed(block, 5, Dictionary("")) == "xxxxx".bytes
}

test "a block can read out all of a dictionary, and can't tell two with the same id apart" {
  text = each("plumless was paid in full today", "buckeroo was paid in full today")
  dictionary = Dictionary(text)
  expect dictionary.id == 0xa516_7d92
  expect decompressed(from_hex("c1 1f 01 01 92 7d 16 a5 0c f0 1e 00"), 100, dictionary)
    == text.bytes
}

test "blocks that were made with different dictionaries can be stored end to end" {
  dictionaries = [Dictionary(samples.early_shipments()), Dictionary(noise(500))]
  messages = [samples.shipment(1000).bytes.list(), noise(500)[100..200].list(), noise(9, seed: 2)]
  var stored = List<u8>()
  for i, message in messages { stored.extend(compressed(message, dictionaries[i % 2])) }

  var rest = stored[..]
  for i, message in messages {
    (given, id) = (squeeze.sizes(rest), squeeze.dictionary_id(rest))
    expect id == if i < 2 { some(dictionaries[i].id) } else { none }
    dictionary = dictionaries.first_where(candidate => candidate.id == id)
    expect decompressed(rest[..given.block], given.original, dictionary) == message
    rest = rest[given.block..]
  }

  expect rest.is_empty()
}

test "several tasks can use one dictionary at the same time" {
  dictionary = Dictionary(samples.early_shipments())
  messages = List.filled_by(40, i => samples.shipment(1000 + i))
  blocks = tasks.map(messages, message => {
    block = compressed(message, dictionary)
    expect decompressed(block, message.size, dictionary) == message.bytes
    block
  })

  expect blocks == messages.map(message => compressed(message, dictionary))
}
