// Checks what a header says of its block, which headers are refused, and that blocks can be stored
// end to end.

import squeeze { Damaged, Dictionary, Sizes, sizes }
import ./helpers { compressed, decompressed, from_hex, noise, one_copy }
import ./model { Step, packed_block }
import /bench/samples

test "the first block's sizes can be read, whatever follows it" (after: List<u8>) {
  input = each("", "plain", "packed, packed, packed, packed").bytes
  block = compressed(input)
  expect sizes(block + after) == Sizes { block: block.size, original: input.size }
  for size in 0..block.size { expect sizes(block[..size]) fails Damaged.truncated }
}

test "a block's sizes and id can be read with no dictionary, whatever follows it" (
  after: List<u8>,
) {
  block = one_copy(distance: 3)
  expect block == [0xc1, 10, 0, 1, 0x50, 0x2a, 0xef, 0xae, 0x60, 2, 0]
  expect sizes(block + after) == Sizes { block: 11, original: 10 }
  expect squeeze.dictionary_id(block + after) == 0xaeef_2a50
  expect squeeze.dictionary_id(compressed(each("", "plain", "abcabcabcabcabc!")) + after) is none
}

test "blocks that were made with different dictionaries can be stored end to end" {
  dictionaries = [Dictionary(samples.early_shipments()), Dictionary(noise(500))]
  messages = [samples.shipment(1000).bytes.list(), noise(500)[100..200].list(), noise(9, seed: 2)]
  var stored = List<u8>()
  for i, message in messages { stored.extend(compressed(message, dictionaries[i % 2])) }

  var rest = stored[..]
  for i, message in messages {
    (given, id) = (sizes(rest), squeeze.dictionary_id(rest))
    expect id == if i < 2 { some(dictionaries[i].id) } else { none }
    dictionary = dictionaries.first_where(candidate => candidate.id == id)
    expect decompressed(rest[..given.block], given.original, dictionary) == message
    rest = rest[given.block..]
  }

  expect rest.is_empty()
}

test "a header can be wider than it needs to be" {
  steps = [Step { run: "ab".bytes, size: 4, distance: 2 }]
  expect decompressed(packed_block(7, steps, "c", width: each(1..=7)), 9) == "abababc".bytes
}

test "a plain block can have the widest header, and a packed one can have no records" {
  block = from_hex(each("07 03 00 00 00 00 00 00 61 62 63", "81 03 03 00 61 62 63"))
  expect decompressed(block, 100) == "abc".bytes
  expect sizes(block) == Sizes { block: if block[0] == 7 { 11 } else { 7 }, original: 3 }
}

test "a packed block can be empty, and can still name a dictionary" {
  expect decompressed([0x80], 100).is_empty()

  named = from_hex("c0 00 00 00 00")
  expect decompressed(named, 100, Dictionary("")).is_empty()
  expect decompressed(named, 100) fails e
    and "{e}" == "the block needs the dictionary with the id 00000000"

  expect decompressed(named[..4], 100) fails e and "{e}" == "the block is cut short"
}

test "a page of zeros starts with a sound, empty block" {
  page = [u8(0); 4096]
  expect sizes(page) == Sizes { block: 1, original: 0 }
  expect decompressed(page[..1], 100).is_empty()
}

test "an unknown first byte is refused" {
  for tag in 0..=255 {
    if tag is 0x00..=0x07 | 0x80..=0x87 | 0xc0..=0xc7 { continue }

    expect decompressed([u8(tag), 0, 0, 0], 100) fails Damaged.bad_header
  }
}

test "a block that's cut short, or has more after it, is refused before its dictionary counts" {
  block = each(
    compressed("a few plain words"),
    packed_block(61, [Step { run: noise(20), size: 40, distance: 7 }], "!"),
    one_copy(distance: 3),
  )

  for size in 0..block.size {
    expect decompressed(block[..size], 100) fails Damaged.truncated
    expect squeeze.dictionary_id(block[..size]) fails Damaged.truncated
  }

  expect decompressed(block + [0], 100) fails Damaged.trailing_bytes
}
