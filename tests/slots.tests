// Compresses into buffers that are smaller than the worst case.

import codec
import random
import squeeze { Damaged, Dictionary, OutputTooSmall, Sizes }
import ./checks { check_exact_fit, check_slot, in_slot }
import ./helpers { compressed, decompressed, from_hex, noise, shipments }
import /bench/samples

test "a tiny plain block fits exactly, and no block fits in no bytes" {
  expect in_slot("", 1) == [0]
  expect in_slot("abc", 5) == [1, 3, 'a', 'b', 'c']
  expect in_slot("", 0) fails OutputTooSmall { needed: 8 }
  expect in_slot("abc", 0) fails OutputTooSmall { needed: 11 }
}

test "a packed block fits exactly" {
  expect codec.hex(in_slot("abcabcabcabcabc!", 11)) == "8110040161626321830200"
}

test "a batch of shipments goes into a page" {
  batch = shipments(1000, 128)
  block = in_slot(batch, 4096)
  expect batch.size == 16_256 and block.size == 1360
  expect decompressed(block, batch.size) == batch.bytes
  for size in [1360, 1361, 16_255, 16_263, 16_264] { expect in_slot(batch, size) == block }
  expect in_slot(batch, each(1200, 1359)) fails OutputTooSmall { needed: 16_264 }

  named = in_slot(batch, 1291, Dictionary(samples.early_shipments()))
  expect named.size == 1291 and squeeze.dictionary_id(named) == 0x4509_6bb7
}

test "a footer that's left out is kept, and the block has to be cut out of its page" {
  batch = shipments(1000, 128)
  footer = noise(16)
  var page = concat([[u8(0); 4080], footer])
  expect squeeze.compress(batch, edit page[..4080]) == 1360
  expect page[4080..] == footer
  expect squeeze.sizes(page) == Sizes { block: 1360, original: 16_256 }
  expect decompressed(page[..1360], batch.size) == batch.bytes
  expect decompressed(page, batch.size) fails Damaged.trailing_bytes
}

test "a page of zeros starts with a sound, empty block" {
  page = [u8(0); 4096]
  expect squeeze.sizes(page) == Sizes { block: 1, original: 0 }
  expect decompressed(page[..1], 100).is_empty()
}

test "small messages go into 23 bytes with a dictionary" {
  dictionary = Dictionary(samples.early_shipments())
  expect codec.hex(in_slot(samples.shipment(1000), 22, dictionary))
    == "c17f0802b76b094530305e373030307df2d904303b27"

  sizes = List.filled_by(1000, i => in_slot(samples.shipment(1000 + i), 23, dictionary).size)
  expect sizes.sum() == 21_491
}

test "noise fits exactly as a plain block, with a dictionary or without" {
  block = concat([[u8(2), 0xe8, 3], noise(1000)])
  expect in_slot(noise(1000), 1003) == block
  expect in_slot(noise(1000), 1003, Dictionary(samples.early_shipments())) == block
}

test "a long run of zeros goes into 17 bytes" {
  expect codec.hex(in_slot(List.filled(100_000, u8(0)), 17)) == "83a08601040000010000008c8d06f10000"
}

test "a block of over 64 KiB fits exactly" {
  batch = shipments(0, 10_000)
  block = in_slot(batch, 100_055)
  expect batch.size == 1_277_301 and block.size == 100_055
  expect decompressed(block, batch.size) == batch.bytes
  check_exact_fit(batch, none, block)
}

fn check_every_size(input: [u8], dictionary: read Dictionary?) {
  block = compressed(input, dictionary)
  for size in 0..=input.size + 9 { check_slot(input, size, dictionary, block) }
}

test "every size of buffer gets the same block, or is refused and left as it was" {
  var rng = random.new(1)
  dictionary = Dictionary(samples.json_logs(1000, edit rng))
  for size in [0, 1, 40, 255, 256, 1100] {
    for input in [samples.json_logs(size, edit rng), noise(size), noise(size / 2).repeat(2)] {
      check_every_size(input, none)
      check_every_size(input, dictionary)
    }
  }
}

test "a block that's plain isn't packed to fit a smaller buffer" {
  // Packed, each would take just as many bytes as its input, which is 2 fewer than plain.
  check_every_size("abcdeabcdeab", none)
  check_every_size("abcdefghabcdefg", none)
  check_every_size("abcdefghijk", Dictionary("abcdefghijklmnop"))
  expect in_slot("abcdefghijk", 12, Dictionary("abcdefghijklmnop")) fails OutputTooSmall { .. }
}

test "a block isn't made again without the dictionary to fit a smaller buffer" {
  dictionary = Dictionary("abcdefghijklmnop")
  input = concat(["-abcdef", List.filled(100, u8(0))])
  expect in_slot(input, 16) == from_hex("81 6b 09 01 2d 61 62 63 64 65 66 00 50 f8 00 00")
  expect in_slot(input, 17, dictionary)
    == from_hex("c1 6b 03 02 93 c0 3a 94 2d 00 50 f1 00 00 21 10 00")
  expect in_slot(input, 16, dictionary) fails e
    and "{e}" == "the output buffer is too small: a size of 115 is enough"

  check_every_size(input, dictionary)
}

test "a shorter input can be refused where a longer one fits" {
  zeros = [u8(0); 9]
  expect in_slot(zeros, 8) == [0x81, 9, 1, 1, 0, 0x41, 0, 0]
  expect in_slot(zeros[..8], 8) fails e
    and "{e}" == "the output buffer is too small: a size of 16 is enough"

  expect in_slot(zeros[..7], 8) fails e
    and "{e}" == "the output buffer is too small: a size of 15 is enough"
}

test "a right guess at a secret makes its block smaller" {
  expect compressed("session=7391046285&note=session=7391&end=of-message").size == 47
  expect compressed("session=7391046285&note=session=7392&end=of-message").size == 48
}
