// Checks which buffers are large enough in each direction, and what a refusal for lack of room
// says. `in_slot` and `in_output` also check that each refusal leaves its buffer as it was.

import codec
import random
import squeeze { Damaged, Dictionary, OutputTooSmall, Sizes }
import ./checks { check_exact_fit, check_slot, in_output, in_slot }
import ./helpers { compressed, decompressed, from_hex, noise, one_copy, shipments }
import ./model { Step, packed_block }
import /bench/samples

test "a tiny plain block fits exactly, and no block fits in no bytes" {
  expect in_slot("", 1) == [0]
  expect in_slot("abc", 5) == [1, 3, 'a', 'b', 'c']
  expect in_slot("", 0) fails OutputTooSmall { needed: 8 }
  expect in_slot("abc", 0) fails OutputTooSmall { needed: 11 }
}

test "a packed block fits exactly" {
  expect codec.hex(in_slot("abcabcabcabcabc!", 11)) == "8110040161626321830200"
}

test "a buffer that's too small for the block is refused, counting any id" {
  expect in_slot("abc", 4) fails OutputTooSmall { needed: 11 }
  expect in_slot("nine long", 10) fails OutputTooSmall { needed: 17 }
  expect in_slot("abcdefghabcdefgh", 10, Dictionary("abcdefgh")) fails OutputTooSmall { needed: 24 }
}

test "a batch of shipments goes into a page, and a refusal gives its worst case" {
  batch = shipments(1000, 128)
  block = in_slot(batch, 4096)
  text = "the output buffer is too small: a size of 16264 is enough"
  expect batch.size == 16_256 and block.size == 1360
  expect decompressed(block, batch.size) == batch.bytes
  for size in [1360, 1361, 16_255, 16_263, 16_264] { expect in_slot(batch, size) == block }
  for size in [1200, 1359] {
    expect in_slot(batch, size) fails OutputTooSmall { needed: 16_264 }
    expect in_slot(batch, size) fails e and "{e}" == text
  }

  dictionary = Dictionary(samples.early_shipments())
  named = in_slot(batch, 1291, dictionary)
  expect named.size == 1291 and squeeze.dictionary_id(named) == 0x4509_6bb7
  expect in_slot(batch, 1290, dictionary) fails e and "{e}" == text
}

test "a footer that's left out is kept, and the block has to be cut out of its page" {
  batch = shipments(1000, 128)
  footer = noise(16)
  var page = concat([[u8(0); 4080], footer])
  expect squeeze.compress(batch, edit page[..4080]) == 1360
  expect page[4080..] == footer
  expect squeeze.sizes(page) == Sizes { block: 1360, original: 16_256 }
  expect decompressed(page[..1360], batch.size) == batch.bytes
  expect decompressed(page, batch.size) fails Damaged.trailing_bytes
}

test "small messages go into 23 bytes with a dictionary" {
  dictionary = Dictionary(samples.early_shipments())
  expect codec.hex(in_slot(samples.shipment(1000), 22, dictionary))
    == "c17f0802b76b094530305e373030307df2d904303b27"

  sizes = List.filled_by(1000, i => in_slot(samples.shipment(1000 + i), 23, dictionary).size)
  expect sizes.sum() == 21_491
}

test "noise fits exactly as a plain block, with a dictionary or without" {
  block = concat([[u8(2), 0xe8, 3], noise(1000)])
  expect in_slot(noise(1000), 1003) == block
  expect in_slot(noise(1000), 1003, Dictionary(samples.early_shipments())) == block
}

test "a long run of zeros goes into 17 bytes" {
  expect codec.hex(in_slot(List.filled(100_000, u8(0)), 17)) == "83a08601040000010000008c8d06f10000"
}

test "a block of over 64 KiB fits exactly" {
  batch = shipments(0, 10_000)
  block = in_slot(batch, 100_055)
  expect batch.size == 1_277_301 and block.size == 100_055
  expect decompressed(block, batch.size) == batch.bytes
  check_exact_fit(batch, none, block)
}

fn check_every_size(input: [u8], dictionary: read Dictionary?) {
  block = compressed(input, dictionary)
  for size in 0..=input.size + 9 { check_slot(input, size, dictionary, block) }
}

test "every size of buffer gets the same block, or is refused and left as it was" {
  var rng = random.new(1)
  dictionary = Dictionary(samples.json_logs(1000, edit rng))
  for size in [0, 1, 40, 255, 256, 1100] {
    for input in [samples.json_logs(size, edit rng), noise(size), noise(size / 2).repeat(2)] {
      check_every_size(input, none)
      check_every_size(input, dictionary)
    }
  }
}

test "a block that's plain isn't packed to fit a smaller buffer" {
  // Packed, each would take just as many bytes as its input, which is 2 fewer than plain.
  check_every_size("abcdeabcdeab", none)
  check_every_size("abcdefghabcdefg", none)
  check_every_size("abcdefghijk", Dictionary("abcdefghijklmnop"))
  expect in_slot("abcdefghijk", 12, Dictionary("abcdefghijklmnop")) fails OutputTooSmall { .. }
}

test "a block isn't made again without the dictionary to fit a smaller buffer" {
  dictionary = Dictionary("abcdefghijklmnop")
  input = concat(["-abcdef", List.filled(100, u8(0))])
  expect in_slot(input, 16) == from_hex("81 6b 09 01 2d 61 62 63 64 65 66 00 50 f8 00 00")
  expect in_slot(input, 17, dictionary)
    == from_hex("c1 6b 03 02 93 c0 3a 94 2d 00 50 f1 00 00 21 10 00")
  expect in_slot(input, 16, dictionary) fails e
    and "{e}" == "the output buffer is too small: a size of 115 is enough"

  check_every_size(input, dictionary)
}

test "a shorter input can be refused where a longer one fits" {
  zeros = [u8(0); 9]
  expect in_slot(zeros, 8) == [0x81, 9, 1, 1, 0, 0x41, 0, 0]
  expect in_slot(zeros[..8], 8) fails e
    and "{e}" == "the output buffer is too small: a size of 16 is enough"

  expect in_slot(zeros[..7], 8) fails e
    and "{e}" == "the output buffer is too small: a size of 15 is enough"
}

test "a refusal to decompress gives the original size" {
  batch = shipments(1000, 128)
  dictionary = Dictionary(samples.early_shipments())
  text = "the output buffer is too small: a size of 16256 is enough"
  expect in_output(compressed(batch), 16_255) fails e and "{e}" == text
  expect in_output(compressed(batch, dictionary), 16_255, dictionary) fails e and "{e}" == text
  expect in_output(compressed("eleven long"), 10) fails OutputTooSmall { needed: 11 }
  expect in_output([1, 1, 'a'], 0) fails e
    and "{e}" == "the output buffer is too small: a size of 1 is enough"
}

test "the buffer's size is checked before the records" {
  // The first copy is sound, and the others reach before the start or past the end.
  expect in_output(one_copy(distance: each(3, 9)), 9, Dictionary("abcdefgh")) fails OutputTooSmall {
    needed: 10,
  }

  expect in_output(from_hex(each("81 05 01 01 61 11 01 00", "81 05 01 01 61 11 00 00")), 4) fails e
    and "{e}" == "the output buffer is too small: a size of 5 is enough"
}

test "a tiny block that says it's enormous is refused, however much it would give" {
  size = (1 << 56) - 1
  bomb = packed_block(size, [Step { run: ['a'], size: size - 1, distance: 1 }], "", width: 7)
  expect squeeze.sizes(bomb) == Sizes { block: 34, original: size }
  expect decompressed(bomb, 1000) fails OutputTooSmall { needed: 0xff_ffff_ffff_ffff }
}

// Expects a refusal for lack of room to say only that some size is enough, and so not that it's the
// least. Then takes it at its word, as someone who only has a log would, and returns that size.
fn advised_size<E: Shown>(room: Size, call: fn(Size) -> List<u8> fails E) -> Size fails E {
  var text = ""
  _ = call(room) catch e { text = "{e}" }
  size = text.words().filter_map(word => word.to_int()).first() else panic("no size in: {text}")
  expect text == "the output buffer is too small: a size of {size} is enough"
  _ = call(size)
  size
}

fn check_advice(input: [u8], dictionary: read Dictionary?, room: Size) {
  block = compressed(input, dictionary)
  expect advised_size(room % block.size, size => in_slot(input, size, dictionary)) == input.size + 8

  if input.is_empty() { return }  // No buffer is too small for that.

  expect advised_size(room % input.size, size => in_output(block, size, dictionary)) == input.size
}

test "any refusal for lack of room gives a size that works, and doesn't call it the least" (
  pattern: List<u8>,
  repeats: u8,
  room: Size,
) {
  input = pattern.repeat(repeats)
  check_advice(input, none, room)
  check_advice(input, Dictionary(pattern), room)
}
