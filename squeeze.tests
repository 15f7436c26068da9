import ./proved
import ./tests/helpers { compressed, decompressed, noise }
import ./tests/model { Step, packed_block }

test "a plain block, worked by hand" {
  expect compressed("abc") == [1, 3, 'a', 'b', 'c']
  expect compressed("") == [0]
  expect decompressed([1, 3, 'a', 'b', 'c'], 100) == "abc".bytes
  expect decompressed([0], 0).is_empty()
}

test "any bytes come back as they were" (input: List<u8>, spare: u8) {
  block = compressed(input)
  expect block.size <= input.size + 8
  expect decompressed(block, input.size + spare) == input
}

test "a buffer that's too small is refused, and left as it was" {
  var short = [u8(7); 10]
  expect compress("abc", edit short[..4]) fails OutputTooSmall { needed: 11 }
  expect compress("nine long", edit short) fails OutputTooSmall { needed: 17 }
  expect decompress(compressed("eleven long"), edit short) fails OutputTooSmall { needed: 11 }
  expect short == [u8(7); 10]
}

test "a block that's cut short, or has more after it, is refused" {
  block = compressed("a few plain words")
  for size in 0..block.size {
    expect decompressed(block[..size], 100) fails Damaged.truncated
  }

  expect decompressed(block + [0], 100) fails Damaged.trailing_bytes
}

test "an unknown first byte is refused" {
  for tag in 0..=255 {
    if tag is 0x00..=0x07 | 0x80..=0x87 | 0xc0..=0xc7 { continue }

    expect decompressed([u8(tag), 0, 0, 0], 100) fails Damaged.bad_header
  }
}

test "the first block's sizes can be read, whatever follows it" (after: List<u8>) {
  input = each("", "plain", "packed, packed, packed, packed").bytes
  block = compressed(input)
  expect sizes(block + after) == Sizes { block: block.size, original: input.size }
  for size in 0..block.size { expect sizes(block[..size]) fails Damaged.truncated }
}

// A proof says nothing about a call that a rule's `require` keeps out. This shows that real calls
// get through.
test "the rules in proved.stet can be run" (pattern: List<u8>, second: List<u8>) {
  first = pattern.repeat(5)
  var store = noise(first.size + second.size + 16), output = noise(first.size + second.size)
  expect proved.comes_back(first, edit store, edit output)
  expect proved.come_back_in_turn(first, second, edit store, edit output)

  var other = noise(output.size, seed: 2)
  expect proved.ignores_old_contents(compressed(first), edit output, edit other)
}

test "the rules about dictionaries in proved.stet can be run" (input: List<u8>) {
  (sent_with, other) = (Dictionary(input), Dictionary(input + [0]))
  var store = noise(input.size + 8), output = noise(input.size), spare = noise(input.size, seed: 2)
  expect proved.comes_back_with(sent_with, input, edit store, edit output)
  expect proved.ignores_dictionary(compressed(input), sent_with, edit output, edit spare)
  if sent_with.id == other.id { return }

  if dictionary_id(compressed(input, sent_with)) is some(needed) {
    expect proved.is_never_misread(
      sent_with,
      other,
      input,
      edit store,
      edit output,
    ) fails DictionaryNeeded { id: needed }
  } else {
    expect proved.is_never_misread(sent_with, other, input, edit store, edit output)
  }
}

test "the rules about small buffers in proved.stet can be run" (pattern: List<u8>, slot_size: u8) {
  input = pattern.repeat(5)
  var roomy = noise(input.size + 8), slot = noise(slot_size, seed: 2)
  expect proved.fits_or_is_refused(input, edit roomy, edit slot)
  expect proved.fits_or_is_refused_with(Dictionary(pattern), input, edit roomy, edit slot)
}

test "a tiny block that says it's enormous is refused, however much it would give" {
  size = (1 << 56) - 1
  bomb = packed_block(size, [Step { run: ['a'], size: size - 1, distance: 1 }], "", width: 7)
  expect sizes(bomb) == Sizes { block: 34, original: size }
  expect decompressed(bomb, 1000) fails OutputTooSmall { needed: 0xff_ffff_ffff_ffff }
}
