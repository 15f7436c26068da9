// Gives the decoder sound and damaged records that the compressor didn't write, and checks the
// bytes or the reason that it gives, and that it writes nothing past the original size.

import squeeze { Damaged, Dictionary }
import ./helpers { decompressed, from_hex, noise }
import ./model { Step, packed_block }
import ./plain
import /bench/calls

// Expects the decoder to refuse what the model refuses, and otherwise to give the model's bytes.
// Its reason for refusing has to be the plain version's.
fn expect_as_modeled(block: [u8], room: Size, dictionary: read Dictionary? = none) {
  expect_rest_untouched(block, room, dictionary)
  var output: List<u8>? = none, reason = "", plain_reason = ""
  { output = decompressed(block, room, dictionary) } catch e { reason = "{e}" }
  _ = plain.decompress(block, room, dictionary) catch e { plain_reason = "{e}" }
  expect output
    == model.decode(block, room, if dictionary is some(given) { given.bytes[..] } else { none })
  expect reason == plain_reason
}

// Expects nothing to change past the original size that the block gives, even if it's refused. If
// it gives none, or one that doesn't fit, nothing may change at all.
fn expect_rest_untouched(block: [u8], room: Size, dictionary: read Dictionary? = none) {
  before = noise(room, seed: 9)
  var output = copy before
  _ = calls.decompress(block, edit output, dictionary) catch _ {}
  original = squeeze.sizes(block).original catch _ { 0 }
  writable = if original <= room { original } else { 0 }
  expect output[writable..] == before[writable..]
}

test "the packed block in FORMAT.md" {
  block: List<u8> = [0x81, 0x10, 4, 1, 'a', 'b', 'c', '!', 0x83, 2, 0]
  expect decompressed(block, 20) == "abcabcabcabcabc!".bytes
  expect packed_block(16, [Step { run: "abc".bytes, size: 12, distance: 3 }], "!", 1) == block
}

test "long lengths and two records, worked by hand" {
  // A run of 15 + 1, a copy of 19 + 129 from 1 back, a run of 1, and a copy of 4 from 165 back.
  literals = concat([[u8(1)], "0123456789abcdef", [u8(0x81), 1], "!"])
  block = concat([[u8(0x81), 169, 20, 2], literals, [u8(0x01), 164, 0, 0xff, 0, 0]])
  expect decompressed(block, 169) == "0123456789abcdef{"f".repeat(148)}!0123".bytes
}

test "a copy repeats its pattern, at every small distance and size" {
  // With no tail the copy ends the output, and with a long one there's room to write past it.
  tail = noise(each(0, 100), seed: 2)
  for distance in 1..=70 {
    run = noise(distance)
    for size in 4..=70 {
      expected = List.filled_by(distance + size, i => run[i % distance]) + tail
      block = packed_block(expected.size, [Step { run, size, distance }], tail)
      expect decompressed(block, expected.size) == expected
    }
  }
}

// Expects this step to decode, and to be refused if its block gives a size that's too small or
// large. The copies before it choose how many rows the decoder moves, and the tail how much room it
// has.
fn expect_step_as_modeled(step: Step, is_wide: Bool, tail: Size) {
  lead = Step { run: noise(600, seed: 3), size: if is_wide { 100 } else { 4 }, distance: 500 }
  short = Step { run: [], size: 4, distance: 9 }
  steps = [lead].list() + List.filled(if is_wide { 0 } else { 60 }, short) + [step]
  total = steps.sum(each_step => each_step.run.size + each_step.size) + tail
  block = packed_block(total, steps, noise(tail, seed: 2))
  expect some(decompressed(block, total)) == model.decode(block, total)
  expect_as_modeled(packed_block(total - tail - 1, steps, noise(tail)), total)
  expect_as_modeled(packed_block(total + 1, steps, noise(tail)), total + 1)
}

test "a copy on both sides of each size at which the decoder changes its method" {
  (is_wide, tail) = (each(false, true), each(0, 31, 150))
  for size in [32, 33, 64, 65, 96, 97, 128, 129, 146, 147, 512, 513, 2047, 2100] {
    for distance in [1, 3, 31, 32, 33, min(size - 1, 599), min(size, 600), 600] {
      expect_step_as_modeled(Step { run: "ab".bytes, size, distance }, is_wide, tail)
    }
  }
}

test "a run on both sides of each size at which the decoder changes its method" {
  (is_wide, tail) = (each(false, true), each(0, 1, 15, 16, 31, 32, 64, 150))
  for run in [14, 15, 63, 64, 65, 142, 143, 512, 513] {
    expect_step_as_modeled(Step { run: noise(run), size: 20, distance: 40 }, is_wide, tail)
  }
}

test "a copy can reach the first byte, and no further" {
  run = noise(each(0, 1, 4, 14, 15, 100, 65_535))
  size = each(4, 18, 19, 200)
  tail = noise(each(0, 100), seed: 2)
  total = run.size + size + tail.size
  too_far = packed_block(total, [Step { run, size, distance: run.size + 1 }], tail)
  expect decompressed(too_far, total) fails Damaged.copy_before_start
  if run.is_empty() { return }

  block = packed_block(total, [Step { run, size, distance: run.size }], tail)
  expect decompressed(block, total)[run.size] == run[0]
}

test "a copy can reach the last byte, and no further, even if the buffer has room" {
  run = noise(each(1, 14, 15, 100))
  size = each(4, 18, 19, 64, 65, 200)
  steps = [Step { run, size, distance: each(1, run.size) }]
  total = run.size + size
  expect decompressed(packed_block(total, steps, ""), 1000).size == total
  expect decompressed(packed_block(total - 1, steps, ""), 1000) fails Damaged.copy_past_end
}

test "a copy's start is checked before its end" {
  (both, past_end) = (from_hex("81 05 01 01 61 11 01 00"), from_hex("81 05 01 01 61 11 00 00"))
  expect decompressed(both, 100) fails e and "{e}" == "a copy in the block reaches before its start"
  expect decompressed(past_end, 100) fails e and "{e}" == "a copy in the block reaches past its end"
}

test "a block that gives too small a size changes nothing past it" {
  // Whole rows would fit in the buffer, so only the block's own size holds them back.
  step = Step { run: noise(each(3, 40)), size: each(4, 40, 100), distance: each(1, 110) }
  steps = [Step { run: noise(120), size: 4, distance: 9 }].list() + List.filled(4, step)
  for size in 0..124 + 4 * (step.run.size + step.size) {
    block = packed_block(size, steps, noise(100))
    expect decompressed(block, 1000) fails Damaged(_)
    expect_rest_untouched(block, 1000)
  }
}

test "an enormous length is refused at once" {
  copy_of = each(1 << 32, (1 << 56) + 19)
  block = packed_block(100, [Step { run: ['a'], size: copy_of, distance: 1 }], "")
  expect decompressed(block, 100) fails Damaged.copy_past_end

  beyond = packed_block(100, [Step { run: ['a'], size: (1 << 56) + 20, distance: 1 }], "")
  expect decompressed(beyond, 100) fails Damaged.bad_length
  expect decompressed([0x81, 100, 1, 1, 0x80, 0x0f, 0, 0], 100) fails Damaged.bad_length
  expect decompressed([0x87].map(u8) + List.filled(21, u8(0xff)), 100) fails Damaged.truncated
}

// A run of 15 and a copy of 19, with these varints to add to them.
fn block_with_varints(run: [u8], copy_size: [u8]) -> List<u8> {
  literals = concat([run, "0123456789abcde", copy_size])
  concat([[u8(0x81), 34, u8(literals.size), 1], literals, [u8(0xff), 0, 0]])
}

test "a varint can be padded to ten bytes, and no further" {
  size = each(1..=11)
  padded = List.filled(size - 1, u8(0x80)) + [0]
  block = each(block_with_varints(padded, [0]), block_with_varints([0], padded))
  expect_as_modeled(block, 34)
  if size <= 10 {
    expect decompressed(block, 34) == "0123456789abcde{"e".repeat(19)}".bytes
  } else {
    expect decompressed(block, 34) fails Damaged.bad_length
  }
}

test "a varint's tenth byte can't wrap it around to a small number" {
  huge = List.filled(9, u8(0x80)) + [each(u8(1), 2, 0x40)]
  block = each(block_with_varints(huge, [0]), block_with_varints([0], huge))
  expect_as_modeled(block, 34)
  expect decompressed(block, 34) fails Damaged.bad_length
}

test "the literals have to fill the output exactly" {
  steps = [Step { run: "ab".bytes, size: 4, distance: 2 }]
  expect decompressed(packed_block(7, steps, "c"), 9) == "abababc".bytes
  for size in [1, 6, 8] {
    expect decompressed(packed_block(size, steps, "c"), 9) fails Damaged.bad_literals
  }

  // The record asks for two literals, and there's one.
  expect decompressed([0x81, 6, 1, 1, 'a', 0x02, 0, 0], 9) fails Damaged.bad_literals
}

// Lengths on both sides of the long code, and distances that are both near and far.
type Length = Int where 0 <= it <= 80
data Draft { run: Length, size: Length, distance: u8 }

// Returns a sound block, with the size of its output.
fn drafted_block(
  drafts: [Draft],
  tail: Length,
  dictionary: read Dictionary? = none,
) -> (List<u8>, Int) {
  var steps = [Step { run: noise(1), size: 4, distance: 1 }].list(), total = 5
  for i, draft in drafts {
    total += draft.run
    distance = 1 + Int(draft.distance) % (total + (dictionary?.bytes.size else 0))
    steps.push(Step { run: noise(draft.run, seed: i), size: 4 + draft.size, distance })
    total += 4 + draft.size
  }

  (packed_block(total + tail, steps, noise(tail), id: dictionary?.id), total + tail)
}

test "a sound block decodes as the model says" (drafts: List<Draft>, tail: Length, spare: u8) {
  (block, size) = drafted_block(drafts, tail)
  expect some(decompressed(block, size + spare)) == model.decode(block, size)
}

test "a damaged block is treated as the model says" (drafts: List<Draft>, at: u16, byte: u8) {
  (sound, size) = drafted_block(drafts, 20)
  var block = sound
  block[block.size - 1 - Int(at) % block.size] = byte
  expect_as_modeled(block, size + 100)
}

test "a flipped bit can give the wrong bytes, with no failure" {
  // This is FORMAT.md's packed block, with a distance of 1 in place of 3.
  expect decompressed(from_hex("81 10 04 01 61 62 63 21 83 00 00"), 100)
    == "ab{"c".repeat(13)}!".bytes
}

test "each bit of a block is flipped in turn" {
  drafts =
    List.filled_by(12, i => Draft { run: i * 5 % 18, size: i * 7 % 23, distance: u8(i * 19) })
  (sound, size) = drafted_block(drafts, 30)
  for bit in 0..8 * sound.size {
    var block = copy sound
    block[bit / 8] ^= u8(1) << (bit % 8)
    expect_as_modeled(block, size + 100)
  }
}

test "any bytes are treated as the model says" (block: List<u8>) { expect_as_modeled(block, 300) }

test "a copy that starts in a dictionary, at every small distance and size" {
  dictionary = Dictionary(noise(70, seed: 4))
  (run, tail) = (noise(each(0, 5)), noise(each(0, 100), seed: 2))
  for distance in run.size + 1..=run.size + 71 {
    for size in 4..=80 {
      total = run.size + size + tail.size
      block = packed_block(total, [Step { run, size, distance }], tail, id: dictionary.id)
      if distance > run.size + 70 {
        expect decompressed(block, total, dictionary) fails Damaged.copy_before_start
      } else {
        pattern = (dictionary.bytes + run).last_items(distance).list()
        expected = run + List.filled_by(size, i => pattern[i % distance]) + tail
        expect decompressed(block, total, dictionary) == expected
      }
    }
  }
}

test "a sound block with any dictionary decodes as the model says" (
  bytes: List<u8>,
  drafts: List<Draft>,
  tail: Length,
) {
  dictionary = Dictionary(bytes)
  (block, size) = drafted_block(drafts, tail, dictionary)
  expect some(decompressed(block, size, dictionary)) == model.decode(block, size, bytes)
}

test "each bit of a block that names a dictionary is flipped in turn" {
  dictionary = Dictionary(noise(150, seed: 4))
  drafts =
    List.filled_by(12, i => Draft { run: i * 5 % 18, size: i * 7 % 23, distance: u8(255 - i * 19) })
  (sound, size) = drafted_block(drafts, 30, dictionary)
  for bit in 0..8 * sound.size {
    var block = copy sound
    block[bit / 8] ^= u8(1) << (bit % 8)
    expect_as_modeled(block, size + 100, dictionary)
  }
}

test "each kind of damage has its own text" {
  expect Damaged.all.map(reason => "{reason}") == [
    "the block is cut short",
    "there are more bytes after the block",
    "the bytes don't start with a block's header",
    "a length in the block is cut short or too large",
    "the block's literals don't add up to its size",
    "a copy in the block reaches before its start",
    "a copy in the block reaches past its end",
  ]
}
