// Checks what a refusal says to someone who only has its text, as in a log.

import squeeze { Damaged, Dictionary }
import ./checks { written_by }
import ./helpers { compressed, shipments }
import /bench/calls { compress, decompress }
import /bench/samples

// The text that the call fails with in a buffer of this size, or none if it succeeds.
fn refusal<E: Shown>(room: Size, call: fn(edit [u8]) -> Size fails E) -> Text? {
  _ = written_by(room, call) catch e { return "{e}" }
  none
}

test "a refusal to compress gives the worst case as a size that's enough" {
  batch = shipments(1000, 128)
  dictionary = Dictionary(samples.early_shipments())
  text = "the output buffer is too small: a size of 16264 is enough"
  expect refusal(each(1200, 1359), slot => squeeze.compress(batch, edit slot)) == text
  expect refusal(1360, slot => squeeze.compress(batch, edit slot)) is none
  expect refusal(1290, slot => squeeze.compress_with(batch, edit slot, dictionary)) == text
  expect refusal(1291, slot => squeeze.compress_with(batch, edit slot, dictionary)) is none
}

test "a refusal to decompress gives the original size as one that's enough" {
  batch = shipments(1000, 128)
  dictionary = Dictionary(samples.early_shipments())
  (block, named) = (compressed(batch), compressed(batch, dictionary))
  text = "the output buffer is too small: a size of 16256 is enough"
  expect refusal(16_255, output => squeeze.decompress(block, edit output)) == text
  expect refusal(16_255, output => squeeze.decompress_with(named, edit output, dictionary)) == text
  expect refusal(0, output => squeeze.decompress([1, 1, 'a'], edit output))
    == "the output buffer is too small: a size of 1 is enough"
}

// Expects a refusal for lack of room to say only that some size is enough, and so not that it's the
// least. Then takes it at its word, and returns that size.
fn advised_size<E: Shown>(room: Size, call: fn(edit [u8]) -> Size fails E) -> Size {
  text = refusal(room, call) else panic("a buffer of {room} bytes wasn't refused")
  size = text.words().filter_map(word => word.to_int()).first() else panic("no size in: {text}")
  expect text == "the output buffer is too small: a size of {size} is enough"
  expect refusal(size, call) is none
  size
}

fn check_advice(input: [u8], dictionary: read Dictionary?, room: Size) {
  block = compressed(input, dictionary)
  expect advised_size(room % block.size, slot => compress(input, edit slot, dictionary))
    == input.size + 8

  if input.is_empty() { return }  // No buffer is too small for that.

  expect advised_size(room % input.size, output => decompress(block, edit output, dictionary))
    == input.size
}

test "any refusal for lack of room gives a size that works, and doesn't call it the least" (
  pattern: List<u8>,
  repeats: u8,
  room: Size,
) {
  input = pattern.repeat(repeats)
  check_advice(input, none, room)
  check_advice(input, Dictionary(pattern), room)
}

test "each kind of damage has its own text" {
  expect Damaged.all.map(reason => "{reason}") == [
    "the block is cut short",
    "there are more bytes after the block",
    "the bytes don't start with a block's header",
    "a length in the block is cut short or too large",
    "the block's literals don't add up to its size",
    "a copy in the block reaches before its start",
    "a copy in the block reaches past its end",
  ]
}
