// Sends single blocks of 256 MiB through a built program.

import random
import squeeze { Dictionary, OutputTooSmall }

const size = 256 << 20

// The block has to fit a buffer of just its size, and a byte less has to be refused and left alone.
fn check_exact_fit(block: [u8], compress: fn(edit [u8]) -> Size fails OutputTooSmall) {
  var slot = List.filled(block.size, u8(0xee))
  written = compress(edit slot[1..]) catch _ { 0 }
  if written > 0 or slot.any(byte => byte != 0xee) {
    panic("a buffer that's too small was written")
  }

  if compress(edit slot) != block.size or slot != block { panic("an exact fit got another block") }
}

fn check_round_trip(name: Str, input: [u8], largest_block: Int) {
  var block = List.filled(squeeze.max_compressed_size(input.size), u8(0))
  var output = List.filled(input.size, u8(0xee))
  block.truncate(squeeze.compress(input, edit block))
  Console.print("{name}: {input.size} bytes became {block.size}")
  if block.size > largest_block { panic("the block is too large") }
  check_exact_fit(block, slot => squeeze.compress(input, edit slot))
  if squeeze.decompress(block, edit output) != input.size or output != input {
    panic("the block didn't decode to its input")
  }
}

// The input's first bytes are the dictionary, so the block has to name it.
fn check_with_dictionary(name: Str, input: [u8], largest_block: Int) {
  dictionary = Dictionary(input[..1 << 16])
  var block = List.filled(squeeze.max_compressed_size(input.size), u8(0))
  var output = List.filled(input.size, u8(0xee))
  block.truncate(squeeze.compress_with(input, edit block, dictionary))
  Console.print("{name}, with a dictionary: {input.size} bytes became {block.size}")
  if block.size > largest_block { panic("the block is too large") }
  check_exact_fit(block, slot => squeeze.compress_with(input, edit slot, dictionary))
  if squeeze.dictionary_id(block) != dictionary.id { panic("the block doesn't name it") }
  if squeeze.decompress_with(block, edit output, dictionary) != input.size or output != input {
    panic("the block didn't decode to its input")
  }
}

// Stretches of noise and repeats, with lengths and distances of every scale.
fn mixture(edit rng: random.Rng) -> List<u8> {
  var input = rng.bytes(1 << 16)
  while input.size < size {
    input.extend(rng.bytes(rng.below(1 << rng.below(9))))
    distance = 1 + rng.below(1 << rng.below(17))
    for _ in 0..rng.below(1 << rng.below(12)) { input.push(input[input.size - distance]) }
  }

  input
}

fn main() {
  var rng = random.new(1)
  check_round_trip("noise", rng.bytes(size), size + 5)
  check_round_trip("zeros", List.filled(size, u8(0)), 21)
  mixed = mixture(edit rng)
  check_round_trip("mixture", mixed, size / 2)
  check_with_dictionary("mixture", mixed, size / 2)
  check_with_dictionary("one copy", rng.bytes(1 << 16).repeat(size >> 16), 24)
  if Dictionary(mixed).id != Dictionary(mixed.last_items(1 << 16)).id {
    panic("more than the last 65,536 bytes of a dictionary counted")
  }
}
