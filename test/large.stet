// Sends single blocks of 256 MiB through a built program.

import random
import squeeze { Dictionary }
import /bench/calls { compress, decompress }
import /tests/checks { check_exact_fit }

const size = 256 << 20

// Each dictionary here is the input's first bytes, so the block has to name it.
fn check_round_trip(
  name: Str,
  input: [u8],
  largest_block: Int,
  dictionary: read Dictionary? = none,
) {
  var block = List.filled(squeeze.max_compressed_size(input.size), u8(0))
  var output = List.filled(input.size, u8(0xee))
  block.truncate(compress(input, edit block, dictionary))
  Console.print("{name}: {input.size} bytes became {block.size}")
  if block.size > largest_block { panic("the block is too large") }
  check_exact_fit(input, dictionary, block)
  if squeeze.dictionary_id(block) != dictionary?.id {
    panic("the block names the wrong dictionary")
  }

  if decompress(block, edit output, dictionary) != input.size or output != input {
    panic("the block didn't decode to its input")
  }
}

// Stretches of noise and repeats, with lengths and distances of every scale.
fn mixture(edit rng: random.Rng) -> List<u8> {
  var input = rng.bytes(1 << 16)
  while input.size < size {
    input.extend(rng.bytes(rng.below(1 << rng.below(9))))
    distance = 1 + rng.below(1 << rng.below(17))
    for _ in 0..rng.below(1 << rng.below(12)) { input.push(input[input.size - distance]) }
  }

  input
}

fn main() {
  var rng = random.new(1)
  check_round_trip("noise", rng.bytes(size), size + 5)
  check_round_trip("zeros", List.filled(size, u8(0)), 21)
  mixed = mixture(edit rng)
  check_round_trip("mixture", mixed, size / 2)
  check_round_trip("mixture, with a dictionary", mixed, size / 2, Dictionary(mixed[..1 << 16]))
  pattern = rng.bytes(1 << 16)
  check_round_trip(
    "one copy, with a dictionary",
    pattern.repeat(size >> 16),
    24,
    Dictionary(pattern),
  )
  if Dictionary(mixed).id != Dictionary(mixed.last_items(1 << 16)).id {
    panic("more than the last 65,536 bytes of a dictionary counted")
  }
}
