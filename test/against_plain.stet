// Compares a built program's blocks and refusals with the plain version's, on far more inputs than
// the tests have time for.

import crc
import random
import squeeze { Dictionary }
import /bench/calls { compress, decompress }
import /bench/samples
import /tests/checks { check_slot }
import /tests/plain

const stale: u8 = 0xee

// Stretches of noise and repeats. Each input has its own alphabet, and its own scale of lengths.
fn mixture(size: Size, edit rng: random.Rng) -> List<u8> {
  (run_scale, copy_scale) = (rng.between(2, 13), rng.between(2, 13))
  letters = 2 << rng.below(8)
  var input = [u8(0)].list()
  while input.size < size {
    for _ in 0..rng.below(1 << rng.below(run_scale)) { input.push(u8(rng.below(letters))) }
    distance = 1 + rng.below(min(input.size, 1 << rng.below(18)))
    for _ in 0..rng.below(1 << rng.below(copy_scale)) { input.push(input[input.size - distance]) }
  }

  input.truncate(size)
  input
}

fn any_input(edit rng: random.Rng) -> List<u8> {
  size = if rng.below(50) == 0 {
    rng.between(65_500, 65_600)
  } else {
    rng.below(2 << rng.below(18))
  }

  match rng.below(8) {
    0 => samples.json_logs(size, edit rng)
    1 => samples.binary_records(size, edit rng)
    2 => samples.sparse_pages(size, edit rng)
    3 => rng.bytes(size - size / 8) + mixture(size / 8, edit rng)
    else => mixture(size, edit rng)
  }
}

fn checked_block(input: [u8], dictionary: read Dictionary?, shared: plain.Shared) -> List<u8> {
  var block = List.filled(squeeze.max_compressed_size(input.size), stale)
  block.truncate(compress(input, edit block, dictionary))
  if block != plain.compress(input, shared) { panic("the block isn't the plain version's") }
  for slot_size in [block.size / 2, block.size - 1, block.size, block.size + 1, input.size] {
    check_slot(input, slot_size, dictionary, block)
  }

  if checked_output(block, input.size, dictionary) != input {
    panic("the block didn't decode to its input")
  }

  block
}

// Returns nothing if both versions refuse the block for the same reason.
fn checked_output(block: [u8], room: Size, dictionary: read Dictionary?) -> List<u8> {
  var output = List.filled(room, stale), expected = List<u8>(), size = 0
  var reason = "", plain_reason = ""
  { size = decompress(block, edit output, dictionary) } catch e { reason = "{e}" }
  { expected = plain.decompress(block, room, dictionary) } catch e { plain_reason = "{e}" }
  if reason != plain_reason or output[..size] != expected { panic("the decoders disagree") }
  expected
}

fn check_damaged(block: [u8], room: Size, dictionary: read Dictionary?, edit rng: random.Rng) {
  for _ in 0..4 {
    var damaged = copy block
    for _ in 0..=rng.below(2) {
      at = rng.below(min(damaged.size, 2 << rng.below(18)))
      damaged[if rng.chance(0.3) { at } else { damaged.size - 1 - at }] ^= u8(1) << rng.below(8)
    }

    _ = checked_output(damaged, room, dictionary)
  }
}

fn main() {
  var rng = random.new(1), checksum: u32 = 0
  for _ in 0..10_000 {
    input = any_input(edit rng)
    block = checked_block(input, none, plain.Shared {})
    checksum = crc.crc32c(checksum, block)
    check_damaged(block, input.size + 100, none, edit rng)
  }

  // This catches a change to the blocks that was made in the plain version too. If you didn't mean
  // to change them, that's a bug. If you did, check that older blocks still decode, and put the
  // printed checksum here. Do that too if you've only changed how the inputs are drawn.
  Console.print("the blocks' checksum is {checksum}")
  if checksum != 4_285_993_124 { panic("the blocks have changed") }

  // The first part of each input is the dictionary, so the rest has something to copy.
  var named = 0
  for _ in 0..10_000 {
    bytes = any_input(edit rng)
    cut = rng.below(bytes.size + 1)
    (dictionary, input) = (Dictionary(bytes[..cut]), bytes[cut..])
    block = checked_block(input, dictionary, plain.Shared.new(bytes[..cut]))
    named += Int(squeeze.dictionary_id(block) is not none)
    check_damaged(block, input.size + 100, dictionary, edit rng)
  }

  Console.print("{named} blocks named their dictionary")
  if named < 2500 { panic("too few blocks copied from a dictionary") }
}
