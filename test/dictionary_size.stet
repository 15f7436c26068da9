// Checks that a small block takes about as long with the largest dictionary as with a tiny one.
// Even copying the large one for each block would take many times as long.

import random
import squeeze { Dictionary }
import /bench/samples
import /bench/speed { best_speed }

const passes = 1000

// Returns the speeds of compressing and decompressing.
fn speeds(dictionary: Dictionary) -> (F64, F64) {
  message = samples.shipment(1000)
  var block = [u8(0); 256], output = [u8(0); 256], size = 0
  compressing = best_speed(passes * message.size, () => {
    for _ in 0..passes {
      size = squeeze.compress_with(message, edit block, dictionary)
    }
  })

  decompressing = best_speed(passes * message.size, () => {
    for _ in 0..passes {
      _ = squeeze.decompress_with(block[..size], edit output, dictionary)
    }
  })

  if size > 32 or not output.starts_with(message) { panic("the block is wrong") }
  (compressing, decompressing)
}

fn main() {
  var rng = random.new(1)
  example = samples.shipment(1)
  tiny = speeds(Dictionary(example))
  large = speeds(Dictionary(concat([rng.bytes(65_536), example])))
  Console.print("MB/s with a tiny dictionary: {tiny}, and with a large one: {large}")
  if tiny.0 > 5.0 * large.0 or tiny.1 > 5.0 * large.1 {
    panic("the work grows with the dictionary")
  }
}
