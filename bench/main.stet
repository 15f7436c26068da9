// Times the package on the files that it's given, cut into blocks of several sizes.

import io
import squeeze
import ./speed { best_speed }

const block_sizes = [256, 4096, 65_536, 4_194_304]

// The speeds are in MB/s.
data Measurement { ratio: F64, compressing: F64, decompressing: F64 }

fn main() -> u8 {
  if Env.args().is_empty() { return io.report(2, "usage: bench FILE...") }

  for name in Env.args() {
    input = io.read("{name}")
    if input.is_empty() { return io.report(1, "bench: {name} is empty") }

    Console.print("{name}\n    block   ratio   compress MB/s   decompress MB/s")
    for block_size in block_sizes {
      result = measure(input, block_size)
      Console.print(
        "{block_size}".pad_start(9)
          + result.ratio.to_fixed(2).pad_start(8)
          + result.compressing.to_fixed(0).pad_start(16)
          + result.decompressing.to_fixed(0).pad_start(18)
      )
    }
  }

  0
}

fn measure(input: [u8], block_size: Size) -> Measurement {
  pieces = input.chunks(block_size).list()
  var blocks = List.filled(pieces.sum(piece => squeeze.max_compressed_size(piece.size)), u8(0))
  var starts = List.filled(pieces.size + 1, 0), output = List.filled(input.size, u8(0))

  compressing = best_speed(input.size, () => {
    for i, piece in pieces {
      starts[i + 1] = starts[i] + squeeze.compress(piece, edit blocks[starts[i]..])
    }
  })

  decompressing = best_speed(input.size, () => {
    for i in 0..pieces.size {
      _ = squeeze.decompress(blocks[starts[i]..starts[i + 1]], edit output[i * block_size..])
    }
  })

  if output != input { panic("the blocks didn't decode to the input") }
  Measurement { ratio: F64(input.size) / F64(starts[pieces.size]), compressing, decompressing }
}
