// Times compressing into a buffer of the worst case, into one of just the block's size, and into
// one that's a byte too small.

import random
import squeeze { Dictionary }
import ./calls { compress }
import ./samples
import ./speed { best_speed }

const total = 1 << 20

fn main() {
  Console.print("MB/s                              worst case   exact fit     refused")
  var rng = random.new(1)
  shipments = List.filled_by(total / 127, i => samples.shipment(1000 + i))
  report("shipments, 16,256 bytes", pieces(shipments.join(""), 16_256), none)
  report("JSON logs, 4 KiB", pieces(samples.json_logs(total, edit rng), 4096), none)
  report("JSON logs, 64 KiB", pieces(samples.json_logs(total, edit rng), 65_536), none)
  report("random bytes, 4 KiB", pieces(rng.bytes(total), 4096), none)
  report(
    "one shipment, with a dictionary",
    shipments.map(shipment => shipment.bytes.list()),
    Dictionary(samples.early_shipments()),
  )
}

fn pieces(bytes: [u8], size: Size) -> List<List<u8>> {
  bytes.chunks(size).map(piece => piece.list())
}

fn report(title: Str, inputs: [List<u8>], dictionary: read Dictionary?) {
  worst = inputs.map(input => squeeze.max_compressed_size(input.size))
  var buffer = List.filled(worst.max() else 0, u8(0))
  exact: List<Int> =
    inputs.map(input => compress(input, edit buffer, dictionary) catch _ { panic("it has room") })
  var row = title.pad_end(32)
  for slots in [worst, exact, exact.map(size => size - 1)] {
    speed = best_speed(inputs.sum(input => input.size), () => {
      for i, input in inputs {
        size = compress(input, edit buffer[..slots[i]], dictionary) catch _ { 0 }
        if (size == 0) != (slots[i] < exact[i]) { panic("the wrong buffer was refused") }
      }
    })

    row.add(speed.to_fixed(0).pad_start(12))
  }

  Console.print(row)
}
