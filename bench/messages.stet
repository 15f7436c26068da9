// Times small messages, one to a block, with no dictionary and with several sizes of one.

import random
import squeeze { Dictionary }
import ./calls { compress, decompress }
import ./samples
import ./speed { best_speed }

const message_count = 1000

fn main() {
  Console.print("messages     dictionary   ratio   compress MB/s   decompress MB/s")
  shipments = List.filled_by(message_count, i => samples.shipment(1000 + i))
  report("shipments", shipments, none)
  report("shipments", shipments, Dictionary(samples.early_shipments()))

  // The dictionaries are made from other lines than the ones that are sent.
  var rng = random.new(1)
  earlier = samples.json_logs(65_536, edit rng)
  lines = samples.json_logs(300 * message_count, edit rng)
    .utf8_lossy()
    .lines()[..message_count]
    .map(line => "{line}")
  report("log lines", lines, none)
  for size in [1024, 8192, 65_536] { report("log lines", lines, Dictionary(earlier[..size])) }
}

fn report(title: Str, messages: [Text], dictionary: read Dictionary?) {
  total = messages.sum(message => message.size)
  var blocks =
    List.filled(messages.sum(message => squeeze.max_compressed_size(message.size)), u8(0))
  var starts = List.filled(messages.size + 1, 0), output = List.filled(total, u8(0))

  compressing = best_speed(total, () => {
    for i, message in messages {
      starts[i + 1] = starts[i] + compress(message, edit blocks[starts[i]..], dictionary)
    }
  })

  decompressing = best_speed(total, () => {
    var at = 0
    for i in 0..messages.size {
      at += decompress(blocks[starts[i]..starts[i + 1]], edit output[at..], dictionary)
    }
  })

  if output != messages.join("").bytes { panic("the blocks didn't decode to the messages") }
  Console.print(
    title.pad_end(13)
      + "{dictionary?.bytes.size else 0}".pad_start(10)
      + (F64(total) / F64(starts[messages.size])).to_fixed(2).pad_start(8)
      + compressing.to_fixed(0).pad_start(16)
      + decompressing.to_fixed(0).pad_start(18)
  )
}
