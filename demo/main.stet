// Compresses a log in blocks, stores them end to end, and reads them back. Each direction uses one
// buffer for all of its blocks.

import squeeze

const piece_size = 64 * 1024

fn compress_all(input: [u8]) -> List<u8> {
  var stored = List<u8>(), buffer = List.filled(squeeze.max_compressed_size(piece_size), u8(0))
  for piece in input.chunks(piece_size) {
    size = squeeze.compress(piece, edit buffer)
    stored.extend(buffer[..size])
  }

  stored
}

// The buffer's size is fixed here, so a hostile block can't choose how much memory is used.
fn each_piece(stored: [u8], visit: fn([u8])) {
  var rest = stored, buffer = List.filled(piece_size, u8(0))
  while not rest.is_empty() {
    block = rest[..squeeze.sizes(rest).block]
    size = squeeze.decompress(block, edit buffer)
    visit(buffer[..size])
    rest = rest[block.size..]
  }
}

fn main() {
  var log = ""
  for n in 0..5000 {
    log.add("request {n}: GET /orders/{n % 97} answered 200 in {n % 13} ms\n")
  }

  stored = compress_all(log)
  Console.print("{log.size} bytes are stored in {stored.size}")

  var restored = List<u8>()
  each_piece(stored, piece => restored.extend(piece))
  Console.print(if restored == log.bytes { "they came back the same" } else { "they changed" })

  each_piece(stored[..stored.size - 1], _ => {}) catch e {
    Console.print("without its last byte: {e}")
  }
}
