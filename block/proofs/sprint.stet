// Ties each half of an ordinary record to the format. `before` is the output ahead of the move.

part of sprint

// A run whose length takes at most one byte has been moved, and the format would do the same.
proof fn run_is_decoded(
  dictionary: [u8],
  body: [u8],
  literals_size: Int,
  before: [u8],
  from: Place,
  output: [u8],
  to: Place,
) {
  require is_reached(dictionary, body, literals_size, before, from),
    not from.is_past_run,
    to.is_past_run
  require literals_size + 3 <= from.unread <= body.size, to.unread == from.unread
  require from.used <= to.used < literals_size
  require from.at <= to.at <= output.size == before.size, output[..from.at] == before[..from.at]

  spec code = Int(body[from.unread - 3]) % 16
  spec run = to.at - from.at

  require if code < 15 {
    run == code and to.used == from.used + run
  } else {
    body[from.used] < 0x80 and run == 15 + body[from.used] and to.used == from.used + 1 + run
  }

  require output[from.at..to.at] == body[to.used - run..to.used]

  claim is_reached(dictionary, body, literals_size, output, to)
}

// The same, for the copy that ends the record.
proof fn copy_is_decoded(
  dictionary: [u8],
  body: [u8],
  literals_size: Int,
  before: [u8],
  from: Place,
  output: [u8],
  to: Place,
) {
  require is_reached(dictionary, body, literals_size, before, from),
    from.is_past_run,
    not to.is_past_run
  require to.unread + 3 == from.unread <= body.size, from.used < literals_size <= to.unread
  require from.at <= to.at <= output.size == before.size, output[..from.at] == before[..from.at]

  spec code = Int(body[to.unread]) / 16
  spec distance = 1 + Int(body[to.unread + 1]) + 256 * Int(body[to.unread + 2])
  spec size = to.at - from.at

  require if code < 15 {
    size == 4 + code and to.used == from.used
  } else {
    body[from.used] < 0x80 and size == 19 + body[from.used] and to.used == from.used + 1
  }

  require format.is_copy(output, from.at, to.at, distance)

  claim is_reached(dictionary, body, literals_size, output, to)

  format.copy_gives(dictionary, output, from.at, to.at, distance)
}
