// FORMAT.md as spec functions, which say what any bytes mean as a block. The package's claims are
// stated in these terms. They use none of its code or constants, so that a slip there can't be here
// too.

import leb128
import ./damage { Damaged }

// Where the parts of a block are. A plain block is all literals, and has no records.
pub spec data Layout {
  original_size: Int,
  literals_start: Int,
  records_start: Int,
  block_size: Int,
}

// The layout of the block that the bytes start with.
pub spec fn layout(bytes: [u8]) -> Layout fails Damaged {
  if bytes.size == 0 { fail :truncated }
  is_packed = bytes[0] >= 0x80
  width = Int(bytes[0]) % 0x80
  if width > 7 { fail :bad_header }
  literals_start = 1 + if is_packed { 3 * width } else { width }
  if literals_start > bytes.size { fail :truncated }

  original_size = number(bytes, 1, width)
  records_start = literals_start
    + if is_packed { number(bytes, 1 + width, width) } else { original_size }
  block_size = records_start + if is_packed { 3 * number(bytes, 1 + 2 * width, width) } else { 0 }
  if block_size > bytes.size { fail :truncated }
  Layout { original_size, literals_start, records_start, block_size }
}

pub spec fn number(bytes: [u8], at: Int, width: Int) -> Int {
  require 0 <= at <= at + width <= bytes.size

  little_endian(bytes[at..at + width])
}

// The varint that a length puts among the literals, if it's written as shortly as it can be. A
// length that fits in its four bits has none.
pub spec fn varint_of(length: Int) -> [u8] {
  if length < 15 { [] } else { leb128.encoding(length - 15) }
}

// Whether each byte from `start` to `end` is the same as the one that's `distance` before it.
pub spec fn is_copy(bytes: [u8], start: Int, end: Int, distance: Int) -> Bool {
  1 <= distance <= start <= end <= bytes.size
    and every i in start..end { bytes[i] == bytes[i - distance] }
}
