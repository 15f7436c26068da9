// Turns a block's literals and records back into its original bytes.

import leb128
import ./damage { Damaged }
import ./record { Code, Distance, long_code, min_copy_size }

// Fills all of the output, or fails.
pub fn unpack(literals: [u8], records: [u8], edit output: [u8]) fails Damaged {
  var unread: Size = records.size, used: Size = 0, at: Size = 0
  while unread >= record.size {
    unread -= record.size
    next = record.load(records, unread)

    run = read_length(next.run_code, literals, edit used)
    if run > literals.size - used or run > output.size - at { fail :bad_literals }
    output[at..at + run].copy_from(literals[used..used + run])
    used += run
    at += run

    size = min_copy_size + read_length(next.copy_code, literals, edit used)
    if next.distance > at { fail :copy_before_start }
    if size > output.size - at { fail :copy_past_end }
    copy_exactly(edit output, at, next.distance, size)
    at += size
  }

  if literals.size - used != output.size - at { fail :bad_literals }
  output[at..].copy_from(literals[used..])
}

// Returns the length that a code stands for, and moves `used` past its varint if it has one.
inline fn read_length(code: Code, literals: [u8], edit used: Size) -> Int fails Damaged {
  if code < long_code { return code }

  var end: Int = used
  extra = leb128.read(literals, edit end) else fail :bad_length
  used = end
  long_code + (Size.of(extra) else fail :bad_length)
}

// Copies from `distance` bytes back. A copy that overlaps itself repeats those bytes, so whatever
// has been written is more of the pattern, and each pass can take twice as much as the last.
fn copy_exactly(edit output: [u8], start: Size, distance: Distance, size: Size) {
  require distance <= start, start + size <= output.size

  from = start - distance
  end = start + size
  var at: Size = start
  while at < end {
    count = min(at - from, end - at)
    output.copy_items(from, at, count)
    at += count
  }
}
