// Turns a block's literals and records back into its original bytes.
//
// Most runs and copies are short, so they're moved as a fixed number of bytes, which takes no call
// and no loop. The extra bytes land on output that's still to be written, and never past its end.

import leb128
import ./damage { Damaged }
import ./record { Code, Distance, long_code, min_copy_size, short_run }

// One move of this many bytes covers any copy that isn't long.
const short_copy = 32

// Two moves cover this many. Anything longer is moved exactly.
const medium = 64

// Fills all of the output, or fails.
pub simd fn unpack(literals: [u8], records: [u8], edit output: [u8]) fails Damaged {
  var unread: Size = records.size, used: Size = 0, at: Size = 0
  while unread >= record.size {
    unread -= record.size
    next = record.load(records, unread)

    if next.run_code < long_code
        and used + short_run <= literals.size
        and at + short_run + short_copy <= output.size {
      output[at..at + short_run].copy_from(literals[used..used + short_run])
      used += next.run_code
      at += next.run_code

      // This is the common case: a short copy that's in range, and doesn't overlap itself.
      short_size = min_copy_size + next.copy_code
      if next.copy_code < long_code and short_size <= next.distance and next.distance <= at {
        output.copy32(at - next.distance, at)
        at += short_size
        continue
      }
    } else {
      run = read_length(next.run_code, literals, edit used)
      if run > literals.size - used or run > output.size - at { fail :bad_literals }
      copy_run(literals[used..], edit output[at..], run)
      used += run
      at += run
    }

    size = min_copy_size + read_length(next.copy_code, literals, edit used)
    if next.distance > at { fail :copy_before_start }
    if size > output.size - at { fail :copy_past_end }
    copy_back(edit output, at, next.distance, size)
    at += size
  }

  if literals.size - used != output.size - at { fail :bad_literals }
  output[at..].copy_from(literals[used..])
}

// Returns the length that a code stands for, and moves `used` past its varint if it has one.
inline fn read_length(code: Code, literals: [u8], edit used: Size) -> Int fails Damaged {
  if code < long_code { return code }

  var end: Int = used
  extra = leb128.read(literals, edit end) else fail :bad_length
  used = end
  long_code + (Size.of(extra) else fail :bad_length)
}

// Copies at least the first `size` bytes.
inline fn copy_run(from: [u8], edit to: [u8], size: Size) {
  if size <= medium and from.size >= medium and to.size >= medium {
    to[..medium].copy_from(from[..medium])
  } else {
    to[..size].copy_from(from[..size])
  }
}

// Copies at least `size` bytes from `distance` bytes back.
inline fn copy_back(edit output: [u8], at: Size, distance: Distance, size: Size) {
  // Each half reads only what has been written, unless the copy overlaps itself closely.
  if size <= medium and distance >= min(size, short_copy) and at + medium <= output.size {
    output.copy32(at - distance, at)
    output.copy32(at - distance + short_copy, at + short_copy)
  } else {
    copy_exactly(edit output, at, distance, size)
  }
}

// A copy that overlaps itself repeats the bytes before it. So whatever has been written is more of
// that pattern, and each pass can take twice as much as the last.
fn copy_exactly(edit output: [u8], start: Size, distance: Distance, size: Size) {
  require distance <= start, start + size <= output.size

  from = start - distance
  end = start + size
  var at: Size = start
  while at < end {
    count = min(at - from, end - at)
    output.copy_items(from, at, count)
    at += count
  }
}
