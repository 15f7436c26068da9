// Writes the body of a packed block. Literals grow from the front of the buffer and records from
// the back, and `finish` closes the gap between them.

import ./record { Distance, Record, long_code, min_copy_size, short_run }

// The free part of the buffer.
pub data Gap { start: Size, end: Size } where start <= end

// A stretch of the input that's the same as the one `distance` bytes before it.
pub data Repeat { start: Size, end: Size, distance: Distance } where start + min_copy_size <= end

// The sizes of a finished body's two parts.
pub data Body { literals_size: Size, record_count: Size }

pub fn Body.size(self) -> Int { @literals_size + record.size * @record_count }

// Writes the literals from `run_start` up to the repeat, and the record for both. Returns the gap
// that's left, or none if they don't fit.
pub inline fn add(input: [u8], run_start: Size, repeat: Repeat, edit body: [u8], gap: Gap) -> Gap? {
  require run_start <= repeat.start, repeat.end <= input.size, gap.end <= body.size
  claim if result is some(left) { left.end <= body.size }

  run = repeat.start - run_start
  copy_length = repeat.end - repeat.start - min_copy_size

  // This is the common case. It moves a fixed number of bytes, and the extra ones land in the gap.
  if run < long_code
      and copy_length < long_code
      and run_start + short_run <= input.size
      and gap.start + short_run + record.size <= gap.end {
    body[gap.start..gap.start + short_run].copy_from(input[run_start..run_start + short_run])
    record.store(edit body, gap.end - record.size, Record {
      run_code: run,
      copy_code: copy_length,
      distance: repeat.distance,
    })

    return Gap { start: gap.start + run, end: gap.end - record.size }
  }

  if varint_size(run) + run + varint_size(copy_length) + record.size > gap.end - gap.start {
    return none
  }

  at = put_length(edit body, gap.start, run)
  body[at..at + run].copy_from(input[run_start..repeat.start])
  left = Gap { start: put_length(edit body, at + run, copy_length), end: gap.end - record.size }
  record.store(edit body, left.end, Record {
    run_code: min(run, long_code),
    copy_code: min(copy_length, long_code),
    distance: repeat.distance,
  })

  left
}

// Writes the literals that follow the last repeat, and moves the records up to them. Returns none
// if they don't fit.
pub fn finish(tail: [u8], edit body: [u8], gap: Gap) -> Body? {
  require gap.end <= body.size
  claim if result is some(done) { done.size() <= body.size }

  if tail.size > gap.end - gap.start { return none }
  literals_size = gap.start + tail.size
  records_size = body.size - gap.end
  body[gap.start..literals_size].copy_from(tail)
  body.copy_items(gap.end, literals_size, records_size)
  Body { literals_size, record_count: records_size / record.size }
}

// How many bytes `put_length` writes.
inline fn varint_size(length: Size) -> Size {
  if length < long_code { 0 } else { leb128_size(length - long_code) }
}

inline fn leb128_size(n: Size) -> Size { ((u64(n) | 1).bit_width() + 6) / 7 }

proof fn leb128_size_steps(n: Size) {
  claim leb128_size(n) == if n < 0x80 { 1 } else { 1 + leb128_size(n >> 7) } by bits
}

// Writes a length's varint if it needs one, and returns where the next byte goes. std's leb128 only
// appends to a List, which may allocate.
inline fn put_length(edit body: [u8], start: Size, length: Size) -> Size {
  require start + varint_size(length) <= body.size
  claim result == start + varint_size(length)

  if length < long_code { return start }

  var at: Size = start, rest: Size = length - long_code
  while rest >= 0x80 {
    invariant at + leb128_size(rest) == start + varint_size(length)

    proof leb128_size_steps(rest)
    body[at] = u8.wrap(rest) | 0x80
    rest >>= 7
    at += 1
  }

  body[at] = u8(rest)
  at + 1
}
