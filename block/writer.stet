// Writes the body of a packed block. Literals grow from the front of the buffer and records from
// the back, and `finish` closes the gap between them.

import leb128
import ./format
import ./record { Distance, Record, long_code, min_copy_size }

// Moving this many bytes covers nearly every run.
const most_literals = 64

// The free part of the buffer.
pub data Gap { start: Size, end: Size } where start <= end

// A stretch of the input that's the same as the one `distance` bytes before it.
pub data Repeat { start: Size, end: Size, distance: Distance } where start + min_copy_size <= end

// The sizes of a finished body's two parts, and whether any of its copies is from a dictionary.
pub data Body { literals_size: Size, record_count: Size, uses_dictionary: Bool }

pub fn Body.size(self) -> Int { @literals_size + record.size * @record_count }

// Whether what's on the two sides of the gap decodes to the input's first `end` bytes. If it uses
// the dictionary, it's refused without it, and otherwise it decodes without it too.
pub spec fn has_written(
  dictionary: [u8],
  uses_dictionary: Bool,
  body: [u8],
  gap: Gap,
  input: [u8],
  end: Int,
) -> Bool {
  gap.end <= body.size
    and format.is_written(
      dictionary,
      uses_dictionary,
      body[..gap.start],
      body[gap.end..],
      input,
      end,
    )
}

// Whether the finished body at the start of these bytes decodes to the input, in the same way.
pub spec fn Body.gives(self, dictionary: [u8], body: [u8], input: [u8]) -> Bool {
  @size() <= body.size
    and format.gives_all(
      dictionary,
      @uses_dictionary,
      body[..@literals_size],
      body[@literals_size..@size()],
      input,
    )
}

// Whether one record and its literals have gone into the gap, and nothing outside it has changed.
pub spec fn is_added(
  before: [u8],
  gap: Gap,
  body: [u8],
  left: Gap,
  run: [u8],
  copy_length: Size,
  distance: Distance,
) -> Bool {
  gap.end <= before.size
    and left.end <= body.size
    and body[..left.start]
      == before[..gap.start] + (format.varint_of(run.size) + run + format.varint_of(copy_length))
    and body[left.end..]
      == format.record_of(run.size, copy_length + 4, distance) + before[gap.end..]
}

// Writes the literals from `run_start` up to the repeat, and the record for both. Returns the gap
// that's left, or none if they don't fit.
pub inline fn add(input: [u8], run_start: Size, repeat: Repeat, edit body: [u8], gap: Gap) -> Gap? {
  require run_start <= repeat.start, repeat.end <= input.size, gap.end <= body.size
  claim result == measure_add(run_start, repeat, gap)
  claim if result is some(left) { left.end <= body.size }
  claim if result is some(left) {
    is_added(
      old body,
      gap,
      body,
      left,
      input[run_start..repeat.start],
      repeat.end - repeat.start - 4,
      repeat.distance,
    )
  }

  run = repeat.start - run_start
  copy_length = repeat.end - repeat.start - min_copy_size

  // This is the common case, and it has no branch on the lengths, since those are hard to predict.
  // It writes both varints and a fixed number of literals, and what isn't wanted lands in the gap.
  if run <= most_literals
      and copy_length < long_code + 0x80
      and run_start + most_literals <= input.size
      and gap.start + most_literals + 2 + record.size <= gap.end {
    body[gap.start] = u8.wrap(run - long_code)
    first = gap.start + Int(run >= long_code)
    body[first..first + most_literals].copy_from(input[run_start..run_start + most_literals])
    body[first + run] = u8.wrap(copy_length - long_code)
    record.store(edit body, gap.end - record.size, Record {
      run_code: min(run, long_code),
      copy_code: min(copy_length, long_code),
      distance: repeat.distance,
    })

    return Gap { start: first + run + Int(copy_length >= long_code), end: gap.end - record.size }
  }

  add_exactly(input[run_start..repeat.start], copy_length, repeat.distance, edit body, gap)
}

// Does the same for any lengths, and writes nothing extra.
fn add_exactly(
  run: [u8],
  copy_length: Size,
  distance: Distance,
  edit body: [u8],
  gap: Gap,
) -> Gap? {
  require gap.end <= body.size
  spec size = format.varint_of(run.size).size + run.size + format.varint_of(copy_length).size
  claim (result is none) == (gap.start + size + record.size > gap.end)
  claim if result is some(left) {
    left.start == gap.start + size and left.end == gap.end - record.size
  }

  claim if result is some(left) {
    is_added(old body, gap, body, left, run, copy_length, distance)
  }

  end = try Size.of(gap.end - record.size)
  at = try put_length(edit body[..end], gap.start, run.size)
  if run.size > end - at { return none }
  body[at..at + run.size].copy_from(run)
  start = try put_length(edit body[..end], at + run.size, copy_length)
  record.store(edit body, end, Record {
    run_code: min(run.size, long_code),
    copy_code: min(copy_length, long_code),
    distance,
  })

  Gap { start, end }
}

// Writes the literals that follow the last repeat, and moves the records up to them. Returns none
// if they don't fit.
pub fn finish(tail: [u8], edit body: [u8], gap: Gap, uses_dictionary: Bool) -> Body? {
  require gap.end <= body.size
  claim result == measure_finish(tail.size, body.size, gap, uses_dictionary)
  claim if result is some(done) {
    done.size() <= body.size and done.uses_dictionary == uses_dictionary
  }

  claim if result is some(done) { body[..done.literals_size] == (old body)[..gap.start] + tail }
  claim if result is some(done) and (body.size - gap.end) % record.size == 0 {
    body[done.literals_size..done.size()] == (old body)[gap.end..]
  }

  done = try measure_finish(tail.size, body.size, gap, uses_dictionary)
  body[gap.start..done.literals_size].copy_from(tail)
  body.copy_items(gap.end, done.literals_size, body.size - gap.end)
  done
}

// Returns what `finish` does for a buffer of `room` bytes, and writes nothing.
pub inline fn measure_finish(
  tail_size: Size,
  room: Size,
  gap: Gap,
  uses_dictionary: Bool,
) -> Body? {
  require gap.end <= room

  if tail_size > gap.end - gap.start { return none }
  Body {
    literals_size: gap.start + tail_size,
    record_count: (room - gap.end) / record.size,
    uses_dictionary,
  }
}

// Returns the gap that `add` leaves, and writes nothing.
pub inline fn measure_add(run_start: Size, repeat: Repeat, gap: Gap) -> Gap? {
  require run_start <= repeat.start

  run = repeat.start - run_start
  copy_length = repeat.end - repeat.start - min_copy_size
  start = gap.start + varint_size(run) + run + varint_size(copy_length)
  end = gap.end - record.size
  if start > end { none } else { Gap { start, end } }
}

// How many bytes `put_length` writes. There's no branch between 0 and 1, which is hard to predict.
inline fn varint_size(length: Size) -> Size {
  claim result == format.varint_of(length).size

  if length < long_code + 0x80 { return Int(length >= long_code) }
  (u64(length - long_code).bit_width() + 6) / 7
}

// Writes a length's varint if it needs one, and returns where the next byte goes, or none if it
// doesn't fit. std's leb128 only appends to a List, which may allocate.
inline fn put_length(edit body: [u8], start: Size, length: Size) -> Size? {
  spec varint = format.varint_of(length)
  claim (result is none) == (length >= long_code and start + varint.size > body.size)
  claim if result is some(end) { end == start + varint.size }
  claim if result is some(end) and end <= body.size { body[..end] == (old body)[..start] + varint }

  if length < long_code { return start }

  var rest: Size = length - long_code
  for at in start..body.size {
    invariant if start <= body.size {
      body[..at] + leb128.encoding(rest) == (old body)[..start] + varint
    }

    if rest < 0x80 {
      body[at] = u8(rest)
      return at + 1
    }

    body[at] = u8.wrap(rest) | 0x80
    rest >>= 7
  }

  none
}
