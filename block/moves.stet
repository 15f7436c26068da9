// Moves the bytes of a run or a copy of any size. Where there's room, they go in whole rows, and
// the extra bytes land on output that's still to be written.

import ./format { is_copy }
import ./record { Distance }

// A row is what one vector instruction moves.
pub const row_size = 32
pub const two_rows = 2 * row_size

// Anything longer than this is worth a call of the system's own copy.
const most_by_rows = 512

const most_laps = 4

// After this much of a short pattern, it's quicker to double what has been written.
const most_of_pattern = 2048

// Copies at least the first `size` bytes.
pub inline fn copy_run(from: [u8], edit to: [u8], size: Size) {
  require size <= from.size, size <= to.size
  claim to[..size] == from[..size]

  room = min(from.size, to.size)
  if size <= two_rows and room >= two_rows {
    to[..two_rows].copy_from(from[..two_rows])
  } else if size <= most_by_rows and size + row_size <= room {
    for at in 0..size by row_size { to[at..at + row_size].copy_from(from[at..at + row_size]) }
  } else {
    to[..size].copy_from(from[..size])
  }
}

// Moves the part of a copy that comes from the dictionary, and returns its size.
pub inline fn copy_from_dictionary(
  dictionary: [u8],
  edit output: [u8],
  start: Size,
  distance: Distance,
  size: Size,
) -> Size {
  require start < distance <= dictionary.size + start, start + size <= output.size
  claim result == min(size, distance - start), output[..start] == (old output)[..start]
  claim format.is_copy_with(dictionary, output, start, start + result, distance)

  from = dictionary[dictionary.size + start - distance..]
  count = min(size, from.size)
  copy_run(from, edit output[start..], count)
  count
}

// Copies whole rows from `distance` bytes back, one after another.
pub inline fn copy_rows<rows>(edit output: [u8], start: Size, distance: Distance) {
  require distance <= start, start + rows * row_size <= output.size
  claim output[..start] == (old output)[..start]

  // If the distance is under a row, the rest of each row comes from bytes that aren't decoded yet.
  claim is_copy(
    output,
    start,
    start + if distance < row_size { distance } else { rows * row_size },
    distance,
  )

  for row in 0..rows {
    output.copy32(start - distance + row * row_size, start + row * row_size)
  }
}

// Copies at least `size` bytes from `distance` bytes back.
pub inline fn copy_back(edit output: [u8], start: Size, distance: Distance, size: Size) {
  require distance <= start, start + size <= output.size
  claim output[..start] == (old output)[..start], is_copy(output, start, start + size, distance)

  end = start + size
  rows_end = min(end, output.size - row_size + 1)
  var at: Size = start, period: Size = distance
  if distance >= min(size, row_size) {
    // A row has to wait for any that it reads, so a copy that laps itself often is left to
    // doubling.
    if size <= min(most_by_rows, most_laps * distance) {
      while at < rows_end {
        invariant output[..start] == (old output)[..start],
          is_copy(output, start, min(at, end), distance)

        copy_rows<1>(edit output, at, distance)
        at += row_size
      }
    }
  } else if at < rows_end {
    // The pattern is shorter than a row, so a row is filled with it once and stored many times.
    var source = [u8(0); row_size], pattern = [u8(0); row_size]
    for k in 0..row_size { source[k] = output[start - distance + k] }
    for k in 0..row_size { pattern[k] = source[phases[distance][k]] }
    prove pattern[..distance] == output[start - distance..start]
    prove is_copy(pattern, distance, row_size, distance) by { phases_repeat(distance) }

    while at < min(rows_end, start + most_of_pattern) {
      invariant output[..start] == (old output)[..start], is_copy(output, start, at, distance)
      invariant output[at - distance..at] == pattern[..distance]

      for k in 0..row_size { output[at + k] = pattern[k] }
      at += steps[distance]
    }

    period += at - start
  }

  if at < end {
    copy_exactly(edit output, at, period, end - at)
    proof if period != distance { longer_period(output, start, at, end, distance) }
  }
}

// Once a pattern has been repeated a whole number of times, copying from its first byte repeats it
// further.
proof fn longer_period(bytes: [u8], start: Int, at: Int, end: Int, distance: Int) {
  require is_copy(bytes, start, at, distance), is_copy(bytes, at, end, at - start + distance)
  require bytes[at - distance..at] == bytes[start - distance..start]
  decreases end - at
  claim is_copy(bytes, start, end, distance)

  if end > at { longer_period(bytes, start, at, end - 1, distance) }
}

proof fn phases_repeat(size: Int) {
  require 1 <= size < row_size
  claim every k in size..row_size { phases[size][k] == phases[size][k - size] }
  claim size <= steps[size]
  claim every k in 0..size { phases[size][steps[size] - size + k] == k }
}

type Phase = u8 where it < row_size
type Step = u8 where 1 <= it <= row_size

// For each size of pattern, which of its bytes goes at each place in a row.
const phases: [[Phase; row_size]; row_size] = all_phases()

// For each size of pattern, how much of a row its whole repeats take.
const steps: [Step; row_size] = all_steps()

fn all_phases() -> [[Phase; row_size]; row_size] {
  claim every size in 1..row_size {
    every k in 0..row_size { result[size][k] == k % size }
  }

  var table: [[Phase; row_size]; row_size] = [[0; row_size]; row_size]
  for size in 1..row_size {
    for k in 0..row_size { table[size][k] = u8(k % size) }
  }

  table
}

fn all_steps() -> [Step; row_size] {
  claim every size in 1..row_size { result[size] % size == 0 }

  var table: [Step; row_size] = [1; row_size]
  for size in 1..row_size { table[size] = u8(row_size - row_size % size) }
  table
}

// A copy that overlaps itself repeats the bytes before it. So whatever has been written is more of
// that pattern, and each pass can take twice as much as the last.
fn copy_exactly(edit output: [u8], start: Size, distance: Size, size: Size) {
  require 1 <= distance <= start, start + size <= output.size
  claim output[..start] == (old output)[..start], is_copy(output, start, start + size, distance)

  from = start - distance
  end = start + size
  var at: Size = start
  while at < end {
    invariant output[..start] == (old output)[..start], is_copy(output, start, at, distance)
    invariant at == end or output[at - distance..at] == output[from..start]

    count = min(at - from, end - at)
    output.copy_items(from, at, count)
    at += count
  }
}
