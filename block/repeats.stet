// Follows a repeat in both directions, from the place where a probe hit it. One compare each way is
// usually enough, so the loops are kept in functions of their own.

part proofs/repeats

import ./format { is_copy, is_copy_with }
import ./record { max_distance, min_copy_size }
import ./writer { Repeat }

pub const word_size = 8

// One vector compare covers this many bytes, and so finds the end of nearly every repeat.
const row_size = 32

// The four bytes at `at` are the same as those at `from`.
pub data Hit { at: Size, from: Size } where from < at <= from + max_distance

// Returns where the repeat starts, but doesn't go back into what has been written already.
pub inline fn start_of(input: [u8], hit: Hit, run_start: Size) -> Size {
  require run_start <= hit.at <= input.size
  claim run_start <= result <= hit.at
  claim is_copy(input, result, hit.at, hit.at - hit.from)
  claim result == run_start or not is_copy(input, result - 1, hit.at, hit.at - hit.from)

  if hit.from >= word_size {
    proof words_agree(input, hit.at - word_size, input, hit.from - word_size)
    difference = input.load_le64(hit.at - word_size) ^ input.load_le64(hit.from - word_size)
    if difference != 0 {
      return max(hit.at - difference.leading_zeros() / 8, run_start)
    }
  }

  follow_backward(input, hit, run_start)
}

fn follow_backward(input: [u8], hit: Hit, run_start: Size) -> Size {
  require run_start <= hit.at <= input.size
  claim run_start <= result <= hit.at
  claim is_copy(input, result, hit.at, hit.at - hit.from)
  claim result == run_start or not is_copy(input, result - 1, hit.at, hit.at - hit.from)

  distance = hit.at - hit.from
  var at: Size = hit.at
  while at >= distance + word_size {
    invariant is_copy(input, at, hit.at, distance)

    proof words_agree(input, at - word_size, input, at - word_size - distance)
    difference = input.load_le64(at - word_size) ^ input.load_le64(at - word_size - distance)
    at -= difference.leading_zeros() / 8
    if difference != 0 or at <= run_start { return max(at, run_start) }
  }

  while at > run_start and at > distance and input[at - 1] == input[at - 1 - distance] { at -= 1 }
  at
}

// Returns where the repeat ends.
pub inline fn end_of(input: [u8], hit: Hit) -> Size {
  require hit.at + min_copy_size <= input.size
  proved require is_copy(input, hit.at, hit.at + min_copy_size, hit.at - hit.from)
  claim hit.at + min_copy_size <= result <= input.size
  claim is_copy(input, hit.at, result, hit.at - hit.from)
  claim not is_copy(input, hit.at, result + 1, hit.at - hit.from)

  at = hit.at + min_copy_size
  if at + row_size <= input.size {
    found = differences(input, at, input, hit.from + min_copy_size)
    if found != 0 { return at + found.trailing_zeros() }
  }

  follow_forward(input, at, hit.at - hit.from)
}

simd fn follow_forward(input: [u8], start: Size, distance: Size) -> Size {
  require distance <= start <= input.size
  proved require distance >= 1
  claim start <= result <= input.size
  claim is_copy(input, start, result, distance)
  claim result == input.size or input[result] != input[result - distance]

  var at: Size = start
  while at + row_size <= input.size {
    found = differences(input, at, input, at - distance)
    if found != 0 { return at + found.trailing_zeros() }
    at += row_size
  }

  while at + word_size <= input.size {
    invariant is_copy(input, start, at, distance)

    proof words_agree(input, at, input, at - distance)
    difference = input.load_le64(at) ^ input.load_le64(at - distance)
    if difference != 0 { return at + difference.trailing_zeros() / 8 }
    at += word_size
  }

  while at < input.size and input[at] == input[at - distance] { at += 1 }
  at
}

// Follows a repeat whose four bytes at `at` are the same as those at `from` in the dictionary.
pub inline fn from_dictionary(
  dictionary: [u8],
  from: Size,
  input: [u8],
  at: Size,
  run_start: Size,
) -> Repeat {
  require from + min_copy_size <= dictionary.size, run_start <= at, at + min_copy_size <= input.size
  require at + dictionary.size - from <= max_distance
  proved require dictionary.load_le32(from) == input.load_le32(at)
  claim run_start <= result.start <= at, at + min_copy_size <= result.end <= input.size
  claim result.distance > result.start
  claim is_copy_with(dictionary, input, result.start, result.end, result.distance)

  distance = at + dictionary.size - from
  start = at - shared_suffix(input[run_start..at], dictionary[..from])
  var end = at
    + min_copy_size
    + shared_prefix(input[at + min_copy_size..], dictionary[from + min_copy_size..])

  // A repeat that gets to the dictionary's end can run on into the input's own first bytes.
  if end == distance { end = follow_forward(input, end, distance) }
  Repeat { start, end, distance }
}

// Returns how many bytes the two start with that are the same.
inline fn shared_prefix(a: [u8], b: [u8]) -> Size {
  claim result <= min(a.size, b.size), a[..result] == b[..result]

  most = min(a.size, b.size)
  var size: Size = 0
  while size + row_size <= most {
    found = differences(a, size, b, size)
    if found != 0 { return size + found.trailing_zeros() }
    size += row_size
  }

  while size + word_size <= most {
    proof words_agree(a, size, b, size)
    difference = a.load_le64(size) ^ b.load_le64(size)
    if difference != 0 { return size + difference.trailing_zeros() / 8 }
    size += word_size
  }

  while size < most and a[size] == b[size] { size += 1 }
  size
}

// Returns how many bytes the two end with that are the same. That's seldom more than a stride.
inline fn shared_suffix(a: [u8], b: [u8]) -> Size {
  claim result <= min(a.size, b.size), a[a.size - result..] == b[b.size - result..]

  var size: Size = 0
  while size < min(a.size, b.size) and a[a.size - 1 - size] == b[b.size - 1 - size] { size += 1 }
  size
}

// Returns a bit for each place where the two rows differ.
inline fn differences(input: [u8], a: Size, source: [u8], b: Size) -> u32 {
  require a + row_size <= input.size, b + row_size <= source.size
  claim every k in 0..row_size { has_bit32(result, k) == (input[a + k] != source[b + k]) }

  var found: u32 = 0
  for k in 0..row_size {
    found |= if input[a + k] != source[b + k] { u32(1) << k } else { 0 }
  }

  found
}
