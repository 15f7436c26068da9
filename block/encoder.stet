// Finds an input's repeats, with one probe of a small hash table at each position that it visits.

import ./pace { Pace }
import ./record { Distance, min_copy_size }
import ./writer { Body, Gap, Repeat }

// The table takes 16 KiB of stack, so it stays in the first-level cache.
const table_bits = 13

// A small input gets a small table, since clearing the large one would be much of its time.
const small_table_bits = 10

// Hashing more bytes than the shortest copy has favors long repeats. That makes fewer records,
// which speeds up both directions.
const hashed_bytes = 6

// A probe reads a whole word, so none is made in the last seven bytes.
const word_size = 8

// Writes the input's literals and records at the start of `body`. Returns none if they don't fit.
pub fn pack(input: [u8], edit body: [u8]) -> Body? {
  claim if result is some(done) { done.size() <= body.size }

  if input.size <= 1 << small_table_bits {
    pack_with_table<small_table_bits>(input, edit body)
  } else {
    pack_with_table<table_bits>(input, edit body)
  }
}

simd fn pack_with_table<bits>(input: [u8], edit body: [u8]) -> Body? {
  claim if result is some(done) { done.size() <= body.size }

  // Each slot has the low 16 bits of a position that has been passed. At first that's position 0.
  var table = [u16(0); 1 << bits]
  var gap = Gap { start: 0, end: body.size }
  var run_start: Size = 0, at: Size = 1, speed: Pace = pace.slowest
  while at + word_size <= input.size {
    invariant every low_bits in table { low_bits < at }

    word = input.load_le64(at)
    distance = distance_to(replace(edit table[slot_for<bits>(word)], u16.wrap(at)), at)
    if input.load_le32(at - distance) != u32.wrap(word) {
      at += pace.stride(speed)
      speed = pace.after_miss(speed)
      continue
    }

    repeat = Repeat {
      start: repeat_start(input, at, distance, run_start),
      end: repeat_end(input, at + min_copy_size, distance),
      distance,
    }

    gap = try writer.add(input, run_start, repeat, edit body, gap)
    run_start = repeat.end
    at = repeat.end
    speed = pace.slowest

    // The positions inside a repeat aren't visited. Noting one near its end finds more repeats.
    if at + word_size <= input.size {
      table[slot_for<bits>(input.load_le64(at - 2))] = u16.wrap(at - 2)
    }
  }

  writer.finish(input[run_start..], edit body, gap)
}

// Multiplies by 2^64 over the golden ratio, which spreads the bytes over the top bits.
inline fn slot_for<bits>(word: u64) -> Size {
  Int(((word <<% (64 - 8 * hashed_bytes)) *% 0x9e37_79b9_7f4a_7c15) >> (64 - bits))
}

// How far it is back to the nearest position with these low bits. If the slot is too old for a copy
// to reach, that's some other position, which is as safe to compare with as a hash collision is.
inline fn distance_to(low_bits: u16, at: Size) -> Distance {
  claim if low_bits < at { result <= at }

  Int(u16.wrap(at - 1) -% low_bits) + 1
}

// Follows a repeat backward from `from`, a word at a time, but not into what has been written
// already.
inline fn repeat_start(input: [u8], from: Size, distance: Distance, run_start: Size) -> Size {
  var at: Size = from
  while at >= distance + word_size {
    difference = input.load_le64(at - word_size) ^ input.load_le64(at - word_size - distance)
    at -= difference.leading_zeros() / 8
    if difference != 0 or at <= run_start { return max(at, run_start) }
  }

  while at > run_start and at > distance and input[at - 1] == input[at - 1 - distance] { at -= 1 }
  at
}

// Follows a repeat forward from `from`, a word at a time.
inline fn repeat_end(input: [u8], from: Size, distance: Distance) -> Size {
  var at: Size = from
  while at + word_size <= input.size {
    difference = input.load_le64(at) ^ input.load_le64(at - distance)
    if difference != 0 { return at + difference.trailing_zeros() / 8 }
    at += word_size
  }

  while at < input.size and input[at] == input[at - distance] { at += 1 }
  at
}
