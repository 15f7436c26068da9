// Finds an input's repeats, with one probe of a small hash table at each position that it visits.
// Where that misses and there's a dictionary, the dictionary's own table is probed too.
//
// Each slot of the table has the low 16 bits of a position that has been passed. At first that's
// position 0.

part of encoder

// An input is seldom in the cache, so it's asked for this far ahead of the probes.
const lookahead = 1024
const cache_line = 64

// How far a search has got. The current run of literals starts at `run_start`, and its first probe
// is at `at`.
data Cursor { run_start: Size, at: Size, uses_dictionary: Bool } where run_start <= at

// The first probe is at position 1, since position 0 has nothing before it.
inline fn Cursor.new(input: [u8]) -> Cursor {
  for line in 0..min(input.size, lookahead) by cache_line { input.prefetch(line) }
  Cursor { run_start: 0, at: 1, uses_dictionary: false }
}

// Moves past a repeat. Only one from a dictionary reaches before the input's start, and testing for
// a dictionary first lets the code that has none drop that compare.
inline fn Cursor.pass(edit self, repeat: Repeat, input: [u8], dictionary: read Dictionary?) {
  input.prefetch(repeat.end + lookahead)
  is_from_dictionary = dictionary is not none and repeat.distance > repeat.start
  self = Cursor {
    run_start: repeat.end,
    at: repeat.end,
    uses_dictionary: @uses_dictionary or is_from_dictionary,
  }
}

// Returns the repeat that ends the current run, or none if the rest of the input is literals.
// `is_near` promises that a copy can reach right across the input, so a slot has a whole position.
inline fn next_repeat<bits>(
  input: [u8],
  dictionary: read Dictionary?,
  edit table: [u16; 1 << bits],
  cursor: Cursor,
  is_near: Bool,
) -> Repeat? {
  require cursor.run_start <= input.size, not is_near or input.size <= max_distance
  proved require has_passed(table, cursor.at)
  spec expected = chosen_from<bits>(input, dictionary, old table, cursor.run_start, cursor.at)
  claim if result is none { expected == only_literals(input[cursor.run_start..]) }
  claim if result is some(repeat) {
    later = chosen_from<bits>(input, dictionary, table, repeat.end, repeat.end)
    is_repeat(input, dictionary, cursor.run_start, repeat)
      and has_passed(table, repeat.end)
      and expected == with_repeat(input, cursor.run_start, repeat, later)
  }

  // A probe reads a whole word, so none is made in the last seven bytes.
  probes_end = input.size - word_size + 1
  run_start = cursor.run_start
  var at: Size = cursor.at, stride: Stride = 1
  while at < probes_end {
    spec next_end = stride_end_from(input, at, stride)

    invariant expected == rest<bits>(input, dictionary, table, run_start, at, stride, next_end)

    // Misses aren't counted, since it's known where this stride's last one would be.
    stride_end = min(at + stride * misses_per_stride, probes_end)
    while at < stride_end {
      invariant expected == rest<bits>(input, dictionary, table, run_start, at, stride, stride_end)

      if probe<bits>(input, dictionary, edit table, run_start, at, is_near) is some(repeat) {
        // The positions inside a repeat aren't visited. Noting one near its end finds more repeats.
        if repeat.end < probes_end { _ = note<bits>(input, edit table, repeat.end - 2) }
        return repeat
      }

      at += stride
    }

    stride = pace.next(stride)
  }

  none
}

// Notes this position, and returns the repeat that it's in if the table or the dictionary has one.
inline fn probe<bits>(
  input: [u8],
  dictionary: read Dictionary?,
  edit table: [u16; 1 << bits],
  run_start: Size,
  at: Size,
  is_near: Bool,
) -> Repeat? {
  require run_start <= at, at + word_size <= input.size, not is_near or input.size <= max_distance
  proved require has_passed(table, at)
  spec slot = slot_for<bits>(input.load_le64(at))
  claim result == repeat_at(input, dictionary, (old table)[slot], run_start, at)
  claim if result is some(repeat) { is_repeat(input, dictionary, run_start, repeat) }

  low_bits = note<bits>(input, edit table, at)
  from: Size = if is_near { low_bits } else { latest_with(low_bits, at) }
  if input.load_le32(from) == input.load_le32(at) {
    hit = Hit { at, from }
    end = repeats.end_of(input, hit)
    Repeat { start: repeats.start_of(input, hit, run_start), end, distance: at - from }
  } else if dictionary is some(given)
      and dictionaries.probe(given, input.load_le64(at), at) is some(found) {
    repeats.from_dictionary(given.bytes, found, input, at, run_start)
  } else {
    none
  }
}

// Puts a position in its slot, and returns what the slot had.
inline fn note<bits>(input: [u8], edit table: [u16; 1 << bits], at: Size) -> u16 {
  require at + word_size <= input.size

  replace(edit table[slot_for<bits>(input.load_le64(at))], u16.wrap(at))
}

// The last position before `at` with these low bits. If the slot is too old for a copy to reach,
// that's some other position, which is as safe to compare with as a hash collision is.
inline fn latest_with(low_bits: u16, at: Size) -> Int {
  claim if low_bits < at { result >= 0 }

  at - 1 - Int(u16.wrap(at - 1) -% low_bits)
}

// Whether every slot has a position before `at`.
spec fn has_passed(table: [u16], at: Int) -> Bool {
  every low_bits in table { low_bits < at }
}

// Whether a record can give this stretch of the input, after a run that starts at `run_start`.
spec fn is_repeat(
  input: [u8],
  dictionary: read Dictionary?,
  run_start: Int,
  repeat: Repeat,
) -> Bool {
  run_start <= repeat.start
    and format.is_copy_with(bytes_of(dictionary), input, repeat.start, repeat.end, repeat.distance)
}
