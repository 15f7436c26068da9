// Finds an input's repeats, with one probe of a small hash table at each position that it visits.
// Where that misses and there's a dictionary, the dictionary's own table is probed too.

part choice

import ./dictionary as dictionaries { Dictionary, bytes_of }
import ./format
import ./hash { slot_for }
import ./pace { Stride, misses_per_stride }
import ./record { max_distance }
import ./repeats { Hit, word_size }
import ./writer { Body, Gap, Repeat }

// The table takes 16 KiB of stack, so it stays in the first-level cache.
const table_bits = 13

// A small input gets a small table, since clearing the large one would be much of its time.
const small_table_bits = 10
const small_size = 1 << small_table_bits

// An input is seldom in the cache, so it's asked for this far ahead of the probes.
const lookahead = 1024
const cache_line = 64

// Writes the input's literals and records at the start of `body`. Returns none if they don't fit.
pub inline fn pack(input: [u8], edit body: [u8], dictionary: read Dictionary?) -> Body? {
  claim if result is some(done) { done.size() <= body.size }
  claim if result is some(done) { done.gives(bytes_of(dictionary), body, input) }
  claim chosen(input, dictionary).has_sizes(result, body.size)
  claim if result is not none { chosen(input, dictionary).are_in(body) }

  if dictionary is some(given) {
    if input.size <= small_size {
      pack_with_dictionary<small_table_bits>(input, edit body, given)
    } else {
      pack_with_dictionary<table_bits>(input, edit body, given)
    }
  } else if input.size <= small_size {
    pack_near<small_table_bits>(input, edit body)
  } else if input.size <= max_distance {
    pack_near<table_bits>(input, edit body)
  } else {
    pack_far(input, edit body)
  }
}

// This has its own copy of the code, so that an input with no dictionary pays nothing for it.
simd fn pack_with_dictionary<bits>(input: [u8], edit body: [u8], dictionary: Dictionary) -> Body? {
  claim if result is some(done) { done.size() <= body.size }
  claim if result is some(done) { done.gives(dictionary.bytes, body, input) }
  claim chosen_with<bits>(input, dictionary).has_sizes(result, body.size)
  claim if result is not none { chosen_with<bits>(input, dictionary).are_in(body) }

  search<bits>(input, edit body, body.size, dictionary, is_near: false)
}

// In an input that a copy can reach right across, a slot has a whole position. That makes a probe
// quicker, so those inputs get their own copy of the code.
simd fn pack_near<bits>(input: [u8], edit body: [u8]) -> Body? {
  require input.size <= max_distance
  claim if result is some(done) { done.size() <= body.size }
  claim if result is some(done) { done.gives([], body, input) }
  claim chosen_with<bits>(input, none).has_sizes(result, body.size)
  claim if result is not none { chosen_with<bits>(input, none).are_in(body) }

  search<bits>(input, edit body, body.size, none, is_near: true)
}

simd fn pack_far(input: [u8], edit body: [u8]) -> Body? {
  claim if result is some(done) { done.size() <= body.size }
  claim if result is some(done) { done.gives([], body, input) }
  claim chosen_with<table_bits>(input, none).has_sizes(result, body.size)
  claim if result is not none { chosen_with<table_bits>(input, none).are_in(body) }

  search<table_bits>(input, edit body, body.size, none, is_near: false)
}

// Returns what `pack` would for a body of `room` bytes, and writes nothing.
pub fn measure(input: [u8], room: Size, dictionary: read Dictionary?) -> Body? {
  claim chosen(input, dictionary).has_sizes(result, room)

  if input.size <= small_size {
    measure_with_table<small_table_bits>(input, room, dictionary)
  } else {
    measure_with_table<table_bits>(input, room, dictionary)
  }
}

simd fn measure_with_table<bits>(input: [u8], room: Size, dictionary: read Dictionary?) -> Body? {
  claim chosen_with<bits>(input, dictionary).has_sizes(result, room)

  var nowhere = [u8(0); 0]
  search<bits>(input, edit nowhere, room, dictionary, is_near: false, is_dry_run: true)
}

// Finds the repeats, and gives up once they and the literals take more than `room` bytes. A dry run
// finds the same ones, and doesn't touch `body`.
inline fn search<bits>(
  input: [u8],
  edit body: [u8],
  room: Size,
  dictionary: read Dictionary?,
  is_near: Bool,
  is_dry_run: Bool = false,
) -> Body? {
  require not is_near or input.size <= max_distance, is_dry_run or room == body.size
  claim if result is some(done) { done.size() <= room }
  claim if result is some(done) and not is_dry_run { done.gives(bytes_of(dictionary), body, input) }
  spec whole = chosen_with<bits>(input, dictionary)
  claim whole.has_sizes(result, room)
  claim if result is not none and not is_dry_run { whole.are_in(body) }

  spec dictionary_bytes = bytes_of(dictionary)
  for line in 0..min(input.size, lookahead) by cache_line { input.prefetch(line) }

  // Each slot has the low 16 bits of a position that has been passed. At first that's position 0.
  var table = [u16(0); 1 << bits]
  var gap = Gap { start: 0, end: room }
  var run_start: Size = 0, at: Size = 1, stride: Stride = 1, uses_dictionary = false

  // A probe reads a whole word, so none is made in the last seven bytes.
  probes_end = input.size - word_size + 1
  while at < probes_end {
    invariant every low_bits in table { low_bits < at }
    invariant run_start <= min(at, input.size), gap.end <= room
    invariant is_dry_run
      or writer.has_written(dictionary_bytes, uses_dictionary, body, gap, input, run_start)
    invariant whole.split_at(
      rest<bits>(
        input,
        dictionary,
        table,
        run_start,
        at,
        stride,
        stride_end_from(input, at, stride),
      ),
      uses_dictionary,
      body,
      room,
      gap,
      is_dry_run,
    )

    // Misses aren't counted, since it's known where this stride's last one would be.
    var stride_end = min(at + stride * misses_per_stride, probes_end)
    while at < stride_end {
      invariant every low_bits in table { low_bits < at }
      invariant run_start <= min(at, input.size), gap.end <= room, stride_end <= probes_end
      invariant is_dry_run
        or writer.has_written(dictionary_bytes, uses_dictionary, body, gap, input, run_start)
      invariant whole.split_at(
        rest<bits>(input, dictionary, table, run_start, at, stride, stride_end),
        uses_dictionary,
        body,
        room,
        gap,
        is_dry_run,
      )

      spec has_used = uses_dictionary
      spec expected =
        repeat_at(input, dictionary, table[slot_for<bits>(input.load_le64(at))], run_start, at)
      word = input.load_le64(at)
      low_bits = replace(edit table[slot_for<bits>(word)], u16.wrap(at))
      from: Size = if is_near { low_bits } else { latest_with(low_bits, at) }
      repeat = if input.load_le32(from) == u32.wrap(word) {
        hit = Hit { at, from }
        proof repeats.hit_matches(input, hit)
        end = repeats.end_of(input, hit)
        Repeat { start: repeats.start_of(input, hit, run_start), end, distance: at - from }
      } else if dictionary is some(given) and dictionaries.probe(given, word, at) is some(found) {
        uses_dictionary = true
        repeats.from_dictionary(given.bytes, found, input, at, run_start)
      } else {
        prove expected is none
        at += stride
        continue
      }

      prove expected == repeat

      // The positions inside a repeat aren't visited. Noting one near its end finds more repeats.
      end = repeat.end
      if end < probes_end {
        table[slot_for<bits>(input.load_le64(end - 2))] = u16.wrap(end - 2)
      }

      if is_dry_run {
        gap = try writer.measure_add(run_start, repeat, gap)
      } else {
        proof format.one_more_written(
          dictionary_bytes,
          has_used,
          body[..gap.start],
          body[gap.end..],
          input,
          run_start,
          repeat.start,
          end,
          repeat.distance,
        )
        gap = try writer.add(input, run_start, repeat, edit body, gap)
      }

      input.prefetch(end + lookahead)
      (run_start, at, stride) = (end, end, 1)
      stride_end = min(at + misses_per_stride, probes_end)
    }

    stride = pace.next(stride)
  }

  if is_dry_run {
    return writer.measure_finish(input.size - run_start, room, gap, uses_dictionary)
  }

  proof format.last_literals(
    dictionary_bytes,
    uses_dictionary,
    body[..gap.start],
    body[gap.end..],
    input,
    run_start,
  )
  writer.finish(input[run_start..], edit body, gap, uses_dictionary)
}

// The last position before `at` with these low bits. If the slot is too old for a copy to reach,
// that's some other position, which is as safe to compare with as a hash collision is.
inline fn latest_with(low_bits: u16, at: Size) -> Int {
  claim if low_bits < at { result >= 0 }

  at - 1 - Int(u16.wrap(at - 1) -% low_bits)
}
