// Turns an input into the body of a packed block, or works out that body's size. Both take their
// repeats from search.stet, and choice.stet tells the prover which those are.

part choice, search, proofs/encoder

import ./dictionary as dictionaries { Dictionary, bytes_of }
import ./format
import ./hash { slot_for }
import ./pace { Stride, misses_per_stride }
import ./record { max_distance }
import ./repeats { Hit, word_size }
import ./writer { Body, Gap, Repeat }

// The table takes 16 KiB of stack, so it stays in the first-level cache.
const table_bits = 13

// A small input gets a small table, since clearing the large one would be much of its time.
const small_table_bits = 10
const small_size = 1 << small_table_bits

// Writes the input's literals and records at the start of `body`. Returns none if they don't fit.
pub inline fn pack(input: [u8], edit body: [u8], dictionary: read Dictionary?) -> Body? {
  claim is_packed(input, dictionary, chosen(input, dictionary), body, result)

  if dictionary is some(given) {
    if input.size <= small_size {
      pack_with_dictionary<small_table_bits>(input, edit body, given)
    } else {
      pack_with_dictionary<table_bits>(input, edit body, given)
    }
  } else if input.size <= small_size {
    pack_near<small_table_bits>(input, edit body)
  } else if input.size <= max_distance {
    pack_near<table_bits>(input, edit body)
  } else {
    pack_far(input, edit body)
  }
}

// This has its own copy of the code, so that an input with no dictionary pays nothing for it.
simd fn pack_with_dictionary<bits>(input: [u8], edit body: [u8], dictionary: Dictionary) -> Body? {
  claim is_packed(input, dictionary, chosen_with<bits>(input, dictionary), body, result)

  write_repeats<bits>(input, edit body, dictionary, is_near: false)
}

// In an input that a copy can reach right across, a slot has a whole position. That makes a probe
// quicker, so those inputs get their own copy of the code.
simd fn pack_near<bits>(input: [u8], edit body: [u8]) -> Body? {
  require input.size <= max_distance
  claim is_packed(input, none, chosen_with<bits>(input, none), body, result)

  write_repeats<bits>(input, edit body, none, is_near: true)
}

simd fn pack_far(input: [u8], edit body: [u8]) -> Body? {
  claim is_packed(input, none, chosen_with<table_bits>(input, none), body, result)

  write_repeats<table_bits>(input, edit body, none, is_near: false)
}

// Writes a record for each repeat that the search finds, and then the literals that are left.
inline fn write_repeats<bits>(
  input: [u8],
  edit body: [u8],
  dictionary: read Dictionary?,
  is_near: Bool,
) -> Body? {
  require not is_near or input.size <= max_distance
  spec whole = chosen_with<bits>(input, dictionary)
  claim is_packed(input, dictionary, whole, body, result)

  var cursor = Cursor(input), table = [u16(0); 1 << bits], gap = Gap { start: 0, end: body.size }
  loop {
    spec later = chosen_from<bits>(input, dictionary, table, cursor.run_start, cursor.at)

    // What's been written is the start of the chosen body, and decodes to the input so far.
    invariant whole.add_up(later, body.size, gap, cursor.uses_dictionary)
    invariant whole.are_begun_in(body, gap, later), is_written(input, dictionary, cursor, body, gap)

    repeat = next_repeat<bits>(input, dictionary, edit table, cursor, is_near) else break
    proof repeat_follows(input, dictionary, cursor, body, gap, repeat)
    gap = try writer.add(input, cursor.run_start, repeat, edit body, gap)
    cursor.pass(repeat, input, dictionary)
  }

  proof literals_follow(input, dictionary, cursor, body, gap)
  writer.finish(input[cursor.run_start..], edit body, gap, cursor.uses_dictionary)
}

// Returns what `pack` would for a body of `room` bytes, and writes nothing.
pub fn measure(input: [u8], room: Size, dictionary: read Dictionary?) -> Body? {
  claim chosen(input, dictionary).has_sizes(result, room)

  if input.size <= small_size {
    measure_repeats<small_table_bits>(input, room, dictionary)
  } else {
    measure_repeats<table_bits>(input, room, dictionary)
  }
}

// Goes through the same repeats as `write_repeats`, and only keeps track of the gap.
simd fn measure_repeats<bits>(input: [u8], room: Size, dictionary: read Dictionary?) -> Body? {
  spec whole = chosen_with<bits>(input, dictionary)
  claim whole.has_sizes(result, room)

  var cursor = Cursor(input), table = [u16(0); 1 << bits], gap = Gap { start: 0, end: room }
  loop {
    spec later = chosen_from<bits>(input, dictionary, table, cursor.run_start, cursor.at)

    invariant whole.add_up(later, room, gap, cursor.uses_dictionary)

    repeat = next_repeat<bits>(input, dictionary, edit table, cursor, is_near: false) else break
    gap = try writer.measure_add(cursor.run_start, repeat, gap)
    cursor.pass(repeat, input, dictionary)
  }

  writer.measure_finish(input.size - cursor.run_start, room, gap, cursor.uses_dictionary)
}
