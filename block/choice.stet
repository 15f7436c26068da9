// Says which body the encoder chooses for an input, in terms that don't mention a buffer. Writing
// and measuring are each proved to follow it, and so they agree, whatever room they're given.
//
// No rule needs the choice to be a good one, so this calls the encoder's own hash and compares.

part of encoder

// No slice in a running program has more items than this, so it's no limit on a caller. But a
// proof's lists can be any size, so a spec function that passes one to real code has to require it.
pub const max_input_size = 1 << 48

pub spec data Parts { literals: List<u8>, records: List<u8>, uses_dictionary: Bool }

pub spec fn Parts.size(self) -> Int { @literals.size + @records.size }

// Whether these are the sizes of the parts, or none just if they take more than `room` bytes.
pub spec fn Parts.has_sizes(self, body: Body?, room: Int) -> Bool {
  match body {
    some(done) => @size() <= room
      and done.literals_size == @literals.size
      and 3 * done.record_count == @records.size
      and done.uses_dictionary == @uses_dictionary
    none => @size() > room
  }
}

// Whether these bytes start with the parts.
pub spec fn Parts.are_in(self, body: [u8]) -> Bool {
  @size() <= body.size
    and body[..@literals.size] == @literals
    and body[@literals.size..@size()] == @records
}

// Whether `body` starts with these parts, which have these sizes and decode to the input. There are
// no sizes just if the parts don't fit.
pub spec fn is_packed(
  input: [u8],
  dictionary: read Dictionary?,
  parts: Parts,
  body: [u8],
  sizes: Body?,
) -> Bool {
  parts.has_sizes(sizes, body.size)
    and if sizes is some(done) {
      parts.are_in(body) and done.gives(bytes_of(dictionary), body, input)
    } else {
      true
    }
}

// Whether the parts are the size of what's outside the gap, and of what's still to be written.
spec fn Parts.add_up(self, later: Parts, room: Int, gap: Gap, uses_dictionary: Bool) -> Bool {
  gap.end <= room
    and @literals.size == gap.start + later.literals.size
    and @records.size == later.records.size + room - gap.end
    and @uses_dictionary == (uses_dictionary or later.uses_dictionary)
}

// Whether the parts are what's on the two sides of the gap, and then what's still to be written.
spec fn Parts.are_begun_in(self, body: [u8], gap: Gap, later: Parts) -> Bool {
  gap.end <= body.size
    and @literals == body[..gap.start] + later.literals
    and @records == later.records + body[gap.end..]
}

pub spec fn chosen(input: [u8], dictionary: read Dictionary?) -> Parts {
  require input.size <= max_input_size

  if input.size <= small_size {
    chosen_with<small_table_bits>(input, dictionary)
  } else {
    chosen_with<table_bits>(input, dictionary)
  }
}

spec fn chosen_with<bits>(input: [u8], dictionary: read Dictionary?) -> Parts {
  require input.size <= max_input_size

  chosen_from<bits>(input, dictionary, [u16(0); 1 << bits], 0, 1)
}

// What's still to be written, when a run starts and its first probe is at `at`.
spec fn chosen_from<bits>(
  input: [u8],
  dictionary: read Dictionary?,
  table: [u16; 1 << bits],
  run_start: Int,
  at: Int,
) -> Parts {
  require 0 <= run_start <= min(at, input.size), input.size <= max_input_size

  rest<bits>(input, dictionary, table, run_start, at, 1, stride_end_from(input, at, 1))
}

// What's still to be written, when the next probe is at `at`.
spec fn rest<bits>(
  input: [u8],
  dictionary: read Dictionary?,
  table: [u16; 1 << bits],
  run_start: Int,
  at: Int,
  stride: Stride,
  stride_end: Int,
) -> Parts {
  opaque

  require 0 <= run_start <= min(at, input.size), input.size <= max_input_size
  decreases (max(input.size - at, 0), Int(at >= stride_end))
  claim result.records.size % 3 == 0

  if at + word_size > input.size { return only_literals(input[run_start..]) }

  if at >= stride_end {
    next = pace.next(stride)
    return rest<bits>(
      input,
      dictionary,
      table,
      run_start,
      at,
      next,
      stride_end_from(input, at, next),
    )
  }

  slot = slot_for<bits>(input.load_le64(at))
  var noted = table
  noted[slot] = u16.wrap(at)
  repeat = repeat_at(input, dictionary, table[slot], run_start, at)
    else return rest<bits>(input, dictionary, noted, run_start, at + stride, stride, stride_end)

  end = repeat.end
  if end + word_size <= input.size {
    noted[slot_for<bits>(input.load_le64(end - 2))] = u16.wrap(end - 2)
  }

  later = rest<bits>(input, dictionary, noted, end, end, 1, stride_end_from(input, end, 1))
  with_repeat(input, run_start, repeat, later)
}

spec fn only_literals(literals: [u8]) -> Parts {
  Parts { literals, records: [], uses_dictionary: false }
}

// The parts for a run and the repeat that ends it, and then for all that comes later.
spec fn with_repeat(input: [u8], run_start: Int, repeat: Repeat, later: Parts) -> Parts {
  require 0 <= run_start <= repeat.start, repeat.end <= input.size

  run = input[run_start..repeat.start]
  copy_size = repeat.end - repeat.start
  Parts {
    literals: format.varint_of(run.size) + run + format.varint_of(copy_size - 4) + later.literals,
    records: later.records + format.record_of(run.size, copy_size, repeat.distance),
    uses_dictionary: repeat.distance > repeat.start or later.uses_dictionary,
  }
}

spec fn stride_end_from(input: [u8], at: Int, stride: Stride) -> Int {
  min(at + stride * misses_per_stride, input.size - word_size + 1)
}

// The repeat that a probe finds, if its slot has these bits.
spec fn repeat_at(
  input: [u8],
  dictionary: read Dictionary?,
  low_bits: u16,
  run_start: Int,
  at: Int,
) -> Repeat? {
  opaque

  require 0 <= run_start <= at, at + word_size <= input.size <= max_input_size
  claim if result is some(repeat) { run_start <= repeat.start <= at < repeat.end <= input.size }

  word = input.load_le64(at)
  from = latest_with(low_bits, at)
  if from >= 0 and input.load_le32(from) == u32.wrap(word) {
    hit = Hit { at, from }
    proof repeats.hit_matches(input, hit)
    end = repeats.end_of(input, hit)
    Repeat { start: repeats.start_of(input, hit, run_start), end, distance: at - from }
  } else if dictionary is some(given) and dictionaries.probe(given, word, at) is some(found) {
    repeats.from_dictionary(given.bytes, found, input, at, run_start)
  } else {
    none
  }
}
