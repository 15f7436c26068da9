// Facts about the format alone, which the proofs of the code cite.

part of format

// Bytes that repeat at a distance are the ones that a copy gives.
pub proof fn copy_gives(dictionary: [u8], bytes: [u8], start: Int, end: Int, distance: Int) {
  require is_copy_with(dictionary, bytes, start, end, distance)
  decreases end - start
  claim with_copy(dictionary, bytes[..start], distance, end - start) == bytes[..end]

  if end > start { copy_gives(dictionary, bytes, start, end - 1, distance) }
}

// The first record that's refused gives the reason, whatever is decoded after it.
pub proof fn first_refusal_counts(
  dictionary: [u8],
  literals: [u8],
  records: [u8],
  later: Int,
  original_size: Int,
) {
  require 0 <= later <= records.size, later % 3 == 0
  decreases later
  claim if after_records(dictionary, literals, records[later..], original_size) fails reason {
    after_records(dictionary, literals, records, original_size) fails reason
  }

  if later > 0 {
    first_refusal_counts(dictionary, literals, records[3..], later - 3, original_size)
  }
}

// A run and a true repeat, written as the format says, carry the output on to the repeat's end.
proof fn one_more_record(
  dictionary: [u8],
  literals: [u8],
  records: [u8],
  input: [u8],
  run_start: Int,
  start: Int,
  end: Int,
  distance: Int,
) {
  require gives_prefix(dictionary, literals, records, input, run_start),
    is_copy_with(dictionary, input, start, end, distance)
  require 0 <= run_start <= start, start + 4 <= end, distance <= 65_536, input.size <= 1 << 56

  spec run = start - run_start
  spec more = varint_of(run) + input[run_start..start] + varint_of(end - start - 4)
  spec all_records = record_of(run, end - start, distance) + records
  claim gives_prefix(dictionary, literals + more, all_records, input, end)

  all = literals + more
  used = literals.size + varint_of(run).size + run
  more_literals(dictionary, literals, more, records, input.size)
  copy_gives(dictionary, input, start, end, distance)

  // The run carries the output to the repeat's start, and the copy carries it to its end.
  prove after_run(all, min(run, 15), input.size, Progress {
    used: literals.size,
    output: input[..run_start],
  }) == Progress { used, output: input[..start] }

  prove after_copy(dictionary, all, min(end - start - 4, 15), distance, input.size, Progress {
    used,
    output: input[..start],
  }) == Progress { used: all.size, output: input[..end] }
}

// The first copy that reaches into the dictionary makes the records need it, and no later record
// undoes that.
pub proof fn one_more_written(
  dictionary: [u8],
  has_used: Bool,
  literals: [u8],
  records: [u8],
  input: [u8],
  run_start: Int,
  start: Int,
  end: Int,
  distance: Int,
) {
  require is_written(dictionary, has_used, literals, records, input, run_start)
  require is_copy_with(dictionary, input, start, end, distance)
  require 0 <= run_start <= start, start + 4 <= end, distance <= 65_536, input.size <= 1 << 56

  spec run = start - run_start
  spec more = varint_of(run) + input[run_start..start] + varint_of(end - start - 4)
  spec all_records = record_of(run, end - start, distance) + records
  claim is_written(
    dictionary,
    has_used or distance > start,
    literals + more,
    all_records,
    input,
    end,
  )

  one_more_record(dictionary, literals, records, input, run_start, start, end, distance)
  more_literals([], literals, more, records, input.size)
  prove all_records[3..] == records
  if not has_used {
    if distance <= start {
      one_more_record([], literals, records, input, run_start, start, end, distance)
    } else {
      all = literals + more
      used = literals.size + varint_of(run).size + run
      length_reads_back(all, used, end - start - 4)
      prove needs_dictionary(all, all_records, input.size)
    }
  }
}

// The rest of the input can follow as literals.
pub proof fn last_literals(
  dictionary: [u8],
  has_used: Bool,
  literals: [u8],
  records: [u8],
  input: [u8],
  end: Int,
) {
  require 0 <= end <= input.size, is_written(dictionary, has_used, literals, records, input, end)
  claim records.size % 3 == 0,
    gives_all(dictionary, has_used, literals + input[end..], records, input)

  more_literals(dictionary, literals, input[end..], records, input.size)
  more_literals([], literals, input[end..], records, input.size)
}

// A block that names no dictionary decodes to what its body gives, whichever one is passed.
pub proof fn unnamed_decodes(dictionary: [u8], bytes: [u8], input: [u8]) {
  require layout(bytes) succeeds

  spec parts = layout(bytes)

  require parts.original_size == input.size, parts.dictionary_id is none
  require gives_all(
    [],
    false,
    bytes[parts.literals_start..parts.records_start],
    bytes[parts.records_start..parts.block_size],
    input,
  )

  claim decoded(bytes[..parts.block_size], dictionary) == input

  // Cutting off what follows the block doesn't move its parts.
  prove layout(bytes[..parts.block_size]) == parts
}

// A body that uses a dictionary decodes with it, once it's been moved behind a header that names
// it.
pub proof fn naming_decodes(dictionary: [u8], unnamed: [u8], named: [u8], input: [u8]) {
  require layout(unnamed) succeeds, layout(named) succeeds

  spec before = layout(unnamed)
  spec after = layout(named)

  require before.original_size == after.original_size == input.size, after.dictionary_id is not none
  require after.records_start - after.literals_start == before.records_start - before.literals_start
  require named[after.literals_start..after.block_size]
    == unnamed[before.literals_start..before.block_size]
  require gives_all(
    dictionary,
    true,
    unnamed[before.literals_start..before.records_start],
    unnamed[before.records_start..before.block_size],
    input,
  )

  claim decoded(named[..after.block_size], dictionary) == input
  claim decoded(named[..after.block_size], []) fails :copy_before_start

  block = named[..after.block_size]
  prove layout(block) == after
}

// Records that were accepted, or that reached too far back, don't look at literals that are added
// later.
proof fn more_literals(
  dictionary: [u8],
  literals: [u8],
  more: [u8],
  records: [u8],
  original_size: Int,
) {
  decreases records.size
  claim if after_records(dictionary, literals, records, original_size) returns done {
    after_records(dictionary, literals + more, records, original_size) == done
  }

  claim if after_records(dictionary, literals, records, original_size) fails :copy_before_start {
    after_records(dictionary, literals + more, records, original_size) fails :copy_before_start
  }

  if records.size >= 3 {
    more_literals(dictionary, literals, more, records[3..], original_size)
  }

  if records.size >= 3
      and after_records(dictionary, literals, records[3..], original_size) returns before {
    length_ignores_more(literals, more, before.used, Int(records[0]) % 16)
    if after_run(literals, Int(records[0]) % 16, original_size, before) returns between {
      length_ignores_more(literals, more, between.used, Int(records[0]) / 16)
    }
  }
}

proof fn length_ignores_more(literals: [u8], more: [u8], at: Int, code: Int) {
  require 0 <= at <= literals.size
  claim if length_at(literals, at, code) returns length {
    length_at(literals + more, at, code) == length
  }

  varint_ignores_more(literals[at..], more)
}

proof fn varint_ignores_more(bytes: [u8], more: [u8]) {
  claim every i in 0..10 {
    if leb128.end(bytes, i) > 0 { leb128.end(bytes + more, i) == leb128.end(bytes, i) }
  }

  claim every size in 0..=bytes.size {
    leb128.value(bytes + more, size) == leb128.value(bytes, size)
  }
}

// A length is read as it was written.
pub proof fn length_reads_back(literals: [u8], at: Int, length: Int) {
  require 0 <= length <= 1 << 56, appears_at(literals, varint_of(length), at)
  claim length_at(literals, at, min(length, 15)) == (length, at + varint_of(length).size)
}

// Two plain blocks, or two packed ones, only have the same layout if they have the same header.
pub proof fn same_header(one: [u8], other: [u8]) {
  require layout(one) succeeds, layout(other) succeeds, layout(one) == layout(other)
  require (one[0] < 0x80) == (other[0] < 0x80)

  spec size = layout(one).literals_start
  claim one[..size] == other[..size]

  width = Int(one[0]) % 8
  little_endian_same(one[1..1 + width], other[1..1 + width])
  if one[0] >= 0x80 {
    little_endian_same(one[1 + width..1 + 2 * width], other[1 + width..1 + 2 * width])
    little_endian_same(one[1 + 2 * width..1 + 3 * width], other[1 + 2 * width..1 + 3 * width])
  }

  if one[0] >= 0xc0 {
    little_endian_same(one[size - 4..size], other[size - 4..size])
  }
}
