// FORMAT.md as spec functions, which say what any bytes mean as a block. The package's claims are
// stated in these terms. They use none of its code or constants, so that a slip there can't be here
// too.

part proofs/format

import leb128
import ./damage { Damaged }

// Where the parts of a block are. A plain block is all literals, and has no records.
pub spec data Layout {
  original_size: Int,
  literals_start: Int,
  records_start: Int,
  block_size: Int,
  dictionary_id: u32?,
}

// The layout of the block that the bytes start with.
pub spec fn layout(bytes: [u8]) -> Layout fails Damaged {
  if bytes.size == 0 { fail :truncated }
  is_packed = bytes[0] >= 0x80
  has_id = bytes[0] >= 0xc0
  width = Int(bytes[0]) - if has_id { 0xc0 } else if is_packed { 0x80 } else { 0 }
  if width > 7 { fail :bad_header }
  literals_start = 1 + if has_id { 3 * width + 4 } else if is_packed { 3 * width } else { width }
  if literals_start > bytes.size { fail :truncated }

  original_size = number(bytes, 1, width)
  records_start = literals_start
    + if is_packed { number(bytes, 1 + width, width) } else { original_size }
  block_size = records_start + if is_packed { 3 * number(bytes, 1 + 2 * width, width) } else { 0 }
  if block_size > bytes.size { fail :truncated }
  dictionary_id = if has_id { some(u32(number(bytes, 1 + 3 * width, 4))) } else { none }
  Layout { original_size, literals_start, records_start, block_size, dictionary_id }
}

pub spec fn number(bytes: [u8], at: Int, width: Int) -> Int {
  require 0 <= at <= at + width <= bytes.size

  little_endian(bytes[at..at + width])
}

// The original bytes of a block that has nothing after it. If it names a dictionary, these are that
// dictionary's bytes. If it names none, they're ignored.
pub spec fn decoded(block: [u8], dictionary: [u8]) -> [u8] fails Damaged {
  parts = layout(block)
  if parts.block_size < block.size { fail :trailing_bytes }
  unpacked(
    if parts.dictionary_id is none { [] } else { dictionary },
    block[parts.literals_start..parts.records_start],
    block[parts.records_start..],
    parts.original_size,
  )
}

// The literals that no record takes come last, and that has to give exactly the original size.
pub spec fn unpacked(dictionary: [u8], literals: [u8], records: [u8], original_size: Int) -> [u8]
    fails Damaged {
  done = after_records(dictionary, literals, records, original_size)
  output = done.output + literals[done.used..]
  if output.size != original_size { fail :bad_literals }
  output
}

// How many bytes of the literals have been taken, and what has been output.
pub spec data Progress { used: Int, output: List<u8> }

// Records are stored last first, so the one at the front is decoded after all the others.
pub spec fn after_records(
  dictionary: [u8],
  literals: [u8],
  records: [u8],
  original_size: Int,
) -> Progress fails Damaged {
  decreases records.size
  claim if succeeds { 0 <= result.used <= literals.size }

  if records.size < 3 { return Progress { used: 0, output: [] } }
  before = after_records(dictionary, literals, records[3..], original_size)
  between = after_run(literals, Int(records[0]) % 16, original_size, before)
  distance = 1 + Int(records[1]) + 256 * Int(records[2])
  after_copy(dictionary, literals, Int(records[0]) / 16, distance, original_size, between)
}

pub spec fn after_run(literals: [u8], code: Int, original_size: Int, before: Progress) -> Progress
    fails Damaged {
  require 0 <= code, 0 <= before.used <= literals.size

  (size, start) = length_at(literals, before.used, code)
  if start + size > literals.size or before.output.size + size > original_size {
    fail :bad_literals
  }

  Progress { used: start + size, output: before.output + literals[start..start + size] }
}

pub spec fn after_copy(
  dictionary: [u8],
  literals: [u8],
  code: Int,
  distance: Int,
  original_size: Int,
  before: Progress,
) -> Progress fails Damaged {
  require 0 <= code, 1 <= distance, 0 <= before.used <= literals.size

  (length, used) = length_at(literals, before.used, code)
  if distance > dictionary.size + before.output.size { fail :copy_before_start }
  if before.output.size + 4 + length > original_size { fail :copy_past_end }
  Progress { used, output: with_copy(dictionary, before.output, distance, 4 + length) }
}

// A copy is made a byte at a time, so one that's longer than its distance reads its own bytes.
pub spec fn with_copy(dictionary: [u8], output: [u8], distance: Int, size: Int) -> [u8] {
  require 1 <= distance <= dictionary.size + output.size, 0 <= size
  claim result.size == output.size + size

  if size == 0 { return output }
  before = with_copy(dictionary, output, distance, size - 1)
  before + [byte_at(dictionary, before, before.size - distance)]
}

// The dictionary stands just before the output, so its positions are below 0.
pub spec fn byte_at(dictionary: [u8], output: [u8], at: Int) -> u8 {
  require -dictionary.size <= at < output.size

  if at < 0 { dictionary[dictionary.size + at] } else { output[at] }
}

// The length that a record's four bits stand for, and where the literals go on after its varint.
pub spec fn length_at(literals: [u8], at: Int, code: Int) -> (Int, Int) fails Damaged {
  require 0 <= at <= literals.size

  if code < 15 { return (code, at) }
  (extra, varint_size) = (leb128.first(literals[at..]), leb128.end(literals[at..], 0))
  if varint_size == 0 or extra > 1 << 56 { fail :bad_length }
  (15 + Int(extra), at + varint_size)
}

// The varint that a length puts among the literals, if it's written as shortly as it can be. A
// length that fits in its four bits has none.
pub spec fn varint_of(length: Int) -> [u8] {
  if length < 15 { [] } else { leb128.encoding(length - 15) }
}

// The three bytes of the record for a run and a copy of these sizes.
pub spec fn record_of(run: Int, copy_size: Int, distance: Int) -> [u8] {
  require 0 <= run, 4 <= copy_size, 1 <= distance <= 65_536

  [
    u8(min(run, 15) + 16 * min(copy_size - 4, 15)),
    u8((distance - 1) % 256),
    u8((distance - 1) / 256),
  ]
}

// Whether these records take all of these literals, and give the input's first `end` bytes.
pub spec fn gives_prefix(
  dictionary: [u8],
  literals: [u8],
  records: [u8],
  input: [u8],
  end: Int,
) -> Bool {
  opaque
  0 <= end <= input.size
    and records.size % 3 == 0
    and after_records(dictionary, literals, records, input.size) returns done
    and done == Progress { used: literals.size, output: input[..end] }
}

// Whether these records are refused without a dictionary, for reaching into it.
pub spec fn needs_dictionary(literals: [u8], records: [u8], original_size: Int) -> Bool {
  opaque
  after_records([], literals, records, original_size) fails :copy_before_start
}

// Whether they give that prefix with the dictionary, and need it just if they're said to use it.
pub spec fn is_written(
  dictionary: [u8],
  uses_dictionary: Bool,
  literals: [u8],
  records: [u8],
  input: [u8],
  end: Int,
) -> Bool {
  gives_prefix(dictionary, literals, records, input, end)
    and if uses_dictionary {
      needs_dictionary(literals, records, input.size)
    } else {
      gives_prefix([], literals, records, input, end)
    }
}

// The same, for a finished body and the whole input.
pub spec fn gives_all(
  dictionary: [u8],
  uses_dictionary: Bool,
  literals: [u8],
  records: [u8],
  input: [u8],
) -> Bool {
  unpacked(
    if uses_dictionary { dictionary } else { [] },
    literals,
    records,
    input.size,
  ) returns original
    and original == input
    and (not uses_dictionary
      or unpacked([], literals, records, input.size) fails :copy_before_start)
}

// Whether each byte from `start` to `end` is the same as the one that's `distance` before it.
pub spec fn is_copy(bytes: [u8], start: Int, end: Int, distance: Int) -> Bool {
  1 <= distance <= start <= end <= bytes.size
    and every i in start..end { bytes[i] == bytes[i - distance] }
}

// The same, for a copy that may start in the dictionary.
pub spec fn is_copy_with(
  dictionary: [u8],
  bytes: [u8],
  start: Int,
  end: Int,
  distance: Int,
) -> Bool {
  1 <= distance <= dictionary.size + start
    and 0 <= start <= end <= bytes.size
    and every i in start..end { bytes[i] == byte_at(dictionary, bytes, i - distance) }
}
