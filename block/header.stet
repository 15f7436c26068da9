// Reads and writes the header that starts each block. FORMAT.md has its layout.

import ./damage { Damaged }
import ./format
import ./record
import ./writer { Body }

const packed_flag: u8 = 0x80
const max_width = 7

// A packed block with these flags has a dictionary's id after its numbers.
const named_flags: u8 = 0xc0
pub const id_size = 4

// How many bytes each of a header's numbers takes.
type Width = Int where 0 <= it <= max_width

pub const max_plain_size = 1 + max_width

// Where the parts of a block are. A plain block is all literals, and has no records.
pub data Header {
  original_size: Size,
  literals_start: Size,
  records_start: Size,
  block_size: Size,
  dictionary_id: u32?,
} where literals_start <= records_start <= block_size

// Reads the header of the block that the bytes start with, and checks that the whole block is
// there.
pub fn read(bytes: [u8]) -> Header fails Damaged {
  claim if succeeds { 1 <= result.block_size <= bytes.size }
  claim if fails reason { format.layout(bytes) fails reason }
  claim if succeeds {
    format.layout(bytes) == format.Layout {
      original_size: result.original_size,
      literals_start: result.literals_start,
      records_start: result.records_start,
      block_size: result.block_size,
      dictionary_id: result.dictionary_id,
    }
  }

  tag = bytes.first() else fail :truncated
  width = Int(tag & max_width)
  match tag & ~max_width {
    0 => read_as(bytes, width, is_packed: false, has_id: false)
    header.packed_flag => read_as(bytes, width, is_packed: true, has_id: false)
    header.named_flags => read_as(bytes, width, is_packed: true, has_id: true)
    else => fail :bad_header
  }
}

// Each kind of block gets its own copy of this, since the header is much of a small block's time.
inline fn read_as(bytes: [u8], width: Width, is_packed: Bool, has_id: Bool) -> Header
    fails Damaged {
  numbers_end = 1 + if is_packed { 3 * width } else { width }
  literals_start = numbers_end + if has_id { id_size } else { 0 }
  if literals_start > bytes.size { fail :truncated }

  original_size = read_number(bytes, 1, width)
  literals_size = if is_packed { read_number(bytes, 1 + width, width) } else { original_size }
  record_count = if is_packed { read_number(bytes, 1 + 2 * width, width) } else { 0 }
  records_start = literals_start + literals_size
  block_size = records_start + record.size * record_count
  if block_size > bytes.size { fail :truncated }
  dictionary_id = if has_id { some(bytes.load_le32(numbers_end)) } else { none }
  Header { original_size, literals_start, records_start, block_size, dictionary_id }
}

pub fn plain_size(original_size: Size) -> Size {
  require original_size < 1 << (8 * max_width)

  1 + width_of(original_size)
}

// Writes a plain block's header, and returns its size.
pub fn write_plain(edit output: [u8], original_size: Size) -> Size {
  require original_size < 1 << (8 * max_width), output.size >= plain_size(original_size)
  claim result == plain_size(original_size), 1 <= result <= max_plain_size, output[0] < packed_flag
  claim output[0] == result - 1, format.number(output, 1, result - 1) == original_size
  claim output[result..] == (old output)[result..]

  width = width_of(original_size)
  output[0] = u8(width)
  write_number(edit output, 1, width, original_size)
  1 + width
}

pub fn packed_size(original_size: Size) -> Size {
  require original_size < 1 << (8 * max_width)

  1 + 3 * width_of(original_size)
}

// Writes a packed block's header. The body is smaller than the original, so its numbers fit too.
pub fn write_packed(edit output: [u8], original_size: Size, body: Body) {
  require original_size < 1 << (8 * max_width), output.size >= packed_size(original_size)
  require body.size() < original_size
  spec start = packed_size(original_size)
  claim output[start..] == (old output)[start..], 0x80 <= output[0] < 0xc0
  claim if start + body.size() <= output.size {
    format.layout(output) == format.Layout {
      original_size,
      literals_start: start,
      records_start: start + body.literals_size,
      block_size: start + body.size(),
      dictionary_id: none,
    }
  }

  width = width_of(original_size)
  output[0] = packed_flag | u8(width)
  write_number(edit output, 1, width, original_size)
  write_number(edit output, 1 + width, width, body.literals_size)
  write_number(edit output, 1 + 2 * width, width, body.record_count)
}

// Makes the packed block at the start of `output` name a dictionary. Only a finished body shows
// whether it has to, so the body is moved up to make room for the id.
pub fn add_id(edit output: [u8], body_start: Size, body_size: Size, id: u32) {
  require 1 <= body_start, body_start + id_size + body_size <= output.size
  spec end = body_start + body_size
  claim output[body_start + 4..end + 4] == (old output)[body_start..end]
  claim output[end + 4..] == (old output)[end + 4..]
  claim if 0x80 <= (old output)[0] < 0xc0
      and format.layout(old output) returns parts
      and parts.literals_start == body_start
      and parts.block_size == end {
    format.layout(output) == format.Layout {
      original_size: parts.original_size,
      literals_start: body_start + 4,
      records_start: parts.records_start + 4,
      block_size: end + 4,
      dictionary_id: id,
    }
  }

  output.copy_items(body_start, body_start + id_size, body_size)
  output.store_le32(body_start, id)
  output[0] |= named_flags
}

inline fn width_of(original_size: Size) -> Width {
  claim original_size < 1 << (8 * result)

  (u64(original_size).bit_width() + 7) / 8
}

inline fn read_number(bytes: [u8], at: Size, width: Width) -> Size {
  Int(bytes[at..at + width].load_le64_padded())
}

inline fn write_number(edit output: [u8], at: Size, width: Width, number: Size) {
  require at + width <= output.size
  claim if number < 1 << (8 * width) { format.number(output, at, width) == number }
  claim output[..at] == (old output)[..at], output[at + width..] == (old output)[at + width..]

  for i in 0..width { output[at + i] = u8.wrap(number >> (8 * i)) }
}
