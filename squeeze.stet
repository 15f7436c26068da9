// A byte-aligned block compressor that's built for decoding speed. Both directions work in the
// caller's buffers, and never allocate. Small blocks can share a dictionary.

pub module

// Every index, shift and sum here and in block/ has to be proved safe.
must not panic

import ./block/damage
import ./block/decoder
import ./block/dictionary as dictionaries
import ./block/encoder
import ./block/format
import ./block/header
import ./block/outcome
import ./block/writer { Body }

// Why a block was refused.
pub type Damaged = damage.Damaged

// Typical bytes for blocks to copy from. `Dictionary(bytes)` prepares one, and its `id` is gzip's
// CRC-32 of the `bytes` that count.
pub type Dictionary = dictionaries.Dictionary

// The caller's buffer is too small, and nothing was written to it. One of `needed` bytes is enough,
// though a much smaller one may do for compressing.
pub data OutputTooSmall { needed: Int }

pub OutputTooSmall is Shown {
  fn text(self) -> Text {
    "the output buffer is too small: a size of {@needed} is enough"
  }
}

// The block names a dictionary with this id, and wasn't given one. Nothing was written.
pub data DictionaryNeeded { id: u32 }

pub DictionaryNeeded is Shown {
  fn text(self) -> Text { "the block needs the dictionary with the id {@id.hex(8)}" }
}

// The most that an input of this size can take as a block, which is 8 bytes more.
pub fn max_compressed_size(input_size: Size) -> Int {
  claim result == input_size + 8

  input_size + header.max_plain_size
}

// Writes the input as one block at the start of `output`, and returns the block's size.
//
// `output` only has to hold the block, and its size never changes which block that is. If it's too
// small, the failure gives `max_compressed_size(input.size)`, which is always enough. Up to that
// many bytes may be used as scratch space, and the rest are left alone.
//
// An `output` that couldn't hold the input as a plain block takes about twice as long.
pub fn compress(input: [u8], edit output: [u8]) -> Size fails OutputTooSmall {
  claim never allocates
  claim terminates

  // There's one block for the input, and any buffer that holds it gets it.
  claim fails == (output.size < outcome.layout(input, none).block_size)
  claim if succeeds { outcome.is_in(output, input, none) }

  // The worst case is always enough, and is all that may be written.
  spec worst = input.size + 8
  claim if output.size >= worst { succeeds and output[worst..] == (old output)[worst..] }
  claim if succeeds { result <= worst }
  claim if fails OutputTooSmall { needed } { needed == worst and output == old output }

  // The block decodes to the input, and names no dictionary.
  claim if succeeds {
    is_block_of(input, [], output, result) and dictionary_id(output) is none
  }

  write_block(input, edit output, none)
}

// Does the same, and may copy from the dictionary. The block only names it if it does.
pub fn compress_with(input: [u8], edit output: [u8], dictionary: Dictionary) -> Size
    fails OutputTooSmall {
  claim never allocates
  claim terminates

  // There's one block for the input, and any buffer that holds it gets it.
  claim fails == (output.size < outcome.layout(input, dictionary).block_size)
  claim if succeeds { outcome.is_in(output, input, dictionary) }

  // The worst case is always enough, and is all that may be written.
  spec worst = input.size + 8
  claim if output.size >= worst { succeeds and output[worst..] == (old output)[worst..] }
  claim if succeeds { result <= worst }
  claim if fails OutputTooSmall { needed } { needed == worst and output == old output }

  // The block decodes to the input. It names this dictionary if it copies from it, or else none.
  claim if succeeds { is_block_of(input, dictionary.bytes, output, result) }
  claim if succeeds { suits(output, dictionary) }
  claim if succeeds and dictionary_id(output) is not none {
    format.decoded(output[..result], []) fails :copy_before_start
  }

  write_block(input, edit output, dictionary)
}

// Writes the block's original bytes at the start of `output`, and returns how many there are. The
// rest of `output` is left alone.
//
// If the block is damaged, as much of `output` as the block says it needs may have been written.
// If it names a dictionary, it needs `decompress_with`.
pub fn decompress(block: [u8], edit output: [u8]) -> Size
    fails Damaged | DictionaryNeeded | OutputTooSmall {
  claim never allocates
  claim terminates

  // Other claims imply this, but a caller's build only uses a short one to drop a guard.
  claim if succeeds { result <= output.size }

  // It gives the bytes that the format says, and only refuses a block for the format's reason.
  spec original = format.decoded(block, [])
  claim if succeeds {
    output[..result] == original and is_whole_block(block, result)
  }

  claim if fails Damaged(reason) { original fails reason }

  // Once the header is sound, the dictionary is checked, and then the buffer's size.
  claim if sizes(block) returns given and given.block == block.size {
    (fails DictionaryNeeded { .. }) == (dictionary_id(block) is not none)
      and (fails OutputTooSmall { .. })
        == (dictionary_id(block) is none and output.size < given.original)
  }

  claim if fails DictionaryNeeded { id } {
    sizes(block).block == block.size and dictionary_id(block) == id
  }

  claim if fails OutputTooSmall { needed } { is_whole_block(block, needed) }

  // Nothing is written until those checks pass, and then nothing past the block's original size.
  claim if sizes(block) returns given
      and given.original <= output.size
      and dictionary_id(block) is none {
    output[given.original..] == (old output)[given.original..]
  } else {
    output == old output
  }

  read_block(block, edit output, none)
}

// Does the same, for a block that may name this dictionary. No other block can reach into it.
pub fn decompress_with(block: [u8], edit output: [u8], dictionary: Dictionary) -> Size
    fails Damaged | DictionaryNeeded | OutputTooSmall {
  claim never allocates
  claim terminates

  // Other claims imply this, but a caller's build only uses a short one to drop a guard.
  claim if succeeds { result <= output.size }

  // It gives the bytes that the format says, and only refuses a block for the format's reason.
  spec original = format.decoded(block, dictionary.bytes)
  claim if succeeds {
    output[..result] == original and is_whole_block(block, result)
  }

  claim if fails Damaged(reason) { original fails reason }

  // Once the header is sound, the dictionary is checked, and then the buffer's size.
  claim if sizes(block) returns given and given.block == block.size {
    (fails DictionaryNeeded { .. }) == not suits(block, dictionary)
      and (fails OutputTooSmall { .. })
        == (suits(block, dictionary) and output.size < given.original)
  }

  claim if fails DictionaryNeeded { id } {
    sizes(block).block == block.size and dictionary_id(block) == id
  }

  claim if fails OutputTooSmall { needed } { is_whole_block(block, needed) }

  // Nothing is written until those checks pass, and then nothing past the block's original size.
  claim if sizes(block) returns given
      and given.original <= output.size
      and suits(block, dictionary) {
    output[given.original..] == (old output)[given.original..]
  } else {
    output == old output
  }

  read_block(block, edit output, dictionary)
}

pub data Sizes { block: Size, original: Size }

// Returns the sizes of the block that these bytes start with, without decoding it. More may follow
// it, so blocks can be stored end to end.
//
// A few hostile bytes can give any original size, so check it before you allocate that much.
pub fn sizes(bytes: [u8]) -> Sizes fails Damaged {
  claim never allocates
  claim terminates
  claim if succeeds { 1 <= result.block <= bytes.size }
  claim if fails reason { format.layout(bytes) fails reason }
  claim if succeeds {
    format.layout(bytes) returns parts
      and result.block == parts.block_size
      and result.original == parts.original_size
  }

  parts = header.read(bytes)
  Sizes { block: parts.block_size, original: parts.original_size }
}

// Returns the id of the dictionary that the first block in these bytes names, or none if it decodes
// without one. Like `sizes`, it only reads the header, and more may follow the block.
pub fn dictionary_id(bytes: [u8]) -> u32? fails Damaged {
  claim never allocates
  claim terminates
  claim if fails reason { format.layout(bytes) fails reason }
  claim if succeeds {
    format.layout(bytes) returns parts and result == parts.dictionary_id
  }

  header.read(bytes).dictionary_id
}

// Whether the block names this dictionary, or none.
pub spec fn suits(block: [u8], dictionary: Dictionary) -> Bool {
  format.layout(block) returns parts
    and (parts.dictionary_id is none or parts.dictionary_id == dictionary.id)
}

// Whether these bytes start with a block of this size, which decodes to the input and has both
// sizes in its header. Either it's smaller than the input, or it's the input behind a header.
spec fn is_block_of(input: [u8], dictionary: [u8], bytes: [u8], size: Int) -> Bool {
  require bytes.size <= encoder.max_input_size

  sizes(bytes) returns given
    and given.block == size
    and given.original == input.size
    and format.decoded(bytes[..size], dictionary) returns original
    and original == input
    and (size < input.size or (bytes[0] < 0x80 and bytes[size - input.size..size] == input))
}

// Whether these bytes are one block and no more, and its header gives this original size.
spec fn is_whole_block(bytes: [u8], original_size: Int) -> Bool {
  require bytes.size <= encoder.max_input_size

  sizes(bytes) returns given and given.block == bytes.size and given.original == original_size
}

inline fn write_block(input: [u8], edit output: [u8], dictionary: read Dictionary?) -> Size
    fails OutputTooSmall {
  needed = max_compressed_size(input.size)
  if output.size < needed and not fits(input, output.size, dictionary) {
    fail OutputTooSmall { needed }
  }

  body_start = header.packed_size(input.size)
  if packed_room(input, output.size) is some(room)
      and encoder.pack(input, edit output[body_start..body_start + room], dictionary) is some(body)
      and size_with_id(body) <= room {
    header.write_packed(edit output, input.size, body)
    if body.uses_dictionary and dictionary is some(given) {
      spec unnamed = output
      header.add_id(edit output, body_start, body.size(), given.id)
      proof format.naming_decodes(given.bytes, unnamed, output, input)
    } else {
      proof format.unnamed_decodes(dictionaries.bytes_of(dictionary), output, input)
    }

    return body_start + size_with_id(body)
  }

  // `fits` makes the same test of a packed block, so it only lets a buffer get here if that holds
  // the plain one.
  start = header.write_plain(edit output, input.size)
  output[start..start + input.size].copy_from(input)
  proof format.unnamed_decodes(dictionaries.bytes_of(dictionary), output, input)
  start + input.size
}

// Whether the input's block takes at most `capacity` bytes. A buffer that's too small mustn't be
// written, so this has to be known before any of the block is.
fn fits(input: [u8], capacity: Size, dictionary: read Dictionary?) -> Bool {
  claim result == (outcome.layout(input, dictionary).block_size <= capacity)

  // No block is larger than the plain one.
  if capacity >= header.plain_size(input.size) + input.size { return true }

  packed_room(input, capacity) is some(room)
    and encoder.measure(input, room, dictionary) is some(body)
    and size_with_id(body) <= room
}

// The room that a packed block has for its body and any id, or none if even its header is too
// large. It has to fit in the buffer, and be smaller than the input.
inline fn packed_room(input: [u8], capacity: Size) -> Size? {
  Size.of(min(capacity, input.size - 1) - header.packed_size(input.size))
}

// Only a finished body shows whether its block needs an id. So the body is given all of the room,
// and the block is only packed if the id fits there too, which keeps it inside even a small slot.
inline fn size_with_id(body: Body) -> Int {
  body.size() + if body.uses_dictionary { header.id_size } else { 0 }
}

inline fn read_block(block: [u8], edit output: [u8], dictionary: read Dictionary?) -> Size
    fails Damaged | DictionaryNeeded | OutputTooSmall {
  parts = header.read(block)
  if parts.block_size < block.size { fail Damaged.trailing_bytes }
  var dictionary_bytes: [u8] = []
  if parts.dictionary_id is some(id) {
    given = dictionary else fail DictionaryNeeded { id }
    if given.id != id { fail DictionaryNeeded { id } }
    dictionary_bytes = given.bytes
  }

  size = parts.original_size
  if output.size < size { fail OutputTooSmall { needed: size } }

  literals_size = parts.records_start - parts.literals_start
  decoder.unpack(
    dictionary_bytes,
    block[parts.literals_start..],
    literals_size,
    edit output[..size],
  )
  size
}
