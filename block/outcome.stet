// Says which block an input gets, in terms that don't mention a buffer. Compressing is proved to
// write this one into any buffer that holds it.

import ./dictionary as dictionaries { Dictionary }
import ./encoder { chosen, max_input_size }
import ./format { Layout }
import ./header

// Where the block's parts are. It's packed just if that makes it smaller than the input.
pub spec fn layout(input: [u8], dictionary: read Dictionary?) -> Layout {
  require input.size <= max_input_size

  parts = chosen(input, dictionary)
  start = header.packed_size(input.size) + if parts.uses_dictionary { 4 } else { 0 }
  if start + parts.size() < input.size {
    return Layout {
      original_size: input.size,
      literals_start: start,
      records_start: start + parts.literals.size,
      block_size: start + parts.size(),
      dictionary_id: if parts.uses_dictionary { dictionary?.id } else { none },
    }
  }

  plain_start = header.plain_size(input.size)
  Layout {
    original_size: input.size,
    literals_start: plain_start,
    records_start: plain_start + input.size,
    block_size: plain_start + input.size,
    dictionary_id: none,
  }
}

// Whether these bytes start with the input's block.
pub spec fn is_in(bytes: [u8], input: [u8], dictionary: read Dictionary?) -> Bool {
  require input.size <= max_input_size

  expected = layout(input, dictionary)
  format.layout(bytes) returns found
    and found == expected
    and if expected.block_size < input.size {
      bytes[0] >= 0x80 and chosen(input, dictionary).are_in(bytes[expected.literals_start..])
    } else {
      bytes[0] < 0x80 and bytes[expected.literals_start..expected.block_size] == input
    }
}

// That leaves no choice about any byte of the block.
pub proof fn is_unique(one: [u8], other: [u8], input: [u8], dictionary: read Dictionary?) {
  require input.size <= max_input_size,
    is_in(one, input, dictionary),
    is_in(other, input, dictionary)

  spec expected = layout(input, dictionary)
  claim one[..expected.block_size] == other[..expected.block_size]

  format.same_header(one, other)
}
