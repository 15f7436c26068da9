// Bytes that a sender and a receiver share, for blocks to copy from.

import crc
import ./hash { slot_for }
import ./record { max_distance }
import ./repeats { word_size }

// There's a slot for each position of the largest dictionary, so later bytes don't crowd out the
// early ones.
const table_bits = 16

pub type Dictionary {
  pub readonly bytes: List<u8>,
  pub readonly id: u32,

  // Each slot has the last position whose bytes hash to it, or else 0.
  table: List<u16>,
} where bytes.size <= max_distance and table.size == 1 << table_bits
  claim @id == crc.crc32_of(0, @bytes)

// Only the last 65,536 bytes count, since no copy could reach the others.
pub fn Dictionary.new(bytes: [u8]) -> Dictionary {
  claim terminates
  claim result.bytes == bytes[max(bytes.size - 65_536, 0)..]

  kept = bytes.last_items(max_distance)
  var table = List.filled(1 << table_bits, u16(0))
  for at in 0..kept.size - word_size + 1 {
    table[slot_for<table_bits>(kept.load_le64(at))] = u16(at)
  }

  Dictionary { bytes: kept, id: crc.crc32(0, kept), table }
}

pub spec fn bytes_of(dictionary: read Dictionary?) -> [u8] {
  if dictionary is some(given) { given.bytes } else { [] }
}

// Returns a position in the dictionary that has the word's first four bytes, and that a copy at
// `at` in the input can reach.
pub inline fn probe(dictionary: Dictionary, word: u64, at: Size) -> Size? {
  claim if result is some(from) {
    from + word_size <= dictionary.bytes.size
      and at + dictionary.bytes.size - from <= max_distance
      and dictionary.bytes.load_le32(from) == u32.wrap(word)
  }

  bytes = dictionary.bytes[..]
  if at >= max_distance { return none }
  from = Int(dictionary.table[slot_for<table_bits>(word)])
  if from + word_size > bytes.size or bytes.load_le32(from) != u32.wrap(word) { return none }
  if at + bytes.size - from > max_distance { none } else { from }
}
