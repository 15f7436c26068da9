// Bytes that a sender and a receiver share, for blocks to copy from.

import crc
import ./record { max_distance }

pub type Dictionary { pub readonly bytes: List<u8>, pub readonly id: u32 }
  where bytes.size <= max_distance
  claim @id == crc.crc32_of(0, @bytes)

// Only the last 65,536 bytes count, since no copy could reach the others.
pub fn Dictionary.new(bytes: [u8]) -> Dictionary {
  claim terminates
  claim result.bytes == bytes[max(bytes.size - 65_536, 0)..]

  kept = bytes.last_items(max_distance)
  Dictionary { bytes: kept, id: crc.crc32(0, kept) }
}
