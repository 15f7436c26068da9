// Facts about the format alone, which the proofs of the code cite.

part of format

// Bytes that repeat at a distance are the ones that a copy gives.
pub proof fn copy_gives(bytes: [u8], start: Int, end: Int, distance: Int) {
  require is_copy(bytes, start, end, distance)
  decreases end - start
  claim with_copy(bytes[..start], distance, end - start) == bytes[..end]

  if end > start { copy_gives(bytes, start, end - 1, distance) }
}

// The first record that's refused gives the reason, whatever is decoded after it.
pub proof fn first_refusal_counts(literals: [u8], records: [u8], later: Int, original_size: Int) {
  require 0 <= later <= records.size, later % 3 == 0
  decreases later
  claim if after_records(literals, records[later..], original_size) fails reason {
    after_records(literals, records, original_size) fails reason
  }

  if later > 0 {
    first_refusal_counts(literals, records[3..], later - 3, original_size)
  }
}
