// Chooses a position's slot in a table, from the bytes that start there.

// Hashing more bytes than the shortest copy has favors long repeats. That makes fewer records,
// which speeds up both directions.
const hashed_bytes = 6

// This is 2^64 over the golden ratio, which spreads a word's bytes over the top bits of a product.
// The shift drops the bytes that aren't hashed.
const multiplier = u64(0x9e37_79b9_7f4a_7c15) <<% (64 - 8 * hashed_bytes)

pub inline fn slot_for<bits>(word: u64) -> Size { Int((word *% multiplier) >> (64 - bits)) }
