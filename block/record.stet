// A record says to output a run of literals, and then to copy from earlier output. It's a token,
// with a four-bit code for each of the two lengths, and then the copy's distance less one, in 16
// bits. FORMAT.md has the rest.

pub const size = 3
pub const min_copy_size = 4
pub const max_distance = 1 << 16

// The code for a length that has more to be added to it, from a varint among the literals.
pub const long_code = 15

// Moving this many bytes covers any run that isn't long.
pub const short_run = 16

pub type Code = Int where 0 <= it <= long_code
pub type Distance = Int where 1 <= it <= max_distance

pub data Record { run_code: Code, copy_code: Code, distance: Distance }

pub inline fn load(bytes: [u8], at: Size) -> Record {
  require at + size <= bytes.size

  token = Int(bytes[at])
  Record { run_code: token & 15, copy_code: token >> 4, distance: Int(bytes.load_le16(at + 1)) + 1 }
}

pub inline fn store(edit bytes: [u8], at: Size, record: Record) {
  require at + size <= bytes.size

  bytes[at] = u8(record.run_code + 16 * record.copy_code)
  bytes.store_le16(at + 1, u16(record.distance - 1))
}
