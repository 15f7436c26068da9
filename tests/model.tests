// A slow, plain reader and writer of blocks. They're written from FORMAT.md, and share no code with
// the package, so that a slip in the package can't be in them too.
//
// This decoder says whether a block is sound and what it holds, which is all that FORMAT.md does.
// The one in plain.stet also says why a block is refused, and so has to follow the package's order
// of checks. Keep both, since only this one is free of the package's choices.

import crc

// A run of literals, and then a copy.
pub data Step { run: List<u8>, size: Int, distance: Int }

// Writes a packed block from its parts, whether or not they make sense.
pub fn packed_block(
  original_size: Int,
  steps: [Step],
  tail: [u8],
  width: Int = 3,
  id: u32? = none,
) -> List<u8> {
  var literals = List<u8>(), records = List<u8>()
  for step in steps {
    if step.run.size >= 15 { literals.extend(varint(step.run.size - 15)) }
    literals.extend(step.run)
    if step.size >= 19 { literals.extend(varint(step.size - 19)) }
    token = min(step.run.size, 15) + 16 * min(step.size - 4, 15)
    records = little_endian(token + 256 * (step.distance - 1), 3) + records
  }

  literals.extend(tail)
  var block = [u8(width + if id is none { 0x80 } else { 0xc0 })].list()
  for n in [original_size, literals.size, steps.size] { block.extend(little_endian(n, width)) }
  if id is some(named) { block.extend(little_endian(named, 4)) }
  block + literals + records
}

fn varint(n: Int) -> List<u8> {
  if n < 128 { [u8(n)] } else { [u8(128 + n % 128)].list() + varint(n / 128) }
}

fn little_endian(n: Int, width: Int) -> List<u8> {
  List.filled_by(width, i => u8(n / Int(256).pow(i) % 256))
}

// Returns a block's original bytes, or none if it breaks a rule or holds more than `room`, or if it
// needs a dictionary that isn't this one.
pub fn decode(block: [u8], room: Int, dictionary: [u8]? = none) -> List<u8>? {
  var reader = Reader { bytes: block }
  tag = try reader.number(1)
  if tag is not (0x00..=0x07 | 0x80..=0x87 | 0xc0..=0xc7) { return none }
  size = try reader.number(tag % 8)
  if size > room { return none }
  if tag < 0x80 {
    return if reader.bytes.size == size { reader.bytes.list() } else { none }
  }

  literals_size = try reader.number(tag % 8)
  count = try reader.number(tag % 8)
  var output = List<u8>()
  if tag >= 0xc0 {
    output.extend((try dictionary).last_items(65_536))
    if (try reader.number(4)) != crc.crc32(0, output) { return none }
  }

  start = output.size
  var literals = Reader { bytes: try reader.next(literals_size) }
  if reader.bytes.size != 3 * count { return none }
  for i in reverse 0..count {
    [token, low, high] = reader.bytes[3 * i..3 * i + 3] else return none
    output.extend(try literals.next(try literals.length(Int(token) % 16)))
    copy_size = 4 + (try literals.length(Int(token) / 16))
    distance = 1 + Int(low) + 256 * Int(high)
    for _ in 0..copy_size {
      if distance > output.size or output.size >= start + size { return none }
      output.push(output[output.size - distance])
    }
  }

  output.extend(literals.bytes)
  if output.size == start + size { output[start..].list() } else { none }
}

type Reader { bytes: [u8] }

fn Reader.next(edit self, count: Int) -> List<u8>? {
  if count > @bytes.size { return none }
  taken = @bytes[..count].list()
  @bytes = @bytes[count..]
  taken
}

fn Reader.number(edit self, width: Int) -> Int? {
  var n = 0
  for byte in reverse (try @next(width)) { n = 256 * n + Int(byte) }
  n
}

fn Reader.length(edit self, code: Int) -> Int? {
  if code < 15 { return code }
  var extra = i128(0), scale = i128(1)
  for _ in 0..10 {
    byte = try @number(1)
    extra += i128(byte % 128) * scale
    scale *= 128
    if byte < 128 {
      return if extra <= 1 << 56 { 15 + Int(extra) } else { none }
    }
  }

  none
}
