// Both directions, written plainly and a byte at a time. The package has to write the same blocks
// as this does, and to refuse a damaged one for the same reason. They share no code.
//
// model.tests has a decoder too, but that only knows FORMAT.md, and can't say why a block is
// refused. Nor can a script in test/ import it.

import crc
import leb128
import squeeze { Damaged, Dictionary, DictionaryNeeded, OutputTooSmall }

// A dictionary's bytes and id, and the last position in it that has each hash.
pub data Shared { bytes: List<u8> = [], id: u32 = 0, table: List<Int> = [] }

pub fn Shared.new(bytes: [u8]) -> Shared {
  kept = bytes.last_items(65_536)
  var table = List.filled(1 << 16, 0)
  for at in 0..=kept.size - 8 { table[hash(kept, at, 16)] = at }
  Shared { bytes: kept, id: crc.crc32(0, kept), table }
}

pub fn compress(input: [u8], shared: Shared = Shared {}) -> List<u8> {
  bits = if input.size <= 1024 { 10 } else { 13 }
  var table = List.filled(1 << bits, 0), literals = List<u8>(), records = List<[u8; 3]>()
  var run_start = 0, at = 1, pace = 64, has_id = false
  while at + 8 <= input.size {
    // A position that's too far back stands for the nearest one with the same low 16 bits.
    slot = hash(input, at, bits)
    var distance = 1 + (at - 1 - table[slot]) % 65_536, first = 0
    table[slot] = at
    if not is_hit(shared, input, at, distance) and shared.bytes.size >= 8 {
      first = -shared.bytes.size
      distance = at - first - shared.table[hash(input, at, 16)]
    }

    if not is_hit(shared, input, at, distance) {
      at += pace / 64
      pace = if pace + 1 < 65 * 64 { pace + 1 } else { 32 * 64 }
      continue
    }

    var start = at
    while start > max(run_start, first + distance)
        and is_repeated(shared, input, start - 1, distance) {
      start -= 1
    }

    while at < input.size and is_repeated(shared, input, at, distance) { at += 1 }
    if distance > start { has_id = true }
    run_code = put_length(edit literals, start - run_start)
    literals.extend(input[run_start..start])
    copy_code = put_length(edit literals, at - start - 4)
    [low, high] = u16(distance - 1).le_bytes()
    records.push([run_code + 16 * copy_code, low, high])

    run_start = at
    pace = 64
    if at + 8 <= input.size { table[hash(input, at - 2, bits)] = at - 2 }
  }

  literals.extend(input[run_start..])
  var packed = header(if has_id { 0xc0 } else { 0x80 }, [input.size, literals.size, records.size])
  if has_id { packed.put_le32(shared.id) }
  packed.extend(literals)
  for record in reverse records { packed.extend(record) }
  if packed.size < input.size { packed } else { header(0, [input.size]) + input }
}

fn is_hit(shared: Shared, input: [u8], at: Int, distance: Int) -> Bool {
  distance <= 65_536 and every k in 0..4 { is_repeated(shared, input, at + k, distance) }
}

fn is_repeated(shared: Shared, input: [u8], at: Int, distance: Int) -> Bool {
  from = at - distance
  input[at] == if from < 0 { shared.bytes[shared.bytes.size + from] } else { input[from] }
}

fn hash(input: [u8], at: Int, bits: Int) -> Int {
  Int(((input.load_le64(at) <<% 16) *% 0x9e37_79b9_7f4a_7c15) >> (64 - bits))
}

// Returns the length's code.
fn put_length(edit literals: List<u8>, length: Int) -> u8 {
  if length >= 15 { leb128.put(edit literals, u64(length - 15)) }
  u8(min(length, 15))
}

fn header(flag: u8, numbers: [Int]) -> List<u8> {
  var width = 0
  while numbers[0] >> (8 * width) > 0 { width += 1 }
  var bytes = [flag + u8(width)].list()
  for n in numbers { bytes.extend(u64(n).le_bytes()[..width]) }
  bytes
}

pub fn decompress(block: [u8], room: Size, dictionary: read Dictionary? = none) -> List<u8> {
  tag = Int(block.first() else fail Damaged.truncated)
  if tag is not (0..=7 | 128..=135 | 192..=199) { fail Damaged.bad_header }
  width = tag % 8
  body_start = 1 + if tag >= 192 { 3 * width + 4 } else if tag >= 128 { 3 * width } else { width }
  if block.size < body_start { fail Damaged.truncated }

  size = number(block, width, 0)
  records_start = body_start + if tag >= 128 { number(block, width, 1) } else { size }
  count = if tag >= 128 { number(block, width, 2) } else { 0 }
  if block.size < records_start + 3 * count { fail Damaged.truncated }
  if block.size > records_start + 3 * count { fail Damaged.trailing_bytes }
  var output = List<u8>(), used = 0
  if tag >= 192 {
    id = block.load_le32(body_start - 4)
    if dictionary?.id != id { fail DictionaryNeeded { id } }
    if dictionary is some(given) { output.extend(given.bytes) }
  }

  if size > room { fail OutputTooSmall { needed: size } }

  literals = block[body_start..records_start]
  end = output.size + size
  for i in reverse 0..count {
    token = Int(block[records_start + 3 * i])
    distance = 1 + Int(block.load_le16(records_start + 3 * i + 1))
    run = read_length(token % 16, literals, edit used)
    if used + run > literals.size or output.size + run > end { fail Damaged.bad_literals }
    output.extend(literals[used..used + run])
    used += run

    copy_size = 4 + read_length(token / 16, literals, edit used)
    if distance > output.size { fail Damaged.copy_before_start }
    if output.size + copy_size > end { fail Damaged.copy_past_end }
    for _ in 0..copy_size { output.push(output[output.size - distance]) }
  }

  output.extend(literals[used..])
  if output.size != end { fail Damaged.bad_literals }
  output.split_off(end - size)
}

fn number(block: [u8], width: Int, index: Int) -> Int {
  Int(block[1 + index * width..][..width].load_le64_padded())
}

fn read_length(code: Int, literals: [u8], edit used: Int) -> Int {
  if code < 15 { return code }

  extra = leb128.read(literals, edit used) else fail Damaged.bad_length
  if extra > 1 << 56 { fail Damaged.bad_length }
  15 + Int(extra)
}
