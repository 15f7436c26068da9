// Checks which block an input gets, with a dictionary or without. Each block is compared with the
// plain version's, and read back by both the decoder and the model.

import random
import squeeze { Dictionary }
import ./checks { check_exact_fit }
import ./helpers { compressed, decompressed, from_hex, noise }
import ./model { Step, packed_block }
import ./plain
import /bench/samples

fn is_plain(block: [u8]) -> Bool { block[0] < 0x80 }

// A dictionary, as the package and the plain version prepare it.
data Both { fast: Dictionary, slow: plain.Shared }

fn Both.new(bytes: [u8]) -> Both {
  Both { fast: Dictionary(bytes), slow: plain.Shared.new(bytes) }
}

// Expects all that holds of any input's block, and returns the block.
fn checked_block(input: [u8], both: read Both? = none) -> List<u8> {
  dictionary = both?.fast
  block = compressed(input, dictionary)
  expect block == plain.compress(input, both?.slow else plain.Shared {})
  check_exact_fit(input, dictionary, block)
  expect block.size <= input.size + 8
  expect if is_plain(block) { block.ends_with(input) } else { block.size < input.size }
  expect decompressed(block, input.size, dictionary) == input
  expect model.decode(block, input.size, dictionary?.bytes) == some(input.list())
  if squeeze.dictionary_id(block) is some(id) {
    // It does copy from the dictionary, since the same records are refused with no id.
    expect dictionary?.id == id
    id_at = 1 + 3 * Int(block[0] % 8)
    unnamed = concat([[block[0] - 0x40], block[1..id_at], block[id_at + 4..]])
    expect decompressed(unnamed, input.size) fails squeeze.Damaged.copy_before_start
  } else {
    expect decompressed(block, input.size) == input
  }

  block
}

test "the packed block in FORMAT.md" {
  expect checked_block("abcabcabcabcabc!") == [0x81, 0x10, 4, 1, 'a', 'b', 'c', '!', 0x83, 2, 0]
}

test "a block is packed only if that saves a byte" {
  // Packed, these take a header of four bytes, their different letters and a record.
  expect checked_block("abcdeabcdeabc").size == 12
  expect is_plain(checked_block("abcdeabcdeab!"))
  expect is_plain(checked_block("abcdefghabcdefg!"))
  expect checked_block("abcdefghabcdefgh").size == 15
}

test "noise is stored plain, on both sides of each header size" {
  for (size, header_size) in [(1, 2), (255, 2), (256, 3), (65_535, 3), (65_536, 4)] {
    block = checked_block(noise(size))
    expect is_plain(block) and block.size == size + header_size
  }
}

test "a run of one byte is a single copy, however long it is" {
  size = each(256, 65_535)
  steps = [Step { run: [0], size: size - 1, distance: 1 }]
  expect checked_block(List.filled(size, u8(0))) == packed_block(size, steps, "", width: 2)
}

test "every short input of a repeated pattern" {
  pattern = noise(each(1..=20))
  for size in 0..=120 {
    block = checked_block(List.filled_by(size, i => pattern[i % pattern.size]))
    if size >= pattern.size + 12 { expect not is_plain(block) }
  }
}

test "a repeat that barely pays, before or after noise of every size" {
  repeat = List.filled(each(9, 12, 24), u8(0))
  for size in 0..=300 {
    _ = checked_block(noise(size) + repeat)
    _ = checked_block(repeat + noise(size))
  }
}

test "a repeat is followed back to its start, and no further" {
  // The stride is long by then, so the probe that finds the repeat is somewhere inside it.
  (lead, phrase, between) = (noise(each(0..=9), seed: 2), noise(200, seed: 3), noise(1500))
  steps = [Step { run: lead + phrase + between, size: 200, distance: 1700 }]
  input = lead + phrase + between + phrase
  expect checked_block(input) == packed_block(input.size, steps, "", width: 2)
}

test "both sizes of table find a repeat" {
  size = each(1023, 1024, 1025)
  expect checked_block(noise(50).repeat(21)[..size]).size == 7 + 1 + 50 + 2 + 3
}

test "a repeat is found up to 65,536 bytes back, and no further" {
  distance = each(65_535, 65_536, 65_537)
  phrase = noise(60)
  block = checked_block(phrase + List.filled(distance - phrase.size, u8(0)) + phrase)
  expect block.find_all_bytes(phrase).size == if distance <= 65_536 { 1 } else { 2 }
}

type Piece = fresh(size: u8, seed: u8) | run(size: u8, byte: u8) | again(size: u8, back: u16)

fn joined(pieces: [Piece]) -> List<u8> {
  var input = noise(1)
  for piece in pieces {
    match piece {
      :fresh(size, seed) => input.extend(noise(size, seed))
      :run(size, byte) => input.grow_by(size, byte)
      :again(size, back) => {
        distance = 1 + Int(back) % input.size
        for _ in 0..size { input.push(input[input.size - distance]) }
      }
    }
  }

  input
}

test "any mix of noise, runs and repeats" (pieces: List<Piece>) {
  _ = checked_block(joined(pieces))
}

test "any text of two letters" (letters: List<Bool>) {
  _ = checked_block(letters.map(is_a => if is_a { u8('a') } else { u8('b') }))
}

// Words from a small vocabulary, in no order.
fn prose(size: Size) -> List<u8> {
  var rng = random.new(7), text = List<u8>()
  words = List.filled_by(300, i => noise(3 + i % 30, seed: 100 + i))
  while text.size < size { text.extend(words[rng.below(words.size)]) }
  text
}

test "an input that outlasts the table's 16-bit positions several times" {
  input = prose(200_000)
  expect checked_block(input).size < input.size / 3
}

const format_page: [u8] = embed "../FORMAT.md"
const source_code: [u8] = embed "model.tests"

test "real text, cut to many sizes" {
  text = each(format_page, source_code)
  for size in 0..text.size by 37 { _ = checked_block(text[text.size - size..]) }
}

test "logs, records and sparse pages, on both sides of 64 KiB" {
  var rng = random.new(1)
  size = each(700, 4096, 65_536, 65_537, 70_000)
  _ = checked_block(samples.json_logs(size, edit rng))
  _ = checked_block(samples.binary_records(size, edit rng))
  _ = checked_block(samples.sparse_pages(size, edit rng))
}

test "a block depends only on its input, and not on what the buffer held" (pieces: List<Piece>) {
  input = joined(pieces)
  var block = noise(squeeze.max_compressed_size(input.size), seed: 3)
  block.truncate(squeeze.compress(input, edit block))
  expect block == compressed(input)
}

// Whether the compressor finds a short repeat that comes after these bytes. The zeros at the end
// make sure that the block is packed.
fn finds_short_repeat(before: [u8]) -> Bool {
  phrase = noise(9, seed: 2)
  block = compressed(before + phrase + phrase + noise(20, seed: 3) + List.filled(1000, u8(0)))
  expect not is_plain(block)
  block.find_all_bytes(phrase).size == 1
}

test "after many misses it strides past a short repeat, and after a match it finds one again" {
  expect finds_short_repeat(noise(20))
  expect not finds_short_repeat(noise(20_000))
  expect finds_short_repeat(noise(20_000) + List.filled(200, u8(1)))
}

test "text shrinks almost as well after a long stretch of noise" {
  (before, text) = (noise(1_000_000), prose(50_000))
  expect compressed(before + text).size - before.size < compressed(text).size + text.size / 20
}

test "a repeated pattern of any length is found after a long stretch of noise" {
  before = noise(300_000)
  pattern = noise(each(1021, 4099, 16_411), seed: 2)

  // At a stride near 50, one probe in 50 lands where one did a pattern ago. So finding the pattern
  // takes some 2,500 bytes, and what comes before that find is kept as whole patterns.
  expect compressed(before + pattern.repeat(8)).size - before.size < 2 * pattern.size + 2500
}

test "a right guess at a secret makes its block smaller" {
  expect compressed("session=7391046285&note=session=7391&end=of-message").size == 47
  expect compressed("session=7391046285&note=session=7392&end=of-message").size == 48
}

test "a thousand small messages only shrink with a dictionary" {
  shipments = Both(samples.early_shipments())
  messages = List.filled_by(1000, i => samples.shipment(1000 + i))
  expect messages.sum(message => message.size) == 127_571
  expect messages.sum(message => compressed(message).size) == 129_571

  blocks = messages.map(message => checked_block(message, shipments))
  expect blocks.sum(block => block.size) <= 32_000
  expect blocks.all(block => squeeze.dictionary_id(block) == 0x4509_6bb7)

  // Using the dictionary hasn't changed it.
  expect compressed(messages[0], shipments.fast) == blocks[0]
}

test "a block that doesn't copy from the dictionary doesn't name it" {
  shipments = Both(samples.early_shipments())
  expect checked_block("", shipments) == [0]
  expect checked_block(noise(1000), shipments) == concat([[u8(2), 0xe8, 3], noise(1000)])

  zeros = checked_block(List.filled(1000, u8(0)), shipments)
  expect not is_plain(zeros) and squeeze.dictionary_id(zeros) is none

  // This saves one byte, so it would be plain if room were kept for an id.
  expect checked_block("abcdeabcdeabc", shipments).size == 12
}

test "a block that names a dictionary is packed only if that saves a byte, counting the id" {
  // Packed, these take a header of four bytes, the id and a record.
  letters = Both("abcdefghijklmnop")
  expect checked_block("abcdefghijkl", letters).size == 11
  expect is_plain(checked_block("abcdefghijk", letters))
}

test "a repeat runs on from the dictionary's end into the input" {
  bytes = noise(65_536)
  full = Both(bytes)
  block = checked_block(bytes.last_items(1000).repeat(200), full)
  expect block == packed_block(
    200_000,
    [Step { run: [], size: 200_000, distance: 1000 }],
    "",
    id: full.fast.id,
  )
  expect block.size < 200
}

test "a repeat is found up to 65,536 bytes back in a dictionary, and no further" {
  (phrase, distance) = (noise(60), each(65_535, 65_536, 65_537))
  lead = List.filled(each(20, 65_400), u8(1))
  dictionary = Both(phrase + List.filled(distance - phrase.size - lead.size, u8(0)))
  expect checked_block(lead + phrase, dictionary).contains(phrase) == (distance > 65_536)
}

test "one byte before a copy of a full dictionary puts all of it out of reach" {
  var bytes = List<u8>(), x = 1
  for _ in 0..65_536 {
    x = (1_103_515_245 * x + 12_345) % (1 << 31)
    bytes.push(u8(x >> 23))
  }

  full = Both(bytes)
  expect bytes.starts_with(from_hex("83 2c 4f 88")) and full.fast.id == 0xddad_349f
  expect checked_block(bytes, full)
    == from_hex("c3 00 00 01 03 00 00 01 00 00 9f 34 ad dd ed ff 03 f0 ff ff")

  shifted = checked_block(concat(["x", bytes]), full)
  expect shifted.size == 65_541 and shifted.starts_with(from_hex("03 01 00 01"))
}

test "a longer dictionary gives the same blocks as its last 65,536 bytes" {
  bytes = noise(70_000)
  input = concat([bytes[4464..4600], bytes[100..200], bytes[69_900..]])
  block = checked_block(input, Both(bytes))
  expect block == compressed(input, Dictionary(bytes[70_000 - 65_536..]))
  expect block.size < 200 and block.contains(bytes[100..200])
}

test "an empty dictionary gives the same blocks as none" (pieces: List<Piece>) {
  input = joined(pieces)
  expect compressed(input, Dictionary("")) == compressed(input)
}

test "any mix of noise, runs and repeats, cut into a dictionary and an input" (
  pieces: List<Piece>,
  cut: u16,
) {
  bytes = joined(pieces)
  size = Int(cut) % (bytes.size + 1)
  _ = checked_block(bytes[size..], Both(bytes[..size]))
}

test "every short dictionary and input of a repeated pattern" {
  text = noise(each(1, 5, 8, 33)).repeat(100)
  for cut in [1, 7, 8, 9, 15, 16, 40, 45] {
    dictionary = Both(text[..cut])
    for size in 0..=50 { _ = checked_block(text[cut..cut + size], dictionary) }
  }
}
