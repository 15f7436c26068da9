// What a compare of words or rows says about their bytes.

part of repeats

// The zeros at each end of two words' difference count the bytes that are the same there.
proof fn words_agree(input: [u8], a: Int, source: [u8], b: Int) {
  require 0 <= a <= input.size - 8, 0 <= b <= source.size - 8

  spec difference = input.load_le64(a) ^ source.load_le64(b)
  spec first = difference.trailing_zeros() / 8
  spec last = difference.leading_zeros() / 8
  claim every i in a..a + first { input[i] == source[i - a + b] }
  claim every i in a + 8 - last..a + 8 { input[i] == source[i - a + b] }
  claim if difference == 0 {
    first == 8 and last == 8
  } else {
    first < 8
      and last < 8
      and input[a + first] != source[b + first]
      and input[a + 7 - last] != source[b + 7 - last]
  }

  loaded_word_has_bytes(input, a)
  loaded_word_has_bytes(source, b)
  zero_bytes(input.load_le64(a), source.load_le64(b))
}

proof fn zero_bytes(x: u64, y: u64) {
  spec first = (x ^ y).trailing_zeros() / 8
  spec last = (x ^ y).leading_zeros() / 8
  claim every k in 0..8 {
    if k < first or k > 7 - last { byte_of(x, k) == byte_of(y, k) }
  } by bits

  claim every k in 0..8 {
    if k == first or k == 7 - last { byte_of(x, k) != byte_of(y, k) }
  } by bits
}

// A probe compares four bytes as one number.
pub proof fn hit_matches(input: [u8], hit: Hit) {
  require hit.at + 8 <= input.size, input.load_le32(hit.from) == u32.wrap(input.load_le64(hit.at))
  claim is_copy(input, hit.at, hit.at + 4, hit.at - hit.from)
}
