import leb128

test "a length's varint is LEB128, and is only written if it fits" {
  extra = (1 << (7 * each(0..8))) - each(0, 1)
  var expected = List<u8>(), body = [u8(0); 10]
  leb128.put(edit expected, u64(extra))
  expect put_length(edit body[..expected.size], 0, long_code + extra) == expected.size
  expect body[..expected.size] == expected
  expect varint_size(long_code + extra) == expected.size
  expect put_length(edit body[..expected.size - 1], 0, long_code + extra) is none
}
