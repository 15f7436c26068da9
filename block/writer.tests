import leb128

test "a length's varint is LEB128, and takes the room that was counted for it" {
  extra = (1 << (7 * each(0..8))) - each(0, 1)
  var expected = List<u8>(), body = [u8(0); 10]
  leb128.put(edit expected, u64(extra))
  end = put_length(edit body, 0, long_code + extra)
  expect body[..end] == expected
  expect varint_size(long_code + extra) == end
}
