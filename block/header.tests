test "a size takes as few bytes as it can, up to seven" {
  width = each(1..=7)
  size = each(1 << (8 * (width - 1)), (1 << (8 * width)) - 1)
  var bytes = [u8(0); 8]
  expect write_plain(edit bytes, size) == 1 + width
  expect bytes[0] == width
  expect read_number(bytes, 1, width) == size
}
