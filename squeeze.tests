// Checks that bytes come back. The other rules' tests are in tests/, and README.md says which file
// has each.

import ./tests/helpers { compressed, decompressed }

test "a plain block, worked by hand" {
  expect compressed("abc") == [1, 3, 'a', 'b', 'c']
  expect compressed("") == [0]
  expect decompressed([1, 3, 'a', 'b', 'c'], 100) == "abc".bytes
  expect decompressed([0], 0).is_empty()
}

test "any bytes come back as they were" (input: List<u8>, spare: u8) {
  block = compressed(input)
  expect block.size <= input.size + 8
  expect decompressed(block, input.size + spare) == input
}
