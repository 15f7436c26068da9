// Prepares dictionaries, and checks what a block says about the one that it needs.

import squeeze { Dictionary }
import ./helpers { noise }
import /bench/samples

test "a dictionary's id is gzip's CRC-32" {
  expect Dictionary("123456789").id == 0xcbf4_3926
  expect Dictionary("").id == 0
  expect Dictionary("abcdefgh").id == 0xaeef_2a50
  expect Dictionary("abcdefgX").id == 0x8836_1afc

  shipments = Dictionary(samples.early_shipments())
  expect shipments.bytes.size == 12_373 and shipments.id == 0x4509_6bb7
}

test "only the last 65,536 bytes count" {
  bytes = noise(each(65_536, 65_537, 70_000))
  dictionary = Dictionary(bytes)
  expect dictionary.bytes == bytes[bytes.size - 65_536..]
  expect dictionary.id == Dictionary(bytes[bytes.size - 65_536..]).id
  expect dictionary.id != Dictionary(bytes[bytes.size - 65_535..]).id
}
