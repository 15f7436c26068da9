// Calls the package with a dictionary or without, so that one test or benchmark can do both.

import squeeze { Dictionary }

pub inline fn compress(input: [u8], edit output: [u8], dictionary: read Dictionary?) -> Size {
  given = dictionary else return squeeze.compress(input, edit output)
  squeeze.compress_with(input, edit output, given)
}

pub inline fn decompress(block: [u8], edit output: [u8], dictionary: read Dictionary?) -> Size {
  given = dictionary else return squeeze.decompress(block, edit output)
  squeeze.decompress_with(block, edit output, given)
}
