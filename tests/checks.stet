// Checks of the caller's buffer. The scripts in test/ use them too, so they fail where a test
// would `expect`.

import random
import squeeze { Dictionary, OutputTooSmall }
import /bench/calls

pub data CheckFailed { problem: Text }

pub CheckFailed is Shown {
  fn text(self) -> Text { @problem }
}

// Makes the call on a used buffer of this size, and returns the result's bytes. If it's refused,
// the buffer has to be left as it was.
fn written_by<E>(room: Size, call: fn(edit [u8]) -> Size fails E) -> List<u8>
    fails CheckFailed | E {
  var rng = random.new(9)
  before = rng.bytes(room)
  var buffer = copy before
  size = call(edit buffer) catch e {
    if buffer != before {
      fail CheckFailed { problem: "a buffer of {room} bytes was written, and then refused" }
    }

    fail e
  }

  buffer.truncate(size)
  buffer
}

// Compresses into a used buffer of this size.
pub fn in_slot(input: [u8], slot_size: Size, dictionary: read Dictionary? = none) -> List<u8> {
  written_by(slot_size, slot => calls.compress(input, edit slot, dictionary))
}

// Decompresses into one. Don't give it a damaged record, since that refusal may follow some writes.
pub fn in_output(block: [u8], room: Size, dictionary: read Dictionary? = none) -> List<u8> {
  written_by(room, output => calls.decompress(block, edit output, dictionary))
}

// A buffer of this size has to get the input's block if it holds it. Otherwise it has to be
// refused, with the worst case as the size that's enough.
pub fn check_slot(input: [u8], slot_size: Size, dictionary: read Dictionary?, block: [u8]) {
  written = in_slot(input, slot_size, dictionary) catch OutputTooSmall { needed } {
    if slot_size >= block.size {
      fail CheckFailed { problem: "a block that fits in {slot_size} bytes was refused" }
    }

    if needed != input.size + 8 {
      fail CheckFailed { problem: "a refusal didn't give the worst case" }
    }

    return
  }

  if written != block {
    fail CheckFailed { problem: "a buffer of {slot_size} bytes got another block" }
  }
}

// The block has to fit a buffer of just its size, and not one of a byte less.
pub fn check_exact_fit(input: [u8], dictionary: read Dictionary?, block: [u8]) {
  check_slot(input, block.size, dictionary, block)
  check_slot(input, block.size - 1, dictionary, block)
}
