// The reasons for which a block is refused.

pub type Damaged =
  | truncated          // The bytes end before the block does.
  | trailing_bytes     // The bytes go on after the block.
  | bad_header         // The first byte isn't one that a block starts with.
  | bad_length         // A long length is cut short, or is over 2^56.
  | bad_literals       // The literals run out, overfill the output or leave part of it empty.
  | copy_before_start  // A copy would read from before the output, and any dictionary.
  | copy_past_end      // A copy would write past the block's original size.

pub Damaged is Shown {
  fn text(self) -> Text {
    match self {
      :truncated => "the block is cut short"
      :trailing_bytes => "there are more bytes after the block"
      :bad_header => "the bytes don't start with a block's header"
      :bad_length => "a length in the block is cut short or too large"
      :bad_literals => "the block's literals don't add up to its size"
      :copy_before_start => "a copy in the block reaches before its start"
      :copy_past_end => "a copy in the block reaches past its end"
    }
  }
}
