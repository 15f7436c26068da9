// The reasons for which a block is refused.

pub type Damaged =
  | truncated       // The bytes end before the block does.
  | trailing_bytes  // The bytes go on after the block.
  | bad_header      // The first byte isn't one that a block starts with.

pub Damaged is Shown {
  fn text(self) -> Text {
    match self {
      :truncated => "the block is cut short"
      :trailing_bytes => "there are more bytes after the block"
      :bad_header => "the bytes don't start with a block's header"
    }
  }
}
