// Rules about several calls of the package. Each is proved for all arguments, so for buffers of any
// size that hold anything. This isn't a pub module, so users can't import it.

must not panic

import ./block/format
import ./block/outcome
import ./squeeze { Damaged, Dictionary, DictionaryNeeded, OutputTooSmall, Sizes }

// Decompressing undoes compressing.
pub fn comes_back(input: [u8], edit store: [u8], edit output: [u8]) -> Bool {
  require store.size >= input.size + 8, output.size >= input.size
  claim succeeds and result

  block_size = squeeze.compress(input, edit store)
  size = squeeze.decompress(store[..block_size], edit output)
  output[..size] == input
}

// It does with a dictionary too.
pub fn comes_back_with(
  dictionary: Dictionary,
  input: [u8],
  edit store: [u8],
  edit output: [u8],
) -> Bool {
  require store.size >= input.size + 8, output.size >= input.size
  claim succeeds and result

  block_size = squeeze.compress_with(input, edit store, dictionary)
  size = squeeze.decompress_with(store[..block_size], edit output, dictionary)
  output[..size] == input
}

// A buffer of any size gets the block that the worst case does, if it holds that block. Otherwise
// it's left as it was, and the refusal gives the worst case.
pub fn fits_or_is_refused(input: [u8], edit roomy: [u8], edit slot: [u8]) -> Bool {
  require roomy.size >= input.size + 8
  claim succeeds and result

  before = copy slot
  block_size = squeeze.compress(input, edit roomy)
  size = squeeze.compress(input, edit slot) catch e {
    return slot.size < block_size and e.needed == input.size + 8 and slot == before
  }

  proof outcome.is_unique(roomy, slot, input, none)
  slot[..size] == roomy[..block_size]
}

// The same holds with a dictionary.
pub fn fits_or_is_refused_with(
  dictionary: Dictionary,
  input: [u8],
  edit roomy: [u8],
  edit slot: [u8],
) -> Bool {
  require roomy.size >= input.size + 8
  claim succeeds and result

  before = copy slot
  block_size = squeeze.compress_with(input, edit roomy, dictionary)
  size = squeeze.compress_with(input, edit slot, dictionary) catch e {
    return slot.size < block_size and e.needed == input.size + 8 and slot == before
  }

  proof outcome.is_unique(roomy, slot, input, dictionary)
  slot[..size] == roomy[..block_size]
}

// A receiver whose dictionary has another id never gets the wrong bytes. Either it gets the right
// ones, or it's told the id that it needs and its buffer is left alone.
pub fn is_never_misread(
  sent_with: Dictionary,
  read_with: Dictionary,
  input: [u8],
  edit store: [u8],
  edit output: [u8],
) -> Bool {
  require store.size >= input.size + 8, output.size >= input.size, sent_with.id != read_with.id
  claim if succeeds { result }
  claim if fails { output == old output }
  claim succeeds or (fails DictionaryNeeded { id } and id == sent_with.id)

  block_size = squeeze.compress_with(input, edit store, sent_with)
  size = squeeze.decompress_with(store[..block_size], edit output, read_with)
  output[..size] == input
}

type Answer = size(Size) | damaged(Damaged) | too_small(Int) | needs(u32)

fn answer_of(call: fn() -> Size fails Damaged | DictionaryNeeded | OutputTooSmall) -> Answer {
  Answer.size(call()) catch e {
    match e {
      Damaged(reason) => :damaged(reason)
      DictionaryNeeded(missing) => :needs(missing.id)
      OutputTooSmall(short) => :too_small(short.needed)
    }
  }
}

// A block that names no dictionary gives the same bytes or the same failure, with any or with none.
pub fn ignores_dictionary(
  block: [u8],
  dictionary: Dictionary,
  edit one: [u8],
  edit other: [u8],
) -> Bool {
  require one.size == other.size
  claim if not (squeeze.dictionary_id(block) returns id and id is not none) { result }

  without = answer_of(() => squeeze.decompress(block, edit one))
  given = answer_of(() => squeeze.decompress_with(block, edit other, dictionary))
  without == given and if given is :size(size) { one[..size] == other[..size] } else { true }
}

// Two blocks that are stored end to end can be told apart by `sizes`, and both come back.
pub fn come_back_in_turn(first: [u8], second: [u8], edit store: [u8], edit output: [u8]) -> Bool {
  require store.size >= first.size + 8 + second.size + 8, output.size >= first.size + second.size
  claim succeeds and result

  middle = squeeze.compress(first, edit store)
  spec with_first = store
  end = middle + squeeze.compress(second, edit store[middle..])
  proof sizes_ignore_what_follows(with_first, store)

  head = squeeze.sizes(store)
  tail = squeeze.sizes(store[head.block..])
  _ = squeeze.decompress(store[..head.block], edit output[..head.original])
  _ = squeeze.decompress(store[head.block..][..tail.block], edit output[head.original..])
  head == Sizes { block: middle, original: first.size }
    and tail == Sizes { block: end - middle, original: second.size }
    and output[..first.size] == first
    and output[first.size..][..second.size] == second
}

// A block has the same sizes, and names the same dictionary, whatever comes after it.
pub proof fn sizes_ignore_what_follows(bytes: [u8], other: [u8]) {
  claim if squeeze.sizes(bytes) returns given and other.starts_with(bytes[..given.block]) {
    squeeze.sizes(other) == given and squeeze.dictionary_id(other) == squeeze.dictionary_id(bytes)
  }
}

// What a buffer held before can't show in a result, or decide whether a block is refused.
pub fn ignores_old_contents(block: [u8], edit one: [u8], edit other: [u8]) -> Bool {
  require one.size == other.size
  claim result

  size = squeeze.decompress(block, edit one) catch _ { -1 }
  other_size = squeeze.decompress(block, edit other) catch _ { -1 }
  size == other_size and (size < 0 or one[..size] == other[..size])
}

// A record whose copy reaches before the start or past the end spoils its block, whatever records
// come before and after it. `decompress` claims to refuse all that the format does.
pub proof fn stray_copy_is_refused(
  dictionary: [u8],
  literals: [u8],
  earlier: [u8],
  later: [u8],
  original_size: Int,
  run: [u8],
  copy_size: Size,
  distance: Size,
) {
  require later.size % 3 == 0, run.size <= 1 << 56, copy_size >= 4, 1 <= distance <= 65_536

  spec written = format.varint_of(run.size) + run + format.varint_of(copy_size - 4)
  spec records = later + (format.record_of(run.size, copy_size, distance) + earlier)
  claim if format.after_records(dictionary, literals, earlier, original_size) returns done
      and appears_at(literals, written, done.used) {
    start = done.output.size + run.size
    if start - distance < -dictionary.size or start + copy_size > original_size {
      format.unpacked(dictionary, literals, records, original_size) fails
    }
  }

  if format.after_records(dictionary, literals, earlier, original_size) returns done
      and appears_at(literals, written, done.used) {
    format.length_reads_back(literals, done.used, run.size)
    format.first_refusal_counts(dictionary, literals, records, later.size, original_size)
  }
}
