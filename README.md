# squeeze
A byte-aligned block compressor that's built for decoding speed. It replaces repeated stretches with a distance and a length, finds them with one probe of a small hash table, and hurries past data that won't shrink. Both directions work in your buffers, and allocate nothing. `compress` takes about 17 KB of stack.

Add it to your program with `stet add PATH/TO/squeeze local/squeeze`, and then:

```stet
import local/squeeze

fn main() {
  message = "to be or not to be, that is the question. ".repeat(20)

  var block = List.filled(squeeze.max_compressed_size(message.size), u8(0))
  block_size = squeeze.compress(message, edit block)

  var output = [u8(0); 4096]  // The most that this program accepts.
  size = squeeze.decompress(block[..block_size], edit output)
  Console.print("{block_size} bytes became {size} again: {output[..size] == message.bytes}")
}
```

| Call | What it does |
|-|-|
| `max_compressed_size(n)` | Returns the worst case for n bytes, which is n + 8. |
| `compress(input, edit output)` | Writes one block, and returns its size. `output` has to hold the worst case, and all of that may be used as scratch space. A block that wouldn't shrink is stored plain. |
| `decompress(block, edit output)` | Writes the original bytes, and returns their size. It takes exactly one block. If that's damaged, part of `output` may have been written. |
| `sizes(bytes)` | Returns the `block` and `original` sizes of the block that the bytes start with, so that blocks can be stored end to end. |

A call fails with `OutputTooSmall { needed }`, or with a `Damaged` that says what's wrong. A block can be any size, and a copy reaches up to 64 KiB back. The format is this package's own, and is in [FORMAT.md](FORMAT.md).

- **There's no checksum,** so a flipped bit usually decodes to the wrong bytes, with no failure.
- **A few hostile bytes can give any original size.** Choose your buffer's size yourself, or check `original` or `needed` before you allocate that much. `OutputTooSmall` doesn't mean that the block is sound.
- **Repeats that follow noise can be missed,** so give unlike data its own blocks. NOTES.md says which ones.

[demo/main.stet](demo/main.stet) stores a log in many blocks, with one buffer. Build it with `stet build demo/main.stet -o tmp/demo`, and run `tmp/demo`.

## Speed
These are for 8 MB of each kind of data in blocks of 64 KiB. They're the best of five runs on one core of a shared Xeon, where a run can take twice as long when it's busy. The figures in brackets are from `lz4 -b1 -B65536`, version 1.9.4.

| Data | Ratio | Compressing, MB/s | Decompressing, MB/s |
|-|-|-|-|
| English manuals | 2.03 (2.01) | 490 (320) | 4,400 (1,800) |
| Source code | 2.42 (2.40) | 550 (350) | 4,100 (2,000) |
| JSON logs | 4.05 (3.76) | 960 (730) | 8,500 (2,900) |
| Executable code | 1.38 (1.46) | 640 (310) | 3,800 (2,000) |
| Random bytes | 1.00 (1.00) | 8,500 (6,900) | 11,400 (10,200) |

To time your own files, build `stet build bench/main.stet -o tmp/bench`, and run `tmp/bench FILE...`.

[bench/load.stet](bench/load.stet) times a mixed load of 1 GiB, in blocks from 100 bytes to 4 MiB. There it takes about 1.7 s to compress every block, and 0.85 s to decompress each four times. Build it the same way, and give it three files of at least 4 MiB: English text, source code and executable code.

## What's proved
These hold of the tuned code, for every input and block, and whatever the buffers held before. The claims are in [squeeze.stet](squeeze.stet), and those about several calls are in [proved.stet](proved.stet).

- **Every block decodes to its original bytes,** including copies that overlap themselves. `compress` succeeds whenever `output` holds the worst case, and `decompress` accepts its block whenever `output` holds the original.
- **`decompress` does what the format says, on any bytes.** It accepts every sound block that fits, and gives exactly the format's bytes. It refuses every other, and a `Damaged` is the first fault that the format meets.
- **A copy that reaches before the start or past the end is refused.** The end is the block's original size, even if `output` has more room.
- **What `output` held before never shows in the bytes that `decompress` gives,** and has no effect on whether a block is refused.
- **A block is at most 8 bytes larger than its input.** If it isn't smaller, it's marked as plain and ends with the input itself.
- **The rest of your buffer is left alone.** Neither direction writes to a buffer that's too small, and `needed` is the worst case, or the original size that the block gives. `compress` changes nothing past the worst case. `decompress` changes nothing past the original size that the block gives, even if it's damaged, and nothing at all if `sizes` refuses it.
- **Blocks can be stored end to end.** Whatever follows a block, `sizes` gives the size that `compress` returned for it, and the size that `decompress` returns.
- **No input or block can make a call panic,** loop forever, or read or write outside the buffers that it's given.
- **`compress`, `decompress` and `sizes` never allocate.** The compiler checks that for native builds of this package.

### Where the proofs stop
- "The format" is [block/format.stet](block/format.stet), which restates FORMAT.md for the prover. That the two agree is only tested. The round trip, and the rules about your buffers, don't depend on that.
- After a block is refused, `output` may hold anything up to the block's original size.
- Nothing is proved about how well or how fast data shrinks. A compressor that stored every block plain would keep all of the rules above.
- The proofs assume the claims of Stet's standard library. No rule is left to a guard, or to the code testing its own answer.

## What's only tested
- **The format is the one in FORMAT.md.** The decoder is compared with a slow one that's written from that page, on sound and damaged blocks, and on blocks that were worked by hand.
- **The same input always gives the same block,** whatever `output` held before. [tests/plain.stet](tests/plain.stet) compresses a byte at a time, and the package has to write the same blocks. A script compares 10,000 of them, and pins their checksum.
- **Data with repeats shrinks,** and a block is packed whenever the repeats that were found save a byte. The stride grows over noise, and text or a pattern that keeps repeating is still found after it.
- **The built program works at a large size.** A script sends blocks of 256 MiB through it.
