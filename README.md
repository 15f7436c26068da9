# squeeze
A byte-aligned block compressor that's built for decoding speed. It replaces repeated stretches with a distance and a length, finds them with one probe of a small hash table, and hurries past data that won't shrink. Both directions work in your buffers, and allocate nothing.

Add it to your program with `stet add PATH/TO/squeeze local/squeeze`, and then:

```stet
import local/squeeze

fn main() {
  message = "to be or not to be, that is the question. ".repeat(20)

  var block = List.filled(squeeze.max_compressed_size(message.size), u8(0))
  block_size = squeeze.compress(message, edit block)

  var output = [u8(0); 4096]  // The most that this program accepts.
  size = squeeze.decompress(block[..block_size], edit output)
  Console.print("{block_size} bytes became {size} again: {output[..size] == message.bytes}")
}
```

| Call | What it does |
|-|-|
| `max_compressed_size(n)` | Returns the worst case for n bytes, which is n + 8. |
| `compress(input, edit output)` | Writes one block, and returns its size. `output` has to hold the worst case, and all of that may be used as scratch space. A block that wouldn't shrink is stored plain. |
| `decompress(block, edit output)` | Writes the original bytes, and returns their size. It takes exactly one block. If that's damaged, part of `output` may have been written. |
| `sizes(bytes)` | Returns the `block` and `original` sizes of the block that the bytes start with, so that blocks can be stored end to end. |

A call fails with `OutputTooSmall { needed }`, or with a `Damaged` that says what's wrong. A block can be any size, and a copy reaches up to 64 KiB back. The format is this package's own, and is in [FORMAT.md](FORMAT.md).

- **There's no checksum,** so a flipped bit can decode to the wrong bytes.
- **A few hostile bytes can give any original size.** Choose your buffer's size yourself, or check `original` before you allocate that much.

[demo/main.stet](demo/main.stet) stores a log in many blocks, with one buffer. Build it with `stet build demo/main.stet -o tmp/demo`, and run `tmp/demo`.

## Speed
These are for 8 MB of each kind of data in blocks of 64 KiB, on one core of a shared Xeon whose times vary by a quarter. The figures in brackets are from `lz4 -b1`, version 1.9.4.

| Data | Ratio | Compressing, MB/s | Decompressing, MB/s |
|-|-|-|-|
| English manuals | 2.01 (2.01) | 340 (320) | 2,800 (2,100) |
| Source code | 2.35 (2.33) | 460 (310) | 3,100 (2,000) |
| JSON logs | 2.90 (2.69) | 460 (350) | 3,900 (2,200) |
| An executable | 1.61 (1.67) | 410 (300) | 2,300 (1,700) |
| Random bytes | 1.00 (1.00) | 5,700 (6,700) | 10,400 (10,800) |

To time your own files, build `stet build bench/main.stet -o tmp/bench`, and run `tmp/bench FILE...`.

## What's proved
- No input or block can make a call panic, loop forever, or read or write outside the buffers that it's given.
- `compress` succeeds whenever `output` holds the worst case, and otherwise leaves it alone.
- A block is at most 8 bytes larger than its input. If it isn't smaller, it's marked as plain and ends with the input itself.
- When `decompress` succeeds, `output` is unchanged past the size that it returns.
- `compress`, `decompress` and `sizes` never allocate. The compiler checks that for native builds of this package. `compress` keeps a table of up to 16 KiB on the stack.

## What's only tested
- **Every block decodes to its original bytes,** including copies that overlap themselves. That's tested on generated inputs, on edge cases and on blocks of 256 MiB.
- **A copy that reaches before the start or past the end is refused,** and a result never includes what the buffer held before. The decoder is compared with a slow one that's written from FORMAT.md, on sound and damaged blocks.
- **Data with repeats shrinks.** The stride grows over noise, and repeats that come after it are still found.
