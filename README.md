# squeeze
squeeze is a Stet package that compresses bytes, for programs that move or store buffers and can't spend much time on it. It's built to decompress quickly, and gives up some compression for that. Both directions work in buffers that you provide, and allocate nothing for a block.

It's [proved](#whats-proved) that every block gives back the bytes that went into it, and that no block, however damaged, can crash your program. It has no checksum and doesn't encrypt, so read [what to watch for](#what-to-watch-for) before you rely on it.

## Compressing and restoring a block
Add the package to your program with `stet add PATH/TO/squeeze local/squeeze`. This example compresses a message into one block, and then restores it.

```stet
import local/squeeze

fn main() {
  message = "to be or not to be, that is the question. ".repeat(20)

  var block = List.filled(squeeze.max_compressed_size(message.size), u8(0))
  block_size = squeeze.compress(message, edit block)

  var output = [u8(0); 4096]  // The most that this program accepts.
  size = squeeze.decompress(block[..block_size], edit output)
  Console.print("{block_size} bytes became {size} again: {output[..size] == message.bytes}")
}
```

| Call | What it does |
|-|-|
| `max_compressed_size(n)` | Returns the worst case for n bytes, which is n + 8. |
| `compress(input, edit output)` | Writes one block, and returns its size. `output` only has to [hold the block](#fixed-slots). A block that wouldn't shrink is stored plain. |
| `decompress(block, edit output)` | Writes the original bytes, and returns their size. It takes exactly one block. If that's damaged, part of `output` may have been written. |
| `sizes(bytes)` | Returns the `block` and `original` sizes of the block that the bytes start with, so that blocks can be stored end to end. |
| `Dictionary(bytes)` | Prepares a dictionary from the last 65,536 of these bytes. You can read those `bytes`, and its `id`, which is gzip's CRC-32 of them. |
| `compress_with(input, edit output, dictionary)` | Is like `compress`, and may copy from the dictionary. The block carries the dictionary's id only if it does. |
| `decompress_with(block, edit output, dictionary)` | Is like `decompress`, for a block that names this dictionary or none. |
| `dictionary_id(bytes)` | Returns the id that the block at the start of the bytes names, or none. It needs no dictionary. |

A call fails with `OutputTooSmall { needed }`, with `DictionaryNeeded { id }`, or with a `Damaged` that says what's wrong. `OutputTooSmall` reads `the output buffer is too small: a size of N is enough`, where N is `needed`. That's the worst case when you compress, and the block's original size when you decompress.

A block can be any size. It holds each repeated stretch as a *copy* of earlier bytes, from up to 64 KiB back. The format is this package's own, and is in [FORMAT.md](FORMAT.md). Compressing takes about 17 KB of stack.

[demo/main.stet](demo/main.stet) stores a log in many blocks, with one buffer. Build it with `stet build demo/main.stet -o tmp/demo`, and run `tmp/demo`.

## Fixed slots
You can compress straight into a buffer that's smaller than the worst case, such as a page or a datagram, with a dictionary or without. If the block fits, even exactly, you get the same block as a larger buffer does. If it doesn't, nothing is written, and the call fails with `OutputTooSmall`.

A buffer that couldn't hold the input as a plain block takes [about twice as long](#small-buffers), since the block is measured before it's written.

This example stores a block in a page with a footer, and reads it back. The [warnings about slots](#with-a-fixed-slot) explain its steps.

```stet
import local/squeeze

fn main() {
  message = "to be or not to be, that is the question. ".repeat(200)
  footer = "end of page 0042"

  var page = [u8(0); 4096]
  footer_start = page.size - footer.size
  page[footer_start..].copy_from(footer)

  // Leave the footer out of the slot, and clear the padding afterwards.
  block_size = squeeze.compress(message, edit page[..footer_start])
  page[block_size..footer_start].fill(0)
  Console.print("the footer is unchanged: {page[footer_start..] == footer.bytes}")

  // A reader only has the page, and cuts the block out by the size in its header.
  slot = page[..footer_start]
  block = slot[..squeeze.sizes(slot).block]

  var output = [u8(0); 16_384]  // The most that this program accepts.
  size = squeeze.decompress(block, edit output)
  Console.print("{block.size} bytes became {size} again: {output[..size] == message.bytes}")
}
```

## Dictionaries
A small message seldom repeats itself, but it does repeat other messages. Give the sender and the receiver the same typical bytes, and a block can copy from them. Dictionaries have [warnings of their own](#with-a-dictionary).

```stet
import local/squeeze

fn main() {
  // Each side prepares this once, and uses it for every block.
  dictionary = squeeze.Dictionary(`{"id":7,"event":"order_shipped","carrier":"parcel-express"}`)
  message = `{"id":1042,"event":"order_shipped","carrier":"parcel-express"}`

  var block = List.filled(squeeze.max_compressed_size(message.size), u8(0))
  block_size = squeeze.compress_with(message, edit block, dictionary)

  var output = [u8(0); 4096]  // The most that this program accepts.
  size = squeeze.decompress_with(block[..block_size], edit output, dictionary)
  Console.print("{block_size} bytes became {size} again: {output[..size] == message.bytes}")
}
```

Preparing one allocates 128 KiB, and a copy of its bytes. Using it never changes it, so tasks can share one.

**What to put in one**
- Use real messages of each kind that you send, end to end and exactly as they're written, with the same order of fields and the same spacing. A few KB is usually most of the gain.
- Long stretches that many messages share count most. One of under 6 bytes is seldom found, and unique values, such as times and trace ids, are no help.
- Put the most common text last. Where several places start with the same six bytes, only the last is tried.
- Measure on other messages than the ones that it was made from.

## What to watch for
### With any block
- **There's no checksum,** so a flipped bit usually decodes to the wrong bytes, with no failure. If your blocks can be damaged, add a checksum of your own.
- **A few hostile bytes can give any original size.** Choose your buffer's size yourself, or check `original` or `needed` before you allocate that much. `OutputTooSmall` doesn't mean that the block is sound.
- **A block's size can give away a secret in it,** even if you encrypt the block. So keep a secret out of any block that holds text that someone else chooses. A right guess repeats part of the secret, which makes the block smaller. `session=7391046285&note=session=7391&end=of-message` takes 47 bytes, and with a guess of `7392` it takes 48. Whoever sees the sizes can find the secret a digit at a time.
- **Repeats that follow noise can be missed,** so give unlike data its own blocks. The compressor hurries past data that won't shrink, and may then step over short repeats that are close together. [NOTES.md](NOTES.md) says which ones.

### With a fixed slot
- **Leave a footer out of what you pass, and clear any padding afterwards.** Compressing may use your buffer as scratch space, up to the worst case. In a smaller slot that can reach the last byte, however small the block is. So a footer inside the slot can be lost, and padding that was zero can hold pieces of your input.
- **A refusal to compress doesn't give the block's size.** Its `needed` is the worst case, which is always enough. A much smaller slot may do.
- **Cut the block out before you decompress it,** by the size that `sizes` reads from its header. A whole page fails with `there are more bytes after the block`.
- **Track which pages you've written.** Cut out that way, a page of zeros reads as a sound, empty block, so a page that was never written gives no failure.
- **Trimming an input can make its block larger,** so be ready for a refusal on every try. 9 zero bytes fit a slot of 8, but 7 or 8 of them don't.

### With a dictionary
- **Two dictionaries with the same id can't be told apart.** A block that's given the wrong one of them usually decodes to the wrong bytes, with no failure. That's rare by chance and easy to do on purpose, so check that a new dictionary's id differs from those in use.
- **Keep a dictionary for as long as you keep its blocks.** To change to a new one, give it to the receivers first, and have them choose by `dictionary_id`. With none or another, a block fails with `DictionaryNeeded { id }`, and nothing is written.
- **Put no secrets in one.** Whoever can send you a block can make it decode to any part of the dictionary, or to all of it.
- **A dictionary can make a block larger.** The id takes 4 bytes, and a block isn't tried again without the dictionary. So one that copies little from it can grow, be stored plain, or no longer fit its slot. `-abcdef` and 100 zero bytes fit in 16 bytes, but take 17 with the dictionary `abcdefghijklmnop`.
- **One inserted byte can put a full dictionary out of reach.** A copy reaches 65,536 bytes back, so the start of a full dictionary goes out of reach as an input goes on. That matters most if your dictionary is a page's last version. With 65,536 random bytes as the dictionary, those same bytes take 20, but with one byte before them they take 65,541.
- **Older versions can't read these blocks.** A version of this package from before dictionaries refuses a block that names one, as `bad_header`.

## Speed
These are for 8 MB of each kind of data in blocks of 64 KiB. They're the best of five runs on one core of a shared Xeon, where a run can take twice as long when it's busy. The figures in brackets are from `lz4 -b1 -B65536`, version 1.9.4.

| Data | Ratio | Compressing, MB/s | Decompressing, MB/s |
|-|-|-|-|
| English manuals | 2.03 (2.01) | 490 (320) | 4,400 (1,800) |
| Source code | 2.42 (2.40) | 550 (350) | 4,100 (2,000) |
| JSON logs | 4.05 (3.76) | 960 (730) | 8,500 (2,900) |
| Executable code | 1.38 (1.46) | 640 (310) | 3,800 (2,000) |
| Random bytes | 1.00 (1.00) | 8,500 (6,900) | 11,400 (10,200) |

To time your own files, build `stet build bench/main.stet -o tmp/bench`, and run `tmp/bench FILE...`.

[bench/load.stet](bench/load.stet) times a mixed load of 1 GiB, in blocks from 100 bytes to 4 MiB. There it takes about 1.7 s to compress every block, and 0.85 s to decompress each four times. Build it the same way, and give it three files of at least 4 MiB: English text, source code and executable code.

### Small messages
These are for 1,000 JSON messages, one to a block, and are also the best of five runs. The shipments have about 128 bytes each, and differ only in two numbers. The log lines have about 180, with a random trace id and several other fields that vary. Each dictionary is made from earlier messages.

| Messages | Dictionary, bytes | Ratio | Compressing, MB/s | Decompressing, MB/s |
|-|-|-|-|-|
| Shipments | None | 0.98 | 1,170 | 11,400 |
| Shipments | 12,373 | 5.94 | 2,120 | 3,900 |
| Log lines | None | 0.99 | 1,310 | 13,500 |
| Log lines | 1,024 | 2.57 | 570 | 2,000 |
| Log lines | 8,192 | 3.05 | 630 | 1,900 |
| Log lines | 65,536 | 3.17 | 600 | 1,900 |

With no dictionary the blocks are plain, so decompressing is just a copy. [bench/messages.stet](bench/messages.stet) prints this table. Large blocks gain little from a dictionary, and JSON logs in blocks of 64 KiB take about half as long again to compress with one.

### Small buffers
These are speeds of compressing, in MB/s, for 1 MB of each kind of data. They're the best of five runs on a busier day than the tables above, so compare along a row. [bench/slots.stet](bench/slots.stet) prints this table.

| Blocks | Into the worst case | Into an exact fit | Refused, a byte short |
|-|-|-|-|
| Shipments, 16,256 bytes | 3,000 | 1,300 | 2,950 |
| JSON logs, 4 KiB | 620 | 260 | 470 |
| JSON logs, 64 KiB | 720 | 360 | 640 |
| Random bytes, 4 KiB | 2,700 | 2,900 | 1,800 |
| One shipment, with a dictionary | 1,290 | 640 | 1,380 |

Random bytes lose nothing, since a buffer that holds the plain block needs no measuring. Measuring stops once the repeats that it has found overflow the buffer.

## What's proved
These hold of the tuned code, for every input, block and dictionary, and whatever the buffers held before. What they say of `compress` and `decompress` holds of `compress_with` and `decompress_with` too. The claims are in [squeeze.stet](squeeze.stet), and those about several calls are in [proved.stet](proved.stet).

- **Every block decodes to its original bytes,** including copies that overlap themselves. `output` only has to hold the original, and a block from `compress_with` goes to `decompress_with`, with the same dictionary.
- **`compress` succeeds exactly when `output` is at least as large as the block,** and the worst case is always enough.
- **The same input and dictionary always give the same block,** byte for byte, whatever the size of `output` and whatever it held before.
- **`decompress` does what the format says, on any bytes.** It accepts a block exactly when the block keeps the format's rules, fits in `output` and needs no other dictionary. The bytes that it gives come only from the block and your dictionary. A `Damaged` names the first rule that's broken.
- **A copy that reaches before the start or past the end is refused.** The start is the first byte of the dictionary that the block names, or else of the output. The end is the block's original size, even if `output` has more room.
- **A block that names a dictionary is never decoded without one of that id.** If its header is sound and nothing follows it, it fails with that id whatever your buffer's size, and nothing is written.
- **`compress_with` names its dictionary exactly when the block copies from it,** and `compress` never names one. A block that names none gives the same bytes, or the same failure, with any dictionary or with none.
- **A dictionary keeps the last 65,536 of your bytes,** and its id is their CRC-32, as Stet's standard library defines it.
- **What `output` held before never shows in the bytes that `decompress` gives,** and has no effect on whether a block is refused.
- **A block is at most 8 bytes larger than its input.** If it isn't smaller, it's marked as plain and ends with the input itself.
- **A buffer that's too small isn't written.** `needed` is the worst case when you compress, and the block's original size when you decompress.
- **`compress` changes nothing past the worst case.** Up to there, the bytes after the block may change.
- **`decompress` changes nothing past the original size that the block gives,** even if the block is damaged. If `sizes` refuses the block, nothing is written.
- **Blocks can be stored end to end.** Whatever follows a block, `sizes` gives the size that `compress` returned for it, and the size that `decompress` returns, and `dictionary_id` gives the id that it names. `decompress` refuses any bytes after a block.
- **No input, block or dictionary can make a call panic,** loop forever, or read or write outside the buffers that it's given.
- **`compress`, `decompress`, `sizes` and `dictionary_id` never allocate.** The compiler checks that for native builds of this package.

### Where the proofs stop
- The rules don't say that damage is noticed if it keeps the format's rules, or that the wrong dictionary is if it has the right id. [What to watch for](#what-to-watch-for) covers both.
- The proofs are about this version alone. A later one may write other blocks. That it will still decode these is a promise, and isn't proved.
- "The format" is [block/format.stet](block/format.stet), which restates FORMAT.md for the prover. That the two agree is only tested. The round trip, and the rules about your buffers, don't depend on that.
- After a block is refused, `output` may hold anything up to the block's original size.
- [block/outcome.stet](block/outcome.stet) and [block/choice.stet](block/choice.stet) tell the prover which block an input gets, so a change to the search has to be made there too. They share code with the compressor, but the rules about small buffers don't rest on that: proved.stet compares two real calls.
- Nothing is proved about how well or how fast data shrinks. A compressor that stored every block plain would keep all of the rules above.
- The proofs assume the claims of Stet's standard library. No rule is left to a guard, or to the code testing its own answer.

## What's only tested
- **The format is the one in FORMAT.md.** The decoder is compared with a slow one that's written from that page, on sound and damaged blocks, and on blocks that were worked by hand.
- **The blocks are the ones that a plain compressor writes,** and an empty dictionary gives the same blocks as none. [tests/plain.stet](tests/plain.stet) compresses a byte at a time, and the package has to write the same blocks. A script compares 10,000 of them and pins their checksum, and compares 10,000 more with dictionaries.
- **A refusal's text gives a size that's enough, and doesn't call it the least.** The rules about `needed` are proved, and its wording isn't. A test reads the size from the text, and makes the call again with that much room.
- **Data with repeats shrinks,** and a block is packed whenever the repeats that were found save a byte, counting any id. The stride grows over noise, and text or a pattern that keeps repeating is still found after it.
- **A block's work doesn't grow with the dictionary's size.** A script checks that a message takes at most five times as long with 65,536 bytes as with one message's worth. In practice it's the same.
- **The examples on this page run as shown.** A script takes each from here and runs it, changing only the import's path.
- **The built program works at a large size.** A script sends blocks of 256 MiB through it, with a dictionary and without, and into buffers that just fit.

## Working on the package
`stet test` runs the tests, and `stet prove` proves the claims. Before a change lands, it has to pass `stet prove --thorough` and then `stet test --thorough --scripts`, which also runs the scripts. If proving saves a file in proofs/, commit it. [NOTES.md](NOTES.md) has the rules that must always hold.

| Where | What's there |
|-|-|
| [squeeze.stet](squeeze.stet) | The public calls, and their claims |
| [proved.stet](proved.stet) | The claims about several calls |
| [block/](block) | The code. Compressing starts in encoder.stet and search.stet, and decompressing in decoder.stet |
| [squeeze.tests](squeeze.tests) | Tests that bytes come back. A few other modules have tests beside them too |
| [tests/compressing.tests](tests/compressing.tests) | Tests of which block an input gets, with a dictionary or without |
| [tests/decoding.tests](tests/decoding.tests) | Tests of sound and damaged records |
| [tests/headers.tests](tests/headers.tests) | Tests of headers, and of blocks that are stored end to end |
| [tests/buffers.tests](tests/buffers.tests) | Tests of fixed slots, and of buffers that are too small |
| [tests/dictionary.tests](tests/dictionary.tests) | Tests of preparing a dictionary, and of which one a block needs |
| [test/](test) | Scripts that try the built program, on more and larger inputs |
| [bench/](bench) | The benchmarks, and the sample data and calls that they share with the tests |

Five files check the code by saying it again, so don't merge them with it or with each other. block/format.stet, block/choice.stet and block/outcome.stet do that for the prover. For the tests, tests/model.tests has a decoder that's written from FORMAT.md alone, and tests/plain.stet has both directions, with the package's own choice of blocks and failures.
