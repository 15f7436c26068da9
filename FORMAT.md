# The block format

[block/format.stet](block/format.stet) says the same for the prover, so change the two together.

A block starts with a *tag* byte. Its low three bits are a *width*, from 0 to 7, which is how many bytes each size or count in the header takes. Numbers are little-endian. The compressor uses the smallest width that holds the original size, and the decoder accepts any.

## A plain block
The tag is from `0x00` to `0x07`.

| Bytes | What they hold |
|-|-|
| 1 | The tag |
| width | The original size |
| original size | The original bytes |

So `abc` is `01 03 61 62 63`, and no bytes at all are `00`.

## A packed block
The tag is from `0x80` to `0x87`, or from `0xc0` to `0xc7` if the block names a dictionary. No block starts with any other byte.

| Bytes | What they hold |
|-|-|
| 1 | The tag |
| width | The original size |
| width | The size of the literals |
| width | The number of records |
| 4, if it names a dictionary | The dictionary's id |
| size of the literals | The *literals*, which are the bytes that no copy gives, with the varints of long lengths among them |
| 3 for each record | The *records*, last first |

A record says to output a run of literals, and then to copy from earlier output.

| Bits | What they hold |
|-|-|
| 0 to 3 | The size of the run |
| 4 to 7 | The size of the copy, less 4 |
| 8 to 23 | The copy's distance, less 1. So a distance is from 1 to 65,536 |

To decode, do this for each record, starting with the one at the end of the block:
1. If the run's four bits are 15, take a varint from the literals, and add it to the run's size.
2. Move that many bytes from the literals to the output.
3. If the copy's four bits are 15, take a varint from the literals, and add it to the copy's size.
4. Output that many bytes, each the same as the one that's `distance` before it. A copy that's longer than its distance overlaps itself, and so repeats a pattern.

Then output the literals that are left. That has to give exactly the original size.

A varint is unsigned LEB128: seven bits to a byte, lowest first, with the top bit set in all but the last byte. It has at most 10 bytes, and is at most 2^56.

So `abcabcabcabcabc!` is `81 10 04 01`, the literals `61 62 63 21`, and the record `83 02 00`.

## A dictionary
A dictionary is up to 65,536 bytes that the sender and the receiver both have. Its *id* is gzip's CRC-32 of those bytes. A block that names one is only decoded with a dictionary that has that id.

The dictionary acts as if it stood just before the output. So a copy may start in it, run on into the output, and overlap itself. A copy that reaches before the dictionary's first byte is refused. In a block that names no dictionary, so is one that reaches before the output's.

So with the dictionary `abcdefgh`, whose id is `aeef2a50`, `fghfghfghf` can be `c1 0a 00 01`, the id `50 2a ef ae`, no literals, and the record `60 02 00`.

## Why the records are kept apart
When a record sits between runs of literals, a decoder can't find the next one until it has read this one's length. Here each is three bytes from the last, so the processor can fetch and decode many ahead. They're last first so that the compressor can write literals from the front of the caller's buffer and records from the back, with no second buffer.
