# Notes

## Open questions about the spec
- **Should the stride drop back to 1 in long noise?** Rule 7 falls short for data whose only repeats are closer together than the stride. 1 MiB of 8-byte values that each come twice shrinks by 31%, but after 4 KiB of noise it's usually stored plain, as it is by `lz4 -1`. With `cruising_stride` at 1 it shrinks by 27% there. But long noise takes 10 to 25% more time, blocks of 64 KiB gain nothing, and larger ones can change, so the stride stays as it is.
- **Which format?** The spec names none, so the package has its own, laid out for decoding speed. It doesn't read or write LZ4 or Snappy.
- **Should a block carry a checksum?** The spec asks for none, and one would slow decoding, so there's none. A damaged block that still keeps the format's rules decodes to the wrong bytes.
- **May a new version write different blocks?** The spec doesn't say, and a caller may hash or compare them. So an input gives the same block as it always has, though that rules out a faster hash or search.

## Rules that must always hold
1. Every block decodes to the bytes that I compressed, even where a copy overlaps itself.
2. A block is never larger than the advertised worst case. If it wouldn't shrink, it's stored plain.
3. A copy that reaches before the start of the output, or past its end, is refused.
4. No block, however damaged or hostile, can crash or hang my program.
5. Decoding never hands me what my buffer held before, and leaves the rest of my buffer alone.
6. Neither direction allocates.
7. Data that won't shrink is passed over quickly, and repeats that come after it are still found.
8. A buffer that's too small isn't written. Compressing changes nothing past the worst case, and a damaged block changes nothing past the original size that it gives.
9. The sizes in a block's header are the ones that compressing and decompressing return, whatever follows the block.

## Other rules
- The stride starts at 1 byte and grows by 1 after every 64 misses. Past 64 bytes it drops to 32 and grows again, and any repeat sets it back to 1.
- Once the stride has grown, a repeat that's closer than the stride is only found by chance. After long noise, a stretch of 1 KB that comes just twice is usually missed too, and one of 4 KB is usually found.
- A repeat of under 6 bytes is seldom found, and none is looked for in an input's last 7 bytes.
- A block's header is checked first, then my buffer's size, and then its records in order. So a block with a damaged record is reported as `OutputTooSmall` if it wouldn't fit either.
- The same input always gives the same block.
- The decoder accepts a header or a varint that is wider than it needs to be, and a packed block that saves nothing.
