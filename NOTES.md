# Notes

## Open questions about the spec
None.

## Rules that must always hold
1. Every block decodes to the bytes that I compressed, with the same dictionary if I used one, even where a copy overlaps itself.
2. A block is never larger than the advertised worst case. If it wouldn't shrink, counting its dictionary's id, it's stored plain.
3. A copy that reaches before the start, or past the end of the output, is refused. The start is the first byte of the dictionary that the block names, or of the output if it names none.
4. No block or dictionary, however damaged or hostile, can crash or hang my program, or hand me bytes from outside the two of them.
5. Decoding never hands me what my buffer held before, and leaves the rest of my buffer alone.
6. Neither direction allocates for a block, and a block's work doesn't grow with the dictionary's size. Preparing a dictionary may allocate.
7. Data that won't shrink is passed over quickly, and repeats that come after it are still found, within the stride's limits below.
8. A buffer that's too small for the block, or for its original bytes when I decompress, isn't written. Compressing changes nothing past the worst case, and a damaged block changes nothing past the original size that it gives.
9. The sizes in a block's header are the ones that compressing and decompressing return. I can read them, and the id that it names, with no dictionary and whatever follows the block.
10. A block that names a dictionary is never decoded without one of that id, and that refusal leaves my buffer as it was.
11. The compressor names a dictionary exactly when the block copies from it. A block that names none gives the same answer whichever one I pass.
12. One version always gives the same block for an input and a dictionary, and using a dictionary never changes it. A later version may write another block, but has to decode every older one.
13. Compressing succeeds whenever my buffer is at least as large as the block. Otherwise it's refused for lack of room.
14. The size of my buffer never changes which block I get.
15. A refusal for lack of room gives a size that's enough, never calls it the least, and leaves my buffer as it was. That size is the worst case when I compress, and the block's original size when I decompress.

## Other rules
- Only a dictionary's last 65,536 bytes count, and its id is gzip's CRC-32 of those. An empty one gives the same blocks as none.
- An id of 0 is an id like any other. A block that names it needs a dictionary with that id, such as the empty one, and passing none won't do.
- The stride starts at 1 byte and grows by 1 after every 64 misses. Past 64 bytes it drops to 32 and grows again, and any repeat sets it back to 1.
- Once the stride has grown, a repeat that's closer than the stride is only found by chance. After long noise, a stretch of 1 KB that comes just twice is usually missed too, and one of 4 KB is usually found.
- A repeat of under 6 bytes is seldom found, and none is looked for in the last 7 bytes of an input or a dictionary.
- The dictionary is only tried where the input's own repeats give nothing, and a block isn't tried again without it. So a block that copies little from it can be larger than it would be with none, or be stored plain.
- A block's header is checked first, then the dictionary, then my buffer's size, and then its records in order. So a block with a damaged record is reported as `OutputTooSmall` if it wouldn't fit either.
- The decoder accepts a header or a varint that is wider than it needs to be, a packed block that saves nothing, and a block that names a dictionary and never copies from it.
