# Notes

## Open questions about the spec
None.

## Rules that must always hold
1. Every block decodes to the bytes that I compressed, with the same dictionary if I used one, even where a copy overlaps itself.
2. A block is never larger than the advertised worst case. If it wouldn't shrink, counting its dictionary's id, it's stored plain.
3. A copy that reaches before the start, or past the end of the output, is refused. The start is the first byte of the dictionary that the block names, or of the output if it names none.
4. No block or dictionary, however damaged or hostile, can crash or hang my program, or hand me bytes from outside the two of them, such as what my buffer held before.
5. Compressing changes nothing in my buffer past the worst case. Decompressing changes nothing past the original size that the block gives, even if the block is damaged.
6. Compressing succeeds whenever my buffer holds the block. A buffer that's too small for the block, or for its original bytes when I decompress, is refused and left as it was. The refusal gives a size that's enough, and never calls it the least. That's the worst case when I compress, and the block's original size when I decompress.
7. One version always gives the same block for an input and a dictionary, whatever my buffer's size, and however often the dictionary has been used. A later version may write another block, but has to decode every older one.
8. Neither direction allocates for a block, and a block's work doesn't grow with the dictionary's size. Preparing a dictionary may allocate.
9. Data that won't shrink is passed over quickly, and repeats that come after it are still found, within the stride's limits below.
10. The sizes in a block's header are the ones that compressing and decompressing return. I can read them, and the id that it names, with no dictionary and whatever follows the block.
11. A block that names a dictionary is never decoded without one of that id, and that refusal leaves my buffer as it was.
12. The compressor names a dictionary exactly when the block copies from it. A block that names none gives the same answer whichever one I pass.

## Other rules
- An id of 0 is an id like any other. A block that names it needs a dictionary with that id, such as the empty one, and passing none won't do.
- The stride starts at 1 byte and grows by 1 after every 64 misses. Past 64 bytes it drops to 32 and grows again, and any repeat sets it back to 1.
- Once the stride has grown, a repeat that's closer than the stride is only found by chance. After long noise, a stretch of 1 KB that comes just twice is usually missed too, and one of 4 KB is usually found.
- A repeat of under 6 bytes is seldom found, and none is looked for in the last 7 bytes of an input or a dictionary.
- The dictionary is only tried where the input's own repeats give nothing.
- A block's header is checked first, then the dictionary, then my buffer's size, and then its records in order. So a block with a damaged record is reported as `OutputTooSmall` if it wouldn't fit either.
- The decoder accepts a header or a varint that is wider than it needs to be, a packed block that saves nothing, and a block that names a dictionary and never copies from it.
