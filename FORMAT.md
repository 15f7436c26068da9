# The block format

A block starts with a *tag* byte. Its low three bits are a *width*, from 0 to 7, which is how many bytes each number in the header takes. Numbers are little-endian. The compressor uses the smallest width that holds the original size, and the decoder accepts any.

## A plain block
The tag is from `0x00` to `0x07`.

| Bytes | What they hold |
|-|-|
| 1 | The tag |
| width | The original size |
| original size | The original bytes |

So `abc` is `01 03 61 62 63`, and no bytes at all are `00`.
