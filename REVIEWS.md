# Reviews

## 2027-01-06, at efcb308: no bug found

### What I tried
All of it was from a fresh project that adds the package, as a user's would.
- The ticket's seven cases, README.md's two examples, and the demo.
- 2 million generated inputs, with dictionaries and without, in plain and release builds. Their sizes crowded the edges at 256, 1,024 and 65,536 bytes. Each went into about 20 sizes of buffer, around the block's size and the input's, next to guard pages. Every buffer that held the block got the same one, every other was left as it was, and no call allocated.
- Those blocks, and 8 million with a flipped bit, against a C decoder of my own.
- One input of over 4 GiB, into the worst case, an exact fit and a byte less, with a dictionary and without.
- Eight tasks that share a dictionary. A dev build, JavaScript and Wasm gave the same blocks. I didn't run arm64.
- The version from before fixed slots. It writes the same blocks for 30,000 inputs, and worst-case calls take the same time, within 2%.
- Times for 16 MiB of noise, zeros, text, runs and two-letter text. An exact fit takes up to 2.3 times as long as the worst case, and a refusal is no slower than an exact fit.
- Patterns with about 600 periods up to 65,536, and repeats after noise. They're found as NOTES.md says.

### Gaps for the owner to decide
The documents name each of these, so none is a bug, but each could hurt a user.
1. **A success may overwrite any of a slot past the block.** Messages 1000 to 1127, into a page of 4,096 bytes of `ee`, give a block of 1,360. Another 762 bytes change, including the page's last ones. So a footer that was written first is lost, and padding that was zero no longer is. Should the rest of a slot be left alone?
2. **A whole slot can't be decompressed.** That page fails with "there are more bytes after the block". Cutting it to `sizes(page).block` works, but README.md's section on fixed slots doesn't say to. Also, a page of zeros that was never written then reads as a sound, empty block.
3. **A refusal's message overstates the need.** Into 1,200 bytes, those messages fail with "the output buffer has to hold 16264 bytes", though 1,360 will do. The ticket asks for that number, but "has to" is no longer true of it.
4. **A dictionary can stop a block from fitting.** `-abcdef` and 100 zero bytes fit in 16 bytes. With the dictionary `abcdefghijklmnop` they take 17, so that slot is refused. On 4,000 bytes of English, a dictionary of shipments cost up to 64 bytes.
5. **Whoever sends a block can read out the dictionary,** if they see what it decodes to. The 12 bytes `c1 1f 01 01 92 7d 16 a5 0c f0 1e 00` give all of the dictionary `plumless was paid in full today`.

### Gaps that the owner has already accepted
The ticket on dictionaries settled these. They're still as described.
- **Two dictionaries with one id.** `buckeroo was paid in full today` has the same id as the one above, a5167d92. With it, that block decodes to the `buckeroo` text, with no failure.
- **No checksum.** In a 64 KiB block of text, 86% of single flipped bits gave wrong bytes, with no failure.
- **Close repeats after noise.** 1 MiB of 8-byte values that each come twice shrinks by 31%. After 4 KiB of noise it's stored plain, as it is by `lz4 -1`.

## 2027-01-06, at b4076eb: a second look, and no bug found

### What I tried
I looked where the review above didn't, mostly by calling a release build of a user's project from C.
- 4,746 real files, such as programs, fonts, source code and time zones, in blocks of 1,200 bytes to 2 MiB. All 461,532 blocks came back, fitted their exact size and were refused a byte less, with a dictionary and without. With none, they total 2% more than LZ4's.
- Nine older versions, back to the first. All of their 284,535 blocks decode today. The last version from before dictionaries reads today's blocks, and refuses those that name one.
- 3,000 blocks end to end, with four dictionaries chosen by `dictionary_id`. Some held other blocks. Each was refused when cut short at any byte, and nothing was written. A block inside 199 others came back too.
- 1,500 torn pages, with 512 bytes of a new packed block over an older one. All were refused, though nothing promises that.
- Hostile timing. The slowest of 1,080 hand-made blocks decodes at 230 MB/s. Colliding hashes, growing runs and Fibonacci strings compress at over 600 MB/s, from 1 MiB to 64 MiB. With 2,000 dictionaries used in turn, their size barely changes a message's time.
- Valgrind, on 20,000 inputs and damaged blocks in buffers that were never initialized. It found nothing. Builds with `--min` and `--no-avx512` write the same blocks. Arm64, macOS and Windows build, but I didn't run them.
- Misuse. Editing a dictionary, forging its id and decompressing a block over itself don't compile. Ids match zlib's CRC-32 at 1,400 sizes, and a header that gives 2^56 - 1 bytes is refused cleanly.
- A user's own `must not panic`, `never allocates` and round-trip claims, which all prove. The compiler gives 16,800 bytes for compressing's stack, as README.md says.
- The four benchmarks, and bench/main.stet with an empty file, a folder, a link, a pipe and odd names. The ratios for small messages are README.md's.

### More gaps for the owner to decide
None of these breaks a rule. The five above are still open, though README.md now warns of the first two.

6. **A block's size can give away a secret in it,** even if the block is then encrypted. `session=7391046285&note=session=G&end=of-message` takes 47 bytes when G is `7391`, and 48 when it's `7392`. So someone who chooses G and sees only sizes gets all ten digits in 100 tries. That worked for 200 of 200 random secrets. Any compressor of this kind does it, but README.md suggests datagrams, and only warns of secrets in a dictionary. Should it warn of this too?
7. **A shorter input can be refused where a longer one fits.** 9 zero bytes fit a slot of 8, but 7 or 8 of them don't. In a licence's first 9,000 bytes, dropping the last byte made the block larger at 593 lengths, by up to 6 bytes. So a caller who trims a full page has to be ready for `OutputTooSmall`. README.md doesn't say so.
8. **One inserted byte can put a full dictionary out of reach.** With 65,536 random bytes as the dictionary, those same bytes take 20. With `x` before them they take 65,541, while at 65,000 bytes the two take 17 and 18. It follows from the reach that README.md gives, but would surprise someone who uses a page's last version as its dictionary.
