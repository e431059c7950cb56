# Reviews

## 2027-01-06, of 9ba7aa5: no bug found

### What I tried
All of it was through separate programs that add the package, as a user would.
- About 2.2 million generated calls against a new bit-at-a-time model in Python, in both orders, comparing each answer, position and error message. They mixed fields, big numbers, codes, splices, padding, gaps, cuts, marks and nested subreaders, at the edges of each rule. None differed.
- Cuts at and beside each gap's edges and the last byte handed over, fills of dropped gaps, and a writer's own bits spliced back into it.
- Tables of 65,536 equal lengths, a signed field of 100 million bits, and a code read from 64 MiB of zeros. Each was right, and took under 0.2 s.
- Cutting after every record, behind up to 256 MiB or four million gaps, open or filled. An accepted cut stays cheap. A stream of 50 million records, a third of them cut, ran in at most 13 MB.
- README.md's three examples print what it says, and a program with the second one passes `stet release`. Most of the benchmarks ran up to twice as slow here as README.md says, single-bit loops included.

### For the owner to decide
I saw each of these. None breaks a rule as README.md and NOTES.md give it, but each could hurt a user.
1. **Another writer's gap can fill the wrong one, with no error.** Let two new writers each reserve 8 bits. The second accepts 1 for the first one's gap, and finishes with 01. Going back to a saved copy of a writer does the same: a gap that was reserved after the copy fills a new one in its place. After `cut_to`, that's refused. Should writers be told apart?
2. **A stale mark or position is taken at face value.** In the bytes 01 02 03 04, mark bit 8, and rewind `Reader.of_bits(reader.read_bits(24))` to that mark. It reads 3, where the marked byte is 2. Likewise, save position 8, cut to 0, write 0x1234 in 16 bits, and cut to the saved position. That's accepted, and leaves half of the new field. The ticket asks for a plain count there, but should a mark know its input?
3. **A record that's been partly handed over can block the writer.** Write two bytes, of which the second begins a record, reserve its length, and call `take_bytes`. A cut to the record's start is refused, and a cut to the gap's start would leave its first byte in the stream. Should a caller be able to hold a record back?
4. **A cut inside an open gap is refused, and one inside a filled gap keeps part of its number.** The first is NOTES.md's open question, and refusing seems right to me. For the second, 0x1234 in a 16-bit gap, cut to 8, gives 12 in high order and 34 in low.
5. **That refusal takes time for each later gap, though it keeps them all.** A cut to bit 5 of an open 32-bit gap took 30 ns with no gaps after it, and 27 ms with four million, open or filled. The ticket says that a cut's cost shouldn't grow with the gaps that are kept. Does that cover a refused cut? It would only matter if one were tried again and again.
6. **A writer panics or runs out of memory on a wild width, where a reader returns an error.** `reserve(-1)`, `align(0)`, `align(2^56 + 1)` on an empty writer, and `wide.write_unsigned` with a width of 2^63 - 1 all panic. A width of 2^48 for `reserve` or `wide.write_unsigned` stops the program for lack of memory. A program that copies such numbers from its input has to check them first. Should the writer refuse them?
7. **Filled gaps take memory while an earlier one is open.** Behind one open gap, ten million filled gaps of 8 bits peaked at 428 MB. The same bytes as plain fields took 13 MB. A file with one outer length and a length for each record has this shape. Is that acceptable?

## 2027-01-06, of ebe243a: no bug found

### What I tried
The review above compared the package with a model. This one looked at real formats, other targets and callers' costs, mostly through separate programs that add the package.
- Inflating 390 streams from zlib, with stored, fixed and dynamic blocks and flushes. Each gave the right data, and writing its fields and symbols again gave the same bytes. So did rewriting 26 bzip2 files, in high order, with each block spliced in unaligned.
- A DEFLATE encoder that tries each block in codes, and cuts it back and stores it, with gaps for its lengths, if that's shorter. zlib read all 91 streams back, which had 117,139 cuts among them.
- Five DEFLATE streams cut short at every bit, by a subreader. All 68,359 were too short, and none was called damaged.
- The 97 tests pass as JavaScript, as Wasm and optimized. Both scripts in test/ pass as JavaScript and as Wasm.
- A user's parser that says `must not panic`, and takes its widths, boundary, k and tables from its input, is proved and released. Sixteen tasks that shared one table each read their own symbols back.
- Times at two or three sizes, for a sliding window of open gaps, repeated refusals, small takes after a large one, reading a writer's own bits between writes, repeated cuts of 5,000 bytes, and building and reading lopsided tables. Each grew in proportion. Only retrying a code didn't, as below.

### For the owner to decide
I saw each of these, and they add to the seven above. None breaks a rule as README.md and NOTES.md give it.

8. **Retrying a number code in a long run of zeros takes minutes.** Each try scans the whole run. Reading Exp-Golomb with k = 0 from 1 MiB of zeros, and skipping a byte after each failure, took 151 s, against 10 s for 256 KiB. Adding 1 KiB of zeros and trying again after each `too_short` took 158 s to reach 32 MiB. It was told to wait for more every time, though no value fits after 65 zeros. The ticket for codes asked for `too_short` there, so I don't count it as a bug. But a zeroed part of a file or a hostile sender could cause it, and README.md doesn't warn of the cost. Reading each code from a subreader of at most 129 bits did the first job in 8 ms. Should such a run be `damaged` at once, or should a caller be able to limit it?
9. **A spliced body can read back wrong, with no error.** Write a body of one bit, `align()`, and 171 in 8 bits, and splice it in at bit 3. A subreader that skips the bit, aligns and reads 8 bits gets 21 in high order and 88 in low, since it aligns by its parent's positions. Likewise, the byte 01 spliced from high order into low comes out as 80. NOTES.md has both rules, and the way around the first. Should README.md's entry for `write_bits` warn of them?
10. **Trimming a record leaves its filled length wrong.** Write 4 bits, reserve 8, write 16, fill the gap with 16, and cut to 20. That's accepted, and the length still says 16 for a body of 8. The ticket asks for that, and a gap can't be filled twice, so an encoder has to trim before it fills. Should README.md say so?
11. **One large value keeps its memory for the writer's life.** Writing 2^32 in Rice with k = 0 takes 512 MiB, and `finish` then peaks at 1 GiB. After `finish`, or a cut to 0, the program still held 512 MiB while it wrote and took one more byte. So an encoder that tries a poor k and cuts it back pays for good, unless it asks `size_of` first. Should a cut or `take_bytes` give memory back?
