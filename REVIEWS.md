# Reviews

## 2027-01-06, of 9ba7aa5: no bug found

### What I tried
All of it was through separate programs that add the package, as a user would.
- About 2.2 million generated calls against a new bit-at-a-time model in Python, in both orders, comparing each answer, position and error message. They mixed fields, big numbers, codes, splices, padding, gaps, cuts, marks and nested subreaders, at the edges of each rule. None differed.
- Cuts at and beside each gap's edges and the last byte handed over, fills of dropped gaps, and a writer's own bits spliced back into it.
- Tables of 65,536 equal lengths, a signed field of 100 million bits, and a code read from 64 MiB of zeros. Each was right, and took under 0.2 s.
- Cutting after every record, behind up to 256 MiB or four million gaps, open or filled. An accepted cut stays cheap. A stream of 50 million records, a third of them cut, ran in at most 13 MB.
- README.md's three examples print what it says, and a program with the second one passes `stet release`. Most of the benchmarks ran up to twice as slow here as README.md says, single-bit loops included.

### For the owner to decide
I saw each of these. None breaks a rule as README.md and NOTES.md give it, but each could hurt a user.
1. **Another writer's gap can fill the wrong one, with no error.** Let two new writers each reserve 8 bits. The second accepts 1 for the first one's gap, and finishes with 01. Going back to a saved copy of a writer does the same: a gap that was reserved after the copy fills a new one in its place. After `cut_to`, that's refused. Should writers be told apart?
2. **A stale mark or position is taken at face value.** In the bytes 01 02 03 04, mark bit 8, and rewind `Reader.of_bits(reader.read_bits(24))` to that mark. It reads 3, where the marked byte is 2. Likewise, save position 8, cut to 0, write 0x1234 in 16 bits, and cut to the saved position. That's accepted, and leaves half of the new field. The ticket asks for a plain count there, but should a mark know its input?
3. **A record that's been partly handed over can block the writer.** Write two bytes, of which the second begins a record, reserve its length, and call `take_bytes`. A cut to the record's start is refused, and a cut to the gap's start would leave its first byte in the stream. Should a caller be able to hold a record back?
4. **A cut inside an open gap is refused, and one inside a filled gap keeps part of its number.** The first is NOTES.md's open question, and refusing seems right to me. For the second, 0x1234 in a 16-bit gap, cut to 8, gives 12 in high order and 34 in low.
5. **That refusal takes time for each later gap, though it keeps them all.** A cut to bit 5 of an open 32-bit gap took 30 ns with no gaps after it, and 27 ms with four million, open or filled. The ticket says that a cut's cost shouldn't grow with the gaps that are kept. Does that cover a refused cut? It would only matter if one were tried again and again.
6. **A writer panics or runs out of memory on a wild width, where a reader returns an error.** `reserve(-1)`, `align(0)`, `align(2^56 + 1)` on an empty writer, and `wide.write_unsigned` with a width of 2^63 - 1 all panic. A width of 2^48 for `reserve` or `wide.write_unsigned` stops the program for lack of memory. A program that copies such numbers from its input has to check them first. Should the writer refuse them?
7. **Filled gaps take memory while an earlier one is open.** Behind one open gap, ten million filled gaps of 8 bits peaked at 428 MB. The same bytes as plain fields took 13 MB. A file with one outer length and a length for each record has this shape. Is that acceptable?
