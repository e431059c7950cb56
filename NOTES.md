# Notes

## Open questions
None.

## Rules that must always hold
1. A field reads back exactly as it was written, at any alignment and in either bit order.
2. A value that's too wide for its field is refused, and a refused call changes nothing.
3. No byte is released while it overlaps an unfilled gap.
4. A finished byte is released as soon as no open gap holds it back, once and in order.
5. A gap is filled only once, and filling it changes no other bit.
6. A read that runs short leaves the position where it was, and no input makes a reader panic.
7. A subreader never sees a bit outside its limits.
8. A code reads back as the value written, in just the number of bits predicted, at any alignment, in either order, whatever follows it.
9. A call on a code that's refused, short or damaged changes nothing, and no input, parameter or table makes one panic.
10. After a cut, the bytes that come out are just those that would have come out if the dropped bits had never been written, in either order.
11. A cut that's refused changes nothing, and no position makes one panic.
12. A gap that's been filled or dropped is never open again, even if a later gap has its place and its width.
13. A code is called damaged only if no further bits could make it a value that fits.
14. The memory for gaps follows how many are open, in whatever sequence they're filled.
15. No width or boundary makes a writer panic, and one that's refused changes nothing.
16. After a cut, or after handing bytes over, a writer keeps only memory in proportion to the bits and open gaps that it still holds, plus a few MiB.

## Other rules
- A gap of no bits is never open. It holds nothing back, needn't be filled, and accepts an empty value any number of times, from any writer, even one that didn't reserve it.
- A writer has no identity. Two that begin alike make the same gap, and each takes the other's as its own.
- A mark from another input is taken as a position in this one. So a parent's mark in `Reader.of_bits(parent.read_bits(n))` lands on a different bit from the one that was marked.
- A subreader aligns by its parent's positions, as the writer did. For a body that was written apart and spliced in, `Reader.of_bits(reader.read_bits(n))` counts from its own start.
- A bit string that's spliced from the other order keeps its sequence, so a number inside it reads back mirrored.
- A writer can go on after `finish`, from the next whole byte.
- A cut's position is only a count. One that was saved before an earlier cut means whatever is at that bit now.
- `rewind` also goes forward, to a mark that was made before an earlier rewind. A reader and its subreaders accept each other's marks within their own limits.
- A peek beyond the end fails, as a read does. It isn't padded with zeros.
- A bad k is refused before anything else, whatever the value or the input.
- A number code that's cut off within its last field is too short, even if that field's first bits already show that its value can't fit. Only its run can make it damaged early.
- When a code is too short, the error's `wanted` is the fewest bits that it could take.
- An unused symbol still counts as listed. So the pairs (4, 0), (4, 2) are refused, and so is a list of over 65,536 lengths, even if the extra ones are 0.
