# Notes

## Rules that must always hold
1. A field or a code reads back exactly as it was written, at any alignment and in either bit order, whatever follows it. A code takes just the number of bits predicted.
2. A value that's too wide for its field is refused.
3. A call that's refused changes nothing. That includes a read that runs short or finds a damaged code.
4. No input, width, count, boundary, position, k or table makes a call panic.
5. No byte is released while it overlaps an unfilled gap. A finished byte is released as soon as no open gap holds it back, once and in order.
6. Filling a gap changes no other bit. A gap that's been filled or dropped is never open again, even if a later gap has its place and its width.
7. After a cut, the bytes that come out are just those that would have come out if the dropped bits had never been written, in either order.
8. A subreader never sees a bit outside its limits.
9. A code is called damaged only if no further bits could make it a value that fits.
10. A writer keeps only memory in proportion to the bits and open gaps that it still holds, plus a few MiB. That's so after a cut or a hand-over, and in whatever sequence its gaps are filled.

## Other rules
- A gap of no bits is never open. It holds nothing back, needn't be filled, and can be filled any number of times.
- A writer can go on after `finish`, from the next whole byte.
- A cut's position is only a count. One that was saved before an earlier cut means whatever is at that bit now.
- `rewind` also goes forward, to a mark that was made before an earlier rewind.
- A bad k is refused before anything else, whatever the value or the input.
- When a code is too short, the error's `wanted` is the fewest bits that it could take.
- An unused symbol still counts as listed. So the pairs (4, 0), (4, 2) are refused, and so is a list of over 65,536 lengths, even if the extra ones are 0.
