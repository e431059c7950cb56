# Notes

## Open questions
- **Should each writer have an identity, so that another writer's gap is always refused?** Two writers that begin alike, such as with a 16-bit length, make the same gap. Passing one's gap to the other fills that writer's own, and releases its bytes. If both are swapped, nothing ever fails. An identity has to come from outside: either the caller names each writer, or `Writer.new` uses `Random`, which every importing program would have to grant.
- **Should a mark from another input be refused?** It's taken as a position in this one. That includes a parent's mark in `Reader.of_bits(parent.read_bits(n))`, which lands on a different bit from the one that was marked. A mark could record where its string begins, which would catch that case, but not a mark from other bytes.
- **Should `reserve` and `Writer.align` refuse a bad number?** A negative width or a boundary below 1 is a panic there, since those numbers are normally the program's own. Refusing them would make two calls that can't fail today into ones that can.
- **Should a writer give back memory after a burst?** One that has held 100 MB keeps that much until it's dropped. Shrinking it would cost a new allocation for each burst.
- **Does a subreader align from its own start, or from its parent's?** SPEC.md doesn't say. It keeps its parent's positions, because a writer that reserves a length and then writes a padded body aligns from the start of the stream, and that has to read back. `Reader.of_bits(reader.read_bits(n))` counts from its own start, for a body that was written apart and spliced in.
- **What does it mean to splice a bit string of the other order?** Its bits keep their sequence, so the first one that a reader of the string would see is the first one written. A number inside it therefore reads back mirrored.
- **Should another writer's gap of no bits be refused?** It's accepted, and changes nothing. A writer keeps no record of such a gap, so it can't tell its own from another's. Refusing it would take an identity for each writer, or a record of every empty gap for as long as the stream lasts.

## Rules that must always hold
1. A field reads back exactly as it was written, at any alignment and in either bit order.
2. A value that's too wide for its field is refused, and a refused call changes nothing.
3. No byte is released while it overlaps an unfilled gap.
4. A finished byte is released as soon as no open gap holds it back, once and in order.
5. A gap is filled only once, and filling it changes no other bit.
6. A read that runs short leaves the position where it was, and no input makes a reader panic.
7. A subreader never sees a bit outside its limits.

## Other rules
- A gap of no bits is never open. It holds nothing back, needn't be filled, and accepts an empty value any number of times, from any writer.
- A writer can go on after `finish`, from the next whole byte.
- `rewind` also goes forward, to a mark that was made before an earlier rewind. A reader and its subreaders accept each other's marks within their own limits.
- A peek beyond the end fails, as a read does. It isn't padded with zeros.
