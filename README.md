# bitio

bitio is a Stet package for implementing compact binary formats, whose fields needn't be whole bytes. You append fields of any bit width to a `Writer`, and read them back with a `Reader`, in either bit order.

A writer can reserve a gap for a count that isn't known yet, and it hands over its bytes as soon as no gap holds them back. It can also be cut back, to drop what it hasn't handed over. A reader can peek, rewind, and carve off subreaders that stop after a given number of bits. Both handle unary, Rice, Exp-Golomb and canonical prefix codes.

## A first program

Run these commands in an empty folder. In the second, give the path of the folder that holds this README.

```sh
stet new . tool empty
stet add PATH/TO/THIS/FOLDER local/bitio
```

Replace src/main.stet with this program. It writes a record that has a kind, a length and a body, and then reads it back.

```stet
import local/bitio { Reader, Writer }

fn main() {
  var writer = Writer.new(:msb_first)
  writer.write_unsigned(5, 3)
  length = writer.reserve(13)  // The body's length isn't known yet.
  writer.write_signed(-1234, 19)
  writer.fill_unsigned(length, u64(writer.position() - length.end()))
  bytes = writer.finish()

  var reader = Reader.new(bytes, :msb_first)
  kind = reader.read_unsigned(3)
  var body = reader.subreader(Int(reader.read_unsigned(13)))
  Console.print("{kind} {body.read_signed(19)}")  // 5 -1234
}
```

Now `stet run` prints `5 -1234`. The later examples run in the same way. demo/main.stet is a longer program, which streams its output and skips records that it doesn't know.

## What you can rely on

These rules are proved, for every width and alignment and in both orders:
- A field or a code reads back exactly as it was written, and a value that's too wide for its field is refused.
- A call that's refused changes nothing, so a read that runs short leaves the reader where it was.
- No byte is handed over while it overlaps an unfilled gap, and a gap of one bit or more can be filled only once.
- After a cut, none of the dropped bits comes out.
- A subreader never reads outside its limits.
- No input makes a reader panic, and no value, width or position makes a writer panic on a stream of up to 32 TiB.

Some things are only tested. They include the time and the memory that calls take, which error most refusals give, and that the format in the proofs is the intended one. [What's proved](#whats-proved) and [What's only tested](#whats-only-tested) give the details.

Four mistakes can give wrong data with no error. Each has a warning below, under [Gaps](#gaps), [Splices](#splices) or [Cutting a writer back](#cutting-a-writer-back).

## The calls

With `:msb_first`, each byte is filled from its highest bit, and a field begins with its highest bit, as in JPEG. With `:lsb_first`, both begin with the lowest, as in DEFLATE. Signed fields are in two's complement. Positions, widths and counts are in bits. A call that's refused fails with a `WriteError` or a `ReadError`, and changes nothing.

| Writer | |
|-|-|
| `write_unsigned(value, width)`, `write_signed(value, width)`, `write_bit(bit)` | Appends a field of 0 to 64 bits, and refuses a value that doesn't fit. |
| `write_code(value, code)`, `write_signed_code(value, code)`, `write_symbol(symbol, table)` | Appends a [variable-length code](#variable-length-codes). |
| `write_bits(bits)`, `write_bytes(bytes)` | [Splices in](#splices) a bit string or some bytes, at any alignment. |
| `align(boundary = 8)` | Pads with zeros to a multiple of any boundary from 1 to 2^32. Any other fails with `bad_boundary`, even if no padding is needed. |
| `reserve(width)` | Appends a [gap](#gaps) of 0 to 2^32 bits, and returns its `Gap`. Any other width fails with `negative_width` or `width_over_limit`. |
| `fill_unsigned(gap, value)`, `fill_signed(gap, value)`, `fill_bits(gap, bits)` | Fills a gap, once. Gaps can be filled in any sequence. |
| `cut_to(position)` | [Drops everything](#cutting-a-writer-back) from an earlier position on. |
| `take_bytes()` | Hands over the newly finished bytes, up to the first open gap. |
| `finish()` | Pads the last byte and hands over the rest. It fails if a gap is open. |
| `pending_bits()` | Lends the bits that haven't been handed over, unpadded, as for splicing into another writer. It fails if a gap is open. |
| `position()`, `released_bytes`, `is_open(gap)`, `order()` | Say where it stands. |

| Reader | |
|-|-|
| `read_unsigned(width)`, `read_signed(width)`, `read_bit()` | Reads a field of 0 to 64 bits. |
| `peek_unsigned(width)`, `peek_signed(width)` | Returns the next field without moving. |
| `read_code(code)`, `read_signed_code(code)`, `read_symbol(table)` | Reads a variable-length code. |
| `peek_code(code)`, `peek_signed_code(code)`, `peek_symbol(table)` | Gives the same answer without moving. |
| `read_bits(count)` | Returns the next bits as a bit string, without copying. |
| `skip(count)`, `align(boundary = 8)` | Moves ahead, whatever the bits hold. A negative count, or a boundary below 1, is refused. |
| `mark()`, `rewind(mark)` | Saves a position as a [mark](#marks), and returns to it. |
| `subreader(count)` | Returns a reader of just the next bits, and moves past them. It keeps its parent's positions, so it aligns as the writer did. |
| `position`, `remaining()`, `order()` | Say where it stands. |

For a number of more than 64 bits, `import local/bitio/wide`. It has `write_`, `fill_` and `read_` functions for a `big.Nat` or a `big.Integer`, as in `wide.read_unsigned(edit reader, 128)`. A write refuses the same widths as `reserve`, whatever the value. A read, a splice and the stream's length have no such limit.

### Gaps

Use a gap only with the writer that reserved it. A gap doesn't know its writer, so another writer's is refused except in two cases. One that has the same place, width and history as an open gap fills that gap, as happens when two writers begin alike. One of no bits is accepted by any writer, and filling it changes nothing.

**Warning: don't undo writes by going back to a saved copy of a writer.** A gap that was reserved after you saved the copy is then stale, but it can match a new gap in the same place, and fill that one with no error. [Cut the writer back](#cutting-a-writer-back) instead, since a gap that a cut has dropped is always refused.

### Splices

A bit string is a `Bits`, which borrows its bytes. `Bits.new(bytes, order)` makes one, and so do a writer's `pending_bits()` and a reader's `read_bits(count)`. It has `size`, `slice(start, end)` and `to_bytes()`. You can splice one into a writer with `write_bits`, or into a gap with `fill_bits`. `Reader.of_bits(bits)` reads one, counting from its first bit.

**Warning: a body that aligns itself needs a reader of its own, if it's spliced in unaligned.** Its padding counts from its own start, but a subreader aligns by its parent's positions, and so reads the wrong bits with no error. Read such a body with `Reader.of_bits(reader.read_bits(count))`, and not with `subreader(count)`.

**Warning: a splice between the two orders mirrors the numbers inside it.** The bits keep their sequence, so the byte 01 from an `:msb_first` string comes out of an `:lsb_first` writer as 80 in hex. Write a body in the order of the stream that it will go into.

### Marks

Use a mark only on the input that it came from. A reader and its subreaders share an input, and accept each other's marks within their own limits. A mark is just a position, so one from another input is taken as that position in this one. The reader from `Reader.of_bits` has an input of its own, so use `subreader` to share marks with a parent.

## Cutting a writer back

To drop a half-written record, save the position before it, and cut back to there:

```stet
import codec
import local/bitio { Writer }

fn write_record(edit writer: Writer, samples: [Int]) {
  writer.write_unsigned(1, 3)
  length = writer.reserve(13)
  for sample in samples { writer.write_signed(sample, 11) }
  writer.fill_unsigned(length, u64(writer.position() - length.end()))
}

fn main() {
  var writer = Writer.new(:msb_first)
  records: List<List<Int>> = [[215, 5000], [215, -40]]
  for samples in records {
    start = writer.position()
    write_record(edit writer, samples) catch e {
      writer.cut_to(start)  // The record's first half goes, and so does its unfilled length.
      Console.print("{e}")  // the value needs 14 bits, but its field has 11
    }
  }

  Console.print(codec.hex(writer.finish()))  // 20161aff60, which is just the second record
}
```

A cut drops every field, code, splice, padding bit and gap from its position on, and the writer goes on from there. The position can be inside a field, or inside a gap that's been filled. What's before it stays as it is, so an open gap can still be filled, and a filled one keeps its value. A dropped gap isn't open, even if a new one is reserved in its place. Cutting to where the writer stands changes nothing.

**Warning: a cut doesn't correct a length that's been filled.** If you fill a record's length and then trim its body, the length still counts the dropped bits, and it can't be filled again. Trim the record first, and fill its length afterward.

| It fails with | If the position is |
|-|-|
| `negative_position` | Below 0. |
| `past_end` | Beyond `position()`. |
| `already_released` | Before the end of the bytes that have been handed over. So don't call `take_bytes` during a record that you may drop. |
| `inside_open_gap` | Strictly inside an open gap. Cut to the gap's start or its end, or fill it first. |

## Variable-length codes

```stet
import local/bitio { NumberCode, PrefixTable, Reader, Writer }

fn main() {
  table = PrefixTable.of_lengths([2, 1, 3, 3])  // The codes are 10, 0, 110 and 111.
  Console.print("{table.size_of(2)} {NumberCode.rice(3).size_of(22)}")  // 3 6

  var writer = Writer.new(:lsb_first)
  writer.write_symbol(2, table)
  writer.write_code(22, :rice(3))
  writer.write_signed_code(-3, :exp_golomb(0))
  bytes = writer.finish()

  var reader = Reader.new(bytes, :lsb_first)
  symbol = reader.read_symbol(table)
  count = reader.read_code(:rice(3))
  Console.print("{symbol} {count} {reader.read_signed_code(:exp_golomb(0))}")  // 2 22 -3
}
```

A `NumberCode` holds any `u64`. Its k is from 0 to 63, and any other fails with `bad_k`. A field within a code is laid out as any field is in that order.

| `NumberCode` | The code for n |
|-|-|
| `:unary_of_zeros`, `:unary_of_ones` | n zeros and a one, or n ones and a zero. |
| `:rice(k)` | n / 2^k zeros, rounded down, a one, and the remainder as a k-bit field. |
| `:exp_golomb(k)` | Where n + 2^k has m + 1 binary digits: m - k zeros, a one, and that sum's lowest m bits as a field. |

A `SignedCode` holds any `Int`. Its `:rice(k)` codes 0, -1, 1, -2, 2… as 0, 1, 2, 3, 4…, as FLAC does, and its `:exp_golomb(k)` codes 0, 1, -1, 2, -2… as those, as H.264 does. Writing a number fails with `run_too_long` if its code would open with a run of over 2^32 bits. Reading has no such limit.

A `PrefixTable` is built once, and serves any writer or reader of either order. `PrefixTable.of_lengths(lengths)` takes the lengths of the symbols 0, 1, 2…, as in DEFLATE, and `PrefixTable.of_pairs(pairs)` takes pairs of a symbol and its length, for JPEG. Symbols are 0 to 65,535, and lengths are 1 to 32, or 0 for an unused symbol.
- The codes are canonical. Shorter ones come first, and equal lengths go in the sequence listed. The first is all zeros, and each next is the one before plus one, with zeros appended to reach its length. A code's highest bit goes first in both orders.
- Building fails with a `TableError` if a symbol or a length is out of range, a symbol is listed twice, or there are more codes than the lengths have room for. A table may leave room unused, or be empty.
- Writing a symbol that has no code fails with `no_code`.

A `NumberCode`, a `SignedCode` and a `PrefixTable` each have `size_of(value)`, which says how many bits a write would take, and fails just where the write would.

A read needs only the code's own bits, and one that fails leaves the reader where it was.

| It fails with | For a number | For a symbol |
|-|-|-|
| `too_short` | The bits end before the code does, and its run isn't too long. | The bits left hold no whole code, but some code begins with all of them. |
| `damaged` | Its run is too long, even if the code is cut off. Or the code is whole, but its value doesn't fit. | They hold no whole code, and none begins with all of them. |

A run is too long once no value could fit after it. That's over 64 - k zeros for Exp-Golomb, and 2^(64 - k) or more for Rice, signed or not. A read stops there, so its time doesn't depend on how much further the run goes.

### Retrying in a long run

Unary, and Rice with a small k, have valid runs as long as any input. Each try scans the whole run, 64 bits at a time, and one that fails remembers nothing. So retrying takes quadratic time, whether you skip a byte after each failure or wait for more input. Skipping through n bytes of zeros scans n^2 / 2 bytes, which takes about 10 s for 256 KiB, and minutes for 1 MiB.

If your format has a longest code, read each one from a subreader of that many bits. A try then scans no more than those:

```stet
import local/bitio { NumberCode, Reader }

const max_code_bits = 256

data CodeTooLong {}

fn read_limited(edit reader: Reader, code: NumberCode) -> u64 {
  if reader.remaining() < max_code_bits { return reader.read_code(code) }

  var ahead = copy reader
  var window = ahead.subreader(max_code_bits)
  value = window.read_code(code) catch :too_short(_, _) { fail CodeTooLong {} }
  reader.rewind(window.mark())  // This moves past just the code.
  value
}

fn main() {
  bytes = List.filled(1 << 20, u8(0))
  var reader = Reader.new(bytes, :msb_first), skipped = 0
  while reader.remaining() > 0 {
    _ = read_limited(edit reader, :rice(4)) catch _ {
      reader.skip(8)
      skipped += 1
    }
  }

  Console.print("{skipped}")  // 1048576, in well under a second
}
```

## A writer's memory

A writer holds the bits that it hasn't handed over or dropped, and its open gaps. An open gap holds back every byte after it, and its own bits take room from when it's reserved. Between calls, a writer keeps at most:

| For | Bytes |
|-|-|
| Each byte that it holds | 8, or 2 if it has only ever grown |
| Each open gap | 320, or 80 if none has been filled or dropped |
| Spare room, so that a steady stream needn't allocate it again | Under 4.5 MiB |

So a filled gap takes just its bits, in whatever sequence the gaps are filled, and a cut, `take_bytes` or `finish` gives memory back. A call can need more while it runs. A list that grows or shrinks briefly holds both allocations, the bytes that are handed over are a copy, and a big number is laid out apart first. Writing -1 in 2^32 bits peaks at 1.5 GiB.

A width, a boundary or a run that's accepted can still take 512 MiB, and nothing limits their total. If that's too much, check the numbers that come from your input.

## What's proved

These hold for every width and alignment, in both orders. The claims are written in terms of core/layout.stet, which defines the format one bit at a time, and core/code_layout.stet, which defines the number codes. The laws that take several calls are in proved.stet.

**Reading back**
- A number that's written, or put in a gap, reads back exactly from the bytes that the writer hands over, whatever calls come before it and after it, unless a cut drops some of it. That covers signed, unsigned and big numbers. A bit string reads back in the same sequence, even from the other order.
- A number code or a symbol reads back too, by a peek or a read. The write and the read each move by just the bits that `size_of` predicts.

**Writing**
- A number is accepted exactly when it fits its field or its gap. A gap also has to be open, unless it has no bits. Only the calls in `wide` take a width of over 64, and none takes one of over 2^32. A call that's refused changes nothing.
- `reserve` is accepted exactly when its width is from 0 to 2^32, and `align` exactly when its boundary is from 1 to 2^32.
- A write appends just its own bits, and leaves the earlier ones alone. Padding is zeros.
- A fill changes no bit outside its gap. Filling a gap of no bits changes nothing at all.
- A gap of one bit or more stays open until it's filled or dropped. After that it's never open again and can't be filled, whatever calls follow. `finish` and `pending_bits` fail exactly when a gap is open.
- No byte is handed over while it overlaps an unfilled gap, and `take_bytes` stops only at an open gap or an incomplete byte.
- `take_bytes` and `finish` hand over the bits that were written and not dropped, each once and in order. `pending_bits` shows just the rest.
- After any call, the bytes in the writer's buffer that were already handed over are at most 4,500 more than those that it still holds. It keeps a record of at most four gaps for each one that's open, plus 4,096. That the room for the rest is freed is only tested.

**Cutting**
- A cut is refused exactly when its position is negative, past the end, within the bytes handed over, or strictly inside an open gap. A refused cut changes nothing, and nor does a cut to where the writer stands.
- After a cut, the writer stands at that position. It keeps the earlier bits and open gaps as they were, and has no others. So no dropped bit comes out, and no dropped gap holds a byte back.

**Reading**
- A read or a peek with a valid width succeeds exactly when enough bits are left, and returns what the next bits hold. A read moves by just that width, and one that fails leaves the reader as it was.
- A subreader covers just the bits that it was given. No read, skip or rewind moves it outside them, and no bit outside them affects a value that it reads.
- A slice of a bit string has just the bits in its range, and `to_bytes` returns a string's bits, padded with zeros.

**Codes**
- A number is accepted exactly when its k is valid and its run is at most 2^32 bits, and a symbol exactly when the table has a code for it. `size_of` is refused just where the write is. A write appends just its own code, and one that's refused changes nothing.
- A table is accepted exactly when it breaks none of the [rules for tables](#variable-length-codes). Just the symbols with a length above 0 then have codes, and those are the canonical ones.
- A read or a peek succeeds exactly when the bits left begin with a whole code whose value fits, and returns that value. A read that fails leaves the reader as it was, and is `too_short` or `damaged` just as the table above says, unless its k is bad. That a peek fails with the same error is only tested.
- A number is never called damaged if further bits could make it a value that fits.

**Panics**
- No input, width, count, boundary, k or table makes a `Reader`'s method, a read in `wide`, `Bits.slice` or `Bits.to_bytes` panic. Nor does building a table, or `size_of`.
- No call that changes a `Writer` panics, by its own methods or through `wide`, whatever the value, width, boundary or position. That holds so long as the stream, and any bit string that it's given, is at most 2^48 bits (32 TiB), and the writer has been cut fewer than 2^63 - 1 times.

The proofs assume the claims of Stet's standard library and of its package `big`, and say nothing about running out of memory.

## What's only tested

- No proof can show that core/layout.stet, core/code_layout.stet and the spec functions in core/prefix.stet describe the intended format. So the tests compare the package with examples that were worked by hand, and with a separate plain version, for every width up to 64 at every alignment, for every k and code length, and on generated tables and lists of calls. test/longest_runs.stet tries runs of 2^32 bits and more.
- Which error a refused call fails with is only tested, apart from a read of a code. So are the numbers in any error, its message, and how a `Bits` is printed.
- The tests show that another writer's gap is told apart from an open one by its place, its width and its history.
- A read stops early in a run that's too long, which test/zeroed_input.stet times.
- The cost of a fill or a cut is checked at full size. test/large_cuts.stet cuts after each of two million records, test/refused_cuts.stet tries cuts ahead of four million gaps, and test/filled_gaps.stet fills ten million gaps.
- A writer's memory in bytes is measured. tests/memory.tests does that after each of a generated list of steps, and two scripts check a built program's peak.

## Speed

Build bench/main.stet with `stet build bench/main.stet -o tmp/bench`, and run that. On one x86-64 core, with 50 million fields of random widths, a write or a read takes 2 to 5 ns. Reserving a gap, filling it and taking its bytes takes 50 to 80 ns, with five million open at once. A steady stream of records, each with a gap and a field, takes about 20 ns a record, or 35 if each is taken by itself. Splicing runs at over 1 GB a second, or about twice that between whole bytes.

Writing two fields and a gap and then cutting them off takes 20 to 40 ns, behind no open gaps or five million. Beyond the bits and gaps that it fills or drops, a fill or a cut costs at most the logarithm of the number of gaps. That's averaged over many calls, since now and then one moves what's kept to a smaller allocation.

bench/codes.stet times the codes in the same way, with 10 million random values of each kind. It compares each read with a loop of `read_bit`, which for Rice and Exp-Golomb still reads the field in one call. The times are in ns a code, and the ranges cover both orders.

| Code | Mean bits | Write | Read | Loop of single bits |
|-|-:|-:|-:|-:|
| Unary | 2.1 | 6 to 8 | 6 to 7 | 19 to 21 |
| Unary, with 95% of the values 0 | 1.2 | 6 to 8 | 6 to 7 | 5 to 6 |
| Rice, k = 4 | 6.1 | 6 to 8 | 7 to 8 | 18 to 21 |
| Exp-Golomb, k = 0 | 5.5 | 6 to 8 | 7 to 8 | 19 to 21 |
| Signed Exp-Golomb, k = 0 | 5.5 | 6 to 9 | 8 to 9 | 20 to 24 |
| Prefix, lengths 3 to 17 | 4.0 | 5 to 6 | 10 to 13 | 27 to 30 |
| Prefix, DEFLATE's fixed table | 8.3 | 6 to 7 | 11 to 13 | 32 to 36 |
| Prefix, 65,536 symbols | 16.0 | 9 to 11 | 24 to 27 | 43 to 53 |

So a read is about two to three times as fast as the loop, except where nearly every code is the same single bit. The processor then predicts the loop's branch, and the loop is about 1 ns ahead. Building DEFLATE's fixed table takes about 5 µs.
