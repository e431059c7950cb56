# bitio

A Stet package that reads and writes fields of any bit width, in either bit order. A writer can reserve a gap for a count that isn't known yet, and hands over its bytes as soon as no gap holds them back. A reader can peek, rewind, and carve off subreaders.

Add it to your project with `stet add PATH/TO/THIS/FOLDER local/bitio`, and then:

```stet
import local/bitio { Reader, Writer }

fn main() {
  var writer = Writer.new(:msb_first)
  writer.write_unsigned(5, 3)
  length = writer.reserve(13)  // The body's length isn't known yet.
  writer.write_signed(-1234, 19)
  writer.fill_unsigned(length, u64(writer.position() - length.end()))
  bytes = writer.finish()

  var reader = Reader.new(bytes, :msb_first)
  kind = reader.read_unsigned(3)
  var body = reader.subreader(Int(reader.read_unsigned(13)))
  Console.print("{kind} {body.read_signed(19)}")  // 5 -1234
}
```

demo/main.stet is a longer program, which streams its output and skips records that it doesn't know.

## The calls

With `:msb_first`, each byte is filled from its highest bit, and a field begins with its highest bit, as in JPEG. With `:lsb_first`, both begin with the lowest, as in DEFLATE. Signed fields are in two's complement. Positions, widths and counts are in bits. A call that's refused fails with a `WriteError` or a `ReadError`, and changes nothing.

| Writer | |
|-|-|
| `write_unsigned(value, width)`, `write_signed(value, width)`, `write_bit(bit)` | Appends a field of 0 to 64 bits, and refuses a value that doesn't fit. |
| `write_bits(bits)`, `write_bytes(bytes)` | Splices in a bit string or some bytes, at any alignment. |
| `align(boundary = 8)` | Pads with zeros to a multiple of any boundary. |
| `reserve(width)` | Appends a gap of any width, and returns its `Gap`. |
| `fill_unsigned(gap, value)`, `fill_signed(gap, value)`, `fill_bits(gap, bits)` | Fills a gap, once. Gaps can be filled in any sequence. |
| `take_bytes()` | Hands over the newly finished bytes, up to the first open gap. |
| `finish()` | Pads the last byte and hands over the rest. It fails if a gap is open. |
| `pending_bits()` | Lends the bits that haven't been handed over, unpadded, as for splicing into another writer. It fails if a gap is open. |
| `position()`, `released_bytes`, `is_open(gap)`, `order()` | Say where it stands. |

| Reader | |
|-|-|
| `read_unsigned(width)`, `read_signed(width)`, `read_bit()` | Reads a field of 0 to 64 bits. |
| `peek_unsigned(width)`, `peek_signed(width)` | Returns the next field without moving. |
| `read_bits(count)` | Returns the next bits as a bit string, without copying. |
| `skip(count)`, `align(boundary = 8)` | Moves ahead, whatever the bits hold. |
| `mark()`, `rewind(mark)` | Saves a position, and returns to it. |
| `subreader(count)` | Returns a reader of just the next bits, and moves past them. It keeps its parent's positions, so it aligns as the writer did. |
| `position`, `remaining()`, `order()` | Say where it stands. |

A bit string is a `Bits`, which borrows its bytes. `Bits.new(bytes, order)` makes one, and it has `size`, `slice(start, end)` and `to_bytes()`. `Reader.of_bits(bits)` reads one, counting from its first bit.

For a number of more than 64 bits, `import local/bitio/wide`. It has `write_`, `fill_` and `read_` functions for a `big.Nat` or a `big.Integer` of any width, as in `wide.read_unsigned(edit reader, 128)`.

Use a gap only with the writer that reserved it, and a mark only on the input that it came from. A gap doesn't know its writer, so another writer's is refused except in two cases. One that happens to match an open gap exactly fills that gap. One of no bits is accepted by any writer, and filling it changes nothing.

## What's proved

- A number of up to 64 bits is accepted exactly when it fits its field or its open gap. A write or a fill that's refused changes nothing, and a write that's accepted adds just its width.
- The count of bytes handed over never reaches into an unfilled gap, and `take_bytes` stops only at an open gap or an incomplete byte.
- A gap of one bit or more stays open until it's filled, and can't be filled again. `finish` fails exactly when one is open.
- A read with a valid width succeeds exactly when enough bits are left, and moves by just that width. One that fails leaves the reader as it was.
- A subreader covers just the bits that it was given, and no read, skip or rewind moves it outside them.
- No input, width or count makes a `Reader`'s method panic.

## What's only tested

The proofs are about positions, limits and refusals. The values of the bits are only tested: that fields and spliced strings read back exactly, that a fill changes no other bit, that bytes are handed over in order, and that a subreader's neighbors don't leak into its values. The tests compare the package with a plain version that goes one bit at a time, for every width up to 64 at every alignment in both orders, and on generated lists of calls. Which big numbers fit a field is only tested too. The writer, `Bits` and `wide` keep some run-time checks on their own arithmetic, and a negative width for `reserve` or a boundary below 1 is a panic.

## Speed

Build bench/main.stet with `stet build bench/main.stet -o tmp/bench`, and run that. On one x86-64 core, with 50 million fields of random widths, a write or a read takes 2 to 5 ns. Reserving a gap, filling it and taking its bytes takes about 40 ns, with five million open at once. Splicing runs at over 1 GB a second, or about twice that between whole bytes.
