// Writes and reads the longest runs, which take 512 MB each and so are too large for a plain test.

import bitio { NumberCode, Order, Reader, Writer }
import ./checks { check }

const limit = 1 << 32

// The longest run that can be written, off a byte's boundary and with a bit after it.
fn write_longest(value: u64, code: NumberCode, order: Order) {
  var writer = Writer.new(order)
  writer.write_unsigned(5, 3)
  writer.write_code(value, code)
  check(writer.position() == 3 + code.size_of(value), "predicting the size")
  writer.write_bit(true)

  var reader = Reader.of_bits(writer.pending_bits())
  check(reader.read_unsigned(3) == 5, "keeping the field before it")
  check(reader.read_code(code) == value, "reading it back")
  check(reader.remaining() == 1 and reader.read_bit(), "stopping at its end")
}

// A run that's too long to write can still be read.
fn read_longer(order: Order) {
  var bytes = List.filled(limit / 8 + 2, u8(0))
  bytes[bytes.size - 1] = 0xff
  reader = Reader.new(bytes, order)
  check(reader.peek_code(:unary_of_zeros) == limit + 8, "reading a longer run")
  check(reader.peek_signed_code(:rice(1)) == -(limit + 9), "reading a longer signed run")
}

fn main() {
  for order in Order.all {
    write_longest(limit, :unary_of_ones, order)
    write_longest((u64(limit) << 31) + 12_345, :rice(31), order)
    read_longer(order)
  }
}
