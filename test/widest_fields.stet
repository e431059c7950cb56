// Writes the widest gap, padding and big number, which take 512 MiB each.

import big { Integer }
import bitio { Order, Reader, Writer }
import ../wide
import ./checks { check }

const limit = 1 << 32

fn reserve_widest(order: Order) {
  var writer = Writer.new(order)
  writer.align(limit)
  gap = writer.reserve(limit)
  check(writer.position() == limit and writer.is_open(gap), "reserving the widest gap")
}

fn align_widest(order: Order) {
  var writer = Writer.new(order)
  writer.write_bit(true)
  writer.align(limit)
  check(writer.position() == limit, "padding to the largest boundary")

  // Neither a splice nor the stream has that limit.
  writer.write_bit(true)
  var outer = Writer.new(order)
  outer.write_bits(writer.pending_bits())
  check(outer.reserve(1).position == limit + 1, "going on past the limit")
}

fn write_widest(order: Order) {
  var writer = Writer.new(order)
  wide.write_signed(edit writer, Integer.from_int(-1), limit)
  writer.write_bit(false)
  ones = Reader.of_bits(writer.pending_bits()).peek_code(:unary_of_ones)
  check(ones == limit, "writing the widest number")
}

fn main() {
  for order in Order.all {
    reserve_widest(order)
    align_widest(order)
    write_widest(order)
  }
}
