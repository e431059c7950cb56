// A string of bits that can begin and end anywhere in some bytes.

import ./fields { Order, Width }

// It borrows its bytes, so it costs nothing to make or to pass on.
pub type Bits { bytes: [u8], offset: Int, pub readonly size: Int, pub readonly order: Order }
  where 0 <= offset and 0 <= size and offset + size <= 8 * bytes.size

// Returns all the bits of some bytes.
pub fn Bits.new(bytes: [u8], order: Order) -> Bits {
  claim result.size == 8 * bytes.size and result.order == order

  Bits { bytes, offset: 0, size: 8 * bytes.size, order }
}

internal inline fn Bits.field(self, position: Int, width: Width) -> u64 {
  require 0 <= position, position + width <= @size

  fields.load(@bytes, @offset + position, width, @order)
}
