// A string of bits that grows at its end, and can drop whole bytes from its start.

import ./bits { Bits }
import ./fields { Order, Width, window_size }

// The most bytes that are zeroed ahead of need, so that they're still in the cache when they're
// used.
const max_spare_bytes = 4096

// Every bit after the first `size` is zero, and there's always room to store one more field.
pub type Buffer { bytes: List<u8>, pub readonly size: Int, pub readonly order: Order }
  where 0 <= size and (size >> 3) + window_size <= bytes.size

pub fn Buffer.new(order: Order) -> Buffer {
  Buffer { bytes: List.filled(2 * window_size, u8(0)), size: 0, order }
}

// The value has to fit the width.
pub inline fn Buffer.append(edit self, value: u64, width: Width) {
  fields.store_last(edit @bytes, @size, value, width, @order)
  @append_zeros(width)
}

pub inline fn Buffer.append_zeros(edit self, count: Size) {
  size = @size + count
  needed = (size >> 3) + window_size
  if needed > @bytes.size { grow(edit @bytes, needed) }
  @size = size
}

fn grow(edit bytes: List<u8>, needed: Int) {
  claim bytes.size >= needed

  bytes.grow_to(needed + min(needed, max_spare_bytes), 0)
}

// Writes a field over bits that are still zero. The value has to fit the width.
pub fn Buffer.fill(edit self, position: Int, value: u64, width: Width) {
  require 0 <= position, position + width <= @size

  fields.store(edit @bytes, position, value, width, @order)
}

// Writes a bit string over bits that are still zero.
pub fn Buffer.fill_bits(edit self, position: Int, bits: Bits) {
  require 0 <= position, position + bits.size <= @size

  bits.copy_to(edit @bytes, position, @order)
}

pub fn Buffer.bits_from(self, position: Int) -> Bits {
  require 0 <= position <= @size

  Bits.new(@bytes, @order).part(position, @size - position)
}

// Returns the bytes that all eight bits have been written to.
pub fn Buffer.whole_bytes(self) -> [u8] { @bytes[..@size >> 3] }

// Drops some bytes from the start, unless that would mean moving more than it frees. That keeps the
// total work in proportion to what's written. Returns whether it dropped them.
pub fn Buffer.drop_if_cheap(edit self, byte_count: Size) -> Bool {
  require 8 * byte_count <= @size

  if 2 * byte_count < @bytes.size { return false }
  @size -= 8 * byte_count
  @bytes.remove_range(0, byte_count)
  true
}
