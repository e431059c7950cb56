// Holds the newest part of a stream of bits. It grows and is truncated at its end, and can free
// whole bytes at its start. A position always counts from the start of the stream, and an index
// from the start of the buffer.

import ./bits { Bits }
import ./fields { Order, Width, window_size }
import ./layout { are_zero, is_unsigned_of, ones, replaced, unpacked, zeros }
import ./words { word_bits }

// The most bytes that are zeroed ahead of need, so that they're still in the cache when they're
// used.
const max_prezeroed_bytes = 4096

// A list that hasn't held more bytes than this isn't shrunk, so that a steady stream keeps its
// allocation.
const max_idle_bytes = 2 << 20

// There's always room to store one more field, and every bit after the first `size` is zero. That
// second rule is `is_clean`, which the Writer claims. As a claim here, it would need a
// `proved require` on `append`, which every program that imports this package would have to prove.
pub type Buffer {
  bytes: List<u8>,
  // The largest size that the list has fallen from since it was last shrunk. It still has that
  // room.
  most_bytes: Size,
  // How many bytes of the stream come before the buffer's first.
  pub readonly freed_bytes: Size,
  pub readonly size: Int,
  pub readonly order: Order,
} where 0 <= size and (size >> 3) + window_size <= bytes.size
  claim @bytes.size <= @size / 8 + window_size + max_prezeroed_bytes
  claim @most_bytes <= 2 * @bytes.size + max_idle_bytes

pub fn Buffer.new(order: Order) -> Buffer {
  claim result.is_clean()

  Buffer {
    bytes: List.filled(2 * window_size, u8(0)),
    most_bytes: 0,
    freed_bytes: 0,
    size: 0,
    order,
  }
}

// Returns the position just after the last bit.
pub fn Buffer.end(self) -> Int { 8 * @freed_bytes + @size }

pub inline fn Buffer.index_of(self, position: Int) -> Int {
  require 0 <= position

  position - 8 * @freed_bytes
}

// The value has to fit the width.
pub inline fn Buffer.append(edit self, value: u64, width: Width) {
  claim if (old self).is_clean() and is_unsigned_of(value, width) {
    @is_clean() and @list() == (old self).list() + word_bits(value, width, @order)
  }

  fields.store_last(edit @bytes, @size, value, width, @order)
  @append_zeros(width)
}

pub inline fn Buffer.append_zeros(edit self, count: Size) {
  spec before = unpacked(old @bytes, old @order)

  claim @size == old @size + count
  claim unpacked(@bytes, @order) == before + zeros(8 * @bytes.size - before.size)
  claim if (old self).is_clean() { @is_clean() and @list() == (old self).list() + zeros(count) }

  size = @size + count
  needed = (size >> 3) + window_size
  if needed > @bytes.size { grow(edit @bytes, needed) }
  @size = size
}

pub fn Buffer.append_ones(edit self, count: Size) {
  claim @size == old @size + count
  claim if (old self).is_clean() { @is_clean() and @list() == (old self).list() + ones(count) }

  var left = count
  while left > 0 {
    invariant 0 <= left <= count and @size == old @size + count - left and @order == old @order
    invariant if (old self).is_clean() {
      @is_clean() and @list() == (old self).list() + ones(count - left)
    }

    width = min(left, fields.max_width)
    @append(fields.ones(width), width)
    left -= width
  }
}

fn grow(edit bytes: List<u8>, needed: Int) {
  claim needed <= bytes.size <= max(old bytes.size, needed + max_prezeroed_bytes)
  claim bytes == old bytes + repeated_byte(0, bytes.size - old bytes.size)

  bytes.grow_to(needed + min(needed, max_prezeroed_bytes), 0)
}

// Keeps just the first bits. It zeroes only the bytes that held the others, and no more of those
// than stay in the list.
pub fn Buffer.truncate(edit self, size: Int) {
  require 0 <= size <= @size
  claim @size == size and @list() == (old self).list()[..size]
  claim if (old self).is_clean() { @is_clean() }

  last = size >> 3
  used = (@size >> 3) + 1
  @size = size
  @most_bytes = max(@most_bytes, @bytes.size)
  @bytes.truncate(last + window_size + max_prezeroed_bytes)
  @bytes[last] = fields.first_bits(@bytes[last], size & 7, @order)
  @bytes[last + 1..min(used, @bytes.size)].fill(0)
  shrink_if_sparse(edit @bytes, edit @most_bytes)
}

// Gives back the idle room, once under half of the room is needed. The bytes that have gone since
// the last time pay for moving the rest.
inline fn shrink_if_sparse(edit bytes: List<u8>, edit most_bytes: Size) {
  if most_bytes <= 2 * bytes.size + max_idle_bytes { return }
  bytes.shrink_to_fit()
  most_bytes = bytes.size
}

// Writes a field over bits that are still zero. The value has to fit the width.
pub fn Buffer.fill(edit self, index: Int, value: u64, width: Width) {
  require 0 <= index, index + width <= @size
  spec before = (old self).list()

  claim if (old self).is_clean()
      and is_unsigned_of(value, width)
      and are_zero(before, index, index + width) {
    @is_clean() and @list() == replaced(before, index, word_bits(value, width, @order))
  }

  fields.store(edit @bytes, index, value, width, @order)
}

// Writes a bit string over bits that are still zero.
pub fn Buffer.fill_bits(edit self, index: Int, bits: Bits) {
  require 0 <= index, index + bits.size <= @size
  spec before = (old self).list()

  claim if (old self).is_clean() and are_zero(before, index, index + bits.size) {
    @is_clean() and @list() == replaced(before, index, bits.list())
  }

  bits.copy_to(edit @bytes, index, @order)
}

pub fn Buffer.bits_from(self, index: Int) -> Bits {
  require 0 <= index <= @size
  claim result.list() == @list()[index..] and result.order == @order

  Bits.new(@bytes, @order).part(index, @size - index)
}

// Returns a range of the stream's bytes, each of which has all eight of its bits.
pub inline fn Buffer.whole_bytes(self, first: Int, end: Int) -> [u8] {
  claim unpacked(result, @order) == @list()[@index_of(8 * first)..@index_of(8 * end)]

  @bytes[..@size >> 3][first - @freed_bytes..end - @freed_bytes]
}

// Frees the stream's bytes before this one, unless that would mean moving more than it frees. That
// keeps the total work in proportion to what's written.
pub inline fn Buffer.free_if_cheap(edit self, first_kept: Size) {
  require 0 <= first_kept - @freed_bytes <= @size >> 3
  claim @freed_bytes == old @freed_bytes or @freed_bytes == first_kept
  claim @list() == (old self).list()[8 * (@freed_bytes - old @freed_bytes)..]
  claim if (old self).is_clean() { @is_clean() }

  // If it frees any bytes, the ones that it moves are no more than those.
  claim @freed_bytes == old @freed_bytes or @bytes.size <= first_kept - old @freed_bytes

  // Either way, the unwanted bytes are then less than half of the buffer.
  claim 2 * (first_kept - @freed_bytes) < @bytes.size

  count = first_kept - @freed_bytes
  if 2 * count < @bytes.size { return }
  @freed_bytes = first_kept
  @size -= 8 * count
  @most_bytes = max(@most_bytes, @bytes.size)
  @bytes.remove_range(0, count)
  shrink_if_sparse(edit @bytes, edit @most_bytes)
  proof words.unpacked_part(old @bytes, count, (old @bytes).size, @order)
}

// Returns the buffer's bits in the sequence that they were written.
pub spec fn Buffer.list(self) -> [Bool] {
  claim result.size == @size

  unpacked(@bytes, @order)[..@size]
}

pub spec fn Buffer.is_clean(self) -> Bool {
  are_zero(unpacked(@bytes, @order), @size, 8 * @bytes.size)
}
