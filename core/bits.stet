// A string of bits that can begin and end anywhere in some bytes.

import ./code_layout
import ./fields { Order, Width, window_size }
import ./layout { are_zero, is_unsigned_of, replaced, unpacked, zeros, unsigned }
import ./words { word_bits }

// It borrows its bytes, so it costs nothing to make or to pass on.
pub type Bits { bytes: [u8], offset: Int, pub readonly size: Int, pub readonly order: Order }
  where 0 <= offset and 0 <= size and offset + size <= 8 * bytes.size

// Shows the bits in the sequence that they're read, as in 01101.
Bits is Shown {
  fn text(self) -> Text {
    var digits = ""
    for position in 0..@size {
      digits.push(if @field(position, 1) == 1 { '1' } else { '0' })
    }

    digits
  }
}

// Returns all the bits of some bytes.
pub fn Bits.new(bytes: [u8], order: Order) -> Bits {
  claim result.size == 8 * bytes.size and result.order == order
  claim result.list() == unpacked(bytes, order)

  Bits { bytes, offset: 0, size: 8 * bytes.size, order }
}

// Returns the bits from start up to end, or none if that isn't a range within these.
pub fn Bits.slice(self, start: Int, end: Int) -> Bits? {
  claim never panics
  claim (result is not none) == (0 <= start <= end <= @size)
  claim if result is some(part) { part.size == end - start and part.order == @order }
  claim if result is some(part) { part.list() == @list()[start..end] }

  if not 0 <= start <= end <= @size { return none }
  @part(start, end - start)
}

// Copies the bits to bytes of their own, and pads the last one with zeros.
pub fn Bits.to_bytes(self) -> List<u8> {
  claim never panics
  claim result.size == @size.ceil_div(8)
  claim unpacked(result, @order) == @list() + zeros(8 * result.size - @size)

  var bytes = List.filled(@size / 8 + window_size, u8(0))
  @copy_to(edit bytes, 0, @order)
  bytes.truncate(@size.ceil_div(8))
  bytes
}

internal inline fn Bits.part(self, start: Int, size: Int) -> Bits {
  require 0 <= start, 0 <= size, start + size <= @size
  claim result.list() == @list()[start..start + size]

  Bits { bytes: @bytes, offset: @offset + start, size, order: @order }
}

internal inline fn Bits.field(self, position: Int, width: Width) -> u64 {
  require 0 <= position, position + width <= @size
  spec field = @list()[position..position + width]

  claim word_bits(result, width, @order) == field
  claim result == unsigned(field, @order)

  fields.load(@bytes, @offset + position, width, @order)
}

// Returns a field that has the same sequence of bits when it's written in the given order.
inline fn Bits.field_for(self, position: Int, width: Width, order: Order) -> u64 {
  require 0 <= position, position + width <= @size
  claim is_unsigned_of(result, width)
  claim word_bits(result, width, order) == @list()[position..position + width]

  field = @field(position, width)
  if order == @order { field } else { fields.mirrored(field, width) }
}

// Returns some bits as the highest of a number, with the first on top whatever their order.
internal inline fn Bits.window(self, position: Int, width: Width) -> u32 {
  require 0 <= position, position + width <= @size, width <= 32
  claim word_bits(result, 32, :msb_first) == @list()[position..position + width] + zeros(32 - width)

  fields.to_top(@field(position, width), width, @order)
}

// Counts the bits from start on that equal this one, up to the first that doesn't, or the end. It
// may stop early once the count is over the limit.
internal inline fn Bits.run_length(self, start: Int, end: Int, bit: Bool, limit: u64) -> Int {
  require 0 <= start <= end <= @size
  spec run = code_layout.leading(@list()[start..end], bit)

  claim 0 <= result <= end - start
  claim result == run or limit < result <= run

  // Whole words come first, since a fixed width makes them cheaper to load.
  var position = start
  while end - position >= 64 {
    invariant start <= position <= end and every i in start..position { @list()[i] == bit }

    count = fields.run_length(@field(position, 64), 64, bit, @order)
    if count < 64 { return position - start + count }
    position += 64
    if u64(position - start) > limit { return position - start }
  }

  position
    - start
    + fields.run_length(@field(position, end - position), end - position, bit, @order)
}

// Writes these bits over some that are zero, and leaves those around them alone.
internal fn Bits.copy_to(self, edit target: [u8], position: Int, order: Order) {
  require 0 <= position, ((position + @size) >> 3) + window_size <= target.size
  spec before = unpacked(old target, order)

  claim if are_zero(before, position, position + @size) {
    unpacked(target, order) == replaced(before, position, @list())
  }

  // A first field brings the target to a whole byte, so that the middle needs only plain stores.
  head = min(fields.padding(position, 8), @size)
  fields.store(edit target, position, @field_for(0, head, order), head, order)

  word_count = (@size - head) / 64
  first = (position + head) >> 3
  @part(head, 64 * word_count).copy_words(edit target[first..first + 8 * word_count], order)

  done = head + 64 * word_count
  tail = @size - done
  fields.store(edit target, position + done, @field_for(done, tail, order), tail, order)
}

fn Bits.copy_words(self, edit target: [u8], order: Order) {
  require @size == 8 * target.size, target.size % 8 == 0
  claim unpacked(target, order) == @list()

  if order == @order and @offset % 8 == 0 {
    target.copy_from(@bytes[@offset / 8..@offset / 8 + target.size])
    return
  }

  for index in 0..target.size / 8 {
    invariant every i in 0..64 * index { layout.bit_at(target, i, order) == @list()[i] }

    word = @field_for(64 * index, 64, order)
    match order {
      :msb_first => target.store_be64(8 * index, word)
      :lsb_first => target.store_le64(8 * index, word)
    }

    prove every i in 64 * index..64 * index + 64 {
      layout.bit_at(target, i, order) == @list()[i]
    } by {
      words.word_has_bit(target, 8 * index, i - 64 * index, order)
    }
  }
}

// Returns these bits in the sequence that they're read.
pub spec fn Bits.list(self) -> [Bool] {
  claim result.size == @size

  unpacked(@bytes, @order)[@offset..@offset + @size]
}
