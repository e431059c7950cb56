// Writes fields, and hands over the bytes that are finished. A call that fails changes nothing.

import ./buffer { Buffer }
import ./fields { Boundary, Order, is_signed_of, is_unsigned_of }

pub type WriteError =
  | too_wide(needed: Int, width: Int)
  | bad_width(Int)  // A number has from 0 to 64 bits.

WriteError is Shown {
  fn text(self) -> Text {
    match self {
      :too_wide(needed, width) =>
        "the value needs {needed.with_noun("bit", "bits")}, but its field has {width}"
      :bad_width(width) => "a number has from 0 to 64 bits, and not {width}"
    }
  }
}

pub type Writer {
  buffer: Buffer,
  // How many bytes have been handed over.
  pub readonly released_bytes: Size,
  // How many of those have left the buffer too.
  dropped_bytes: Size,
}
  claim @dropped_bytes <= @released_bytes
    and 8 * @released_bytes <= 8 * @dropped_bytes + @buffer.size

pub fn Writer.new(order: Order) -> Writer {
  claim result.position() == 0 and result.released_bytes == 0

  Writer { buffer: Buffer.new(order), released_bytes: 0, dropped_bytes: 0 }
}

// Returns how many bits have been written, including those that have been handed over.
pub fn Writer.position(self) -> Int { 8 * @dropped_bytes + @buffer.size }

// Appends a field of up to 64 bits.
pub inline fn Writer.write_unsigned(edit self, value: u64, width: Int) fails WriteError {
  claim succeeds == (width <= 64 and is_unsigned_of(value, width))
  claim if succeeds { @has_appended(old self, width) } else { identical(self, old self) }

  field = unsigned_field(value, width)
  @buffer.append(field, width)
}

// Appends a field of up to 64 bits in two's complement.
pub inline fn Writer.write_signed(edit self, value: Int, width: Int) fails WriteError {
  claim succeeds == (width <= 64 and is_signed_of(value, width))
  claim if succeeds { @has_appended(old self, width) } else { identical(self, old self) }

  field = signed_field(value, width)
  @buffer.append(field, width)
}

pub inline fn Writer.write_bit(edit self, bit: Bool) {
  claim @has_appended(old self, 1)

  @buffer.append(u64(bit), 1)
}

// Appends zeros up to the next multiple of the boundary, unless it's at one.
pub inline fn Writer.align(edit self, boundary: Boundary = 8) {
  claim @has_appended(old self, fields.padding((old self).position(), boundary))
  claim @position() % boundary == 0

  @buffer.append_zeros(fields.padding(@position(), boundary))
}

// Hands over the bytes that have been finished since the last call.
pub fn Writer.take_bytes(edit self) -> List<u8> {
  claim result.size == @released_bytes - old @released_bytes
  claim @released_bytes == @position() / 8
  claim @position() == (old self).position()

  end = @position() / 8
  finished = copy @buffer.whole_bytes()[@released_bytes - @dropped_bytes..end - @dropped_bytes]
  @released_bytes = end
  if @buffer.drop_if_cheap(end - @dropped_bytes) { @dropped_bytes = end }
  finished
}

// Pads the last byte with zeros, and hands over all the bytes that haven't been taken yet.
pub fn Writer.finish(edit self) -> List<u8> {
  claim result.size == @released_bytes - old @released_bytes
  claim 8 * @released_bytes == @position()
  claim 0 <= @position() - (old self).position() < 8

  @align()
  @take_bytes()
}

inline fn unsigned_field(value: u64, width: Int) -> u64 fails WriteError {
  if not 0 <= width <= fields.max_width { fail :bad_width(width) }
  if not fields.fits_unsigned(value, width) { fail :too_wide(value.bit_width(), width) }
  value
}

inline fn signed_field(value: Int, width: Int) -> u64 fails WriteError {
  if not 0 <= width <= fields.max_width { fail :bad_width(width) }
  if not fields.fits_signed(value, width) {
    magnitude = if value < 0 { -1 - value } else { value }
    fail :too_wide(u64(magnitude).bit_width() + 1, width)
  }

  fields.from_signed(value, width)
}

// Whether this writer is some bits longer than the earlier one, and has released nothing more.
pub spec fn Writer.has_appended(self, earlier: Writer, count: Int) -> Bool {
  8 * @dropped_bytes + @buffer.size == 8 * earlier.dropped_bytes + earlier.buffer.size + count
    and @released_bytes == earlier.released_bytes
}
