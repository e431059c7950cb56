// Wide fields that hold big numbers, such as a 128-bit id. They're laid out just as narrow fields
// are, and one that's written has at most 2^32 bits. This is a module of its own so that other
// programs needn't build the package `big`.

pub module

import big { Integer, Nat }

import ./bitio { Bits, Gap, Order, ReadError, Reader, WriteError, Writer }
import ./core/layout { as_signed, is_signed_of, is_unsigned_of, signed, unpacked, unsigned }
import ./core/limits
import ./core/numbers

pub fn write_unsigned(edit writer: Writer, value: Nat, width: Int) fails WriteError {
  claim succeeds == (width <= 1 << 32 and is_unsigned_of(value.value(), width))
  claim if succeeds {
    unsigned(writer.newest(width), writer.order()) == value.value()
  }

  claim if succeeds {
    writer.has_appended(old writer, width)
  } else {
    identical(writer, old writer)
  }

  limits.check_width(width)
  bytes = field_bytes(value, width, writer.order())
  writer.write_bits(field_bits(bytes, width, writer.order()))
}

pub fn write_signed(edit writer: Writer, value: Integer, width: Int) fails WriteError {
  claim succeeds == (width <= 1 << 32 and is_signed_of(value.value(), width))
  claim if succeeds {
    signed(writer.newest(width), writer.order()) == value.value()
  }

  claim if succeeds {
    writer.has_appended(old writer, width)
  } else {
    identical(writer, old writer)
  }

  limits.check_width(width)
  write_unsigned(edit writer, from_signed(value, width), width)
}

pub fn fill_unsigned(edit writer: Writer, gap: Gap, value: Nat) fails WriteError {
  claim succeeds == ((old writer).can_fill(gap) and is_unsigned_of(value.value(), gap.width))
  claim if succeeds {
    unsigned(writer.bits_in(gap), writer.order()) == value.value()
  }

  claim if succeeds { writer.has_filled(old writer, gap) } else { identical(writer, old writer) }

  bytes = field_bytes(value, gap.width, writer.order())
  writer.fill_bits(gap, field_bits(bytes, gap.width, writer.order()))
}

pub fn fill_signed(edit writer: Writer, gap: Gap, value: Integer) fails WriteError {
  claim succeeds == ((old writer).can_fill(gap) and is_signed_of(value.value(), gap.width))
  claim if succeeds { signed(writer.bits_in(gap), writer.order()) == value.value() }
  claim if succeeds { writer.has_filled(old writer, gap) } else { identical(writer, old writer) }

  fill_unsigned(edit writer, gap, from_signed(value, gap.width))
}

pub fn read_unsigned(edit reader: Reader, width: Int) -> Nat fails ReadError {
  claim succeeds == (0 <= width <= (old reader).remaining())
  claim reader.has_advanced(old reader, if succeeds { width } else { 0 })
  claim if succeeds {
    result.value() == unsigned((old reader).unread()[..width], reader.order())
  }

  bytes = reader.read_bits(width).to_bytes()
  proof {
    numbers.bytes_value(bytes, reader.order())
    numbers.padded_value((old reader).unread()[..width], 8 * bytes.size - width, reader.order())
    numbers.power_is_shift(8 * bytes.size - width)
  }

  match reader.order() {
    :msb_first => Nat.from_bytes(bytes).shr(8 * bytes.size - width)
    :lsb_first => Nat.from_bytes(bytes.reversed())
  }
}

pub fn read_signed(edit reader: Reader, width: Int) -> Integer fails ReadError {
  claim succeeds == (0 <= width <= (old reader).remaining())
  claim reader.has_advanced(old reader, if succeeds { width } else { 0 })
  claim if succeeds {
    result.value() == signed((old reader).unread()[..width], reader.order())
  }

  field = read_unsigned(edit reader, width)
  proof if width > 0 { numbers.power_is_shift(width - 1) }

  is_negative = width > 0 and field.has_bit(width - 1)
  if is_negative { field.to_integer().sub(power_of_two(width)) } else { field.to_integer() }
}

// Returns the fewest bytes that hold the field, in the sequence that they're written.
fn field_bytes(value: Nat, width: Size, order: Order) -> List<u8> fails WriteError {
  claim succeeds == is_unsigned_of(value.value(), width)
  claim if succeeds { unsigned(unpacked(result, order), order) == value.value() } by {
    if succeeds { numbers.bytes_value(result, order) }
  }

  proof numbers.bit_size_fits(value.value(), width)
  if value.bit_length() > width { fail :too_wide(value.bit_length(), width) }

  // This is why the panic can't happen.
  proof numbers.fits_bytes(value.value(), width, width.ceil_div(8))
  bytes = value.padded_bytes(width.ceil_div(8)) else panic("the value fits its width")
  if order == :msb_first { bytes } else { bytes.reversed() }
}

// Leaves out the zeros above the field's highest bit.
fn field_bits(bytes: [u8], width: Size, order: Order) -> Bits {
  spec all = unpacked(bytes, order)

  claim result.size == width
  claim if is_unsigned_of(unsigned(all, order), width) {
    unsigned(result.list(), order) == unsigned(all, order)
  }

  start = if order == :msb_first { 8 * bytes.size - width } else { 0 }
  proof if width <= all.size and is_unsigned_of(unsigned(all, order), width) {
    high = if order == :msb_first { all[..start] } else { all[width..] }
    numbers.low_part_value(high, all[start..start + width], order)
  }

  Bits.new(bytes, order).slice(start, start + width) else panic("the bytes hold the whole field")
}

// Returns a number's two's complement.
fn from_signed(value: Integer, width: Size) -> Nat fails WriteError {
  claim succeeds == is_signed_of(value.value(), width)
  claim if succeeds {
    is_unsigned_of(result.value(), width) and as_signed(result.value(), width) == value.value()
  }

  if value.is_zero() { return Nat.zero() }
  without_sign = if value.negative { value.add_int(1) } else { value }
  needed = without_sign.magnitude.bit_length() + 1
  proof if width > 0 {
    numbers.bit_size_fits(without_sign.magnitude.value(), width - 1)
  }

  if needed > width { fail :too_wide(needed, width) }
  if value.negative { value.add(power_of_two(width)).magnitude } else { value.magnitude }
}

fn power_of_two(exponent: Size) -> Integer {
  claim result.value() == 1 << exponent by { numbers.power_is_shift(exponent) }

  Integer.from_int(1).shl(exponent)
}
