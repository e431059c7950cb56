// Fields of any width that hold big numbers, such as a 128-bit id. They're laid out just as narrow
// fields are. This is a module of its own so that other programs needn't build the package `big`.

pub module

import big { Integer, Nat }

import ./bitio { Bits, Gap, Order, ReadError, Reader, WriteError, Writer }

pub fn write_unsigned(edit writer: Writer, value: Nat, width: Size) fails WriteError {
  claim if succeeds {
    writer.has_appended(old writer, width)
  } else {
    identical(writer, old writer)
  }

  bytes = field_bytes(value, width, writer.order())
  writer.write_bits(field_bits(bytes, width, writer.order()))
}

pub fn write_signed(edit writer: Writer, value: Integer, width: Size) fails WriteError {
  claim if succeeds {
    writer.has_appended(old writer, width)
  } else {
    identical(writer, old writer)
  }

  write_unsigned(edit writer, from_signed(value, width), width)
}

pub fn fill_unsigned(edit writer: Writer, gap: Gap, value: Nat) fails WriteError {
  claim if succeeds { writer.has_filled(old writer, gap) } else { identical(writer, old writer) }

  bytes = field_bytes(value, gap.width, writer.order())
  writer.fill_bits(gap, field_bits(bytes, gap.width, writer.order()))
}

pub fn fill_signed(edit writer: Writer, gap: Gap, value: Integer) fails WriteError {
  claim if succeeds { writer.has_filled(old writer, gap) } else { identical(writer, old writer) }

  fill_unsigned(edit writer, gap, from_signed(value, gap.width))
}

pub fn read_unsigned(edit reader: Reader, width: Int) -> Nat fails ReadError {
  claim succeeds == (0 <= width <= (old reader).remaining())
  claim reader.has_advanced(old reader, if succeeds { width } else { 0 })

  bytes = reader.read_bits(width).to_bytes()
  match reader.order() {
    :msb_first => Nat.from_bytes(bytes).shr(8 * bytes.size - width)
    :lsb_first => Nat.from_bytes(bytes.reversed())
  }
}

pub fn read_signed(edit reader: Reader, width: Int) -> Integer fails ReadError {
  claim succeeds == (0 <= width <= (old reader).remaining())
  claim reader.has_advanced(old reader, if succeeds { width } else { 0 })

  field = read_unsigned(edit reader, width)
  is_negative = width > 0 and field.has_bit(width - 1)
  if is_negative { field.to_integer().sub(power_of_two(width)) } else { field.to_integer() }
}

// Returns the fewest bytes that hold the field, in the sequence that they're written.
fn field_bytes(value: Nat, width: Size, order: Order) -> List<u8> fails WriteError {
  if value.bit_length() > width { fail :too_wide(value.bit_length(), width) }
  bytes = value.padded_bytes(width.ceil_div(8)) else panic("the value fits its width")
  if order == :msb_first { bytes } else { bytes.reversed() }
}

// Leaves out the zeros above the field's highest bit.
fn field_bits(bytes: [u8], width: Size, order: Order) -> Bits {
  claim result.size == width

  start = if order == :msb_first { 8 * bytes.size - width } else { 0 }
  Bits.new(bytes, order).slice(start, start + width) else panic("the bytes hold the whole field")
}

// Returns a number's two's complement.
fn from_signed(value: Integer, width: Size) -> Nat fails WriteError {
  if value.is_zero() { return Nat.zero() }
  without_sign = if value.negative { value.add_int(1) } else { value }
  needed = without_sign.magnitude.bit_length() + 1
  if needed > width { fail :too_wide(needed, width) }
  if value.negative { value.add(power_of_two(width)).magnitude } else { value.magnitude }
}

fn power_of_two(exponent: Size) -> Integer { Integer.from_int(1).shl(exponent) }
