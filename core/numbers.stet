// Lemmas that connect big numbers, and the bytes that hold them, with the fields that layout.stet
// defines.

import big

import ./fields { Order }
import ./layout { unpacked, unsigned, zeros }
import ./words { word_bits }

pub proof fn power_is_shift(exponent: Int) {
  require 0 <= exponent
  claim big.power(2, exponent) == 1 << exponent
  decreases exponent

  if exponent > 0 { power_is_shift(exponent - 1) }
}

// Returns the field that has these high bits and these low ones.
pub spec fn joined(high: [Bool], low: [Bool], order: Order) -> [Bool] {
  if order == :msb_first { high + low } else { low + high }
}

pub proof fn joined_value(high: [Bool], low: [Bool], order: Order) {
  claim unsigned(joined(high, low, order), order)
    == unsigned(high, order) * (1 << low.size) + unsigned(low, order)
  decreases low.size

  if low.size > 0 {
    rest = if order == :msb_first { low[..low.size - 1] } else { low[1..] }
    joined_value(high, rest, order)
  }
}

pub proof fn zeros_value(count: Int, order: Order) {
  require 0 <= count
  claim unsigned(zeros(count), order) == 0
  decreases count

  if count > 0 { zeros_value(count - 1, order) }
}

// Returns a number's bytes with the highest first, given them in the sequence that they're written.
pub spec fn highest_first(bytes: [u8], order: Order) -> [u8] {
  if order == :msb_first { bytes } else { bytes.reversed() }
}

pub proof fn bytes_value(bytes: [u8], order: Order) {
  claim unsigned(unpacked(bytes, order), order) == big_endian(highest_first(bytes, order))
  decreases bytes.size

  if bytes.size > 0 {
    high = if order == :msb_first { bytes[..bytes.size - 1] } else { bytes[1..] }
    low = if order == :msb_first { bytes[bytes.size - 1] } else { bytes[0] }
    bytes_value(high, order)
    prove unpacked(bytes, order) == joined(unpacked(high, order), word_bits(low, 8, order), order)
    joined_value(unpacked(high, order), word_bits(low, 8, order), order)
  }
}

// A number that fits in the lower part of a field is that part's value.
pub proof fn low_part_value(high: [Bool], low: [Bool], order: Order) {
  require unsigned(joined(high, low, order), order) < 1 << low.size
  claim unsigned(low, order) == unsigned(joined(high, low, order), order)

  // Any bit that was set in the high part would make the number too large.
  joined_value(high, low, order)
}

// Padding multiplies a field's value if it's at the low end, and otherwise leaves it alone.
pub proof fn padded_value(field: [Bool], count: Int, order: Order) {
  require 0 <= count

  spec padded = unsigned(field + zeros(count), order)

  claim unsigned(field, order) == if order == :msb_first { padded / (1 << count) } else { padded }

  zeros_value(count, order)
  if order == :msb_first { joined_value(field, zeros(count), order) }
}

pub proof fn bit_size_fits(value: Int, width: Int) {
  require 0 <= value, 0 <= width
  claim (big.bit_size(value) <= width) == (value < 1 << width)
  decreases width

  if width > 0 { bit_size_fits(value / 2, width - 1) }
}

// A number that fits a field also fits the bytes that hold that field.
pub proof fn fits_bytes(value: Int, width: Int, byte_count: Int) {
  require 0 <= width <= 8 * byte_count, value < 1 << width
  claim value < pow256(byte_count)

  pow256_is_shift(byte_count)
}

proof fn pow256_is_shift(exponent: Int) {
  require 0 <= exponent
  claim pow256(exponent) == 1 << (8 * exponent)
  decreases exponent

  if exponent > 0 { pow256_is_shift(exponent - 1) }
}
