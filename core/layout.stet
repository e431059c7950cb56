// Defines the format one bit at a time. The claims are written in these terms, and the code uses
// none of them. A string of bits is a list of Bools, in the sequence that they're read.

import ./fields { Order }

pub spec fn bit_at(bytes: [u8], position: Int, order: Order) -> Bool {
  require 0 <= position < 8 * bytes.size

  has_bit(bytes[position / 8], if order == :msb_first { 7 - position % 8 } else { position % 8 })
}

// Returns all the bits of some bytes.
pub spec fn unpacked(bytes: [u8], order: Order) -> [Bool] {
  opaque

  claim result.size == 8 * bytes.size
  claim every i in 0..8 * bytes.size { result[i] == bit_at(bytes, i, order) }

  range_list(0, 8 * bytes.size).map(position => bit_at(bytes, position, order))
}

pub spec fn zeros(count: Int) -> [Bool] {
  opaque

  require 0 <= count
  claim result.size == count
  claim every i in 0..count { not result[i] }

  range_list(0, count).map(_ => false)
}

pub spec fn ones(count: Int) -> [Bool] {
  opaque

  require 0 <= count
  claim result.size == count
  claim every i in 0..count { result[i] }

  range_list(0, count).map(_ => true)
}

pub spec fn are_zero(bits: [Bool], start: Int, end: Int) -> Bool {
  0 <= start and end <= bits.size and every i in start..end { not bits[i] }
}

// Returns the bits with a part of them overwritten.
pub spec fn replaced(bits: [Bool], start: Int, part: [Bool]) -> [Bool] {
  opaque

  require 0 <= start, start + part.size <= bits.size
  claim result.size == bits.size
  claim every i in 0..bits.size {
    result[i] == if start <= i < start + part.size { part[i - start] } else { bits[i] }
  }

  bits[..start] + part + bits[start + part.size..]
}

// Returns the number that a field holds.
pub spec fn unsigned(field: [Bool], order: Order) -> Int {
  claim is_unsigned_of(result, field.size)
  decreases field.size

  if field.size == 0 { return 0 }
  match order {
    :msb_first => 2 * unsigned(field[..field.size - 1], order) + Int(field[field.size - 1])
    :lsb_first => 2 * unsigned(field[1..], order) + Int(field[0])
  }
}

// Returns the number that a field holds in two's complement.
pub spec fn signed(field: [Bool], order: Order) -> Int {
  as_signed(unsigned(field, order), field.size)
}

pub spec fn as_signed(value: Int, width: Int) -> Int {
  require 0 <= width

  if 2 * value >= 1 << width { value - (1 << width) } else { value }
}

pub spec fn is_unsigned_of(value: Int, width: Int) -> Bool {
  0 <= width and 0 <= value < 1 << width
}

pub spec fn is_signed_of(value: Int, width: Int) -> Bool {
  0 <= width and -(1 << width) <= 2 * value < 1 << width
}
