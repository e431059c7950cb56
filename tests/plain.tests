// A plain version of the format, for the other tests to compare with. It keeps one Bool for each
// bit, and calls nothing of the package's.

import bitio { Order }

// The bits of a field, in the sequence that they're written. A negative value is in two's
// complement.
pub fn field(value: i128, width: Int, order: Order) -> List<Bool> {
  lowest_first = List.filled_by(width, place => (value >> place) & 1 == 1)
  if order == :lsb_first { lowest_first } else { lowest_first.reversed() }
}

pub fn unsigned(bits: [Bool], order: Order) -> i128 {
  highest_first = if order == :msb_first { copy bits } else { bits.reversed() }
  var value = i128(0)
  for bit in highest_first { value = 2 * value + Int(bit) }
  value
}

pub fn signed(bits: [Bool], order: Order) -> i128 {
  value = unsigned(bits, order)
  range = i128(1) << bits.size
  if 2 * value >= range { value - range } else { value }
}

pub fn unpack(bytes: [u8], order: Order) -> List<Bool> {
  bytes.flat_map(byte => field(byte, 8, order))
}

// The last byte is padded with zeros.
pub fn pack(bits: [Bool], order: Order) -> List<u8> {
  padded = bits + List.filled((8 - bits.size % 8) % 8, false)
  padded.chunks(8).map(byte => u8(unsigned(byte, order)))
}

// Bytes with no pattern, so that a bit from the wrong place is likely to be noticed.
pub fn noise(count: Int) -> List<u8> {
  List.filled_by(count, i => u8.wrap((u64(i + 1).pow(3) *% 0x9e37_79b9_7f4a_7c15) >> 56))
}
