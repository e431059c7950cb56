// Says how a field's bits lie in bytes, and moves a whole field at a time.
//
// A field of up to 64 bits touches at most nine bytes. The code always works on all nine, so it has
// no branch on a field's width or alignment, which a processor often can't predict.

import ./layout { are_zero, as_signed, bit_at, is_signed_of, is_unsigned_of, replaced, unpacked }
import ./words { window_bit, word_bit, word_bits }

// With msb_first, each byte is filled from its highest bit down, and a field begins with its
// highest bit, as in JPEG. With lsb_first, both begin with their lowest bit, as in DEFLATE.
pub type Order = msb_first | lsb_first

pub const max_width = 64
pub const window_size = 9

pub type Width = Int where 0 <= it <= max_width

// How many bits of its first byte come before a field.
type Shift = Int where 0 <= it < 8

// Item n has its n lowest bits set.
const masks: [u64; max_width + 1] = make_masks()

fn make_masks() -> [u64; max_width + 1] {
  var table = [u64(0); max_width + 1]
  for width in 1..=max_width { table[width] = u64.max_value() >> (max_width - width) }
  table
}

// Returns the field whose bits are all set.
pub inline fn ones(width: Width) -> u64 {
  claim result == (1 << width) - 1
  claim every i in 0..64 { has_bit(result, i) == (i < width) } by bits

  masks[width]
}

// Returns the unsigned field that begins at this bit of the bytes.
pub inline fn load(bytes: [u8], position: Int, width: Width, order: Order) -> u64 {
  require 0 <= position, position + width <= 8 * bytes.size
  claim is_unsigned_of(result, width)
  claim word_bits(result, width, order) == unpacked(bytes, order)[position..position + width]

  first = position >> 3
  if first + window_size > bytes.size {
    return load_near_end(bytes[first..], position & 7, width, order)
  }

  load_window(bytes[first..first + window_size], position & 7, width, order)
}

fn load_near_end(rest: [u8], shift: Shift, width: Width, order: Order) -> u64 {
  require rest.size < window_size
  claim is_unsigned_of(result, width)
  claim every i in 0..min(width, 8 * rest.size - shift) {
    word_bit(result, width, i, order) == bit_at(rest, shift + i, order)
  }

  var window = [u8(0); window_size]
  window[..rest.size].copy_from(rest)
  load_window(window, shift, width, order)
}

inline fn load_window(window: [u8], shift: Shift, width: Width, order: Order) -> u64 {
  require window.size == window_size
  claim is_unsigned_of(result, width)
  claim every i in 0..width {
    word_bit(result, width, i, order) == bit_at(window, shift + i, order)
  } by {
    words.window_has_bit(window, 0, shift + i, order)
  }

  last = window[8]
  word = match order {
    :msb_first => gather_msb_first(window.load_be64(0), last, shift, width)
    :lsb_first => gather_lsb_first(window.load_le64(0), last, shift)
  }

  prove every i in 0..64 {
    has_bit(word & masks[width], i) == (i < width and has_bit(word, i))
  } by bits

  word & masks[width]
}

// These two move a field from a word and the byte after it to the lowest bits of one word.

inline fn gather_msb_first(word: u64, last: u8, shift: Shift, width: Width) -> u64 {
  claim every i in 0..64 {
    if i < width {
      has_bit(result, width - 1 - i) == window_bit(word, last, shift + i, :msb_first)
    }
  } by bits

  ((word <<% shift) | (u64(last) >> (8 - shift))).rotate_left(width & 63)
}

inline fn gather_lsb_first(word: u64, last: u8, shift: Shift) -> u64 {
  claim every i in 0..64 {
    has_bit(result, i) == window_bit(word, last, shift + i, :lsb_first)
  } by bits

  // The ninth byte is shifted in two steps, since one shift can't be by 64.
  (word >> shift) | ((u64(last) << 1) <<% (63 - shift))
}

// Writes a field into bits that are zero, and leaves the bits around it alone.
pub inline fn store(edit bytes: [u8], position: Int, value: u64, width: Width, order: Order) {
  require 0 <= position, (position >> 3) + window_size <= bytes.size
  spec before = unpacked(old bytes, order)

  claim if is_unsigned_of(value, width) and are_zero(before, position, position + width) {
    unpacked(bytes, order) == replaced(before, position, word_bits(value, width, order))
  }

  first = position >> 3
  (word, last) = spread(value, position & 7, width, order)
  match order {
    :msb_first => bytes.store_be64(first, bytes.load_be64(first) | word)
    :lsb_first => bytes.store_le64(first, bytes.load_le64(first) | word)
  }

  bytes[first + 8] |= last
  proof words.merged(old bytes, bytes, first, word, last, order)
}

// Writes a field into bits that are zero, if the rest of its nine bytes are zero too. It loads only
// the first byte, since a wider load would have to wait for both of the previous field's stores.
pub inline fn store_last(edit bytes: [u8], position: Int, value: u64, width: Width, order: Order) {
  require 0 <= position, (position >> 3) + window_size <= bytes.size
  spec before = unpacked(old bytes, order)

  claim if is_unsigned_of(value, width) and are_zero(before, position, before.size) {
    unpacked(bytes, order) == replaced(before, position, word_bits(value, width, order))
  }

  first = position >> 3
  (word, last) = spread(value, position & 7, width, order)
  match order {
    :msb_first => bytes.store_be64(first, (u64(bytes[first]) << 56) | word)
    :lsb_first => bytes.store_le64(first, u64(bytes[first]) | word)
  }

  bytes[first + 8] = last
  proof if are_zero(before, position, before.size) {
    words.only_first_byte(old bytes, first, order)
    words.merged(old bytes, bytes, first, word, last, order)
  }
}

// Returns a field's share of its first eight bytes, and of its ninth. The value has to fit.
inline fn spread(value: u64, shift: Shift, width: Width, order: Order) -> (u64, u8) {
  claim every i in 0..72 {
    if is_unsigned_of(value, width) {
      window_bit(result.0, result.1, i, order)
        == (shift <= i < shift + width and word_bit(value, width, i - shift, order))
    }
  } by bits

  match order {
    :msb_first => {
      at_top = value.rotate_right(width & 63)
      (at_top >> shift, u8.wrap(at_top <<% (8 - shift)))
    }
    :lsb_first => (value <<% shift, u8.wrap((value >> 1) >> (63 - shift)))
  }
}

// Returns a byte with its first few bits kept, and the rest zero.
pub inline fn first_bits(byte: u8, count: Shift, order: Order) -> u8 {
  claim every i in 0..8 {
    word_bit(result, 8, i, order) == (i < count and word_bit(byte, 8, i, order))
  } by bits

  match order {
    :msb_first => byte & ~(u8(0xff) >> count)
    :lsb_first => byte & (u8(0x7f) >> (7 - count))
  }
}

// Returns a field with its bits in the opposite sequence. The value has to fit.
pub inline fn mirrored(value: u64, width: Width) -> u64 {
  claim if is_unsigned_of(value, width) { is_unsigned_of(result, width) } by bits
  claim every i in 0..64 {
    if is_unsigned_of(value, width) and i < width {
      has_bit(result, i) == has_bit(value, width - 1 - i)
    }
  } by bits

  value.reverse_bits().rotate_left(width & 63)
}

// Returns a field's bits as the highest of 32, with its first on top whatever the order.
pub inline fn to_top(value: u64, width: Width, order: Order) -> u32 {
  require width <= 32, value <= masks[width]
  claim every i in 0..32 {
    has_bit(result, 31 - i) == (i < width and word_bit(value, width, i, order))
  } by bits

  match order {
    :msb_first => u32(value << (32 - width))
    :lsb_first => u32(value).reverse_bits()
  }
}

// Counts the bits that a field begins with that equal this one.
pub inline fn run_length(value: u64, width: Width, bit: Bool, order: Order) -> Int {
  require value <= masks[width]
  claim 0 <= result <= width
  claim every i in 0..64 {
    if i < result { word_bit(value, width, i, order) == bit }
  } by bits

  claim result == width or word_bit(value, width, result, order) != bit by bits

  others = if bit { value ^ masks[width] } else { value }
  match order {
    :msb_first => width - others.bit_width()
    :lsb_first => min(others.trailing_zeros(), width)
  }
}

pub inline fn fits_unsigned(value: u64, width: Width) -> Bool {
  claim result == is_unsigned_of(value, width)

  value <= masks[width]
}

pub inline fn fits_signed(value: Int, width: Width) -> Bool {
  claim result == is_signed_of(value, width)

  to_signed(from_signed(value, width), width) == value
}

// Returns the lowest bits of a number in two's complement.
pub inline fn from_signed(value: Int, width: Width) -> u64 { u64.wrap(value) & masks[width] }

// Returns the number that a field holds in two's complement.
pub inline fn to_signed(field: u64, width: Width) -> Int {
  claim if is_unsigned_of(field, width) { result == as_signed(field, width) }

  sign_bit = masks[width] ^ (masks[width] >> 1)
  Int.wrap((field ^ sign_bit) -% sign_bit)
}

// Returns how many bits there are from a position up to the next multiple of the boundary.
pub inline fn padding(position: Int, boundary: Int) -> Int {
  require position >= 0, boundary > 0
  claim 0 <= result < boundary and (position + result) % boundary == 0

  excess = position % boundary
  if excess == 0 { 0 } else { boundary - excess }
}
