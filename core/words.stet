// Lemmas that connect the 64-bit words that the code moves with the bits that layout.stet defines.

import ./fields { Order }
import ./layout { bit_at, unpacked, unsigned }

// Returns one bit of a field that's held in a word, counting in the sequence that they're read.
pub spec fn word_bit(word: u64, width: Int, index: Int, order: Order) -> Bool {
  has_bit(word, if order == :msb_first { width - 1 - index } else { index })
}

// Returns the field that's held in a word's lowest bits.
pub spec fn word_bits(word: u64, width: Int, order: Order) -> [Bool] {
  opaque

  require 0 <= width
  claim result.size == width
  claim every i in 0..width { result[i] == word_bit(word, width, i, order) }
  claim if width <= 64 and word < 1 << width { unsigned(result, order) == word } by {
    field_holds_word(word, result, order)
  }

  range_list(0, width).map(index => word_bit(word, width, index, order))
}

proof fn field_holds_word(word: u64, field: [Bool], order: Order) {
  require field.size <= 64, word < 1 << field.size
  require every i in 0..field.size { field[i] == word_bit(word, field.size, i, order) }
  claim unsigned(field, order) == word
  decreases field.size

  if field.size > 0 {
    higher = if order == :msb_first { field[..field.size - 1] } else { field[1..] }
    field_holds_word(word >> 1, higher, order)
  }
}

pub proof fn unpacked_part(bytes: [u8], start: Int, end: Int, order: Order) {
  require 0 <= start <= end <= bytes.size
  claim unpacked(bytes[start..end], order) == unpacked(bytes, order)[8 * start..8 * end]
}

pub spec fn word_at(bytes: [u8], first: Int, order: Order) -> u64 {
  require 0 <= first, first + 8 <= bytes.size

  if order == :msb_first { bytes.load_be64(first) } else { bytes.load_le64(first) }
}

// Returns one of the 72 bits of a word and the byte after it.
pub spec fn window_bit(word: u64, last: u8, index: Int, order: Order) -> Bool {
  if index < 64 { word_bit(word, 64, index, order) } else { word_bit(last, 8, index - 64, order) }
}

// Eight bytes have the same bits as the word that's loaded from them.
pub proof fn word_has_bit(bytes: [u8], first: Int, index: Int, order: Order) {
  require 0 <= first, first + 8 <= bytes.size, 0 <= index < 64
  claim word_bit(word_at(bytes, first, order), 64, index, order)
    == bit_at(bytes, 8 * first + index, order)

  loaded_word_has_bytes(bytes, first)
  byte_has_bit(bytes.load_le64(first), index / 8, index % 8)
}

pub proof fn window_has_bit(bytes: [u8], first: Int, index: Int, order: Order) {
  require 0 <= first, first + 9 <= bytes.size, 0 <= index < 72
  claim window_bit(word_at(bytes, first, order), bytes[first + 8], index, order)
    == bit_at(bytes, 8 * first + index, order)

  if index < 64 { word_has_bit(bytes, first, index, order) }
}

// Setting some bits in nine bytes, by a word and a byte, sets just those bits.
pub proof fn merged(before: [u8], after: [u8], first: Int, word: u64, last: u8, order: Order) {
  require 0 <= first, first + 9 <= before.size, after.size == before.size
  require word_at(after, first, order) == word_at(before, first, order) | word
  require after[first + 8] == before[first + 8] | last
  require every i in 0..after.size {
    if not first <= i < first + 9 { after[i] == before[i] }
  }

  claim every i in 0..8 * after.size {
    bit_at(after, i, order)
      == (bit_at(before, i, order)
        or 0 <= i - 8 * first < 72 and window_bit(word, last, i - 8 * first, order))
  } by {
    if 0 <= i - 8 * first < 72 {
      window_has_bit(before, first, i - 8 * first, order)
      window_has_bit(after, first, i - 8 * first, order)
    }
  }
}

// If the last eight of nine bytes have no bit set, then the first byte is all that there is to
// load.
pub proof fn only_first_byte(bytes: [u8], first: Int, order: Order) {
  require 0 <= first, first + 9 <= bytes.size
  require every i in 8 * first + 8..8 * first + 72 { not bit_at(bytes, i, order) }
  claim bytes[first + 8] == 0
  claim word_at(bytes, first, order)
    == if order == :msb_first { u64(bytes[first]) << 56 } else { u64(bytes[first]) }

  prove every i in first + 1..first + 9 { bytes[i] == 0 } by { byte_is_zero(bytes, i, order) }
}

proof fn byte_is_zero(bytes: [u8], index: Int, order: Order) {
  require 0 <= index < bytes.size
  require every i in 8 * index..8 * index + 8 { not bit_at(bytes, i, order) }
  claim bytes[index] == 0

  prove every k in 0..8 { not has_bit(bytes[index], k) } by {
    prove not bit_at(bytes, 8 * index + if order == :msb_first { 7 - k } else { k }, order)
  }
}

proof fn byte_has_bit(word: u64, byte: Int, bit: Int) {
  require 0 <= byte < 8, 0 <= bit < 8
  claim has_bit(word, 8 * byte + bit) == has_bit(byte_of(word, byte), bit) by bits
  claim has_bit(word.swap_bytes(), 63 - 8 * byte - bit)
    == has_bit(byte_of(word, byte), 7 - bit) by bits
}
