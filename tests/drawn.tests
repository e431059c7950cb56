// What the generated tests draw their steps from.

import bitio { NumberCode, SignedCode }

pub type Count = Int where 0 <= it <= 150

// Each of these goes beyond what a call accepts, so that some steps are refused.
pub type AnyWidth = Int where -1 <= it <= 65
pub type AnyBoundary = Int where -2 <= it <= 40
pub type AnyK = Int where -1 <= it <= 64
pub type AnySymbol = Int where -1 <= it <= 8

pub fn unary_code(is_of_ones: Bool) -> NumberCode {
  if is_of_ones { :unary_of_ones } else { :unary_of_zeros }
}

pub fn number_code(k: Int, is_rice: Bool) -> NumberCode {
  if is_rice { :rice(k) } else { :exp_golomb(k) }
}

pub fn signed_code(k: Int, is_rice: Bool) -> SignedCode {
  if is_rice { :rice(k) } else { :exp_golomb(k) }
}

// This table has long and short codes, unused symbols and unused room.
pub const pairs: List<(Int, Int)> = [(7, 3), (0, 1), (5, 0), (2, 3), (3, 4), (6, 32), (1, 11)]

// Turns any pick into an index of a list of this size, or returns none if the list is empty.
pub fn index_for(pick: u8, size: Int) -> Int? {
  if size == 0 { none } else { Int(pick) % size }
}
