// A plain version of the variable-length codes, for the other tests to compare with. Like
// plain.tests, it keeps one Bool for each bit, and calls nothing of the package's.

import bitio { NumberCode, Order, SignedCode }
import ./plain

pub fn zeros(count: Int) -> List<Bool> { List.filled(count, false) }
pub fn ones(count: Int) -> List<Bool> { List.filled(count, true) }

pub fn number_bits(number: i128, code: NumberCode, order: Order) -> List<Bool> {
  match code {
    :unary_of_zeros => zeros(Int(number)) + [true]
    :unary_of_ones => ones(Int(number)) + [false]
    :rice(k) => zeros(Int(number / power(k))) + [true] + plain.field(number % power(k), k, order)
    :exp_golomb(k) => {
      sum = number + power(k)
      var m = 0
      while power(m + 1) <= sum { m += 1 }
      zeros(m - k) + [true] + plain.field(sum, m, order)
    }
  }
}

pub fn signed_bits(value: i128, code: SignedCode, order: Order) -> List<Bool> {
  magnitude = if value < 0 { -value } else { value }
  match code {
    :rice(k) => number_bits(2 * magnitude - Int(value < 0), :rice(k), order)
    :exp_golomb(k) => number_bits(2 * magnitude - Int(value > 0), :exp_golomb(k), order)
  }
}

pub fn power(exponent: Int) -> i128 { i128(1) << exponent }

pub data Code { symbol: Int, bits: List<Bool> }

// Returns the canonical codes, or none if the table should be refused.
pub fn table(pairs: [(Int, Int)]) -> List<Code>? {
  for (symbol, length) in pairs {
    if not (0 <= symbol <= 65_535 and 0 <= length <= 32) { return none }
    if pairs.count(other => other.0 == symbol) > 1 { return none }
  }

  var codes = List<Code>(), next = i128(0)
  for length in 1..=32 {
    next *= 2
    for (symbol, _) in pairs.filter(pair => pair.1 == length) {
      if next >= power(length) { return none }
      codes.push(Code { symbol, bits: plain.field(next, length, :msb_first) })
      next += 1
    }
  }

  codes
}
