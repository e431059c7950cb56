// A plain version of the variable-length codes, for the other tests to compare with. Like
// plain.tests, it keeps one Bool for each bit, and calls nothing of the package's.

import bitio { NumberCode, Order }
import ./plain

// Turns text such as "0110" into bits.
pub fn bits(digits: Str) -> List<Bool> { digits.bytes.map(digit => digit == '1') }

pub fn number_bits(number: i128, code: NumberCode, order: Order) -> List<Bool> {
  match code {
    :unary_of_zeros => List.filled(Int(number), false) + [true]
    :unary_of_ones => List.filled(Int(number), true) + [false]
    :rice(k) =>
      List.filled(Int(number / power(k)), false) + [true] + plain.field(number % power(k), k, order)
    :exp_golomb(k) => {
      sum = number + power(k)
      var m = 0
      while power(m + 1) <= sum { m += 1 }
      List.filled(m - k, false) + [true] + plain.field(sum, m, order)
    }
  }
}

pub fn power(exponent: Int) -> i128 { i128(1) << exponent }
