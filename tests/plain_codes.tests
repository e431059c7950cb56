// A plain version of the variable-length codes, for the other tests to compare with. Like
// plain.tests, it keeps one Bool for each bit, and calls nothing of the package's.

import bitio { NumberCode, Order, SignedCode }
import ./plain

pub fn zeros(count: Int) -> List<Bool> { List.filled(count, false) }
pub fn ones(count: Int) -> List<Bool> { List.filled(count, true) }

pub fn number_bits(number: i128, code: NumberCode, order: Order) -> List<Bool> {
  match code {
    :unary_of_zeros => zeros(Int(number)) + [true]
    :unary_of_ones => ones(Int(number)) + [false]
    :rice(k) => zeros(Int(number / power(k))) + [true] + plain.field(number % power(k), k, order)
    :exp_golomb(k) => {
      sum = number + power(k)
      var m = 0
      while power(m + 1) <= sum { m += 1 }
      zeros(m - k) + [true] + plain.field(sum, m, order)
    }
  }
}

pub fn signed_bits(value: i128, code: SignedCode, order: Order) -> List<Bool> {
  magnitude = if value < 0 { -value } else { value }
  match code {
    :rice(k) => number_bits(2 * magnitude - Int(value < 0), :rice(k), order)
    :exp_golomb(k) => number_bits(2 * magnitude - Int(value > 0), :exp_golomb(k), order)
  }
}

pub fn power(exponent: Int) -> i128 { i128(1) << exponent }

pub data Code { symbol: Int, bits: List<Bool> }

// Returns the canonical codes, or none if the table should be refused.
pub fn table(pairs: [(Int, Int)]) -> List<Code>? {
  for (symbol, length) in pairs {
    if not (0 <= symbol <= 65_535 and 0 <= length <= 32) { return none }
    if pairs.count(other => other.0 == symbol) > 1 { return none }
  }

  var codes = List<Code>(), next = i128(0)
  for length in 1..=32 {
    next *= 2
    for (symbol, _) in pairs.filter(pair => pair.1 == length) {
      if next >= power(length) { return none }
      codes.push(Code { symbol, bits: plain.field(next, length, :msb_first) })
      next += 1
    }
  }

  codes
}

// What a read should come to, and how far it should move.
pub type Answer = found(i128) | too_short | damaged | bad_k
pub data Outcome { answer: Answer, size: Int = 0 }

const too_short = Outcome { answer: :too_short }
const damaged = Outcome { answer: :damaged }

pub fn read_number(bits: [Bool], code: NumberCode, order: Order) -> Outcome {
  outcome = read_any_number(bits, code, order)
  if outcome.answer is :found(number) and number >= power(64) { damaged } else { outcome }
}

pub fn read_signed(bits: [Bool], code: SignedCode, order: Order) -> Outcome {
  (unsigned, odd_sign) = match code {
    :rice(k) => (NumberCode.rice(k), -1)
    :exp_golomb(k) => (NumberCode.exp_golomb(k), 1)
  }

  outcome = read_any_number(bits, unsigned, order)
  :found(number) = outcome.answer else return outcome
  value = (number + 1) / 2 * if number % 2 == 1 { odd_sign } else { -odd_sign }
  if -power(63) <= value < power(63) {
    Outcome { ..outcome, answer: :found(value) }
  } else {
    damaged
  }
}

fn read_any_number(bits: [Bool], code: NumberCode, order: Order) -> Outcome {
  k = if code is :rice(given) | :exp_golomb(given) { given } else { 0 }
  if not 0 <= k <= 63 { return Outcome { answer: :bad_k } }
  run = bits.find(code != :unary_of_ones) else bits.size
  if code is :exp_golomb(_) and run > 64 - k { return damaged }
  if code is :rice(_) and run >= power(64 - k) { return damaged }
  width = if code is :exp_golomb(_) { run + k } else { k }
  size = run + 1 + width
  if size > bits.size { return too_short }
  base = if code is :exp_golomb(_) { power(width) - power(k) } else { run * power(k) }
  Outcome { answer: :found(base + plain.unsigned(bits[run + 1..size], order)), size }
}

pub fn read_symbol(bits: [Bool], codes: [Code]) -> Outcome {
  if codes.first_where(code => bits.first_items(code.bits.size) == code.bits) is some(code) {
    return Outcome { answer: :found(code.symbol), size: code.bits.size }
  }

  if codes.any(code => code.bits.first_items(bits.size) == bits) { too_short } else { damaged }
}
