// Defines the number codes, as layout.stet does fields. The claims are written in these terms, and
// the code uses none of them.

import ./codes { NumberCode, SignedCode }
import ./fields { Order }
import ./layout { unsigned }

pub spec fn has_valid_k(code: NumberCode) -> Bool {
  if code is :rice(k) | :exp_golomb(k) { 0 <= k <= 63 } else { true }
}

// From a number to its code.

// Returns how long a run the number's code opens with.
pub spec fn run_for(number: Int, code: NumberCode) -> Int {
  require has_valid_k(code)

  match code {
    :unary_of_zeros | :unary_of_ones => number
    :rice(k) => number / (1 << k)
    :exp_golomb(k) => highest_place(number + (1 << k)) - k
  }
}

// Returns the m for which a positive number has m + 1 binary digits.
pub spec fn highest_place(number: Int) -> Int {
  claim 0 <= result
  claim if number > 0 { 1 << result <= number < 2 << result }
  decreases number

  if number <= 1 { 0 } else { 1 + highest_place(number / 2) }
}

// Returns the width of the field that ends a code, after its run and the bit that ends that.
pub spec fn width_after(run: Int, code: NumberCode) -> Int {
  match code {
    :unary_of_zeros | :unary_of_ones => 0
    :rice(k) => k
    :exp_golomb(k) => run + k
  }
}

pub spec fn size_for(number: Int, code: NumberCode) -> Int {
  require has_valid_k(code)

  run_for(number, code) + 1 + width_after(run_for(number, code), code)
}

pub spec fn can_write(number: Int, code: NumberCode) -> Bool {
  has_valid_k(code) and run_for(number, code) <= 1 << 32
}

// From some bits to the code that they begin with.

// Counts the bits at the start that equal this one.
pub spec fn leading(bits: [Bool], bit: Bool) -> Int {
  opaque

  claim 0 <= result <= bits.size
  claim every i in 0..result { bits[i] == bit }
  claim result == bits.size or bits[result] != bit

  bits.find_where(each_bit => each_bit != bit) else bits.size
}

pub spec fn run_at(bits: [Bool], code: NumberCode) -> Int { leading(bits, code is :unary_of_ones) }

// Returns the code's size. If the bits end first, this is more than there are.
pub spec fn size_at(bits: [Bool], code: NumberCode) -> Int {
  run_at(bits, code) + 1 + width_after(run_at(bits, code), code)
}

pub spec fn is_whole(bits: [Bool], code: NumberCode) -> Bool {
  has_valid_k(code) and size_at(bits, code) <= bits.size
}

// Returns the longest run that the code of a 64-bit value can open with, signed or not.
pub spec fn longest_run(code: NumberCode) -> Int {
  require has_valid_k(code)

  match code {
    :unary_of_zeros | :unary_of_ones => (1 << 64) - 1
    :rice(k) => (1 << (64 - k)) - 1
    :exp_golomb(k) => 64 - k
  }
}

// Whether the bits end before the code does, and its run isn't too long yet.
pub spec fn is_too_short(bits: [Bool], code: NumberCode) -> Bool {
  has_valid_k(code) and not is_whole(bits, code) and run_at(bits, code) <= longest_run(code)
}

// Returns the code's number, however large.
pub spec fn number_at(bits: [Bool], code: NumberCode, order: Order) -> Int {
  require is_whole(bits, code)

  run = run_at(bits, code)
  number_of(run, unsigned(bits[run + 1..size_at(bits, code)], order), code)
}

pub spec fn number_of(run: Int, field: Int, code: NumberCode) -> Int {
  require has_valid_k(code), 0 <= run

  match code {
    :unary_of_zeros | :unary_of_ones => run
    :rice(k) => run * (1 << k) + field
    :exp_golomb(k) => (1 << (run + k)) + field - (1 << k)
  }
}

// Whether these bits are this number's code, and no more.
pub spec fn is_code_for(bits: [Bool], number: Int, code: NumberCode, order: Order) -> Bool {
  is_whole(bits, code)
    and size_at(bits, code) == bits.size
    and number_at(bits, code, order) == number
}

pub proof fn ignores_what_follows(bits: [Bool], size: Int, code: NumberCode, order: Order) {
  claim if 0 <= size <= bits.size and is_whole(bits[..size], code) {
    size_at(bits, code) == size_at(bits[..size], code)
      and number_at(bits, code, order) == number_at(bits[..size], code, order)
  }
}

// The signed forms.

pub spec fn unsigned_form(code: SignedCode) -> NumberCode {
  match code {
    :rice(k) => :rice(k)
    :exp_golomb(k) => :exp_golomb(k)
  }
}

pub spec fn number_for(value: Int, code: SignedCode) -> Int {
  comes_first = if code is :rice(_) { value < 0 } else { value > 0 }
  2 * max(value, -value) - Int(comes_first)
}

pub spec fn value_for(number: Int, code: SignedCode) -> Int {
  claim if 0 <= number { number_for(result, code) == number }

  is_negative = (number % 2 == 1) == (code is :rice(_))
  if is_negative { -((number + 1) / 2) } else { (number + 1) / 2 }
}
