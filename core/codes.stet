// The codes for numbers. Each is a run of equal bits, one opposite bit that ends it, and a field.

must not panic

import ./code_layout {
  can_write, has_valid_k, number_for, number_of, run_for, size_for, unsigned_form, value_for,
  width_after,
}
import ./fields { Width }
import ./layout { is_unsigned_of }
import ./write_error { WriteError }

const max_k = 63

// The longest opening run that's written. A longer one can still be read.
const max_run = 1 << 32

// No slice of bytes has more bits than this, so no run that's read is longer.
const max_input_bits = 8 << 56

// A k often comes from the input, so it's a plain Int, and a call refuses one outside 0 to 63.
pub type NumberCode = unary_of_zeros | unary_of_ones | rice(k: Int) | exp_golomb(k: Int)

// The signed form of Rice codes 0, -1, 1, -2, 2… as 0, 1, 2, 3, 4…, as FLAC does. That of
// Exp-Golomb codes 0, 1, -1, 2, -2… as those, as H.264 does.
pub type SignedCode = rice(k: Int) | exp_golomb(k: Int)

// One code, ready to write.
internal data Parts { run: Size, field: u64, width: Width }

internal inline fn Parts.size(self) -> Int { @run + 1 + @width }

// Returns how many bits the value would take. It fails just where a write would.
pub inline fn NumberCode.size_of(self, value: u64) -> Int fails WriteError {
  claim succeeds == can_write(value, self)
  claim if succeeds { result == size_for(value, self) }

  @parts(value).size()
}

// Returns how many bits the value would take. It fails just where a write would.
pub inline fn SignedCode.size_of(self, value: Int) -> Int fails WriteError {
  claim succeeds == can_write(number_for(value, self), unsigned_form(self))
  claim if succeeds {
    result == size_for(number_for(value, self), unsigned_form(self))
  }

  @parts(value).size()
}

// Returns the code's k, which is 0 for unary.
internal inline fn NumberCode.k(self) -> Int {
  match self {
    :unary_of_zeros | :unary_of_ones => 0
    :rice(k) | :exp_golomb(k) => k
  }
}

internal inline fn NumberCode.is_valid(self) -> Bool { 0 <= @k() <= max_k }

// Returns the bit that the opening run is made of.
internal inline fn NumberCode.run_bit(self) -> Bool { self is :unary_of_ones }

// The number can be as large as 2^64, which is what signed Exp-Golomb makes of -2^63.
internal inline fn NumberCode.parts(self, number: i128) -> Parts fails WriteError {
  require 0 <= number <= i128(u64.max_value()) + Int(self is :exp_golomb(_))
  claim succeeds == can_write(number, self)
  claim if succeeds { result.are_for(number, self) }

  k = @k()
  if not @is_valid() { fail :bad_k(k) }
  if self is :exp_golomb(_) {
    sum = number + (u64(1) << k)
    width = if sum > u64.max_value() { 64 } else { u64(sum).bit_width() - 1 }
    return Parts { run: width - k, field: u64(sum - (i128(1) << width)), width }
  }

  run = u64(number) >> k
  if run > max_run { fail :run_too_long(run) }
  Parts { run: Int(run), field: u64(number) - (run << k), width: k }
}

// No value fits after a longer run than this.
internal inline fn NumberCode.run_limit(self) -> u64 {
  require @is_valid()
  claim result == code_layout.longest_run(self)

  if self is :exp_golomb(k) { u64(fields.max_width - k) } else { u64.max_value() >> @k() }
}

// Returns the width of the field that follows a run of this length.
internal inline fn NumberCode.field_width(self, run: Int) -> Int {
  require @is_valid(), 0 <= run <= max_input_bits

  if self is :exp_golomb(k) { run + k } else { @k() }
}

// Returns the number that a run and its field stand for.
internal inline fn NumberCode.number(self, run: Int, field: u64) -> i128 {
  require @is_valid(), 0 <= run <= max_input_bits, @field_width(run) <= fields.max_width
  claim if is_unsigned_of(field, width_after(run, self)) { result == number_of(run, field, self) }

  multiple = if self is :exp_golomb(_) { fields.ones(run) } else { u64(run) }
  i128(multiple) * (u64(1) << @k()) + field
}

internal inline fn SignedCode.unsigned(self) -> NumberCode {
  match self {
    :rice(k) => :rice(k)
    :exp_golomb(k) => :exp_golomb(k)
  }
}

internal inline fn SignedCode.parts(self, value: Int) -> Parts fails WriteError {
  claim succeeds == can_write(number_for(value, self), unsigned_form(self))
  claim if succeeds { result.are_for(number_for(value, self), unsigned_form(self)) }

  double = 2 * i128(value)
  @unsigned().parts(match self {
    :rice(_) => if value < 0 { -double - 1 } else { double }
    :exp_golomb(_) => if value > 0 { double - 1 } else { -double }
  })
}

// Returns the value that a number stands for, or none if that doesn't fit.
internal inline fn SignedCode.value(self, number: i128) -> Int? {
  require 0 <= number
  claim (result is not none) == layout.is_signed_of(value_for(number, self), 64)
  claim if result is some(value) { value == value_for(number, self) }

  half = number >> 1
  is_odd = number & 1 == 1
  Int.of(match self {
    :rice(_) => if is_odd { -half - 1 } else { half }
    :exp_golomb(_) => if is_odd { half + 1 } else { -half }
  })
}

internal spec fn Parts.are_for(self, number: Int, code: NumberCode) -> Bool {
  has_valid_k(code)
    and @run == run_for(number, code)
    and @width == width_after(@run, code)
    and is_unsigned_of(@field, @width)
    and number_of(@run, @field, code) == number
}
