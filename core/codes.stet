// The codes for numbers. Each is a run of equal bits, one opposite bit that ends it, and a field.

must not panic

import ./fields { Width }
import ./writer { WriteError }

const max_k = 63

// The longest opening run that's written. A longer one can still be read.
const max_run = 1 << 32

// A k often comes from the input, so it's a plain Int, and a call refuses one outside 0 to 63.
pub type NumberCode = unary_of_zeros | unary_of_ones | rice(k: Int) | exp_golomb(k: Int)

// One code, ready to write.
internal data Parts { run: Size, field: u64, width: Width }

internal inline fn Parts.size(self) -> Int { @run + 1 + @width }

// Returns how many bits the value would take. It fails just where a write would.
pub inline fn NumberCode.size_of(self, value: u64) -> Int fails WriteError { @parts(value).size() }

// Returns the code's k, which is 0 for unary.
internal inline fn NumberCode.k(self) -> Int {
  match self {
    :unary_of_zeros | :unary_of_ones => 0
    :rice(k) | :exp_golomb(k) => k
  }
}

internal inline fn NumberCode.is_valid(self) -> Bool { 0 <= @k() <= max_k }

// Returns the bit that the opening run is made of.
internal inline fn NumberCode.run_bit(self) -> Bool { self is :unary_of_ones }

internal inline fn NumberCode.parts(self, value: u64) -> Parts fails WriteError {
  k = @k()
  if not @is_valid() { fail :bad_k(k) }
  if self is :exp_golomb(_) {
    sum = i128(value) + (u64(1) << k)
    width = if sum > u64.max_value() { 64 } else { u64(sum).bit_width() - 1 }
    return Parts { run: width - k, field: u64(sum - (i128(1) << width)), width }
  }

  run = value >> k
  if run > max_run { fail :run_too_long(run) }
  Parts { run: Int(run), field: value - (run << k), width: k }
}

// Returns the width of the field that follows a run of this length.
internal inline fn NumberCode.field_width(self, run: Int) -> Int {
  if self is :exp_golomb(k) { run + k } else { @k() }
}

// Returns the number that a run and its field stand for.
internal inline fn NumberCode.number(self, run: Int, field: u64) -> i128 {
  require @is_valid(), 0 <= run, @field_width(run) <= fields.max_width

  multiple = if self is :exp_golomb(_) { fields.ones(run) } else { u64(run) }
  i128(multiple) * (u64(1) << @k()) + field
}
