import bitio { NumberCode, Order, Writer }
import ./plain
import ./plain_codes { number_bits, power }

// Compares one code with the plain version, between other bits that are all `filler`.
fn check_code(value: u64, code: NumberCode, order: Order, offset: Int, filler: Bool) {
  bits = number_bits(value, code, order)
  expect code.size_of(value) == bits.size

  var writer = Writer.new(order)
  for _ in 0..offset { writer.write_bit(filler) }
  writer.write_code(value, code)
  for _ in 0..9 { writer.write_bit(filler) }
  bytes = writer.finish()
  expect bytes == plain.pack(List.filled(offset, filler) + bits + List.filled(9, filler), order)
}

test "unary matches the plain version, for runs of several words at every alignment" {
  order = each(Order.all)
  code = each(NumberCode.unary_of_zeros, :unary_of_ones)
  for offset in 0..8 {
    for value in 0..=130 {
      check_code(u64(value), code, order, offset, value % 2 == offset % 2)
    }
  }
}

test "Rice matches the plain version, for every k" {
  order = each(Order.all)
  for k in 0..=63 {
    for quotient in [0, 1, 2, 63, 64, 65] {
      for remainder in [i128(0), power(k) / 3, power(k) - 1] {
        value = u64.of(quotient * power(k) + remainder) else continue
        check_code(value, :rice(k), order, (k + quotient) % 8, remainder == 0)
      }
    }
  }
}

test "Exp-Golomb matches the plain version, for every k, on both sides of each change in size" {
  order = each(Order.all)
  for k in 0..=63 {
    check_code(u64.max_value(), :exp_golomb(k), order, k % 8, true)
    for m in k..=64 {
      for step in [-1, 0] {
        value = u64.of(power(m) - power(k) + step) else continue
        check_code(value, :exp_golomb(k), order, m % 8, step == 0)
      }
    }
  }
}

test "a run of over 2^32 bits is refused, and so is its size" {
  var writer = Writer.new(each(Order.all))
  writer.write_bit(true)
  for code in [NumberCode.unary_of_zeros, :unary_of_ones, :rice(0)] {
    expect code.size_of(1 << 32) == (1 << 32) + 1
    for value in [u64(1 << 32) + 1, u64.max_value()] {
      expect code.size_of(value) fails :run_too_long(value)
      expect writer.write_code(value, code) fails :run_too_long(value)
    }
  }

  // The limit is on the run, and not on the value or the whole code.
  expect NumberCode.rice(5).size_of((1 << 37) + 31) == (1 << 32) + 6
  expect NumberCode.rice(5).size_of((1 << 37) + 32) fails :run_too_long(_)
  expect NumberCode.rice(32).size_of(u64.max_value()) == (1 << 32) + 32
  expect writer.position() == 1
}

test "a bad k is refused everywhere" {
  k = each(-1, 64, Int.min_value(), Int.max_value())
  code = each(NumberCode.rice(k), :exp_golomb(k))
  var writer = Writer.new(:msb_first)
  expect code.size_of(0) fails :bad_k(k)
  expect writer.write_code(0, code) fails :bad_k(k)
  expect writer.position() == 0
}
