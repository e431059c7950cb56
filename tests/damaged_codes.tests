// When a number code is damaged, and when it's only too short.

import bitio { NumberCode, Order, ReadError, Reader, SignedCode }
import ./inputs { Input }
import ./plain_codes { number_bits, ones, power, zeros }

// Checks a code that's cut off, which fails alike for a read and a peek, signed and not.
fn check_cut_off(take reader: Reader, code: NumberCode, expected: ReadError) {
  signed: SignedCode = match code {
    :rice(k) => :rice(k)
    :exp_golomb(k) => :exp_golomb(k)
    else => panic("unary has no signed form")
  }

  expect reader.peek_code(code) fails expected
  expect reader.read_code(code) fails expected
  expect reader.peek_signed_code(signed) fails expected
  expect reader.read_signed_code(signed) fails expected
  expect reader.position == 0
}

test "a cut-off code is damaged once its run is too long, worked by hand" {
  (code, bits, expected) = each<(NumberCode, List<Bool>, ReadError)>(
    // Exp-Golomb allows 64 - k zeros.
    (:exp_golomb(0), zeros(64), :too_short(129, 64)),
    (:exp_golomb(0), zeros(64) + [true] + zeros(63), :too_short(129, 128)),
    (:exp_golomb(0), zeros(65), :damaged(0)),
    (:exp_golomb(0), zeros(65) + [true], :damaged(0)),
    (:exp_golomb(63), zeros(1), :too_short(66, 1)),
    (:exp_golomb(63), zeros(2), :damaged(0)),
    // Rice allows fewer than 2^(64 - k).
    (:rice(63), zeros(1), :too_short(65, 1)),
    (:rice(63), zeros(1) + [true], :too_short(65, 2)),
    (:rice(63), zeros(2), :damaged(0)),
    (:rice(60), zeros(15), :too_short(76, 15)),
    (:rice(60), zeros(16), :damaged(0)),
  )

  check_cut_off(Input(bits, each(Order.all), beyond: zeros(64)).reader(), code, expected)
}

test "a number that doesn't fit is damaged once its code is whole or its run is too long" {
  order = each(Order.all)
  for k in 0..=63 {
    for number in [power(64), power(65) - power(k) - 1, power(65) - power(k), power(100)] {
      check_damaged(number_bits(number, :exp_golomb(k), order), :exp_golomb(k), order)
    }
  }

  for k in 55..=63 {
    check_damaged(number_bits(power(64), :rice(k), order), :rice(k), order)
  }

  check_damaged(zeros(200) + ones(201), :exp_golomb(0), order)
}

// Checks that a code is damaged when it's whole, or its run is longer than the largest value's, and
// too short wherever else it's cut off.
fn check_damaged(bits: [Bool], code: NumberCode, order: Order) {
  longest = run_of(number_bits(u64.max_value(), code, order))
  input = Input(bits, order)
  for size in 0..bits.size {
    run = run_of(bits[..size])
    expected: ReadError = if run > longest {
      :damaged(0)
    } else {
      :too_short(size_for(run, code), size)
    }

    var whole = input.reader()
    check_cut_off(whole.subreader(size), code, expected)
  }

  var reader = input.reader()
  expect reader.peek_code(code) fails :damaged(0)
  expect reader.read_code(code) fails :damaged(0)
  expect reader.position == 0
}

fn run_of(bits: [Bool]) -> Int { bits.find(true) else bits.size }

// Returns the size of a whole code that opens with this run.
fn size_for(run: Int, code: NumberCode) -> Int {
  match code {
    :unary_of_zeros | :unary_of_ones => run + 1
    :rice(k) => run + 1 + k
    :exp_golomb(k) => run + 1 + run + k
  }
}

test "a run that reaches the end is too short, by at least the rest of its code" {
  bytes = List.filled(20, u8(0))
  reader = Reader.new(bytes, each(Order.all))
  expect reader.peek_code(:unary_of_zeros) fails :too_short(161, 160)
  expect reader.peek_code(:rice(3)) fails :too_short(164, 160)
  expect Reader.new(bytes[..7], reader.order()).peek_code(:exp_golomb(3)) fails :too_short(116, 56)
  expect Reader.new([0xff], :msb_first).peek_code(:unary_of_ones) fails :too_short(9, 8)
  expect Reader.new([], :msb_first).peek_code(:unary_of_ones) fails :too_short(1, 0)
}

test "unary, and Rice with a small k, are still too short after 1 MiB of zeros" {
  bytes = List.filled(1 << 20, u8(0))
  var reader = Reader.new(bytes, each(Order.all))
  expect reader.read_code(:unary_of_zeros) fails :too_short(_, _)
  expect reader.read_code(:rice(4)) fails :too_short(_, _)
  expect reader.read_signed_code(:rice(4)) fails :too_short(_, _)
}
