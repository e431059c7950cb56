import bitio { NumberCode, Order, Reader, SignedCode, Writer }
import codec
import ./code_reads { CodeRead, check_code_read }
import ./drawn { Count, pairs }
import ./inputs { Input }
import ./plain
import ./plain_codes { number_bits, power }

test "Exp-Golomb, worked by hand" {
  (order, expected) = each((Order.msb_first, "a6512768"), (Order.lsb_first, "6586e116"))
  values: List<u64> = [0, 1, 2, 4, 8]
  expect values.map(value => NumberCode.exp_golomb(0).size_of(value)) == [1, 3, 3, 5, 7]
  expect SignedCode.exp_golomb(0).size_of(-3) == 5 and NumberCode.exp_golomb(2).size_of(9) == 5

  var writer = Writer.new(order)
  for value in values { writer.write_code(value, :exp_golomb(0)) }
  writer.write_signed_code(-3, :exp_golomb(0))
  writer.write_code(9, :exp_golomb(2))
  bytes = writer.finish()
  expect codec.hex(bytes) == expected

  var reader = Reader.new(bytes, order)
  for value in values { expect reader.read_code(:exp_golomb(0)) == value }
  expect reader.peek_signed_code(:exp_golomb(0)) == -3
  expect reader.read_signed_code(:exp_golomb(0)) == -3
  expect reader.read_code(:exp_golomb(2)) == 9
}

test "unary and Rice, worked by hand" {
  (order, expected) = each((Order.msb_first, "1c7280"), (Order.lsb_first, "38da00"))
  var writer = Writer.new(order)
  writer.write_code(3, :unary_of_zeros)
  writer.write_code(2, :unary_of_ones)
  writer.write_code(22, :rice(3))
  writer.write_signed_code(-3, :rice(2))
  expect writer.position() == 17

  expect writer.write_code((1 << 32) + 1, :rice(0)) fails :run_too_long(_)
  expect writer.write_code(1, :rice(64)) fails :bad_k(64)
  expect writer.write_signed_code(1, :rice(-1)) fails :bad_k(-1)
  expect writer.position() == 17
  bytes = writer.finish()
  expect codec.hex(bytes) == expected

  var reader = Reader.new(bytes, order)
  expect reader.read_code(:unary_of_zeros) == 3 and reader.read_code(:unary_of_ones) == 2
  expect reader.read_code(:rice(3)) == 22 and reader.read_signed_code(:rice(2)) == -3
}

// Compares one code with the plain version, between other bits that are all `filler`, and reads it
// back.
fn check_round_trip(value: u64, code: NumberCode, order: Order, offset: Int, filler: Bool) {
  bits = number_bits(value, code, order)
  expect code.size_of(value) == bits.size

  var writer = Writer.new(order)
  for _ in 0..offset { writer.write_bit(filler) }
  writer.write_code(value, code)
  for _ in 0..9 { writer.write_bit(filler) }
  bytes = writer.finish()
  expect bytes == plain.pack(List.filled(offset, filler) + bits + List.filled(9, filler), order)

  var reader = Reader.new(bytes, order)
  reader.skip(offset)
  start = reader.mark()
  expect reader.peek_code(code) == value and reader.read_code(code) == value
  expect reader.position == offset + bits.size

  // It needs all of its own bits, and no others.
  reader.rewind(start)
  expect reader.subreader(bits.size).peek_code(code) == value
  reader.rewind(start)
  var cut = reader.subreader(bits.size - 1)
  expect cut.read_code(code) fails :too_short(bits.size, bits.size - 1)
  expect cut.position == offset
}

test "unary matches the plain version, for runs of several words at every alignment" {
  order = each(Order.all)
  code = each(NumberCode.unary_of_zeros, :unary_of_ones)
  for offset in 0..8 {
    for value in 0..=130 {
      check_round_trip(u64(value), code, order, offset, value % 2 == offset % 2)
    }
  }
}

test "Rice matches the plain version, for every k" {
  order = each(Order.all)
  for k in 0..=63 {
    for quotient in [0, 1, 2, 63, 64, 65] {
      for remainder in [i128(0), power(k) / 3, power(k) - 1] {
        value = u64.of(quotient * power(k) + remainder) else continue
        check_round_trip(value, :rice(k), order, (k + quotient) % 8, remainder == 0)
      }
    }
  }
}

test "Exp-Golomb matches the plain version, for every k, on both sides of each change in size" {
  order = each(Order.all)
  for k in 0..=63 {
    check_round_trip(u64.max_value(), :exp_golomb(k), order, k % 8, true)
    for m in k..=64 {
      for step in [-1, 0] {
        value = u64.of(power(m) - power(k) + step) else continue
        check_round_trip(value, :exp_golomb(k), order, m % 8, step == 0)
      }
    }
  }
}

// Noise seldom has a long run, so this input is made of runs.
test "any bits give the number that the plain version finds, or the same failure" (
  order: Order,
  runs: List<(Bool, Count)>,
  calls: List<CodeRead>,
) {
  input = runs.flat_map(((bit, count)) => List.filled(count, bit) + [not bit])
  var reader = Input(input, order).reader(), position = 0
  for call in calls {
    position += check_code_read(edit reader, call, input[position..], pairs)
    expect reader.position == position
  }
}

test "a run of over 2^32 bits is refused, and so is its size" {
  var writer = Writer.new(each(Order.all))
  writer.write_bit(true)
  for code in [NumberCode.unary_of_zeros, :unary_of_ones, :rice(0)] {
    expect code.size_of(1 << 32) == (1 << 32) + 1
    for value in [u64(1 << 32) + 1, u64.max_value()] {
      expect code.size_of(value) fails :run_too_long(value)
      expect writer.write_code(value, code) fails :run_too_long(value)
    }
  }

  // The limit is on the run, and not on the value or the whole code.
  expect NumberCode.rice(5).size_of((1 << 37) + 31) == (1 << 32) + 6
  expect NumberCode.rice(5).size_of((1 << 37) + 32) fails :run_too_long(_)
  expect NumberCode.rice(32).size_of(u64.max_value()) == (1 << 32) + 32
  expect writer.position() == 1
}

test "a bad k is refused everywhere" {
  k = each(-1, 64, Int.min_value(), Int.max_value())
  code = each(NumberCode.rice(k), :exp_golomb(k))
  var writer = Writer.new(:msb_first)
  expect code.size_of(0) fails :bad_k(k)
  expect writer.write_code(0, code) fails :bad_k(k)
  expect writer.position() == 0

  bytes = each(List<u8>(), plain.noise(20))
  var reader = Reader.new(bytes, :msb_first)
  expect reader.peek_code(code) fails :bad_k(k)
  expect reader.read_code(code) fails :bad_k(k)
  expect reader.position == 0
}

test "codes behind an open gap, and inside a subreader" {
  (order, expected) = each((Order.msb_first, "0b29c0"), (Order.lsb_first, "0b8c06"))
  var writer = Writer.new(order)
  length = writer.reserve(8)
  writer.write_code(4, :exp_golomb(0))
  writer.write_code(22, :rice(3))
  expect writer.take_bytes() == []
  expect writer.position() - length.end() == 11
  writer.fill_unsigned(length, 11)
  bytes = writer.finish()
  expect codec.hex(bytes) == expected

  var reader = Reader.new(bytes, order)
  expect reader.read_unsigned(8) == 11
  start = reader.mark()
  var body = reader.subreader(11)
  expect body.read_code(:exp_golomb(0)) == 4 and body.read_code(:rice(3)) == 22

  reader.rewind(start)
  var cut = reader.subreader(10)
  expect cut.read_code(:exp_golomb(0)) == 4
  expect cut.read_code(:rice(3)) fails :too_short(6, 5)
  expect cut.remaining() == 5
}
