import bitio { Order, Reader, SignedCode, Writer }
import ./plain
import ./plain_codes { ones, power, signed_bits, zeros }

test "the largest codes, read as the wrong kind and cut short" {
  var writer = Writer.new(:msb_first)
  writer.write_code(u64.max_value(), :exp_golomb(0))
  largest = writer.finish()
  expect largest == plain.pack(zeros(64) + [true] + zeros(64), :msb_first)
  writer.write_signed_code(Int.min_value(), :exp_golomb(0))
  lowest = writer.finish()
  expect lowest == plain.pack(zeros(64) + [true] + zeros(63) + [true], :msb_first)

  var first = Reader.new(largest, :msb_first), second = Reader.new(lowest, :msb_first)
  expect first.read_signed_code(:exp_golomb(0)) fails :damaged(0)
  expect second.read_code(:exp_golomb(0)) fails :damaged(0)
  expect first.position == 0 and second.position == 0
  expect first.read_code(:exp_golomb(0)) == u64.max_value()
  expect second.read_signed_code(:exp_golomb(0)) == Int.min_value()

  for bytes in [largest, lowest] {
    var cut = Reader.new(bytes, :msb_first).subreader(128)
    expect cut.read_code(:exp_golomb(0)) fails :too_short(129, 128)
    expect cut.read_signed_code(:exp_golomb(0)) fails :too_short(129, 128)
    expect cut.position == 0
  }

  rice = plain.pack(zeros(2) + ones(1) + zeros(63), :msb_first)
  var third = Reader.new(rice, :msb_first)
  expect third.read_code(:rice(63)) fails :damaged(0)
  expect third.read_signed_code(:rice(63)) fails :damaged(0)
  expect third.position == 0
}

test "signed codes match the plain version near 0 and at both ends, and are damaged past those" {
  order = each(Order.all)
  end = power(63)
  for k in 0..=63 {
    for value in [-end - 2, -end - 1, -end, -end + 1, -2, -1, 0, 1, 2, end - 1, end, end + 1] {
      check_signed(value, :exp_golomb(k), order)

      // With a small k, the plain version has no room for a large value's run.
      if k >= 57 or -2 <= value <= 2 { check_signed(value, :rice(k), order) }
    }
  }
}

fn check_signed(value: i128, code: SignedCode, order: Order) {
  bits = signed_bits(value, code, order)
  bytes = plain.pack(bits, order)
  var reader = Reader.new(bytes, order)
  if Int.of(value) is some(fitting) {
    var writer = Writer.new(order)
    writer.write_signed_code(fitting, code)
    expect writer.finish() == bytes and code.size_of(fitting) == bits.size
    expect reader.peek_signed_code(code) == fitting and reader.read_signed_code(code) == fitting
    expect reader.position == bits.size
  } else {
    expect reader.peek_signed_code(code) fails :damaged(0)
    expect reader.read_signed_code(code) fails :damaged(0)
    expect reader.position == 0
  }
}

test "a signed code is refused for a long run or a bad k" {
  var writer = Writer.new(:lsb_first), reader = Reader.new([0xff], :lsb_first)
  expect SignedCode.rice(0).size_of(1 << 31) == (1 << 32) + 1
  for value in [-(1 << 31) - 1, (1 << 31) + 1, Int.min_value(), Int.max_value()] {
    expect SignedCode.rice(0).size_of(value) fails :run_too_long(_)
    expect writer.write_signed_code(value, :rice(0)) fails :run_too_long(_)
  }

  k = each(-1, 64, Int.min_value(), Int.max_value())
  code = each(SignedCode.rice(k), :exp_golomb(k))
  expect code.size_of(0) fails :bad_k(k)
  expect writer.write_signed_code(0, code) fails :bad_k(k)
  expect reader.peek_signed_code(code) fails :bad_k(k)
  expect reader.read_signed_code(code) fails :bad_k(k)
  expect writer.position() == 0 and reader.position == 0
}
