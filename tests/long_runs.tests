import bitio { NumberCode, Order, ReadError, Reader, SignedCode }
import ./inputs { Input }
import ./plain_codes { zeros }

// Checks a read and a peek, signed and not. Zeros lie beyond the reader's end, and mustn't count.
fn check_failure(bits: [Bool], code: NumberCode, order: Order, expected: ReadError) {
  var reader = Input(bits, order, beyond: zeros(64)).reader()
  signed: SignedCode = match code {
    :rice(k) => :rice(k)
    :exp_golomb(k) => :exp_golomb(k)
    else => panic("unary has no signed form")
  }

  var failures = List<ReadError>()
  _ = reader.peek_code(code) catch e { failures.push(e) }
  _ = reader.read_code(code) catch e { failures.push(e) }
  _ = reader.peek_signed_code(signed) catch e { failures.push(e) }
  _ = reader.read_signed_code(signed) catch e { failures.push(e) }
  expect failures == List.filled(4, expected) and reader.position == 0
}

test "Exp-Golomb is damaged after more than 64 - k zeros, even if it's cut off" {
  order = each(Order.all)
  check_failure(zeros(64), :exp_golomb(0), order, :too_short(129, 64))
  check_failure(zeros(64) + [true] + zeros(63), :exp_golomb(0), order, :too_short(129, 128))
  check_failure(zeros(65), :exp_golomb(0), order, :damaged(0))
  check_failure(zeros(65) + [true], :exp_golomb(0), order, :damaged(0))
  check_failure(zeros(1), :exp_golomb(63), order, :too_short(66, 1))
  check_failure(zeros(2), :exp_golomb(63), order, :damaged(0))
}

test "Rice is damaged after 2^(64 - k) zeros, even if it's cut off" {
  order = each(Order.all)
  check_failure(zeros(1), :rice(63), order, :too_short(65, 1))
  check_failure([false, true], :rice(63), order, :too_short(65, 2))
  check_failure(zeros(2), :rice(63), order, :damaged(0))
  check_failure(zeros(15), :rice(60), order, :too_short(76, 15))
  check_failure(zeros(16), :rice(60), order, :damaged(0))
}

test "unary, and Rice with a small k, are still too short after 1 MiB of zeros" {
  bytes = List.filled(1 << 20, u8(0))
  var reader = Reader.new(bytes, each(Order.all))
  expect reader.read_code(:unary_of_zeros) fails :too_short(_, _)
  expect reader.read_code(:rice(4)) fails :too_short(_, _)
  expect reader.read_signed_code(:rice(4)) fails :too_short(_, _)
}
