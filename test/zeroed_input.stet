// Retries a code all the way through a long stretch of zeros.

import bitio { NumberCode, Order, Reader, SignedCode }
import ./checks { check }
import ./measures { check_time }

fn retry_exp_golomb(zeros: [u8], order: Order) {
  var reader = Reader.new(zeros, order), failures = 0
  while reader.remaining() > 0 {
    _ = reader.read_code(:exp_golomb(0)) catch e {
      is_right = if failures < 1_048_568 { e is :damaged(_) } else { e is :too_short(_, _) }
      check(is_right, "telling a damaged code from a short one")
      failures += 1
      reader.skip(8)
    }
  }

  check(failures == zeros.size, "failing at every byte")
}

// Each of these would take several seconds if it scanned the whole run.
fn fail_repeatedly(zeros: [u8], order: Order, code: NumberCode, signed: SignedCode) {
  check_time(500ms, "giving up on {code}", () => {
    var reader = Reader.new(zeros, order), damaged = 0
    for _ in 0..50_000 {
      _ = reader.peek_code(code) catch :damaged(_) { damaged += 1 }
      _ = reader.read_code(code) catch :damaged(_) { damaged += 1 }
      _ = reader.peek_signed_code(signed) catch :damaged(_) { damaged += 1 }
      _ = reader.read_signed_code(signed) catch :damaged(_) { damaged += 1 }
      reader.skip(1)
    }

    check(damaged == 4 * 50_000, "calling {code} damaged")
  })
}

fn main() {
  zeros = List.filled(1 << 20, u8(0))
  for order in Order.all {
    check_time(1s, "retrying Exp-Golomb", () => retry_exp_golomb(zeros, order))
    for k in 0..=63 {
      fail_repeatedly(zeros, order, :exp_golomb(k), :exp_golomb(k))
    }

    for k in 54..=63 { fail_repeatedly(zeros, order, :rice(k), :rice(k)) }
  }
}
