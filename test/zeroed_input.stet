// Retries a code all the way through a long stretch of zeros.

import bitio { Order, Reader }
import ./checks { check, check_time }

fn retry_exp_golomb(zeros: [u8], order: Order) {
  var reader = Reader.new(zeros, order), failures = 0
  while reader.remaining() > 0 {
    _ = reader.read_code(:exp_golomb(0)) catch e {
      is_right = if failures < 1_048_568 { e is :damaged(_) } else { e is :too_short(_, _) }
      check(is_right, "telling a damaged code from a short one")
      failures += 1
      reader.skip(8)
    }
  }

  check(failures == zeros.size, "failing at every byte")
}

fn main() {
  zeros = List.filled(1 << 20, u8(0))
  for order in Order.all {
    check_time(1s, "retrying Exp-Golomb", () => retry_exp_golomb(zeros, order))
  }
}
