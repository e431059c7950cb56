// Keeps 16 writers, each of which has held 64 MiB and then let go of it.

import bitio { Order, Writer }
import ./checks { check }
import ./measures { check_peak_memory }

fn try_poor_k(order: Order, is_cut: Bool) {
  var writers = List.filled_by(16, _ => Writer.new(order))
  for edit writer in writers {
    writer.write_code(1 << 29, :rice(0))
    if is_cut { writer.cut_to(0) } else { _ = writer.finish() }
  }

  for edit writer in writers {
    writer.write_unsigned(171, 8)
    check(writer.finish() == [0xab], "going on afterward")
  }
}

fn main() {
  for order in Order.all {
    try_poor_k(order, is_cut: true)
    try_poor_k(order, is_cut: false)
  }

  check_peak_memory(320 << 20)
}
