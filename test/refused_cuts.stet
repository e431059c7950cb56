// Tries cuts inside open gaps that have millions of others after them.

import bitio { Order, Writer }
import ./checks { check }
import ./measures { check_time }

fn refuse_cuts(edit writer: Writer, position: Int, count: Int) {
  var refusals = 0
  for _ in 0..count {
    writer.cut_to(position) catch :inside_open_gap(_, _) { refusals += 1 }
  }

  check(refusals == count, "refusing every cut")
}

fn main() {
  for order in Order.all {
    var writer = Writer.new(order)
    _ = writer.reserve(32)
    for _ in 0..4_000_000 { _ = writer.reserve(8) }

    check_time(1s, "refusing cuts", () => {
      refuse_cuts(edit writer, 5, 10_000)
      refuse_cuts(edit writer, 16_000_036, 10_000)
    })

    check_time(1s, "refusing cuts all through the stream", () => {
      for position in 33..writer.position() by 8 * 41 { refuse_cuts(edit writer, position, 1) }
    })

    check(writer.position() == 32_000_032, "staying where it was")
  }
}
