// Cuts at sizes that are too large for a plain test.

import bitio { Order, Reader, Writer }
import ./checks { check }

const record_count = 2_000_000

// Each record keeps an open gap and drops an attempt. It takes under a second, and would take hours
// if a cut visited the bits or the gaps that are kept.
fn cut_after_every_record(order: Order) {
  var writer = Writer.new(order)
  kept = List.filled_by(record_count, _ => {
    gap = writer.reserve(23)
    writer.write_signed(-1, 40)
    _ = writer.reserve(13)
    writer.cut_to(gap.end())
    gap
  })

  // One cut then drops half of the gaps.
  half = record_count / 2
  writer.cut_to(kept[half].position)
  check(not kept[half..].any(gap => writer.is_open(gap)), "dropping the later gaps")
  for index in 0..half { writer.fill_unsigned(kept[index], u64(index)) }

  var reader = Reader.of_bits(writer.pending_bits())
  for index in 0..half {
    check(reader.read_unsigned(23) == u64(index), "keeping the earlier gaps")
  }

  check(reader.remaining() == 0, "stopping at the cut")
}

fn cut_longest_run(order: Order) {
  var writer = Writer.new(order)
  writer.write_code(1 << 32, :unary_of_ones)
  writer.cut_to(3)
  writer.align(1 << 20)

  var reader = Reader.of_bits(writer.pending_bits())
  check(reader.read_unsigned(3) == 7, "keeping the run's first bits")
  check(reader.read_bits(reader.remaining()).to_bytes().all(byte => byte == 0), "dropping the rest")
}

fn main() {
  for order in Order.all {
    cut_after_every_record(order)
    cut_longest_run(order)
  }
}
