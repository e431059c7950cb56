// Fills ten million gaps behind one that stays open.

import bitio { Gap, Writer }
import ./checks { check }
import ./measures { check_peak_memory }

const gap_count = 10_000_000

// Each gap is filled once `lag` later ones have been reserved.
fn fill_behind_count(lag: Int) {
  var writer = Writer.new(:msb_first), waiting = Deque<Gap>()
  count = writer.reserve(32)
  first = writer.reserve(8)
  waiting.push_back(first)
  for number in 0..gap_count {
    while waiting.size <= lag and number + waiting.size < gap_count {
      waiting.push_back(writer.reserve(8))
    }

    writer.fill_unsigned(waiting.remove(0), u64(number % 256))
  }

  var is_refused = false
  writer.fill_unsigned(first, 0) catch :gap_not_open(32) { is_refused = true }
  check(is_refused, "refusing a second fill")

  writer.fill_unsigned(count, gap_count)
  bytes = writer.finish()
  check(bytes.size == 4 + gap_count and bytes[..4] == [0x00, 0x98, 0x96, 0x80], "writing the count")
  for number, byte in bytes[4..] { check(byte == number % 256, "filling each gap") }
}

fn main() {
  fill_behind_count(0)
  fill_behind_count(1)
  check_peak_memory(64 << 20)
}
