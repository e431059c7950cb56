test "a stream whose bytes are taken needs only a small buffer" {
  var writer = Writer.new(:lsb_first), previous = writer.reserve(19)
  for n in 0..20_000 {
    // A gap is open at every moment, so the buffer is never empty.
    gap = writer.reserve(19)
    writer.fill_unsigned(previous, u64(n))
    previous = gap
    _ = writer.take_bytes()
    expect writer.buffer.size < 8 * 10_000
  }
}

// No test could write this much, so it starts after a terabyte.
test "gaps, alignment and cuts work far into a stream" {
  sent = 1 << 40
  var writer = Writer {
    buffer: buffer.after_freeing(sent, :msb_first),
    gaps: Gaps.new(),
    released_bytes: sent,
  }

  writer.write_unsigned(0xa, 4)
  gap = writer.reserve(8)
  writer.align(24)
  expect gap.position == 8 * sent + 4 and writer.take_bytes() == []
  writer.fill_unsigned(gap, 0xbc)
  expect writer.take_bytes() == [0xab, 0xc0]

  writer.write_unsigned(0xfff, 12)
  writer.cut_to(8 * sent + 21)
  expect writer.finish() == [0xf8]
}

test "a large burst leaves the buffer once it's taken" {
  var writer = Writer.new(:msb_first)
  writer.write_bytes(List.filled(100_000, u8(0xff)))
  writer.write_unsigned(0b101, 3)
  expect writer.take_bytes().size == 100_000 and writer.buffer.size == 3
  expect writer.finish() == [0b101_00000]
}
