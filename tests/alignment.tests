import bitio { Order, Reader, Writer }
import ./plain

test "a reader skips just the padding that a writer adds" {
  order = each(Order.all)
  boundary = each(1, 3, 8, 32, 200)
  for before in 0..=33 {
    var writer = Writer.new(order), bits = List.filled(before, true)
    for _ in 0..before { writer.write_bit(true) }

    // The boundary counts from the start of the stream, even after its first bytes have gone.
    taken = writer.take_bytes()
    writer.align(boundary)
    writer.write_unsigned(0b111, 3)
    bytes = taken + writer.finish()

    while bits.size % boundary != 0 { bits.push(false) }
    expect bytes == plain.pack(bits + [true, true, true], order)

    var reader = Reader.new(bytes, order)
    reader.skip(before)
    reader.align(boundary)
    expect reader.position == bits.size and reader.read_unsigned(3) == 0b111
  }
}

test "a boundary beyond the end leaves the position where it was" {
  var reader = Reader.new([0xff, 0xff], :msb_first)
  reader.skip(3)
  expect reader.align(32) fails :too_short(29, 13)
  expect reader.position == 3
  reader.align()
  expect reader.position == 8
}

test "a boundary from damaged input is refused, and leaves the position where it was" {
  var header = Writer.new(:msb_first)
  header.write_signed(each(0, -8, Int.min_value(), (1 << 56) + 1, Int.max_value()), 64)
  header.write_unsigned(0xab, 8)
  bytes = header.finish()

  var reader = Reader.new(bytes, :msb_first)
  boundary = reader.read_signed(64)
  if boundary > 0 {
    expect reader.align(boundary) fails :too_short(_, 8)
  } else {
    expect reader.align(boundary) fails :bad_boundary(boundary)
  }

  expect reader.read_unsigned(8) == 0xab
}

test "a writer refuses a boundary that's below 1 or over 2^32" {
  (order, byte) = each((Order.msb_first, u8(0xa0)), (:lsb_first, 0x05))
  boundary = each(0, -1, Int.min_value(), (1 << 32) + 1, Int.max_value())
  var writer = Writer.new(order)
  writer.write_unsigned(5, 3)
  expect writer.align(boundary) fails :bad_boundary(boundary)
  expect writer.position() == 3 and writer.finish() == [byte]
}

test "the limit on a boundary holds even if no padding is needed" {
  var writer = Writer.new(each(Order.all))
  expect writer.align((1 << 32) + 1) fails :bad_boundary(_)
  writer.align(1 << 32)
  expect writer.position() == 0
}
