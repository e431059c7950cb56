import bitio { Order, Reader, Writer }
import ./plain

fn three_fields(order: Order) -> List<u8> {
  var writer = Writer.new(order)
  writer.write_unsigned(0b110, 3)
  writer.write_signed(-2, 7)
  writer.write_bit(true)
  writer.finish()
}

test "fields, worked by hand" {
  expect three_fields(:msb_first) == [0b110_11111, 0b10_1_00000]
  expect three_fields(:lsb_first) == [0b11110_110, 0b00000_1_11]
}

test "a field of each width reads back at each alignment, and matches the plain version" {
  order = each(Order.all)
  pattern = each(u64.max_value(), 0x8000_0000_0000_0000, 0xd1b5_4a32_d192_ed03, 0)
  for before in 0..8 {
    for width in 0..=64 {
      value = u64(i128(pattern) >> (64 - width))
      signed = Int(plain.signed(plain.field(value, width, order), order))

      var writer = Writer.new(order)
      writer.write_unsigned(u64((1 << before) - 1), before)
      writer.write_unsigned(value, width)
      writer.write_signed(signed, width)
      writer.write_bit(true)
      bytes = writer.finish()

      field = plain.field(value, width, order)
      expect bytes == plain.pack(List.filled(before, true) + field + field + [true], order)

      var reader = Reader.new(bytes, order)
      reader.skip(before)
      expect reader.read_unsigned(width) == value and reader.read_signed(width) == signed
    }
  }
}

test "the first value beyond each end of a field's range is refused" {
  for width in 1..64 {
    var writer = Writer.new(:msb_first)
    half = 1 << (width - 1)
    needed = width + 1
    expect writer.write_unsigned(u64(1) << width, width) fails :too_wide(needed, width)
    expect writer.write_signed(half, width) fails :too_wide(needed, width)
    expect writer.write_signed(-half - 1, width) fails :too_wide(needed, width)
    expect writer.position() == 0

    writer.write_signed(half - 1, width)
    writer.write_signed(-half, width)
  }
}

test "a field of no bits holds only zero" {
  var writer = Writer.new(:lsb_first)
  writer.write_unsigned(0, 0)
  writer.write_signed(0, 0)
  expect writer.write_unsigned(1, 0) fails :too_wide(1, 0)
  expect writer.write_signed(-1, 0) fails :too_wide(1, 0)
  expect writer.finish() == []
}

test "an impossible width is refused" {
  var writer = Writer.new(:lsb_first)
  expect writer.write_unsigned(0, 65) fails :bad_width(65)
  expect writer.write_signed(0, -1) fails :bad_width(-1)
}

test "a byte is handed over once, as soon as its last bit is written" {
  var writer = Writer.new(:msb_first)
  writer.write_unsigned(0x55, 7)
  expect writer.take_bytes() == []
  writer.write_unsigned(0b1_11, 3)
  expect writer.take_bytes() == [0xab]
  expect writer.take_bytes() == []
  expect writer.finish() == [0xc0]
  expect writer.released_bytes == 2 and writer.position() == 16
}

test "a long stream is the same however often its bytes are taken" {
  order = each(Order.all)
  interval = each(1, 7, 5000)
  var writer = Writer.new(order), taken = List<u8>(), bits = List<Bool>()
  for n in 0..6000 {
    writer.write_unsigned(u64(n), 19)
    bits.extend(plain.field(n, 19, order))
    if n % interval == 0 { taken.append(writer.take_bytes()) }
  }

  expect taken + writer.finish() == plain.pack(bits, order)
}
