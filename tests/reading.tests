import bitio { Order, Reader }
import ./plain

test "fields, worked by hand" {
  bytes: List<u8> = [0b1011_0010, 0b0111_1100]

  var high = Reader.new(bytes, :msb_first)
  expect high.read_unsigned(3) == 0b101
  expect high.read_signed(7) == 0b10010_01 - 128
  expect high.read_bit()
  expect high.position == 11 and high.remaining() == 5

  var low = Reader.new(bytes, :lsb_first)
  expect low.read_unsigned(3) == 0b010
  expect low.read_signed(7) == 0b00_10110
  expect low.read_bit()
}

// With 12 bytes, some fields have nine bytes to load and the others are too near the end.
test "every field of an input matches the plain version" {
  order = each(Order.all)
  bytes = each(plain.noise(12), List.filled(12, u8(0xff)))
  bits = plain.unpack(bytes, order)
  for start in 0..=bits.size {
    var reader = Reader.new(bytes, order)
    reader.skip(start)
    for width in 0..=min(64, bits.size - start) {
      expect reader.peek_unsigned(width) == plain.unsigned(bits[start..start + width], order)
      expect reader.peek_signed(width) == plain.signed(bits[start..start + width], order)
    }

    expect reader.position == start
  }
}

test "a read that runs short leaves the position where it was" {
  var reader = Reader.new([0xab, 0xcd], :msb_first)
  reader.skip(4)
  expect reader.read_unsigned(13) fails :too_short(13, 12)
  expect reader.read_signed(64) fails :too_short(64, 12)
  expect reader.peek_unsigned(13) fails :too_short(13, 12)
  expect reader.skip(Int.max_value()) fails :too_short(_, 12)
  expect reader.read_unsigned(12) == 0xbcd
  expect reader.read_bit() fails :too_short(1, 0)
}

test "an impossible width is refused" {
  bytes = plain.noise(16)
  var reader = Reader.new(bytes, :lsb_first)
  expect reader.read_unsigned(65) fails :bad_width(65)
  expect reader.read_signed(-1) fails :bad_width(-1)
  expect reader.skip(-1) fails :negative_count(-1)
  expect reader.position == 0
}

test "a field of no bits is zero, even in an empty input" {
  var reader = Reader.new([], each(Order.all))
  expect reader.read_unsigned(0) == 0 and reader.read_signed(0) == 0
}
