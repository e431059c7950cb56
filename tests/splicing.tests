import bitio { Bits, Order, Reader, Writer }
import codec
import ./plain

// These end within the first byte, and on each side of one and two whole words.
const sizes: List<Int> = [0, 1, 5, 8, 63, 64, 65, 71, 72, 127, 128, 135, 136, 200]

test "a bit string keeps its sequence, between any two alignments and orders" {
  source_order = each(Order.all)
  order = each(Order.all)
  size = each(sizes)
  for offset in 0..8 {
    source = plain.noise((offset + size + 7) / 8)
    bits = try Bits.new(source, source_order).slice(offset, offset + size)
    expected = plain.unpack(source, source_order)[offset..offset + size]
    expect bits.to_bytes() == plain.pack(expected, source_order)

    for before in 0..8 {
      var appended = Writer.new(order), filled = Writer.new(order)
      for _ in 0..before {
        appended.write_bit(true)
        filled.write_bit(true)
      }

      appended.write_bits(bits)
      appended.write_unsigned(0xff, 8)
      gap = filled.reserve(size)
      filled.write_unsigned(0xff, 8)
      filled.fill_bits(gap, bits)

      whole = plain.pack(List.filled(before, true) + expected + List.filled(8, true), order)
      expect appended.finish() == whole and filled.finish() == whole
    }
  }
}

test "one writer's bits go into another with no padding" {
  var inner = Writer.new(:msb_first), outer = Writer.new(:msb_first)
  inner.write_unsigned(0b101, 3)
  outer.write_bit(false)
  outer.write_bits(inner.pending_bits())
  outer.write_bits(inner.pending_bits())
  expect "{outer.pending_bits()}" == "0101101"
}

test "pending bits leave out the bytes that were taken, and never show an open gap" {
  var writer = Writer.new(:lsb_first)
  writer.write_unsigned(0b01_1111_1111, 10)
  expect writer.take_bytes() == [0xff]
  gap = writer.reserve(1)
  expect writer.pending_bits() fails :unfilled_gap(10)
  writer.fill_unsigned(gap, 1)
  expect "{writer.pending_bits()}" == "101"
}

test "bytes read back at any alignment" (bytes: List<u8>, order: Order, before: u8) {
  var writer = Writer.new(order)
  writer.write_unsigned(0, before % 8)
  writer.write_bytes(bytes)

  var reader = Reader.of_bits(writer.pending_bits())
  reader.skip(before % 8)
  start = reader.mark()
  expect reader.read_bits(8 * bytes.size).to_bytes() == bytes
  expect reader.read_bits(1) fails :too_short(1, 0)
  reader.rewind(start)
  for byte in bytes { expect reader.read_unsigned(8) == byte }
}

test "a reader of a bit string aligns from that string's start" {
  var outer = Reader.new([0x12, 0x34, 0x56], :msb_first)
  outer.skip(4)
  var inner = Reader.of_bits(outer.read_bits(16))
  inner.skip(1)
  inner.align()
  expect inner.read_unsigned(8) == 0x45 and outer.read_unsigned(4) == 6
}

test "a body that aligns itself needs a reader of its own, if it's spliced in unaligned" {
  (order, expected, misread) =
    each((Order.msb_first, "101560", u64(21)), (:lsb_first, "085805", 88))
  var body = Writer.new(order), writer = Writer.new(order)
  body.write_bit(true)
  body.align(8)
  body.write_unsigned(171, 8)
  writer.write_unsigned(0, 3)
  writer.write_bits(body.pending_bits())
  bytes = writer.finish()
  expect codec.hex(bytes) == expected

  var reader = Reader.new(bytes, order)
  reader.skip(3)
  start = reader.mark()
  expect read_aligned_byte(Reader.of_bits(reader.read_bits(16))) == 171
  reader.rewind(start)
  expect read_aligned_byte(reader.subreader(16)) == misread
}

fn read_aligned_byte(take body: Reader) -> u64 {
  body.skip(1)
  body.align(8)
  body.read_unsigned(8)
}

test "a gap takes only a bit string of its own size, and only once" {
  var writer = Writer.new(:msb_first)
  gap = writer.reserve(16)
  expect writer.fill_bits(gap, Bits.new([1], :msb_first)) fails :wrong_size(8, 16)
  expect writer.fill_bits(gap, Bits.new([1, 2, 3], :msb_first)) fails :wrong_size(24, 16)
  writer.fill_bits(gap, Bits.new([1, 2], :msb_first))
  expect writer.fill_bits(gap, Bits.new([4, 8], :msb_first)) fails :gap_not_open(0)
  expect writer.finish() == [1, 2]
}

test "a slice has to lie within its string" {
  bytes: List<u8> = [0b0110_1001]
  middle = try Bits.new(bytes, :msb_first).slice(1, 6)
  expect "{middle}" == "11010" and "{try middle.slice(2, 5)}" == "010"
  expect middle.slice(-1, 2) is none and middle.slice(3, 2) is none and middle.slice(0, 6) is none
}
