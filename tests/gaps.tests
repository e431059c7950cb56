import bitio { Bits, Order, Writer }
import ./plain

test "an open gap holds back its own first byte and the later ones, but no earlier one" {
  var writer = Writer.new(:msb_first)
  writer.write_unsigned(0x123, 12)
  gap = writer.reserve(8)
  writer.write_unsigned(0x678, 12)
  expect writer.take_bytes() == [0x12]
  expect writer.take_bytes() == []

  writer.fill_unsigned(gap, 0x45)
  expect writer.take_bytes() == [0x34, 0x56, 0x78]
}

test "a byte that two gaps share waits for both, whichever is filled first" {
  var writer = Writer.new(:msb_first)
  gaps = [writer.reserve(12), writer.reserve(12)]
  values = [0x123, 0x456]
  first = each(0, 1)

  writer.fill_unsigned(gaps[first], u64(values[first]))
  early = writer.take_bytes()
  expect early.size == if first == 0 { 1 } else { 0 }
  writer.fill_unsigned(gaps[1 - first], u64(values[1 - first]))
  expect early + writer.take_bytes() == [0x12, 0x34, 0x56]
}

test "filling a gap of each width at each alignment changes no other bit" {
  order = each(Order.all)
  neighbor = each(false, true)
  value = each(-1, 0)
  for before in 0..8 {
    for width in 1..=64 {
      var writer = Writer.new(order)
      for _ in 0..before { writer.write_bit(neighbor) }
      gap = writer.reserve(width)
      for _ in 0..80 { writer.write_bit(neighbor) }
      writer.fill_signed(gap, value)

      bits =
        List.filled(before, neighbor) + plain.field(value, width, order) + List.filled(80, neighbor)
      expect writer.finish() == plain.pack(bits, order)
    }
  }
}

test "a value that's too wide leaves its gap open" {
  var writer = Writer.new(:lsb_first)
  gap = writer.reserve(8)
  expect writer.fill_unsigned(gap, 256) fails :too_wide(9, 8)
  expect writer.fill_signed(gap, 128) fails :too_wide(9, 8)
  expect writer.is_open(gap) and writer.take_bytes() == []
  writer.fill_signed(gap, -128)
  expect not writer.is_open(gap) and writer.take_bytes() == [0x80]
}

test "a gap can't be filled twice, even after a later gap has taken its slot" {
  var writer = Writer.new(:msb_first)
  first = writer.reserve(8)
  writer.fill_unsigned(first, 1)
  second = writer.reserve(8)
  third = writer.reserve(8)
  writer.fill_unsigned(third, 3)

  expect writer.fill_unsigned(first, 9) fails :gap_not_open(0)
  expect writer.fill_unsigned(third, 9) fails :gap_not_open(16)
  writer.fill_unsigned(second, 2)
  expect writer.finish() == [1, 2, 3]
}

test "a fill checks its value before it asks whether the gap is open" {
  order = each(Order.all)
  var writer = Writer.new(order)
  gap = writer.reserve(8)
  _ = writer.reserve(65)
  writer.fill_unsigned(gap, 1)
  expect writer.fill_unsigned(gap, 256) fails :too_wide(9, 8)
  expect writer.fill_bits(gap, Bits.new([0, 0], order)) fails :wrong_size(16, 8)
}

test "a gap of over 64 bits refuses a small number, and stays open" {
  var writer = Writer.new(each(Order.all))
  first = writer.reserve(8)
  gap = writer.reserve(65)
  writer.fill_unsigned(first, 1)
  expect writer.fill_unsigned(gap, 0) fails :bad_width(65)
  expect writer.fill_signed(gap, 0) fails :bad_width(65)
  expect writer.is_open(gap)
}

test "another writer's gap can't overwrite a field" {
  var writer = Writer.new(:msb_first), other = Writer.new(:msb_first)
  writer.write_unsigned(0, 8)
  _ = writer.reserve(8)
  expect writer.fill_unsigned(other.reserve(8), 1) fails :gap_not_open(0)
}

test "another writer's gap is refused if only its width or its history differs" {
  var writer = Writer.new(:msb_first), wider = Writer.new(:msb_first)
  var busier = Writer.new(:msb_first)
  writer.write_unsigned(0, 8)
  own = writer.reserve(8)
  wider.write_unsigned(0, 8)
  _ = busier.reserve(8)

  expect writer.fill_unsigned(wider.reserve(9), 1) fails :gap_not_open(8)
  expect writer.fill_unsigned(busier.reserve(8), 1) fails :gap_not_open(8)
  expect writer.is_open(own)
}

test "another writer's gap that matches an open one exactly fills that one" {
  var writer = Writer.new(:msb_first), other = Writer.new(:msb_first)
  own = writer.reserve(8)
  writer.fill_unsigned(other.reserve(8), 7)
  expect not writer.is_open(own) and writer.finish() == [7]
}

// The other writer's gap is in a released byte, at the start of an open gap, or beyond the end.
test "another writer's gap of no bits is accepted, and changes nothing" {
  var writer = Writer.new(:msb_first), other = Writer.new(:msb_first)
  writer.write_unsigned(0xab, 8)
  own = writer.reserve(8)
  expect writer.take_bytes() == [0xab]
  other.write_bytes(plain.noise(each(0, 1, 100)))
  empty = other.reserve(0)

  writer.fill_unsigned(empty, 0)
  writer.fill_signed(empty, 0)
  writer.fill_bits(empty, Bits.new([], :msb_first))
  expect writer.fill_unsigned(empty, 1) fails :too_wide(1, 0)
  expect writer.position() == 16 and writer.is_open(own) and writer.take_bytes() == []
  writer.fill_unsigned(own, 0xcd)
  expect writer.finish() == [0xcd]
}

test "finishing with an open gap is refused, and adds no padding" {
  var writer = Writer.new(:msb_first)
  writer.write_unsigned(0x1ff, 9)
  gap = writer.reserve(2)
  expect writer.finish() fails :unfilled_gap(9)
  expect writer.position() == gap.end()
  writer.fill_unsigned(gap, 1)
  expect writer.finish() == [0xff, 0b1_01_00000]
}

test "a gap of no bits holds nothing back" {
  var writer = Writer.new(:msb_first)
  gap = writer.reserve(0)
  writer.write_unsigned(7, 8)
  expect writer.finish() == [7]
  expect writer.fill_unsigned(gap, 1) fails :too_wide(1, 0)
  expect writer.fill_unsigned(gap, 0) succeeds
}

test "a gap stays in its place while the bytes before it are dropped" {
  var writer = Writer.new(:lsb_first)
  for n in 0..1000 { writer.write_unsigned(u64(n), 16) }
  writer.write_unsigned(0x1, 4)
  gap = writer.reserve(8)
  writer.write_unsigned(0x4, 4)
  expect writer.take_bytes().size == 2000
  writer.fill_unsigned(gap, 0x32)
  expect writer.finish() == [0x21, 0x43]
}

test "thousands of gaps are each filled once, in a scattered sequence" {
  count = 10_007  // It's prime, so any stride reaches every gap.
  stride = each(1, 37, count - 1)
  var writer = Writer.new(:msb_first), bytes = List<u8>()
  expected = plain.noise(count)
  gaps = List.filled_by(count, _ => writer.reserve(8))
  for turn in 0..count {
    index = turn * stride % count
    writer.fill_unsigned(gaps[index], expected[index])
    expect writer.fill_unsigned(gaps[turn / 2 * stride % count], 0) fails :gap_not_open(_)
    bytes.append(writer.take_bytes())
  }

  expect bytes == expected
}
