import big { Integer, Nat }
import bitio { Order, Reader, WriteError, Writer }
import ../wide
import ./plain

fn power_of_two(exponent: Size) -> Integer { Integer.from_int(1).shl(exponent) }

test "a big number is laid out like a narrow one, and reads back" (value: Int, order: Order) {
  for width in [64, 65, 72, 100, 127] {
    var writer = Writer.new(order)
    writer.write_bit(true)
    gap = writer.reserve(width)
    wide.write_signed(edit writer, Integer.from_int(value), width)
    wide.write_unsigned(edit writer, Nat.from_u64(u64.wrap(value)), width)
    wide.fill_signed(edit writer, gap, Integer.from_int(value))
    bytes = writer.finish()

    signed = plain.field(value, width, order)
    unsigned = plain.field(u64.wrap(value), width, order)
    expect bytes == plain.pack([true] + signed + signed + unsigned, order)

    var reader = Reader.new(bytes, order)
    reader.skip(1 + width)
    expect wide.read_signed(edit reader, width) == Integer.from_int(value)
    expect wide.read_unsigned(edit reader, width) == Nat.from_u64(u64.wrap(value))
  }
}

test "a 128-bit field is two halves, in the writer's order" {
  order = each(Order.all)
  (high, low) = (u64(0xfedc_ba98_7654_3210), u64(0x0f1e_2d3c_4b5a_6978))
  var writer = Writer.new(order)
  writer.write_unsigned(0, 3)
  gap = writer.reserve(128)
  wide.fill_unsigned(edit writer, gap, Nat.from_limbs([low, high]))

  var reader = Reader.of_bits(writer.pending_bits())
  reader.skip(3)
  halves = (reader.read_unsigned(64), reader.read_unsigned(64))
  expect halves == if order == :msb_first { (high, low) } else { (low, high) }
}

test "the ends of a field's range read back, and the next values are refused" {
  order = each(Order.all)
  width = each(1, 7, 64, 65, 128, 1001)
  needed = width + 1
  largest = power_of_two(width).sub_int(1).magnitude
  highest = power_of_two(width - 1).sub_int(1)
  lowest = power_of_two(width - 1).neg()

  var writer = Writer.new(order)
  expect wide.write_unsigned(edit writer, power_of_two(width).magnitude, width) fails :too_wide(
    needed, width,
  )
  expect wide.write_signed(edit writer, highest.add_int(1), width) fails :too_wide(needed, width)
  expect wide.write_signed(edit writer, lowest.sub_int(1), width) fails :too_wide(needed, width)
  wide.write_unsigned(edit writer, largest, width)
  wide.write_signed(edit writer, highest, width)
  wide.write_signed(edit writer, lowest, width)

  var reader = Reader.of_bits(writer.pending_bits())
  expect wide.read_unsigned(edit reader, width) == largest
  expect wide.read_signed(edit reader, width) == highest
  expect wide.read_signed(edit reader, width + 1) fails :too_short(needed, width)
  expect wide.read_signed(edit reader, width) == lowest
}

test "a field of no bits holds only zero" {
  var writer = Writer.new(:msb_first), reader = Reader.new([], :msb_first)
  wide.write_signed(edit writer, Integer.from_int(0), 0)
  expect wide.write_signed(edit writer, Integer.from_int(-1), 0) fails :too_wide(1, 0)
  expect wide.read_signed(edit reader, 0).is_zero()
  expect wide.read_signed(edit reader, -1) fails :negative_count(-1)
}

test "a gap takes the ends of its range, and stays open when it refuses the next values" {
  order = each(Order.all)
  width = each(1, 7, 8, 64, 65, 128, 1001)
  needed = width + 1
  too_large = power_of_two(width).magnitude
  largest = power_of_two(width).sub_int(1).magnitude
  highest = power_of_two(width - 1).sub_int(1)
  lowest = power_of_two(width - 1).neg()

  var writer = Writer.new(order)
  writer.write_unsigned(0, 3)
  gaps = [writer.reserve(width), writer.reserve(width), writer.reserve(width)]
  for gap in gaps {
    expect wide.fill_unsigned(edit writer, gap, too_large) fails :too_wide(needed, width)
    expect wide.fill_signed(edit writer, gap, highest.add_int(1)) fails :too_wide(needed, width)
    expect wide.fill_signed(edit writer, gap, lowest.sub_int(1)) fails :too_wide(needed, width)
    expect writer.is_open(gap)
  }

  wide.fill_unsigned(edit writer, gaps[0], largest)
  wide.fill_signed(edit writer, gaps[1], highest)
  wide.fill_signed(edit writer, gaps[2], lowest)
  expect wide.fill_unsigned(edit writer, gaps[0], largest) fails :gap_not_open(3)
  expect wide.fill_signed(edit writer, gaps[0], lowest) fails :gap_not_open(3)

  var reader = Reader.of_bits(writer.pending_bits())
  expect reader.read_unsigned(3) == 0
  expect wide.read_unsigned(edit reader, width) == largest
  expect wide.read_signed(edit reader, width) == highest
  expect wide.read_signed(edit reader, width) == lowest
}

test "a narrow gap accepts just the big numbers that it would accept as small ones" {
  order = each(Order.all)
  width = each(0..10)
  is_signed = each(false, true)
  for value in (if is_signed { -520 } else { 0 })..520 {
    var small = Writer.new(order), large = Writer.new(order)
    (small_gap, large_gap) = (small.reserve(width), large.reserve(width))
    number = Integer.from_int(value)
    var refusals = List<Text>()
    if is_signed {
      small.fill_signed(small_gap, value) catch e { refusals.push("{e}") }
      wide.fill_signed(edit large, large_gap, number) catch e { refusals.push("{e}") }
    } else {
      small.fill_unsigned(small_gap, u64(value)) catch e { refusals.push("{e}") }
      wide.fill_unsigned(edit large, large_gap, number.magnitude) catch e { refusals.push("{e}") }
    }

    if refusals.is_empty() {
      expect large.finish() == small.finish()
    } else {
      expect refusals == [refusals[0], refusals[0]]
    }
  }
}

test "a width that's negative or over 2^32 is refused for any big number, as it is for a gap" {
  (order, byte) = each((Order.msb_first, u8(0xa0)), (:lsb_first, 0x05))
  width = each(-1, -8, Int.min_value(), (1 << 32) + 1, 1 << 48, Int.max_value())
  expected: WriteError = if width < 0 { :negative_width(width) } else { :width_over_limit(width) }
  number = Integer.from_int(each(-1, 0, 1))
  var writer = Writer.new(order)
  writer.write_unsigned(5, 3)

  expect wide.write_unsigned(edit writer, number.magnitude, width) fails expected
  expect wide.write_signed(edit writer, number, width) fails expected
  expect writer.reserve(width) fails expected
  expect writer.write_unsigned(0, width) fails :bad_width(width)
  expect writer.position() == 3 and writer.finish() == [byte]
}
