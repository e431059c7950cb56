import bitio { Order, Writer }
import codec
import ./plain

test "a cut drops a field, and writing goes on from there" {
  (order, expected) = each((Order.msb_first, u8(0xa2)), (:lsb_first, 0x15))
  var writer = Writer.new(order)
  writer.write_unsigned(5, 3)
  writer.write_unsigned(8191, 13)
  writer.cut_to(3)
  writer.write_unsigned(2, 5)
  expect writer.finish() == [expected]
}

test "cuts trim the trailing bits of a field, or drop everything" {
  (order, last) = each((Order.msb_first, u8(0xe0)), (:lsb_first, 0x07))
  var writer = Writer.new(order)
  for _ in 0..2 { writer.write_unsigned(u64.max_value(), 64) }
  var emptied = copy writer

  writer.cut_to(100)
  writer.cut_to(67)
  expect writer.finish() == List.filled(8, u8(0xff)) + [last]
  emptied.cut_to(0)
  expect emptied.finish() == []
}

test "a half-written record is dropped, and its gap holds nothing back" {
  var writer = Writer.new(each(Order.all))
  writer.write_unsigned(171, 8)
  expect writer.take_bytes() == [0xab]
  writer.write_unsigned(1, 3)
  length = writer.reserve(13)
  writer.write_signed(215, 11)
  expect writer.write_signed(5000, 11) fails :too_wide(_, 11)

  writer.cut_to(8)
  expect writer.position() == 8 and not writer.is_open(length)
  writer.write_unsigned(205, 8)
  expect writer.take_bytes() == [0xcd]
  expect writer.finish() == []
}

test "a code is taken back, and the gap before it stays open" {
  (order, last) = each((Order.msb_first, u8(0x38)), (:lsb_first, 0x34))
  var writer = Writer.new(order)
  gap = writer.reserve(8)
  writer.write_code(22, :unary_of_ones)
  expect writer.position() == 31
  writer.cut_to(8)
  writer.write_code(22, :rice(3))
  expect writer.position() == 14 and writer.is_open(gap)
  writer.fill_unsigned(gap, 6)
  expect writer.finish() == [0x06, last]
}

test "an earlier gap keeps the value that it was given after the dropped bits" {
  order = each(Order.all)
  var writer = Writer.new(order)
  first = writer.reserve(8)
  writer.write_unsigned(3, 4)
  writer.write_unsigned(65_535, 16)
  writer.fill_unsigned(first, 90)
  writer.cut_to(12)
  second = writer.reserve(8)
  writer.fill_unsigned(second, 1)
  expect writer.finish() == if order == :msb_first { [0x5a, 0x30, 0x10] } else { [0x5a, 0x13, 0] }
}

test "a cut to the end changes nothing, and nor does one that's outside the stream" {
  order = each(Order.all)
  var writer = Writer.new(order)
  writer.write_unsigned(683, 10)
  writer.cut_to(10)
  expect writer.cut_to(11) fails :past_end(11, 10)
  expect writer.cut_to(-1) fails :negative_position(-1)
  expect writer.cut_to(Int.max_value()) fails :past_end(_, 10)
  expect writer.cut_to(Int.min_value()) fails :negative_position(_)
  expect writer.position() == 10
  expect writer.finish() == if order == :msb_first { [0xaa, 0xc0] } else { [0xab, 0x02] }
}

// A few released bytes stay in the writer's buffer, and many leave it.
test "a cut can't drop a bit that's been handed over" {
  sent = each(1, 10_000)
  var writer = Writer.new(:msb_first)
  writer.write_bytes(plain.noise(sent))
  writer.write_unsigned(0b111, 3)
  _ = writer.take_bytes()

  expect writer.cut_to(8 * sent - 1) fails :already_released(8 * sent - 1, 8 * sent)
  expect writer.cut_to(0) fails :already_released(0, 8 * sent)
  writer.cut_to(8 * sent)
  writer.write_unsigned(0b01, 2)
  expect writer.finish() == [0b01_000000]

  // Nor can it take back the padding that `finish` handed over.
  expect writer.cut_to(8 * sent + 2) fails :already_released(_, 8 * sent + 8)
  expect writer.cut_to(8 * sent + 8) succeeds
}

test "a cut can't split an open gap, and the gaps after it stay open" {
  var writer = Writer.new(:msb_first)
  writer.write_unsigned(0xa, 4)
  split = writer.reserve(8)
  later = writer.reserve(4)
  position = each(5..12)
  expect writer.cut_to(position) fails :inside_open_gap(position, 4)

  writer.fill_unsigned(later, 0xd)
  writer.fill_unsigned(split, 0xbc)
  expect writer.finish() == [0xab, 0xcd]
}

test "a cut can split a filled gap, even one that an open gap holds back" {
  var writer = Writer.new(:msb_first)
  first = writer.reserve(4)
  split = writer.reserve(12)
  writer.fill_unsigned(split, 0xbff)
  writer.cut_to(8)

  last = writer.reserve(8)
  writer.fill_unsigned(last, 0xcd)
  writer.fill_unsigned(first, 0xa)
  expect writer.finish() == [0xab, 0xcd]
}

test "a dropped gap can't fill a new one that has its place and its width" {
  (is_first_filled, is_dropped_filled) = (each(false, true), each(false, true))
  var writer = Writer.new(:msb_first)
  first = writer.reserve(8)
  if is_first_filled { writer.fill_unsigned(first, 1) }
  dropped = writer.reserve(8)
  if is_dropped_filled { writer.fill_unsigned(dropped, 9) }
  writer.cut_to(8)
  fresh = writer.reserve(8)

  expect not writer.is_open(dropped) and writer.is_open(fresh)
  expect writer.fill_unsigned(dropped, 9) fails :gap_not_open(8)
  writer.fill_unsigned(fresh, 2)
  if not is_first_filled { writer.fill_unsigned(first, 1) }
  expect writer.finish() == [1, 2]
}

test "a stale gap fills a new one after going back to a copy, but not after a cut" {
  var writer = Writer.new(each(Order.all))
  writer.write_unsigned(171, 8)
  var saved = copy writer
  stale = writer.reserve(8)

  twin = saved.reserve(8)
  saved.fill_unsigned(stale, 1)
  expect not saved.is_open(twin) and saved.finish() == [0xab, 0x01]

  writer.cut_to(8)
  fresh = writer.reserve(8)
  expect writer.fill_unsigned(stale, 1) fails :gap_not_open(8)
  writer.fill_unsigned(fresh, 2)
  expect writer.finish() == [0xab, 0x02]
}

test "a cut doesn't correct a filled length, so a record is trimmed first" {
  (order, wrong, right) =
    each((Order.msb_first, "010ff0", "008ff0"), (:lsb_first, "00f10f", "80f00f"))
  var writer = Writer.new(order)
  writer.write_unsigned(0, 4)
  length = writer.reserve(8)
  writer.write_unsigned(65_535, 16)
  var trimmed_first = copy writer

  writer.fill_unsigned(length, 16)
  writer.cut_to(20)
  expect writer.fill_unsigned(length, 8) fails :gap_not_open(4)
  expect codec.hex(writer.finish()) == wrong

  trimmed_first.cut_to(20)
  trimmed_first.fill_unsigned(length, 8)
  expect codec.hex(trimmed_first.finish()) == right
}

test "a cut finds the open gaps among thousands that were filled" {
  var writer = Writer.new(each(Order.all))
  gaps = List.filled_by(10_000, _ => writer.reserve(8))
  for number, gap in gaps {
    if number != 0 and number != 5000 { writer.fill_unsigned(gap, u64(number % 256)) }
  }

  expect writer.cut_to(40_004) fails :inside_open_gap(40_004, 40_000)
  writer.cut_to(40_000)
  fresh = writer.reserve(8)
  expect writer.fill_unsigned(gaps[5000], 0) fails :gap_not_open(40_000)
  writer.fill_unsigned(fresh, 205)
  writer.fill_unsigned(gaps[0], 171)

  bytes = writer.finish()
  expect bytes.size == 5001
  expect bytes[..3] == [0xab, 0x01, 0x02] and bytes[4998..] == [0x86, 0x87, 0xcd]
}

// The bytes that were taken stay in the writer's buffer until the cut makes them cheap to free.
test "a gap keeps its place when a cut frees the bytes before it" {
  (order, second) = each((Order.msb_first, u8(0xf0)), (:lsb_first, 0x0f))
  var writer = Writer.new(order)
  writer.write_bytes(List.filled(10_000, u8(0xff)))
  gap = writer.reserve(8)
  writer.write_bytes(List.filled(20_000, u8(0xff)))
  expect writer.take_bytes().size == 10_000

  writer.cut_to(80_012)
  writer.fill_unsigned(gap, 171)
  writer.align(32)
  expect writer.position() == 80_032
  expect writer.finish() == [0xab, second, 0, 0] and writer.released_bytes == 10_004
}

test "a gap of no bits doesn't stop a cut, and still takes an empty value after it" {
  var writer = Writer.new(:msb_first)
  writer.write_unsigned(0xff, 8)
  empty = writer.reserve(0)
  writer.cut_to(4)
  writer.fill_unsigned(empty, 0)
  expect writer.finish() == [0xf0]
}

// A dropped bit that was left in the buffer would show through the zeros. The larger size is more
// than the buffer zeroes ahead of need.
test "no dropped bit comes back, wherever the cut is and however much it drops" {
  order = each(Order.all)
  ones = List.filled(each(20, 10_000), u8(0xff))
  for position in 0..=80 {
    var writer = Writer.new(order)
    writer.write_bytes(ones)
    writer.write_unsigned(0b111, 3)
    writer.cut_to(position)
    writer.align(8 * ones.size + 8)

    kept = plain.pack(List.filled(position, true), order)
    padding = if position == 0 { 0 } else { ones.size + 1 - kept.size }
    expect writer.finish() == kept + List.filled(padding, u8(0))
  }
}
