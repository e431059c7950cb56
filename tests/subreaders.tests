import bitio { Order, PrefixTable, Reader }
import ./plain

test "rewinding to a mark reads the same bits again" {
  var reader = Reader.new([0x12, 0x34], :msb_first)
  reader.skip(4)
  earlier = reader.mark()
  expect reader.read_unsigned(8) == 0x23
  later = reader.mark()

  reader.rewind(earlier)
  expect reader.read_unsigned(4) == 2
  reader.rewind(later)
  expect reader.read_unsigned(4) == 4
}

test "a subreader stops at its limit, and its parent goes on from there" {
  var parent = Reader.new([0x12, 0x34, 0x56], :msb_first)
  parent.skip(4)
  var child = parent.subreader(12)
  expect parent.read_unsigned(4) == 5

  expect child.read_unsigned(13) fails :too_short(13, 12)
  expect child.subreader(13) fails :too_short(13, 12)
  expect child.align(32) fails :too_short(28, 12)
  var grandchild = child.subreader(4)
  expect child.read_unsigned(8) == 0x34 and grandchild.read_unsigned(4) == 2
  expect child.read_bit() fails :too_short(1, 0)
}

test "a subreader that's too long is refused, and the parent stays where it was" {
  var parent = Reader.new([0xff], :lsb_first)
  expect parent.subreader(9) fails :too_short(9, 8)
  expect parent.subreader(-1) fails :negative_count(-1)
  expect parent.position == 0
}

test "a mark can't take a subreader outside its limits" {
  var parent = Reader.new([0x12, 0x34], :msb_first)
  parent.skip(3)
  before = parent.mark()
  parent.skip(1)
  first = parent.mark()
  var child = parent.subreader(8)
  last = parent.mark()
  parent.skip(1)

  expect child.rewind(before) fails :mark_out_of_range(3)
  expect child.rewind(parent.mark()) fails :mark_out_of_range(13)
  child.rewind(last)
  expect child.remaining() == 0
  child.rewind(first)
  expect child.read_unsigned(8) == 0x23
}

test "a subreader aligns from the start of the whole input" {
  var parent = Reader.new([0, 0xab], :msb_first)
  parent.skip(3)
  var child = parent.subreader(13)
  child.align()
  expect child.read_unsigned(8) == 0xab
}

test "a damaged code's position counts from the start of the whole input" {
  bytes = [u8(0xff)] + List.filled(9, u8(0))
  var parent = Reader.new(bytes, each(Order.all))
  parent.skip(3)
  expect parent.read_symbol(PrefixTable.of_lengths([1])) fails :damaged(3)
  expect parent.position == 3

  parent.skip(5)
  var child = parent.subreader(72)
  expect child.read_code(:exp_golomb(0)) fails :damaged(8)
  expect child.position == 8
}

test "the bits around a subreader don't leak into it" {
  order = each(Order.all)
  ones = List.filled(each(3, 100), true)
  for count in 0..=64 {
    bytes = plain.pack(ones + List.filled(count, false) + ones, order)
    var parent = Reader.new(bytes, order)
    parent.skip(ones.size)
    child = parent.subreader(count)
    expect child.peek_unsigned(count) == 0 and child.peek_signed(count) == 0
  }
}

test "a mark from another input is taken as a position in this one" {
  var outer = Reader.new([0x12, 0x34, 0x56], :msb_first)
  outer.skip(4)
  at_the_2 = outer.mark()
  var inner = Reader.of_bits(outer.read_bits(16))

  inner.rewind(at_the_2)
  expect inner.position == 4 and inner.read_unsigned(4) == 3
}
