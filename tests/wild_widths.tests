import big { Integer, Nat }
import bitio { Order, WriteError, Writer }
import ../wide

fn refusal(edit writer: Writer, call: fn(edit Writer) fails WriteError) -> WriteError? {
  call(edit writer) catch e { return e }
  none
}

fn check_refused(expected: WriteError, call: fn(edit Writer) fails WriteError) {
  (order, byte) = each((Order.msb_first, u8(0xa0)), (:lsb_first, 0x05))
  var writer = Writer.new(order)
  writer.write_unsigned(5, 3)
  expect refusal(edit writer, call) == expected
  expect writer.position() == 3 and writer.finish() == [byte]
}

test "a wild width is refused for a gap or a big number, whatever the value" {
  width = each(-1, Int.min_value(), (1 << 32) + 1, 1 << 48, Int.max_value())
  expected: WriteError = if width < 0 { :negative_width(width) } else { :width_over_limit(width) }
  check_refused(expected, writer => { _ = writer.reserve(width) })
  for value in [-1, 0, 1] {
    number = Integer.from_int(value)
    check_refused(expected, writer => wide.write_unsigned(edit writer, number.magnitude, width))
    check_refused(expected, writer => wide.write_signed(edit writer, number, width))
  }
}

test "a wild boundary is refused" {
  boundary = each(0, -1, Int.min_value(), (1 << 32) + 1, Int.max_value())
  check_refused(:bad_boundary(boundary), writer => writer.align(boundary))
}

test "the limit on a boundary holds even if no padding is needed" {
  var writer = Writer.new(each(Order.all))
  expect refusal(edit writer, fresh => fresh.align((1 << 32) + 1)) is some(:bad_boundary(_))
  writer.align(1 << 32)
  expect writer.position() == 0
}
