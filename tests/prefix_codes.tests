import bitio { Order, PrefixTable, Reader, Writer }
import codec
import ./code_reads { check_code_read }
import ./drawn { AnySymbol }
import ./inputs { Input }
import ./plain
import ./plain_codes

fn code_of(symbol: Int, table: PrefixTable) -> Text {
  var writer = Writer.new(:lsb_first)
  writer.write_symbol(symbol, table)
  "{writer.pending_bits()}"
}

// Reads from just these bits. Ones come after them, which a read mustn't look at.
fn read_from(digits: Str, table: PrefixTable, order: Order) -> Int {
  bits = digits.bytes.map(digit => digit == '1')
  var reader = Input(bits, order, beyond: plain_codes.ones(40)).reader()
  reader.read_symbol(table) catch e {
    expect reader.position == 0
    fail e
  }
}

test "a table from lengths, worked by hand" {
  table = PrefixTable.of_lengths([3, 3, 3, 3, 3, 2, 4, 4])
  codes = List.filled_by(8, symbol => code_of(symbol, table))
  expect codes == ["010", "011", "100", "101", "110", "00", "1110", "1111"]

  for (order, expected) in [(Order.msb_first, "f44e"), (Order.lsb_first, "2f72")] {
    var writer = Writer.new(order)
    for symbol in [7, 0, 5, 2, 6] { writer.write_symbol(symbol, table) }
    bytes = writer.finish()
    expect codec.hex(bytes) == expected

    var reader = Reader.new(bytes, order)
    for symbol in [7, 0, 5, 2, 6] {
      expect reader.peek_symbol(table) == symbol and reader.read_symbol(table) == symbol
    }
  }
}

test "a block in DEFLATE's fixed table" {
  lengths = List.filled(144, 8) + List.filled(112, 9) + List.filled(24, 7) + List.filled(8, 8)
  table = PrefixTable.of_lengths(lengths)
  var writer = Writer.new(:lsb_first)
  writer.write_unsigned(1, 1)
  writer.write_unsigned(1, 2)
  for symbol in 200..=205 { writer.write_symbol(symbol, table) }
  writer.write_symbol(256, table)
  bytes = writer.finish()
  expect codec.hex(bytes) == "3b71f2d4e9336701"

  var reader = Reader.new(bytes, :lsb_first)
  expect reader.read_unsigned(1) == 1 and reader.read_unsigned(2) == 1
  for symbol in 200..=205 { expect reader.read_symbol(table) == symbol }
  expect reader.remaining() == 7
  expect reader.peek_symbol(table) == 256 and reader.read_symbol(table) == 256
}

test "a table from pairs keeps their sequence, and may leave room unused" {
  table = PrefixTable.of_pairs([(9, 2), (4, 2), (7, 3)])
  expect [9, 4, 7].map(symbol => code_of(symbol, table)) == ["00", "01", "100"]

  var writer = Writer.new(each(Order.all))
  for symbol in [5, 10, -1, 65_536 + 9, Int.min_value(), Int.max_value()] {
    expect table.size_of(symbol) fails :no_code(symbol)
    expect writer.write_symbol(symbol, table) fails :no_code(symbol)
  }

  expect writer.position() == 0
}

test "bits that hold no whole code are too short if a code begins with them, or else damaged" {
  table = PrefixTable.of_pairs([(9, 2), (4, 2), (7, 3)])
  order = each(Order.all)
  expect read_from("", table, order) fails :too_short(2, 0)
  expect read_from("1", table, order) fails :too_short(3, 1)
  expect read_from("10", table, order) fails :too_short(3, 2)
  expect read_from("11", table, order) fails :damaged(0)
  expect read_from("101", table, order) fails :damaged(0)
  expect read_from("100", table, order) == 7
}

test "a bad table is refused" {
  expect PrefixTable.of_lengths([1, 1, 1]) fails :too_many_codes
  expect PrefixTable.of_lengths([32, 1, 1]) fails :too_many_codes
  expect PrefixTable.of_lengths([33]) fails :bad_length(0, 33)
  expect PrefixTable.of_lengths([-1]) fails :bad_length(0, -1)
  expect PrefixTable.of_lengths([1, Int.max_value()]) fails :bad_length(1, _)
  expect PrefixTable.of_pairs([(4, 2), (4, 3)]) fails :repeated_symbol(4)
  expect PrefixTable.of_pairs([(65_536, 1)]) fails :bad_symbol(65_536)
  expect PrefixTable.of_pairs([(-1, 1)]) fails :bad_symbol(-1)
}

test "an unused symbol still counts as listed" {
  expect PrefixTable.of_pairs([(4, 0), (4, 2)]) fails :repeated_symbol(4)
  expect PrefixTable.of_pairs([(65_536, 0)]) fails :bad_symbol(65_536)
  expect PrefixTable.of_lengths(List.filled(65_537, 0)) fails :bad_symbol(65_536)
}

test "a table may have one code, or none" {
  order = each(Order.all)
  single = PrefixTable.of_lengths([0, 1])
  expect code_of(1, single) == "0"
  expect single.size_of(0) fails :no_code(0)
  expect read_from("0", single, order) == 1
  expect read_from("1", single, order) fails :damaged(0)

  empty = PrefixTable.of_lengths(each(List<Int>(), [0, 0]))
  var writer = Writer.new(order)
  for symbol in 0..3 {
    expect writer.write_symbol(symbol, empty) fails :no_code(symbol)
  }

  for digits in ["", "0", "1", "0".repeat(40)] {
    expect read_from(digits, empty, order) fails :damaged(0)
  }
}

test "codes of every length match the plain version, at every alignment" {
  order = each(Order.all)

  // The lengths 32, 32, 31, 30… use all of the room.
  pairs = List.filled_by(33, i => (65_535 - 1000 * i, min(32, 33 - i)))
  table = PrefixTable.of_pairs(pairs)
  expect PrefixTable.of_pairs(pairs + [(0, 32)]) fails :too_many_codes
  for code in try plain_codes.table(pairs) {
    expect table.size_of(code.symbol) == code.bits.size
    for offset in 0..8 {
      var writer = Writer.new(order)
      writer.write_unsigned(0, offset)
      writer.write_symbol(code.symbol, table)
      bytes = writer.finish()
      expect bytes == plain.pack(plain_codes.zeros(offset) + code.bits, order)

      var reader = Reader.new(bytes, order)
      reader.skip(offset)
      var cut = copy reader
      expect cut.subreader(code.bits.size - 1).peek_symbol(table) fails :too_short(_, _)
      expect reader.read_symbol(table) == code.symbol
      expect reader.position == offset + code.bits.size
    }
  }
}

test "every symbol of the largest tables reads back" {
  order = each(Order.all)
  shortest = each(16, 17, 32)

  // The first table is full. In the others, many lengths share their first bits.
  spread = if shortest == 17 { 16 } else { 1 }
  table = PrefixTable.of_lengths(List.filled_by(65_536, symbol => shortest + symbol % spread))
  var writer = Writer.new(order)
  for symbol in 0..65_536 { writer.write_symbol(symbol, table) }
  bytes = writer.finish()

  var reader = Reader.new(bytes, order)
  for symbol in 0..65_536 { expect reader.read_symbol(table) == symbol }
  expect reader.remaining() == 0
}

type AnyLength = Int where -1 <= it <= 33
type Length = Int where 0 <= it <= 32

test "a table is refused just when the plain version's is" (given: List<(AnySymbol, AnyLength)>) {
  listed = given.map(((symbol, length)) => (Int(symbol), Int(length)))
  if plain_codes.table(listed) is none {
    expect PrefixTable.of_pairs(listed) fails _
  } else {
    expect PrefixTable.of_pairs(listed) succeeds
  }
}

test "any table agrees with the plain version, on each code and on what's near it" (
  order: Order,
  lengths: List<Length>,
  after: List<Bool>,
) {
  // The symbols count down, so that their sequence isn't the one that they're listed in.
  listed = List.filled_by(lengths.size, i => (lengths.size - i, Int(lengths[i])))
  codes = plain_codes.table(listed) else {
    expect PrefixTable.of_pairs(listed) fails :too_many_codes
    return
  }

  table = PrefixTable.of_pairs(listed)
  for code in codes {
    var writer = Writer.new(order)
    writer.write_symbol(code.symbol, table)
    expect writer.finish() == plain.pack(code.bits, order)

    for size in [code.bits.size, code.bits.size - 1, code.bits.size / 2] {
      input = code.bits[..size] + after
      var reader = Input(input, order, beyond: plain_codes.ones(32)).reader()
      expect check_code_read(edit reader, :symbol, input, listed) == reader.position
    }
  }
}
