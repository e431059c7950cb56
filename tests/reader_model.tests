// Runs generated lists of calls on a reader and on a plain model of it, and compares them after
// each call.

import bitio { Mark, NumberCode, Order, PrefixTable, ReadError, Reader, SignedCode, Writer }
import ./drawn { AnyBoundary, AnyK, AnySymbol, AnyWidth, Count, index_for, pairs }
import ./plain
import ./plain_codes { Answer }

type ReadStep =
  | unsigned(AnyWidth)
  | signed(AnyWidth)
  | code(CodeRead)
  | bits(Count)
  | skip(Int)
  | align(AnyBoundary)
  | mark
  | rewind(pick: u8)
  | enter_subreader(Count)
  | leave_subreader

type CodeRead =
  | unary(is_of_ones: Bool)
  | number(k: AnyK, is_rice: Bool)
  | signed(k: AnyK, is_rice: Bool)
  | symbol

// Peeks at a code and then reads it, and returns how many bits the plain version says that takes.
fn check_code(
  edit reader: Reader,
  call: CodeRead,
  unread: [Bool],
  table_pairs: [(Int, Int)],
) -> Int {
  order = reader.order()
  (peeked, got, expected) = match call {
    :unary(is_of_ones) => {
      code = drawn.unary_code(is_of_ones)
      (
        answer(() => reader.peek_code(code)),
        answer(() => reader.read_code(code)),
        plain_codes.read_number(unread, code, order),
      )
    }
    :number(k, is_rice) => {
      code = drawn.number_code(k, is_rice)
      (
        answer(() => reader.peek_code(code)),
        answer(() => reader.read_code(code)),
        plain_codes.read_number(unread, code, order),
      )
    }
    :signed(k, is_rice) => {
      code = drawn.signed_code(k, is_rice)
      (
        answer(() => reader.peek_signed_code(code)),
        answer(() => reader.read_signed_code(code)),
        plain_codes.read_signed(unread, code, order),
      )
    }
    :symbol => {
      table = PrefixTable.of_pairs(table_pairs)
      codes = plain_codes.table(table_pairs) else panic("the table should have been refused")
      (
        answer(() => reader.peek_symbol(table)),
        answer(() => reader.read_symbol(table)),
        plain_codes.read_symbol(unread, codes),
      )
    }
  }

  expect peeked == got and got == expected.answer
  expected.size
}

fn answer(call: fn() -> i128 fails ReadError) -> Answer {
  :found(call()) catch e {
    match e {
      :too_short(_, _) => :too_short
      :damaged(_) => :damaged
      :bad_k(_) => :bad_k
      else => panic("a code can't fail with: {e}")
    }
  }
}

type PlainReader { start: Int, position: Int, end: Int }

// Returns the next bits, or none if there aren't that many.
fn PlainReader.next(edit self, input: [Bool], count: Int) -> List<Bool>? {
  if not 0 <= count <= @end - @position { return none }
  @position += count
  copy input[@position - count..@position]
}

test "a reader agrees with a plain list of bits" (
  order: Order,
  size: Count,
  steps: List<ReadStep>,
) {
  bytes = plain.noise(size)
  input = plain.unpack(bytes, order)
  var reader = Reader.new(bytes, order)
  var model = PlainReader { start: 0, position: 0, end: input.size }
  var parents = List<(Reader, PlainReader)>(), marks = List<(Mark, Int)>()
  for step in steps {
    match step {
      :unsigned(width) => if width <= 64 and model.next(input, width) is some(bits) {
        expect reader.read_unsigned(width) == plain.unsigned(bits, order)
      } else {
        expect reader.read_unsigned(width) fails _
      }
      :signed(width) => if width <= 64 and model.next(input, width) is some(bits) {
        expect reader.read_signed(width) == plain.signed(bits, order)
      } else {
        expect reader.read_signed(width) fails _
      }
      :code(call) =>
        model.position += check_code(edit reader, call, input[model.position..model.end], pairs)
      :bits(count) => if model.next(input, count) is some(bits) {
        expect reader.read_bits(count).to_bytes() == plain.pack(bits, order)
      } else {
        expect reader.read_bits(count) fails :too_short(_, _)
      }
      :skip(count) => if model.next(input, count) is not none {
        reader.skip(count)
      } else {
        expect reader.skip(count) fails _
      }
      :align(boundary) if boundary < 1 => { expect reader.align(boundary) fails :bad_boundary(_) }
      :align(boundary) => {
        var count = 0
        while (model.position + count) % boundary != 0 { count += 1 }
        if model.next(input, count) is not none {
          reader.align(boundary)
        } else {
          expect reader.align(boundary) fails :too_short(_, _)
        }
      }
      :mark => marks.push((reader.mark(), model.position))
      :rewind(pick) => if index_for(pick, marks.size) is some(index) {
        (mark, position) = marks[index]
        if model.start <= position <= model.end {
          reader.rewind(mark)
          model.position = position
        } else {
          expect reader.rewind(mark) fails :mark_out_of_range(position)
        }
      }
      :enter_subreader(count) => {
        start = model.position
        if model.next(input, count) is not none {
          child = reader.subreader(count)
          parents.push((reader, model))
          reader = child
          model = PlainReader { start, position: start, end: start + count }
        } else {
          expect reader.subreader(count) fails :too_short(_, _)
        }
      }
      :leave_subreader => if parents.pop() is some(parent) { (reader, model) = parent }
    }

    expect reader.position == model.position and reader.remaining() == model.end - model.position
  }
}

// Noise seldom has a long run, so this input is made of runs.
test "any bits give the number that the plain version finds, or the same failure" (
  order: Order,
  runs: List<(Bool, Count)>,
  calls: List<CodeRead>,
) {
  input = runs.flat_map(((bit, count)) => List.filled(count, bit) + [not bit])
  bytes = plain.pack(input, order)
  var reader = Reader.new(bytes, order).subreader(input.size), position = 0
  for call in calls {
    position += check_code(edit reader, call, input[position..], pairs)
    expect reader.position == position
  }
}

type AnyLength = Int where -1 <= it <= 33
type Length = Int where 0 <= it <= 32

test "a table is refused just when the plain version's is" (given: List<(AnySymbol, AnyLength)>) {
  listed = given.map(((symbol, length)) => (Int(symbol), Int(length)))
  if plain_codes.table(listed) is none {
    expect PrefixTable.of_pairs(listed) fails _
  } else {
    expect PrefixTable.of_pairs(listed) succeeds
  }
}

test "any table agrees with the plain version, on each code and on what's near it" (
  order: Order,
  lengths: List<Length>,
  after: List<Bool>,
) {
  // The symbols count down, so that their sequence isn't the one that they're listed in.
  listed = List.filled_by(lengths.size, i => (lengths.size - i, Int(lengths[i])))
  codes = plain_codes.table(listed) else {
    expect PrefixTable.of_pairs(listed) fails :too_many_codes
    return
  }

  table = PrefixTable.of_pairs(listed)
  for code in codes {
    var writer = Writer.new(order)
    writer.write_symbol(code.symbol, table)
    expect writer.finish() == plain.pack(code.bits, order)

    for size in [code.bits.size, code.bits.size - 1, code.bits.size / 2] {
      input = code.bits[..size] + after
      bytes = plain.pack(input + plain_codes.ones(32), order)
      var reader = Reader.new(bytes, order).subreader(input.size)
      expect check_code(edit reader, :symbol, input, listed) == reader.position
    }
  }
}
