// Runs generated lists of calls on a reader and on a plain model of it, and compares them after
// each call.

import bitio { Mark, Order, Reader }
import ./code_reads { CodeRead, check_code_read }
import ./drawn { AnyBoundary, AnyWidth, Count, index_for, pairs }
import ./plain

type ReadStep =
  | unsigned(AnyWidth)
  | signed(AnyWidth)
  | code(CodeRead)
  | bits(Count)
  | skip(Int)
  | align(AnyBoundary)
  | mark
  | rewind(pick: u8)
  | enter_subreader(Count)
  | leave_subreader

type PlainReader { start: Int, position: Int, end: Int }

// Returns the next bits, or none if there aren't that many.
fn PlainReader.next(edit self, input: [Bool], count: Int) -> List<Bool>? {
  if not 0 <= count <= @end - @position { return none }
  @position += count
  copy input[@position - count..@position]
}

test "a reader agrees with a plain list of bits" (
  order: Order,
  size: Count,
  steps: List<ReadStep>,
) {
  bytes = plain.noise(size)
  input = plain.unpack(bytes, order)
  var reader = Reader.new(bytes, order)
  var model = PlainReader { start: 0, position: 0, end: input.size }
  var parents = List<(Reader, PlainReader)>(), marks = List<(Mark, Int)>()
  for step in steps {
    match step {
      :unsigned(width) => if width <= 64 and model.next(input, width) is some(bits) {
        expect reader.read_unsigned(width) == plain.unsigned(bits, order)
      } else {
        expect reader.read_unsigned(width) fails _
      }
      :signed(width) => if width <= 64 and model.next(input, width) is some(bits) {
        expect reader.read_signed(width) == plain.signed(bits, order)
      } else {
        expect reader.read_signed(width) fails _
      }
      :code(call) => model.position += check_code_read(
        edit reader,
        call,
        input[model.position..model.end],
        pairs,
      )
      :bits(count) => if model.next(input, count) is some(bits) {
        expect reader.read_bits(count).to_bytes() == plain.pack(bits, order)
      } else {
        expect reader.read_bits(count) fails :too_short(_, _)
      }
      :skip(count) => if model.next(input, count) is not none {
        reader.skip(count)
      } else {
        expect reader.skip(count) fails _
      }
      :align(boundary) if boundary < 1 => { expect reader.align(boundary) fails :bad_boundary(_) }
      :align(boundary) => {
        var count = 0
        while (model.position + count) % boundary != 0 { count += 1 }
        if model.next(input, count) is not none {
          reader.align(boundary)
        } else {
          expect reader.align(boundary) fails :too_short(_, _)
        }
      }
      :mark => marks.push((reader.mark(), model.position))
      :rewind(pick) => if index_for(pick, marks.size) is some(index) {
        (mark, position) = marks[index]
        if model.start <= position <= model.end {
          reader.rewind(mark)
          model.position = position
        } else {
          expect reader.rewind(mark) fails :mark_out_of_range(position)
        }
      }
      :enter_subreader(count) => {
        start = model.position
        if model.next(input, count) is not none {
          child = reader.subreader(count)
          parents.push((reader, model))
          reader = child
          model = PlainReader { start, position: start, end: start + count }
        } else {
          expect reader.subreader(count) fails :too_short(_, _)
        }
      }
      :leave_subreader => if parents.pop() is some(parent) { (reader, model) = parent }
    }

    expect reader.position == model.position and reader.remaining() == model.end - model.position
  }
}
