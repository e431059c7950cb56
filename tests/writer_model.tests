// Runs generated lists of calls on a writer and on a plain model of it, and compares them after
// each call.

import bitio { Bits, Gap, NumberCode, Order, PrefixTable, SignedCode, Writer }
import ./drawn { AnyBoundary, AnyK, AnySymbol, AnyWidth, Count, index_for, pairs }
import ./plain
import ./plain_codes

type AnyCount = Int where -1 <= it <= 150
type OverLimit = Int where it > 1 << 32
type Shift = Int where 0 <= it < 64

// A shift makes values of every size likely. A pick chooses one of the gaps so far, open or not.
type WriteStep =
  | unsigned(value: u64, shift: Shift, width: AnyWidth)
  | signed(value: Int, shift: Shift, width: AnyWidth)
  | unary(Count, is_of_ones: Bool)
  | code(value: u64, shift: Shift, k: AnyK, is_rice: Bool)
  | signed_code(value: Int, shift: Shift, k: AnyK, is_rice: Bool)
  | symbol(AnySymbol)
  | splice(start: Count, size: Count, order: Order)
  | align(AnyBoundary)
  | reserve(AnyCount)
  | over_limit(OverLimit)
  | fill_unsigned(pick: u8, value: u64, shift: Shift)
  | fill_signed(pick: u8, value: Int, shift: Shift)
  | fill_bits(pick: u8, start: Count, order: Order)
  | cut(Cut)
  | take_bytes
  | finish

// Any Int would nearly always be refused, so most cuts are near the end or near a gap's start.
type Cut = anywhere(Int) | from_end(Count) | near_gap(pick: u8, offset: Offset)
type Offset = Int where -2 <= it <= 2

type PlainGap { start: Int, width: Int, is_open: Bool }

// The bits of an unfilled gap are none. Every gap that was ever reserved stays in the list.
type PlainWriter { order: Order, bits: List<Bool?> = [], gaps: List<PlainGap> = [], taken: Int = 0 }

fn PlainWriter.append(edit self, bits: [Bool]) {
  for bit in bits { @bits.push(bit) }
}

fn PlainWriter.align(edit self, boundary: Int) {
  while @bits.size % boundary != 0 { @bits.push(false) }
}

fn PlainWriter.reserve(edit self, width: Int) {
  @gaps.push(PlainGap { start: @bits.size, width, is_open: width > 0 })
  @bits.grow_by(width, none)
}

fn PlainWriter.fill(edit self, index: Int, bits: [Bool]) -> Bool {
  gap = @gaps[index]
  if gap.width > 0 and not gap.is_open { return false }
  for i, bit in bits { @bits[gap.start + i] = bit }
  @gaps[index].is_open = false
  true
}

fn PlainWriter.cut(edit self, position: Int) -> Bool {
  if not @taken <= position <= @bits.size { return false }
  if @gaps.any(gap => gap.is_open and gap.start < position < gap.start + gap.width) { return false }
  @bits.truncate(position)
  for edit gap in @gaps {
    if gap.start >= position { gap.is_open = false }
  }

  true
}

fn PlainWriter.take_bytes(edit self) -> List<u8> {
  var bytes = List<u8>()
  while @taken + 8 <= @bits.size {
    known = @bits[@taken..@taken + 8].filter_map(bit => bit)
    if known.size < 8 { break }
    bytes.append(plain.pack(known, @order))
    @taken += 8
  }

  bytes
}

// Returns a number's field, or none if the field wouldn't read back as that number.
fn plain_number(value: i128, width: Int, is_signed: Bool, order: Order) -> List<Bool>? {
  if not 0 <= width <= 64 { return none }
  bits = plain.field(value, width, order)
  read_back = if is_signed { plain.signed(bits, order) } else { plain.unsigned(bits, order) }
  if read_back == value { bits } else { none }
}

const source: List<u8> = plain.noise(40)

fn source_bits(start: Int, size: Int, order: Order) -> Bits {
  Bits.new(source, order).slice(start, start + size) else panic("the source holds any two Counts")
}

fn plain_source_bits(start: Int, size: Int, order: Order) -> List<Bool> {
  copy plain.unpack(source, order)[start..start + size]
}

test "a writer agrees with a plain list of bits" (order: Order, steps: List<WriteStep>) {
  check_writer(order, steps)
}

// With so many kinds of step, a gap is seldom dropped and then reserved again in the same place.
type GapStep = reserve(is_wide: Bool) | fill(pick: u8) | cut(nibbles: Nibbles) | write | take_bytes
type Nibbles = Int where 0 <= it <= 6

test "a writer agrees with it when gaps and cuts keep meeting" (
  order: Order,
  steps: List<GapStep>,
) {
  check_writer(order, steps.map(step => match step {
    :reserve(is_wide) => WriteStep.reserve(if is_wide { 8 } else { 4 })
    :fill(pick) => :fill_signed(pick, -1, 0)
    :cut(nibbles) => :cut(:from_end(4 * nibbles))
    :write => :unsigned(0b1001, 0, 4)
    :take_bytes => :take_bytes
  }))
}

fn check_writer(order: Order, steps: [WriteStep]) {
  var writer = Writer.new(order), model = PlainWriter { order }, gaps = List<Gap>()
  table = PrefixTable.of_pairs(pairs)
  codes = plain_codes.table(pairs) else panic("the table is a valid one")
  for step in steps {
    match step {
      :unsigned(value, shift, width) => {
        if plain_number(value >> shift, width, false, order) is some(bits) {
          writer.write_unsigned(value >> shift, width)
          model.append(bits)
        } else {
          expect writer.write_unsigned(value >> shift, width) fails _
        }
      }
      :signed(value, shift, width) => {
        if plain_number(value >> shift, width, true, order) is some(bits) {
          writer.write_signed(value >> shift, width)
          model.append(bits)
        } else {
          expect writer.write_signed(value >> shift, width) fails _
        }
      }
      :unary(count, is_of_ones) => {
        code: NumberCode = if is_of_ones { :unary_of_ones } else { :unary_of_zeros }
        writer.write_code(u64(count), code)
        model.append(plain_codes.number_bits(count, code, order))
      }
      :code(value, shift, k, is_rice) => {
        code: NumberCode = if is_rice { :rice(k) } else { :exp_golomb(k) }
        number = value >> if is_rice { rice_shift(shift, k) } else { shift }
        if 0 <= k <= 63 {
          writer.write_code(number, code)
          model.append(plain_codes.number_bits(number, code, order))
        } else {
          expect writer.write_code(number, code) fails :bad_k(k)
        }
      }
      :signed_code(value, shift, k, is_rice) => {
        code: SignedCode = if is_rice { :rice(k) } else { :exp_golomb(k) }
        number = value >> if is_rice { rice_shift(shift, k) } else { shift }
        if 0 <= k <= 63 {
          writer.write_signed_code(number, code)
          model.append(plain_codes.signed_bits(number, code, order))
        } else {
          expect writer.write_signed_code(number, code) fails :bad_k(k)
        }
      }
      :symbol(symbol) => if codes.first_where(code => code.symbol == symbol) is some(code) {
        writer.write_symbol(symbol, table)
        model.append(code.bits)
      } else {
        expect writer.write_symbol(symbol, table) fails :no_code(symbol)
      }
      :splice(start, size, source_order) => {
        writer.write_bits(source_bits(start, size, source_order))
        model.append(plain_source_bits(start, size, source_order))
      }
      :over_limit(number) => {
        expect writer.align(number) fails :bad_boundary(number)
        expect writer.reserve(number) fails :width_over_limit(number)
      }
      :align(boundary) if boundary < 1 => { expect writer.align(boundary) fails :bad_boundary(_) }
      :align(boundary) => {
        writer.align(boundary)
        model.align(boundary)
      }
      :reserve(width) if width < 0 => { expect writer.reserve(width) fails :negative_width(_) }
      :reserve(width) => {
        gap = writer.reserve(width)
        expect gap.position == model.bits.size and gap.width == width
        gaps.push(gap)
        model.reserve(width)
      }
      :fill_unsigned(pick, value, shift) => if index_for(pick, gaps.size) is some(index) {
        gap = gaps[index]
        field = plain_number(value >> shift, gap.width, false, order)
        if field is some(bits) and model.fill(index, bits) {
          writer.fill_unsigned(gap, value >> shift)
        } else {
          expect writer.fill_unsigned(gap, value >> shift) fails _
        }
      }
      :fill_signed(pick, value, shift) => if index_for(pick, gaps.size) is some(index) {
        gap = gaps[index]
        field = plain_number(value >> shift, gap.width, true, order)
        if field is some(bits) and model.fill(index, bits) {
          writer.fill_signed(gap, value >> shift)
        } else {
          expect writer.fill_signed(gap, value >> shift) fails _
        }
      }
      :fill_bits(pick, start, source_order) => if index_for(pick, gaps.size) is some(index) {
        gap = gaps[index]
        bits = source_bits(start, gap.width, source_order)
        if model.fill(index, plain_source_bits(start, gap.width, source_order)) {
          writer.fill_bits(gap, bits)
        } else {
          expect writer.fill_bits(gap, bits) fails :gap_not_open(_)
        }
      }
      :cut(cut) => {
        position = match cut {
          :anywhere(number) => number
          :from_end(count) => model.bits.size - count
          :near_gap(pick, offset) =>
            offset + (index_for(pick, gaps.size).map(index => model.gaps[index].start) else 0)
        }

        if model.cut(position) {
          writer.cut_to(position)
        } else {
          expect writer.cut_to(position) fails _
        }
      }
      :take_bytes => { expect writer.take_bytes() == model.take_bytes() }
      :finish => if model.bits.find_where(bit => bit is none) is some(unfilled) {
        expect writer.finish() fails :unfilled_gap(unfilled)
      } else {
        model.align(8)
        expect writer.finish() == model.take_bytes()
      }
    }

    expect writer.position() == model.bits.size and 8 * writer.released_bytes == model.taken
    for index, gap in gaps { expect writer.is_open(gap) == model.gaps[index].is_open }
  }

  // Every bit is compared in the end, including those that a gap was still holding back.
  for index, gap in gaps {
    if model.fill(index, plain_source_bits(0, gap.width, order)) {
      writer.fill_bits(gap, source_bits(0, gap.width, order))
    }

    expect writer.take_bytes() == model.take_bytes()
  }

  model.align(8)
  expect writer.finish() == model.take_bytes()
}

// Keeps a Rice code's run under 256 bits, since the model has a Bool for each.
fn rice_shift(shift: Shift, k: AnyK) -> Int { max(shift, 56 - k) }
