// Runs generated lists of calls on a writer and on a plain model of it, and compares them after
// each call.

import bitio { Bits, Gap, NumberCode, Order, PrefixTable, Writer }
import ./drawn {
  AnyBoundary, AnyK, AnySymbol, AnyWidth, Count, index_for, number_code, pairs, signed_code,
  unary_code,
}
import ./plain
import ./plain_codes

type AnyCount = Int where -1 <= it <= 150
type OverLimit = Int where it > 1 << 32
type Shift = Int where 0 <= it < 64

// A shift makes values of every size likely. A pick chooses one of the gaps so far, open or not.
type WriteStep =
  | unsigned(value: u64, shift: Shift, width: AnyWidth)
  | signed(value: Int, shift: Shift, width: AnyWidth)
  | unary(Count, is_of_ones: Bool)
  | code(value: u64, shift: Shift, k: AnyK, is_rice: Bool)
  | signed_code(value: Int, shift: Shift, k: AnyK, is_rice: Bool)
  | symbol(AnySymbol)
  | splice(start: Count, size: Count, order: Order)
  | align(AnyBoundary)
  | reserve(AnyCount)
  | over_limit(OverLimit)
  | fill_unsigned(pick: u8, value: u64, shift: Shift)
  | fill_signed(pick: u8, value: Int, shift: Shift)
  | fill_bits(pick: u8, start: Count, order: Order)
  | cut(Cut)
  | take_bytes
  | finish

// Any Int would nearly always be refused, so most cuts are near the end or near a gap's start.
type Cut = anywhere(Int) | from_end(Count) | near_gap(pick: u8, offset: Offset)
type Offset = Int where -2 <= it <= 2

type PlainGap { start: Int, width: Int, is_open: Bool }

// The bits of an unfilled gap are none. Every gap that was ever reserved stays in the list.
type PlainWriter { order: Order, bits: List<Bool?> = [], gaps: List<PlainGap> = [], taken: Int = 0 }

fn PlainWriter.append(edit self, bits: [Bool]) {
  for bit in bits { @bits.push(bit) }
}

fn PlainWriter.align(edit self, boundary: Int) {
  while @bits.size % boundary != 0 { @bits.push(false) }
}

fn PlainWriter.reserve(edit self, width: Int) {
  @gaps.push(PlainGap { start: @bits.size, width, is_open: width > 0 })
  @bits.grow_by(width, none)
}

fn PlainWriter.fill(edit self, index: Int, bits: [Bool]) -> Bool {
  gap = @gaps[index]
  if gap.width > 0 and not gap.is_open { return false }
  for i, bit in bits { @bits[gap.start + i] = bit }
  @gaps[index].is_open = false
  true
}

fn PlainWriter.cut(edit self, position: Int) -> Bool {
  if not @taken <= position <= @bits.size { return false }
  if @gaps.any(gap => gap.is_open and gap.start < position < gap.start + gap.width) { return false }
  @bits.truncate(position)
  for edit gap in @gaps {
    if gap.start >= position { gap.is_open = false }
  }

  true
}

fn PlainWriter.take_bytes(edit self) -> List<u8> {
  var bytes = List<u8>()
  while @taken + 8 <= @bits.size {
    known = @bits[@taken..@taken + 8].filter_map(bit => bit)
    if known.size < 8 { break }
    bytes.append(plain.pack(known, @order))
    @taken += 8
  }

  bytes
}

// A number, and whether it goes through the writer's unsigned calls or its signed ones.
type Number = unsigned(u64) | signed(Int)

fn Number.write(self, edit writer: Writer, width: Int) {
  match self {
    :unsigned(value) => writer.write_unsigned(value, width)
    :signed(value) => writer.write_signed(value, width)
  }
}

fn Number.fill(self, edit writer: Writer, gap: Gap) {
  match self {
    :unsigned(value) => writer.fill_unsigned(gap, value)
    :signed(value) => writer.fill_signed(gap, value)
  }
}

fn Number.write_code(self, edit writer: Writer, k: Int, is_rice: Bool) {
  match self {
    :unsigned(value) => writer.write_code(value, number_code(k, is_rice))
    :signed(value) => writer.write_signed_code(value, signed_code(k, is_rice))
  }
}

// Returns its field, or none if the field wouldn't read back as this number.
fn Number.plain_field(self, width: Int, order: Order) -> List<Bool>? {
  if not 0 <= width <= 64 { return none }
  value: i128 = match self {
    :unsigned(number) => number
    :signed(number) => number
  }

  bits = plain.field(value, width, order)
  read_back = if self is :signed(_) {
    plain.signed(bits, order)
  } else {
    plain.unsigned(bits, order)
  }

  if read_back == value { bits } else { none }
}

fn Number.plain_code(self, k: Int, is_rice: Bool, order: Order) -> List<Bool> {
  match self {
    :unsigned(value) => plain_codes.number_bits(value, number_code(k, is_rice), order)
    :signed(value) => plain_codes.signed_bits(value, signed_code(k, is_rice), order)
  }
}

const source: List<u8> = plain.noise(40)

fn source_bits(start: Int, size: Int, order: Order) -> Bits {
  Bits.new(source, order).slice(start, start + size) else panic("the source holds any two Counts")
}

fn plain_source_bits(start: Int, size: Int, order: Order) -> List<Bool> {
  copy plain.unpack(source, order)[start..start + size]
}

test "a writer agrees with a plain list of bits" (order: Order, steps: List<WriteStep>) {
  check_writer(order, steps)
}

// With so many kinds of step, a gap is seldom dropped and then reserved again in the same place.
type GapStep = reserve(is_wide: Bool) | fill(pick: u8) | cut(nibbles: Nibbles) | write | take_bytes
type Nibbles = Int where 0 <= it <= 6

test "a writer agrees with it when gaps and cuts keep meeting" (
  order: Order,
  steps: List<GapStep>,
) {
  check_writer(order, steps.map(step => match step {
    :reserve(is_wide) => WriteStep.reserve(if is_wide { 8 } else { 4 })
    :fill(pick) => :fill_signed(pick, -1, 0)
    :cut(nibbles) => :cut(:from_end(4 * nibbles))
    :write => :unsigned(0b1001, 0, 4)
    :take_bytes => :take_bytes
  }))
}

fn check_writer(order: Order, steps: [WriteStep]) {
  var trial = Trial { writer: Writer.new(order), model: PlainWriter { order } }
  for step in steps {
    trial.make(step)
    trial.compare()
  }

  // Every bit is compared in the end, including those that a gap was still holding back.
  for index in 0..trial.gaps.size {
    trial.fill_bits(index, 0, order)
    trial.take_bytes()
  }

  expect trial.model.bits.all(bit => bit is not none)
  trial.finish()
}

// A writer and its model. Each method makes a call on both, and the model says whether the writer
// should refuse it. A gap has the same index here as in the model's list.
type Trial { writer: Writer, model: PlainWriter, gaps: List<Gap> = [] }

fn Trial.make(edit self, step: WriteStep) {
  match step {
    :unsigned(value, shift, width) => @write(:unsigned(value >> shift), width)
    :signed(value, shift, width) => @write(:signed(value >> shift), width)
    :unary(count, is_of_ones) => @write_unary(count, unary_code(is_of_ones))
    :code(value, shift, k, is_rice) =>
      @write_code(:unsigned(value >> code_shift(shift, k, is_rice)), k, is_rice)
    :signed_code(value, shift, k, is_rice) =>
      @write_code(:signed(value >> code_shift(shift, k, is_rice)), k, is_rice)
    :symbol(symbol) => @write_symbol(symbol)
    :splice(start, size, order) => @splice(start, size, order)
    :align(boundary) => @align(boundary)
    :reserve(width) => @reserve(width)
    :over_limit(number) => {
      expect @writer.align(number) fails :bad_boundary(number)
      expect @writer.reserve(number) fails :width_over_limit(number)
    }
    :fill_unsigned(pick, value, shift) =>
      @fill(@picked(pick) else return, :unsigned(value >> shift))
    :fill_signed(pick, value, shift) => @fill(@picked(pick) else return, :signed(value >> shift))
    :fill_bits(pick, start, order) => @fill_bits(@picked(pick) else return, start, order)
    :cut(cut) => @cut_to(@position_for(cut))
    :take_bytes => @take_bytes()
    :finish => @finish()
  }
}

// Keeps a Rice code's run under 256 bits, since the model has a Bool for each.
fn code_shift(shift: Shift, k: AnyK, is_rice: Bool) -> Int {
  if is_rice { max(shift, 56 - k) } else { shift }
}

fn Trial.picked(self, pick: u8) -> Int? { index_for(pick, @gaps.size) }

fn Trial.position_for(self, cut: Cut) -> Int {
  match cut {
    :anywhere(number) => number
    :from_end(count) => @model.bits.size - count
    :near_gap(pick, offset) =>
      (@picked(pick).map(index => @model.gaps[index].start) else 0) + offset
  }
}

fn Trial.compare(self) {
  expect @writer.position() == @model.bits.size and 8 * @writer.released_bytes == @model.taken
  for index, gap in @gaps { expect @writer.is_open(gap) == @model.gaps[index].is_open }
}

fn Trial.write(edit self, number: Number, width: Int) {
  if number.plain_field(width, @model.order) is some(bits) {
    number.write(edit @writer, width)
    @model.append(bits)
  } else {
    expect number.write(edit @writer, width) fails _
  }
}

fn Trial.write_unary(edit self, count: Int, code: NumberCode) {
  @writer.write_code(u64(count), code)
  @model.append(plain_codes.number_bits(count, code, @model.order))
}

fn Trial.write_code(edit self, number: Number, k: Int, is_rice: Bool) {
  if 0 <= k <= 63 {
    number.write_code(edit @writer, k, is_rice)
    @model.append(number.plain_code(k, is_rice, @model.order))
  } else {
    expect number.write_code(edit @writer, k, is_rice) fails :bad_k(k)
  }
}

fn Trial.write_symbol(edit self, symbol: Int) {
  table = PrefixTable.of_pairs(pairs)
  codes = plain_codes.table(pairs) else panic("the table is a valid one")
  if codes.first_where(code => code.symbol == symbol) is some(code) {
    @writer.write_symbol(symbol, table)
    @model.append(code.bits)
  } else {
    expect @writer.write_symbol(symbol, table) fails :no_code(symbol)
  }
}

fn Trial.splice(edit self, start: Int, size: Int, source_order: Order) {
  @writer.write_bits(source_bits(start, size, source_order))
  @model.append(plain_source_bits(start, size, source_order))
}

fn Trial.align(edit self, boundary: Int) {
  if boundary >= 1 {
    @writer.align(boundary)
    @model.align(boundary)
  } else {
    expect @writer.align(boundary) fails :bad_boundary(_)
  }
}

fn Trial.reserve(edit self, width: Int) {
  if width >= 0 {
    gap = @writer.reserve(width)
    expect gap.position == @model.bits.size and gap.width == width
    @gaps.push(gap)
    @model.reserve(width)
  } else {
    expect @writer.reserve(width) fails :negative_width(_)
  }
}

fn Trial.fill(edit self, index: Int, number: Number) {
  gap = @gaps[index]
  if number.plain_field(gap.width, @model.order) is some(bits) and @model.fill(index, bits) {
    number.fill(edit @writer, gap)
  } else {
    expect number.fill(edit @writer, gap) fails _
  }
}

fn Trial.fill_bits(edit self, index: Int, start: Int, source_order: Order) {
  gap = @gaps[index]
  bits = source_bits(start, gap.width, source_order)
  if @model.fill(index, plain_source_bits(start, gap.width, source_order)) {
    @writer.fill_bits(gap, bits)
  } else {
    expect @writer.fill_bits(gap, bits) fails :gap_not_open(_)
  }
}

fn Trial.cut_to(edit self, position: Int) {
  if @model.cut(position) {
    @writer.cut_to(position)
  } else {
    expect @writer.cut_to(position) fails _
  }
}

fn Trial.take_bytes(edit self) { expect @writer.take_bytes() == @model.take_bytes() }

fn Trial.finish(edit self) {
  if @model.bits.find_where(bit => bit is none) is some(unfilled) {
    expect @writer.finish() fails :unfilled_gap(unfilled)
  } else {
    @model.align(8)
    expect @writer.finish() == @model.take_bytes()
  }
}
