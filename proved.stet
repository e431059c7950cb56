// The laws that take several calls to state. Each is a function that makes the real calls, and the
// prover shows that it returns true. The package's users can't import this file.
//
// - Reading back: a number, a bit string or a code comes out as it went in, amid any other calls.
// - Writing: a closed gap stays closed, a size is refused just where its write is, and no panics.
// - Reading: a number that's called damaged couldn't be mended by more bits, and no panics.

import big { Integer, Nat }

import ./bitio {
  Bits, Gap, Mark, NumberCode, Order, PrefixTable, ReadError, Reader, SignedCode, WriteError,
  Writer,
}
import ./core/code_layout { is_code_for, number_for, unsigned_form }
import ./core/layout { signed, unpacked, unsigned }
import ./wide

// Each kind of number that a field can hold.
pub type Value = unsigned(u64) | signed(Int) | big_unsigned(Nat) | big_signed(Integer)

// A value, and the variable-length code that it's in.
pub type Coded = unsigned(u64, NumberCode) | signed(Int, SignedCode) | symbol(Int, PrefixTable)

// Every call that changes a writer. Its numbers are plain Ints, as a ReadCall's are.
pub type Call =
  | write(Value, width: Int)
  | write_code(Coded)
  | write_bit(Bool)
  | write_bits(Bits)
  | write_bytes([u8])
  | align(Int)
  | reserve(width: Int)
  | fill(Gap, Value)
  | fill_bits(Gap, Bits)
  | cut_to(Int)
  | take_bytes
  | finish

// A cut was accepted that dropped some of the bits that a law is about.
pub data Dropped {}

// ---- Reading back ----

// A number reads back exactly, whatever calls come before it and after it. The law fails only if
// the writer refuses the number, a later cut drops some of it, or a gap is still open at the end.
pub fn number_reads_back(
  order: Order,
  before: [Call],
  value: Value,
  width: Size,
  after: [Call],
) -> Bool fails WriteError | Dropped {
  claim if succeeds { result }

  var stream = Stream.after(order, before)
  position = stream.writer.position()
  write(edit stream.writer, value, width)
  bytes = stream.finish_after(after, position, width)
  has_value_at(bytes, order, position, value, width)
}

// So does a number that's put in a gap, however long ago the gap was reserved.
pub fn filled_gap_reads_back(
  order: Order,
  before: [Call],
  gap: Gap,
  value: Value,
  after: [Call],
) -> Bool fails WriteError | Dropped {
  claim if succeeds and gap.width > 0 { result }

  var stream = Stream.after(order, before)
  fill(edit stream.writer, gap, value)
  bytes = stream.finish_after(after, gap.position, gap.width)
  has_value_at(bytes, order, gap.position, value, gap.width)
}

// A bit string of either order keeps its sequence, whether it's appended or fills a gap.
pub fn bits_read_back(
  order: Order,
  before: [Call],
  gap: Gap?,
  bits: Bits,
  after: [Call],
) -> ProofOnly<Bool> fails WriteError | Dropped {
  claim if succeeds and bits.size > 0 { result }

  var stream = Stream.after(order, before)
  position = gap?.position else stream.writer.position()
  if gap is some(filled) {
    stream.writer.fill_bits(filled, bits)
  } else {
    stream.writer.write_bits(bits)
  }

  bytes = stream.finish_after(after, position, bits.size)
  found = bits_at(bytes, order, position, bits.size) catch _ { return proof_only(false) }
  proof_only(found.list() == bits.list())
}

// A code reads back as its value, and both takes and gives back just the bits that were predicted,
// whatever calls come before it and after it.
pub fn code_reads_back(order: Order, before: [Call], coded: Coded, after: [Call]) -> Bool
    fails WriteError | Dropped {
  claim if succeeds { result }

  var stream = Stream.after(order, before)
  position = stream.writer.position()
  write_code(edit stream.writer, coded)
  size = size_of(coded) catch _ { return false }
  if stream.writer.position() != position + size { return false }
  bytes = stream.finish_after(after, position, size)
  has_code_at(bytes, order, position, coded, size)
}

// ---- Writing ----

// Once a gap has been filled or dropped, it's never open again, whatever is reserved in its place.
pub fn closed_gap_stays_closed(order: Order, before: [Call], width: Size, after: [Call]) -> Bool
    fails WriteError {
  claim if succeeds and width > 0 { result }

  var stream = Stream.after(order, before), was_closed = false
  gap = stream.writer.reserve(width)
  for call in after {
    invariant if width > 0 {
      stream.writer.has_passed(gap) and stream.writer.is_open(gap) != was_closed
    }

    stream.make(call) catch _ {}
    if was_closed and stream.writer.is_open(gap) { return false }
    was_closed = not stream.writer.is_open(gap)
  }

  true
}

// A size is refused just where the write is.
pub fn size_is_refused_with_write(edit writer: Writer, coded: Coded) -> Bool {
  claim result

  has_size = {
    _ = size_of(coded)
    true
  } catch _ {
    false
  }

  write_code(edit writer, coded) catch _ { return not has_size }
  has_size
}

// No call makes a writer panic. Its other claims only cover calls that return, so a call that
// panicked would meet them all.
pub fn writer_never_panics(edit writer: Writer, call: Call) fails WriteError {
  proved require is_within_limits(writer, call)
  claim never panics

  match call {
    :write(value, width) => write(edit writer, value, width)
    :write_code(coded) => write_code(edit writer, coded)
    :write_bit(bit) => writer.write_bit(bit)
    :write_bits(bits) => writer.write_bits(bits)
    :write_bytes(bytes) => writer.write_bytes(bytes)
    :align(boundary) => writer.align(boundary)
    :reserve(width) => _ = writer.reserve(width)
    :fill(gap, value) => fill(edit writer, gap, value)
    :fill_bits(gap, bits) => writer.fill_bits(gap, bits)
    :cut_to(position) => writer.cut_to(position)
    :take_bytes => _ = writer.take_bytes()
    :finish => _ = writer.finish()
  }
}

// Past some length a position has to overflow. This one is 32 TiB.
const max_bits = 1 << 48

// These are all of that law's exceptions. The count of cuts can overflow too, though at one a
// nanosecond that would take 292 years.
spec fn is_within_limits(writer: Writer, call: Call) -> Bool {
  writer.position() <= max_bits
    and if call is :write_bits(bits) { bits.size <= max_bits }
    and if call is :write_bytes(bytes) { 8 * bytes.size <= max_bits }
    and if call is :cut_to(_) { writer.cut_count() < Int.max_value() }
}

// ---- Reading ----

// A number is only called damaged if no further bits could mend it. So a decoder that gives up on
// what has arrived so far never loses a value.
pub fn damage_is_final(arrived: Reader, whole: Reader, code: NumberCode) -> Bool {
  claim if goes_on_from(whole, arrived) { result }

  _ = whole.peek_code(code) catch _ { return true }
  var reader = arrived
  _ = reader.read_code(code) catch e { return e is :too_short(_, _) }
  true
}

pub fn signed_damage_is_final(arrived: Reader, whole: Reader, code: SignedCode) -> Bool {
  claim if goes_on_from(whole, arrived) { result }

  _ = whole.peek_signed_code(code) catch _ { return true }
  var reader = arrived
  _ = reader.read_signed_code(code) catch e { return e is :too_short(_, _) }
  true
}

spec fn goes_on_from(whole: Reader, arrived: Reader) -> Bool {
  arrived.unread().is_prefix_of(whole.unread()) and arrived.order() == whole.order()
}

// Every call of a reader that can be refused. Any number may come from the input, so each is a
// plain Int. A parameter with a narrower type would be tested in the caller, and panic there.
pub type ReadCall =
  | peek_unsigned(Int)
  | peek_signed(Int)
  | read_unsigned(Int)
  | read_signed(Int)
  | read_big_unsigned(Int)
  | read_big_signed(Int)
  | peek_code(NumberCode)
  | peek_signed_code(SignedCode)
  | peek_symbol(PrefixTable)
  | read_code(NumberCode)
  | read_signed_code(SignedCode)
  | read_symbol(PrefixTable)
  | read_bit
  | read_bits(Int)
  | skip(Int)
  | align(Int)
  | rewind(Mark)
  | subreader(Int)

// No call makes a reader panic, whatever its input.
pub fn reader_never_panics(edit reader: Reader, call: ReadCall) fails ReadError {
  claim never panics

  match call {
    :peek_unsigned(width) => _ = reader.peek_unsigned(width)
    :peek_signed(width) => _ = reader.peek_signed(width)
    :read_unsigned(width) => _ = reader.read_unsigned(width)
    :read_signed(width) => _ = reader.read_signed(width)
    :read_big_unsigned(width) => _ = wide.read_unsigned(edit reader, width)
    :read_big_signed(width) => _ = wide.read_signed(edit reader, width)
    :peek_code(code) => _ = reader.peek_code(code)
    :peek_signed_code(code) => _ = reader.peek_signed_code(code)
    :peek_symbol(table) => _ = reader.peek_symbol(table)
    :read_code(code) => _ = reader.read_code(code)
    :read_signed_code(code) => _ = reader.read_signed_code(code)
    :read_symbol(table) => _ = reader.read_symbol(table)
    :read_bit => _ = reader.read_bit()
    :read_bits(count) => _ = reader.read_bits(count)
    :skip(count) => reader.skip(count)
    :align(boundary) => reader.align(boundary)
    :rewind(mark) => reader.rewind(mark)
    :subreader(count) => _ = reader.subreader(count)
  }
}

// ---- Helpers for the laws ----

// A writer, and all the bytes that it has handed over.
type Stream { writer: Writer, sent: List<u8> }
  claim @sent.size == @writer.released_bytes

spec fn Stream.bits(self) -> [Bool] { unpacked(@sent, @writer.order()) + @writer.held() }

// Whether these bits have been written, and none of them is in an open gap.
spec fn Stream.is_settled(self, start: Int, width: Int) -> Bool {
  0 <= start and 0 <= width and start + width <= @writer.position() and every gap: Gap {
    if @writer.is_open(gap) { gap.end() <= start or start + width <= gap.position }
  }
}

fn Stream.after(order: Order, calls: [Call]) -> Stream {
  claim result.writer.order() == order

  var stream = Stream { writer: Writer.new(order), sent: [] }
  for call in calls {
    stream.make(call) catch _ {}
  }

  stream
}

// Makes the calls, going on past any that's refused, and returns the whole stream's bytes. Start
// and width give the bits that a law is about, and it fails if a cut drops any of those.
fn Stream.finish_after(edit self, calls: [Call], start: Int, width: Int) -> List<u8>
    fails WriteError | Dropped {
  claim if succeeds and (old self).is_settled(start, width) {
    start + width <= 8 * result.size
      and unpacked(result, (old self).writer.order())[start..start + width]
        == (old self).bits()[start..start + width]
  }

  for call in calls {
    // This is the heart of each law: what's settled stays as it is, after any number of calls.
    invariant @keeps(old self, start, width)

    @make(call) catch _ { continue }
    if call is :cut_to(position) and position < start + width { fail Dropped {} }
  }

  @make(:finish)
  @sent
}

spec fn Stream.keeps(self, earlier: Stream, start: Int, width: Int) -> Bool {
  @writer.order() == earlier.writer.order()
    and if earlier.is_settled(start, width) {
      @is_settled(start, width)
        and @bits()[start..start + width] == earlier.bits()[start..start + width]
    }
}

// No call changes a bit that's settled, apart from a cut that drops it.
fn Stream.make(edit self, call: Call) fails WriteError {
  claim @writer.order() == (old self).writer.order()
  claim every start: Int {
    every width: Int {
      @keeps(old self, start, width)
        or succeeds and call is :cut_to(position) and position < start + width
    }
  }

  claim every gap: Gap {
    if (old self).writer.has_passed(gap) {
      @writer.has_passed(gap) and if @writer.is_open(gap) { (old self).writer.is_open(gap) }
    }
  }

  claim if succeeds and call is :finish { @writer.held().size == 0 }

  // Running out of memory isn't a panic, so this says that no width or boundary can ask for it all.
  claim call is :write_bits(_) | :write_bytes(_) | :write_code(_)
    or @writer.position() <= (old self).writer.position() + (1 << 32)

  match call {
    :write(value, size) => write(edit @writer, value, size)
    :write_code(coded) => write_code(edit @writer, coded)
    :write_bit(bit) => @writer.write_bit(bit)
    :write_bits(bits) => @writer.write_bits(bits)
    :write_bytes(bytes) => @writer.write_bytes(bytes)
    :align(boundary) => @writer.align(boundary)
    :reserve(size) => _ = @writer.reserve(size)
    :fill(gap, value) => fill(edit @writer, gap, value)
    :fill_bits(gap, bits) => @writer.fill_bits(gap, bits)
    :cut_to(position) => @writer.cut_to(position)
    :take_bytes => @sent.append(@writer.take_bytes())
    :finish => @sent.append(@writer.finish())
  }
}

spec fn holds(field: [Bool], order: Order, value: Value) -> Bool {
  match value {
    :unsigned(number) => field.size <= 64 and unsigned(field, order) == number
    :signed(number) => field.size <= 64 and signed(field, order) == number
    :big_unsigned(number) => unsigned(field, order) == number.value()
    :big_signed(number) => signed(field, order) == number.value()
  }
}

fn write(edit writer: Writer, value: Value, width: Int) fails WriteError {
  claim if succeeds {
    writer.has_appended(old writer, width) and holds(writer.newest(width), writer.order(), value)
  } else {
    identical(writer, old writer)
  }

  match value {
    :unsigned(number) => writer.write_unsigned(number, width)
    :signed(number) => writer.write_signed(number, width)
    :big_unsigned(number) => wide.write_unsigned(edit writer, number, width)
    :big_signed(number) => wide.write_signed(edit writer, number, width)
  }
}

fn fill(edit writer: Writer, gap: Gap, value: Value) fails WriteError {
  claim if succeeds { (old writer).can_fill(gap) }
  claim if succeeds {
    writer.has_filled(old writer, gap) and holds(writer.bits_in(gap), writer.order(), value)
  } else {
    identical(writer, old writer)
  }

  match value {
    :unsigned(number) => writer.fill_unsigned(gap, number)
    :signed(number) => writer.fill_signed(gap, number)
    :big_unsigned(number) => wide.fill_unsigned(edit writer, gap, number)
    :big_signed(number) => wide.fill_signed(edit writer, gap, number)
  }
}

fn has_value_at(bytes: [u8], order: Order, start: Int, value: Value, width: Size) -> Bool {
  claim if 0 <= start <= 8 * bytes.size - width
      and holds(unpacked(bytes, order)[start..start + width], order, value) {
    result
  }

  var reader = Reader.new(bytes, order)
  {
    reader.skip(start)
    match value {
      :unsigned(number) => reader.read_unsigned(width) == number
      :signed(number) => reader.read_signed(width) == number
      :big_unsigned(number) => wide.read_unsigned(edit reader, width).compare(number) == 0
      :big_signed(number) => wide.read_signed(edit reader, width).compare(number) == 0
    }
  } catch _ {
    false
  }
}

fn bits_at(bytes: [u8], order: Order, start: Int, size: Int) -> Bits fails ReadError {
  claim succeeds == (0 <= start <= start + size <= 8 * bytes.size)
  claim if succeeds { result.list() == unpacked(bytes, order)[start..start + size] }

  var reader = Reader.new(bytes, order)
  reader.skip(start)
  reader.read_bits(size)
}

spec fn holds_code(bits: [Bool], order: Order, coded: Coded) -> Bool {
  match coded {
    :unsigned(value, code) => is_code_for(bits, value, code, order)
    :signed(value, code) => is_code_for(bits, number_for(value, code), unsigned_form(code), order)
    :symbol(symbol, table) => table.has_code(symbol) and bits == table.code(symbol)
  }
}

fn size_of(coded: Coded) -> Int fails WriteError {
  match coded {
    :unsigned(value, code) => code.size_of(value)
    :signed(value, code) => code.size_of(value)
    :symbol(symbol, table) => table.size_of(symbol)
  }
}

fn write_code(edit writer: Writer, coded: Coded) fails WriteError {
  claim if succeeds {
    size = writer.position() - (old writer).position()
    writer.has_appended(old writer, size) and holds_code(writer.newest(size), writer.order(), coded)
  } else {
    identical(writer, old writer)
  }

  match coded {
    :unsigned(value, code) => writer.write_code(value, code)
    :signed(value, code) => writer.write_signed_code(value, code)
    :symbol(symbol, table) => writer.write_symbol(symbol, table)
  }
}

fn has_code_at(bytes: [u8], order: Order, start: Int, coded: Coded, size: Size) -> Bool {
  claim if 0 <= start <= 8 * bytes.size - size
      and holds_code(unpacked(bytes, order)[start..start + size], order, coded) {
    result
  }

  var reader = Reader.new(bytes, order)
  {
    reader.skip(start)
    is_same = match coded {
      :unsigned(value, code) => {
        proof code_layout.ignores_what_follows(reader.unread(), size, code, order)
        reader.peek_code(code) == value and reader.read_code(code) == value
      }
      :signed(value, code) => {
        proof code_layout.ignores_what_follows(reader.unread(), size, unsigned_form(code), order)
        reader.peek_signed_code(code) == value and reader.read_signed_code(code) == value
      }
      :symbol(symbol, table) =>
        reader.peek_symbol(table) == symbol and reader.read_symbol(table) == symbol
    }

    is_same and reader.position == start + size
  } catch _ {
    false
  }
}
