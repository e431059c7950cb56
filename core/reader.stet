// Reads fields from a string of bits. A call that fails leaves the reader where it was.

// Widths, lengths and boundaries often come from the input, so each is a plain Int that's tested
// here, and none can cause a panic.
must not panic

import ./bits { Bits }
import ./code_layout {
  has_valid_k, is_too_short, is_whole, longest_run, number_at, run_at, size_at, unsigned_form,
  value_for,
}
import ./codes { NumberCode, SignedCode }
import ./fields { Order }
import ./layout { is_signed_of, is_unsigned_of, signed, unpacked, unsigned }
import ./prefix { PrefixTable }

pub type ReadError =
  | too_short(wanted: Int, remaining: Int)  // For a code, `wanted` is the least that it could take.
  | bad_width(Int)                          // For a number of over 64 bits, use the module `wide`.
  | negative_count(Int)
  | bad_boundary(Int)
  | mark_out_of_range(position: Int)
  | bad_k(Int)
  | damaged(position: Int)  // The code that begins here is wrong, whatever bits come after it.

ReadError is Shown {
  fn text(self) -> Text {
    match self {
      :too_short(wanted, remaining) =>
        "wanted {wanted.with_noun("bit", "bits")}, with {remaining} left"
      :bad_width(width) => "this call takes a width from 0 to 64, and not {width}"
      :negative_count(count) => "can't read a count of {count}, which is negative"
      :bad_boundary(boundary) => "can't align to a boundary of {boundary}, which is less than 1"
      :mark_out_of_range(position) => "the mark at bit {position} is outside this reader's limits"
      :bad_k(k) => "a code takes a k from 0 to 63, and not {k}"
      :damaged(position) => "the code at bit {position} is damaged"
    }
  }
}

// It can read the bits of its input from start up to end. Positions count from the start of the
// input, even in a subreader, so that alignment means the same as it did to the writer.
pub type Reader { input: Bits, start: Int, pub readonly position: Int, end: Int }
  where 0 <= start <= position <= end <= input.size

// A position to come back to. It doesn't know which input it's from.
pub type Mark { pub readonly position: Int }

pub fn Reader.new(bytes: [u8], order: Order) -> Reader {
  claim result.position == 0 and result.remaining() == 8 * bytes.size
  claim result.unread() == unpacked(bytes, order) and result.order() == order

  Reader.of_bits(Bits.new(bytes, order))
}

// Returns a reader whose positions, and so its alignment and its marks, count from the first of
// these bits.
pub fn Reader.of_bits(input: Bits) -> Reader {
  claim result.position == 0 and result.remaining() == input.size
  claim result.unread() == input.list() and result.order() == input.order

  Reader { input, start: 0, position: 0, end: input.size }
}

pub fn Reader.order(self) -> Order { @input.order }

// Returns how many bits are left to read.
pub fn Reader.remaining(self) -> Int {
  // The other claims say when a read succeeds in terms of this, so they'd share a mistake in it.
  claim result == @unread().size

  @end - @position
}

// Returns the next field, of up to 64 bits, without moving past it.
pub inline fn Reader.peek_unsigned(self, width: Int) -> u64 fails ReadError {
  claim succeeds == (0 <= width <= 64 and width <= @remaining())
  claim if succeeds { result == unsigned(@unread()[..width], @order()) }

  if not 0 <= width <= fields.max_width { fail :bad_width(width) }
  @check_available(width)
  @input.field(@position, width)
}

// Returns the next field, of up to 64 bits in two's complement, without moving past it.
pub inline fn Reader.peek_signed(self, width: Int) -> Int fails ReadError {
  claim succeeds == (0 <= width <= 64 and width <= @remaining())
  claim if succeeds { result == signed(@unread()[..width], @order()) }

  field = @peek_unsigned(width)
  fields.to_signed(field, width)
}

// Reads a field of up to 64 bits.
pub inline fn Reader.read_unsigned(edit self, width: Int) -> u64 fails ReadError {
  claim succeeds == (0 <= width <= 64 and width <= (old self).remaining())
  claim @has_advanced(old self, if succeeds { width } else { 0 })
  claim if succeeds { result == unsigned((old self).unread()[..width], @order()) }

  value = @peek_unsigned(width)
  @position += width
  value
}

// Reads a field of up to 64 bits in two's complement.
pub inline fn Reader.read_signed(edit self, width: Int) -> Int fails ReadError {
  claim succeeds == (0 <= width <= 64 and width <= (old self).remaining())
  claim @has_advanced(old self, if succeeds { width } else { 0 })
  claim if succeeds { result == signed((old self).unread()[..width], @order()) }

  value = @peek_signed(width)
  @position += width
  value
}

pub inline fn Reader.read_bit(edit self) -> Bool fails ReadError {
  claim succeeds == ((old self).remaining() > 0)
  claim @has_advanced(old self, if succeeds { 1 } else { 0 })
  claim if succeeds { result == (old self).unread()[0] }

  @read_unsigned(1) == 1
}

// Returns the next number in unary, Rice or Exp-Golomb, without moving past it.
pub inline fn Reader.peek_code(self, code: NumberCode) -> u64 fails ReadError {
  claim succeeds == (is_whole(@unread(), code) and is_unsigned_of(@number(code), 64))
  claim if succeeds { result == @number(code) }

  var ahead = self
  ahead.read_code(code)
}

// Returns the next number in the signed form of Rice or Exp-Golomb, without moving past it.
pub inline fn Reader.peek_signed_code(self, code: SignedCode) -> Int fails ReadError {
  claim succeeds
    == (is_whole(@unread(), unsigned_form(code)) and is_signed_of(@signed_number(code), 64))
  claim if succeeds { result == @signed_number(code) }

  var ahead = self
  ahead.read_signed_code(code)
}

// Reads a number in unary, Rice or Exp-Golomb. It's damaged if it's whole and its value doesn't
// fit, or if its run is already too long for any value that does.
pub inline fn Reader.read_code(edit self, code: NumberCode) -> u64 fails ReadError {
  spec bits = (old self).unread()

  claim succeeds == (is_whole(bits, code) and is_unsigned_of((old self).number(code), 64))
  claim @has_advanced(old self, if succeeds { size_at(bits, code) } else { 0 })
  claim if succeeds { result == (old self).number(code) }
  claim (fails :bad_k(_)) == not has_valid_k(code)
  claim (fails :too_short(_, _)) == is_too_short(bits, code)
  claim if fails and has_valid_k(code) and not is_too_short(bits, code) { fails :damaged(_) }

  (number, size) = @next_number(code)
  value = u64.of(number) else fail :damaged(@position)
  @position += size
  value
}

// Reads a number in the signed form of Rice or Exp-Golomb.
pub inline fn Reader.read_signed_code(edit self, code: SignedCode) -> Int fails ReadError {
  spec bits = (old self).unread()
  spec form = unsigned_form(code)

  claim succeeds == (is_whole(bits, form) and is_signed_of((old self).signed_number(code), 64))
  claim @has_advanced(old self, if succeeds { size_at(bits, form) } else { 0 })
  claim if succeeds { result == (old self).signed_number(code) }
  claim (fails :bad_k(_)) == not has_valid_k(form)
  claim (fails :too_short(_, _)) == is_too_short(bits, form)
  claim if fails and has_valid_k(form) and not is_too_short(bits, form) { fails :damaged(_) }

  (number, size) = @next_number(code.unsigned())
  value = code.value(number) else fail :damaged(@position)
  @position += size
  value
}

// Returns the next code's number, which may be too large for the caller, and the code's size.
inline fn Reader.next_number(self, code: NumberCode) -> (i128, Int) fails ReadError {
  claim if succeeds {
    is_whole(@unread(), code)
      and 0 <= result.0 == @number(code)
      and result.1 == size_at(@unread(), code)
  }

  claim (fails :bad_k(_)) == not has_valid_k(code)
  claim (fails :too_short(_, _)) == is_too_short(@unread(), code)
  claim (fails :damaged(_)) == (has_valid_k(code) and run_at(@unread(), code) > longest_run(code))
  claim if fails and is_whole(@unread(), code) {
    fails :damaged(_) and @number(code) >= (1 << 64) + Int(code is :exp_golomb(_))
  }

  if not code.is_valid() { fail :bad_k(code.k()) }
  limit = code.run_limit()
  run = @input.run_length(@position, @end, code.run_bit(), limit)
  if u64(run) > limit { fail :damaged(@position) }
  width = code.field_width(run)
  size = run + 1 + width
  @check_available(size)
  (code.number(run, @input.field(@position + run + 1, width)), size)
}

// Returns the next prefix code's symbol, without moving past it.
pub inline fn Reader.peek_symbol(self, table: PrefixTable) -> Int fails ReadError {
  claim if succeeds { table.begins(@unread(), result) }
  claim every symbol: Int {
    if table.begins(@unread(), symbol) { succeeds and result == symbol }
  }

  var ahead = self
  ahead.read_symbol(table)
}

// Reads a prefix code, and returns its symbol. If the bits that are left hold no whole code, it's
// too short if some code begins with them all, and otherwise damaged.
pub inline fn Reader.read_symbol(edit self, table: PrefixTable) -> Int fails ReadError {
  spec bits = (old self).unread()

  claim if succeeds { table.begins(bits, result) }
  claim every symbol: Int {
    if table.begins(bits, symbol) { succeeds and result == symbol }
  }

  claim @has_advanced(old self, if succeeds { table.code(result).size } else { 0 })
  claim if fails { (fails :too_short(_, _)) or (fails :damaged(_)) }
  claim if fails {
    (fails :too_short(_, _)) == any symbol: Int {
      table.has_code(symbol) and bits.is_prefix_of(table.code(symbol))
    }
  }

  // Near the end, the window is padded with zeros. A table's unused room is all at its top, so if
  // any code begins with the bits that are left, that finds the shortest of them.
  window = @input.window(@position, min(@remaining(), prefix.max_length))
  entry = table.entry_at(window) else fail :damaged(@position)
  @skip(entry.length)
  entry.symbol
}

// Reads any number of bits, without copying them.
pub inline fn Reader.read_bits(edit self, count: Int) -> Bits fails ReadError {
  claim succeeds == (0 <= count <= (old self).remaining())
  claim @has_advanced(old self, if succeeds { count } else { 0 })
  claim if succeeds { result.size == count }
  claim if succeeds {
    result.list() == (old self).unread()[..count] and result.order == @order()
  }

  @skip(count)
  @input.part(@position - count, count)
}

// Moves past any number of bits.
pub inline fn Reader.skip(edit self, count: Int) fails ReadError {
  claim succeeds == (0 <= count <= (old self).remaining())
  claim @has_advanced(old self, if succeeds { count } else { 0 })

  @check_available(count)
  @position += count
}

// Moves to the next multiple of the boundary, unless it's at one. The padding may hold any bits.
pub inline fn Reader.align(edit self, boundary: Int = 8) fails ReadError {
  claim succeeds
    == (boundary > 0 and fields.padding(old @position, boundary) <= (old self).remaining())
  claim @has_advanced(old self, if succeeds { fields.padding(old @position, boundary) } else { 0 })
  claim if succeeds { @position % boundary == 0 }

  if boundary <= 0 { fail :bad_boundary(boundary) }
  @skip(fields.padding(@position, boundary))
}

pub fn Reader.mark(self) -> Mark {
  claim result.position == @position

  Mark { position: @position }
}

// Returns to a mark, which may also be ahead after an earlier rewind. A reader and its subreaders
// can use each other's marks, within their own limits.
pub fn Reader.rewind(edit self, mark: Mark) fails ReadError {
  claim succeeds == (@start <= mark.position <= @end)
  claim @has_advanced(old self, if succeeds { mark.position - old @position } else { 0 })

  if not @start <= mark.position <= @end { fail :mark_out_of_range(mark.position) }
  @position = mark.position
}

// Returns a reader of just the next bits, and moves past them all. The two are then independent.
pub inline fn Reader.subreader(edit self, count: Int) -> Reader fails ReadError {
  claim succeeds == (0 <= count <= (old self).remaining())
  claim @has_advanced(old self, if succeeds { count } else { 0 })
  claim if succeeds {
    result.start == old @position
      and result.position == old @position
      and result.end == @position
      and identical(result.input, @input)
  }

  claim if succeeds { result.unread() == (old self).unread()[..count] }

  start = @position
  @skip(count)
  Reader { input: @input, start, position: start, end: @position }
}

inline fn Reader.check_available(self, count: Int) fails ReadError {
  if count < 0 { fail :negative_count(count) }
  if count > @remaining() { fail :too_short(count, @remaining()) }
}

// Returns the bits that are left. Every value that's read is claimed to depend on just these, so a
// subreader's neighbors can't leak into it.
pub spec fn Reader.unread(self) -> [Bool] { @input.list()[@position..@end] }

// Returns the number in the next code, which has to be whole.
pub spec fn Reader.number(self, code: NumberCode) -> Int {
  require is_whole(@unread(), code)

  number_at(@unread(), code, @order())
}

pub spec fn Reader.signed_number(self, code: SignedCode) -> Int {
  require is_whole(@unread(), unsigned_form(code))

  value_for(@number(unsigned_form(code)), code)
}

// Whether this is the earlier reader, moved on by some bits and otherwise the same.
pub spec fn Reader.has_advanced(self, earlier: Reader, count: Int) -> Bool {
  @position == earlier.position + count
    and @start == earlier.start
    and @end == earlier.end
    and identical(@input, earlier.input)
}
