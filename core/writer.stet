// Writes fields, and hands over the bytes that are finished. A call that fails changes nothing.
//
// A byte is *released* when it's handed over, and *freed* when it later leaves the buffer. Only a
// cut *drops* anything.

import ./bits { Bits }
import ./buffer { Buffer }
import ./code_layout { can_write, is_code_for, leading, number_for, size_for, unsigned_form }
import ./codes { NumberCode, Parts, SignedCode }
import ./fields { Order }
import ./gaps { Gap, Gaps }
import ./layout { are_zero, is_signed_of, is_unsigned_of, signed, unpacked, unsigned, zeros }
import ./limits
import ./prefix { PrefixTable }
import ./words { word_bits }
import ./write_error { WriteError }

// The buffer frees the released bytes once they're half of its list, which also has up to 4,105
// zeroed bytes at its end. This is that figure rounded up. It's written out, and not worked out
// from the buffer's constants, so that raising those can't loosen what README.md promises.
const max_excess_bytes = 4500

pub type Writer {
  buffer: Buffer,
  gaps: Gaps,
  // How many bytes have been handed over.
  pub readonly released_bytes: Size,
}
  claim @buffer.freed_bytes <= @released_bytes and 8 * @released_bytes <= @buffer.end()
  claim @gaps.are_before(@buffer.end())
  // Filled gaps don't pile up.
  claim @gaps.is_compact()
  // Nor do released bytes. The buffer has little more of them than of those that are still held.
  claim @released_bytes - @buffer.freed_bytes
    <= @buffer.end() / 8 - @released_bytes + max_excess_bytes
  // No byte is released while it overlaps an unfilled gap.
  claim every gap: Gap {
    if @gaps.is_open(gap) { 8 * @released_bytes <= gap.position }
  }
  // A store only sets bits, so each bit that's still to be written has to be zero.
  claim @buffer.is_clean()
  claim every gap: Gap {
    if @gaps.is_open(gap) {
      are_zero(@buffer.list(), @buffer.index_of(gap.position), @buffer.index_of(gap.end()))
    }
  }

pub fn Writer.new(order: Order) -> Writer {
  claim result.position() == 0 and result.released_bytes == 0 and result.order() == order
  claim every gap: Gap { not result.is_open(gap) }

  Writer { buffer: Buffer.new(order), gaps: Gaps.new(), released_bytes: 0 }
}

pub fn Writer.order(self) -> Order { @buffer.order }

// Returns how many bits have been written, including those that have been handed over.
pub fn Writer.position(self) -> Int { @buffer.end() }

// Appends a field of up to 64 bits.
pub inline fn Writer.write_unsigned(edit self, value: u64, width: Int) fails WriteError {
  claim succeeds == (width <= 64 and is_unsigned_of(value, width))
  claim if succeeds { @has_appended(old self, width) } else { identical(self, old self) }
  claim if succeeds { unsigned(@newest(width), @order()) == value }

  field = unsigned_field(value, width)
  @buffer.append(field, width)
}

// Appends a field of up to 64 bits in two's complement.
pub inline fn Writer.write_signed(edit self, value: Int, width: Int) fails WriteError {
  claim succeeds == (width <= 64 and is_signed_of(value, width))
  claim if succeeds { @has_appended(old self, width) } else { identical(self, old self) }
  claim if succeeds { signed(@newest(width), @order()) == value }

  field = signed_field(value, width)
  @buffer.append(field, width)
}

pub inline fn Writer.write_bit(edit self, bit: Bool) {
  claim @has_appended(old self, 1) and @newest(1) == [bit]

  @buffer.append(u64(bit), 1)
}

// Appends a number in unary, Rice or Exp-Golomb. It's refused if the code would open with a run of
// over 2^32 bits.
pub inline fn Writer.write_code(edit self, value: u64, code: NumberCode) fails WriteError {
  claim succeeds == can_write(value, code)
  claim if succeeds { @has_appended_code(old self, value, code) } else { identical(self, old self) }

  @write_parts(code.parts(value), code.run_bit())
}

// Appends a number in the signed form of Rice or Exp-Golomb, with the same limit on its run.
pub inline fn Writer.write_signed_code(edit self, value: Int, code: SignedCode) fails WriteError {
  spec number = number_for(value, code)

  claim succeeds == can_write(number, unsigned_form(code))
  claim if succeeds {
    @has_appended_code(old self, number, unsigned_form(code))
  } else {
    identical(self, old self)
  }

  @write_parts(code.parts(value), false)
}

inline fn Writer.write_parts(edit self, parts: Parts, run_bit: Bool) {
  require fields.fits_unsigned(parts.field, parts.width)
  spec size = parts.run + 1 + parts.width

  claim @has_appended(old self, size)
  claim leading(@newest(size), run_bit) == parts.run
  claim unsigned(@newest(size)[parts.run + 1..], @order()) == parts.field

  if run_bit { @buffer.append_ones(parts.run) } else { @buffer.append_zeros(parts.run) }
  @buffer.append(u64(not run_bit), 1)
  @buffer.append(parts.field, parts.width)
}

// Appends a symbol's prefix code. Its highest bit goes first, in both orders.
pub inline fn Writer.write_symbol(edit self, symbol: Int, table: PrefixTable) fails WriteError {
  spec code = table.code(symbol)

  claim succeeds == table.has_code(symbol)
  claim if succeeds { @has_appended(old self, code.size) } else { identical(self, old self) }
  claim if succeeds { @newest(code.size) == code }

  entry = table.entry_for(symbol)
  @buffer.append(entry.field(@order()), entry.length)
}

// Splices in a bit string. Its bits keep their sequence, even if its order isn't this writer's.
pub fn Writer.write_bits(edit self, bits: Bits) {
  claim @has_appended(old self, bits.size) and @newest(bits.size) == bits.list()

  start = @buffer.size
  @buffer.append_zeros(bits.size)
  @buffer.fill_bits(start, bits)
}

// Appends each byte as a field of eight bits, at any alignment.
pub fn Writer.write_bytes(edit self, bytes: [u8]) {
  claim @has_appended(old self, 8 * bytes.size)
  claim @newest(8 * bytes.size) == unpacked(bytes, @order())

  @write_bits(Bits.new(bytes, @order()))
}

// Appends zeros up to the next multiple of the boundary, unless it's at one. The boundary is from 1
// to 2^32.
pub inline fn Writer.align(edit self, boundary: Int = 8) fails WriteError {
  claim succeeds == (1 <= boundary <= 1 << 32)
  claim if succeeds {
    count = fields.padding((old self).position(), boundary)
    @has_appended(old self, count) and @newest(count) == zeros(count)
  } else {
    identical(self, old self)
  }

  claim if succeeds { @position() % boundary == 0 }

  limits.check_boundary(boundary)
  @buffer.append_zeros(fields.padding(@position(), boundary))
}

// Appends a gap of up to 2^32 bits, to be filled in later. Until then, no byte is handed over from
// its first one on.
pub fn Writer.reserve(edit self, width: Int) -> Gap fails WriteError {
  claim succeeds == (0 <= width <= 1 << 32)
  claim if succeeds {
    result.width == width and @has_reserved(old self, result)
  } else {
    identical(self, old self)
  }

  limits.check_width(width)
  gap = @gaps.open(@position(), width)
  @buffer.append_zeros(width)
  gap
}

// Whether the gap is waiting to be filled. Another writer's gap counts if it matches an open one.
pub fn Writer.is_open(self, gap: Gap) -> Bool { @gaps.is_open(gap) }

// Fills a gap of up to 64 bits. If the value is refused, the gap stays open.
pub fn Writer.fill_unsigned(edit self, gap: Gap, value: u64) fails WriteError {
  claim succeeds
    == ((old self).can_fill(gap) and gap.width <= 64 and is_unsigned_of(value, gap.width))
  claim if succeeds { @has_filled(old self, gap) } else { identical(self, old self) }
  claim if succeeds { unsigned(@bits_in(gap), @order()) == value }

  @fill_field(gap, unsigned_field(value, gap.width))
}

// Fills a gap of up to 64 bits in two's complement. If the value is refused, the gap stays open.
pub fn Writer.fill_signed(edit self, gap: Gap, value: Int) fails WriteError {
  claim succeeds
    == ((old self).can_fill(gap) and gap.width <= 64 and is_signed_of(value, gap.width))
  claim if succeeds { @has_filled(old self, gap) } else { identical(self, old self) }
  claim if succeeds { signed(@bits_in(gap), @order()) == value }

  @fill_field(gap, signed_field(value, gap.width))
}

// Fills a gap of any width with a bit string of just that size.
pub fn Writer.fill_bits(edit self, gap: Gap, bits: Bits) fails WriteError {
  claim succeeds == ((old self).can_fill(gap) and bits.size == gap.width)
  claim if succeeds { @has_filled(old self, gap) } else { identical(self, old self) }
  claim if succeeds { @bits_in(gap) == bits.list() }

  if bits.size != gap.width { fail :wrong_size(bits.size, gap.width) }
  if gap.width == 0 { return }
  @close(gap)
  @buffer.fill_bits(@buffer.index_of(gap.position), bits)
}

fn Writer.fill_field(edit self, gap: Gap, field: u64) fails WriteError {
  require gap.width <= fields.max_width, fields.fits_unsigned(field, gap.width)
  claim succeeds == (old self).can_fill(gap)
  claim if succeeds { @has_filled(old self, gap) } else { identical(self, old self) }
  claim if succeeds { @bits_in(gap) == word_bits(field, gap.width, @order()) }

  if gap.width == 0 { return }
  @close(gap)
  @buffer.fill(@buffer.index_of(gap.position), field, gap.width)
}

fn Writer.close(edit self, gap: Gap) fails WriteError {
  if not @gaps.close(gap) { fail :gap_not_open(gap.position) }
}

// Drops everything from this position on, gaps included, and goes on from there. It's refused if
// the position is outside the bits that are still held, or if it would split an open gap.
pub fn Writer.cut_to(edit self, position: Int) fails WriteError {
  claim succeeds == (old self).can_cut_to(position)
  claim if succeeds { @has_cut(old self, position) }
  claim every gap: Gap {
    if (old self).has_passed(gap) { @has_passed(gap) }
  }

  claim if fails or position == (old self).position() { identical(self, old self) }

  if position < 0 { fail :negative_position(position) }
  if position > @position() { fail :past_end(position, @position()) }
  if position < 8 * @released_bytes { fail :already_released(position, 8 * @released_bytes) }
  if position == @position() { return }
  if @gaps.open_across(position) is some(gap) { fail :inside_open_gap(position, gap.position) }

  @gaps.cut_to(position)
  @buffer.truncate(@buffer.index_of(position))
  @buffer.free_if_cheap(@released_bytes)
}

// Hands over the bytes that have been finished since the last call, up to the first open gap.
pub fn Writer.take_bytes(edit self) -> List<u8> {
  claim result.size == @released_bytes - old @released_bytes
  claim @position() == (old self).position() and identical(@gaps, old @gaps)
  claim @order() == (old self).order()

  // Each bit is either handed over or still held, once and in order.
  claim unpacked(result, @order()) + @held() == (old self).held()

  // It stops only at a byte that isn't complete, or that an open gap begins in.
  claim @released_bytes == @position() / 8
    or any gap: Gap { @is_open(gap) and gap.position / 8 == @released_bytes }

  end = (@gaps.first()?.position else @position()) / 8
  finished = copy @buffer.whole_bytes(@released_bytes, end)
  @released_bytes = end
  @buffer.free_if_cheap(@released_bytes)
  finished
}

// Pads the last byte with zeros, and hands over all the bytes that haven't been taken yet. It fails
// if a gap is open. Anything that's written afterward goes on from the next byte.
pub fn Writer.finish(edit self) -> List<u8> fails WriteError {
  claim fails == any gap: Gap { (old self).is_open(gap) }
  claim if fails { identical(self, old self) }
  claim if succeeds {
    result.size == @released_bytes - old @released_bytes
      and 8 * @released_bytes == @position()
      and 0 <= @position() - (old self).position() < 8
  }

  claim if succeeds {
    unpacked(result, @order()) == (old self).held() + zeros(@position() - (old self).position())
  }

  claim @order() == (old self).order() and identical(@gaps, old @gaps)

  @check_all_filled()
  @align()
  @take_bytes()
}

// Returns the bits that haven't been handed over, with no padding, to read or to splice into
// another writer. It fails if a gap is open.
pub fn Writer.pending_bits(self) -> Bits fails WriteError {
  claim never panics
  claim fails == any gap: Gap { @is_open(gap) }
  claim if succeeds { result.size == @position() - 8 * @released_bytes }
  claim if succeeds { result.list() == @held() and result.order == @order() }

  @check_all_filled()
  @buffer.bits_from(@buffer.index_of(8 * @released_bytes))
}

fn Writer.check_all_filled(self) fails WriteError {
  if @gaps.first() is some(gap) { fail :unfilled_gap(gap.position) }
}

inline fn unsigned_field(value: u64, width: Int) -> u64 fails WriteError {
  if not 0 <= width <= fields.max_width { fail :bad_width(width) }
  if not fields.fits_unsigned(value, width) { fail :too_wide(value.bit_width(), width) }
  value
}

inline fn signed_field(value: Int, width: Int) -> u64 fails WriteError {
  claim if succeeds {
    is_unsigned_of(result, width) and layout.as_signed(result, width) == value
  }

  if not 0 <= width <= fields.max_width { fail :bad_width(width) }
  if not fields.fits_signed(value, width) {
    magnitude = if value < 0 { -1 - value } else { value }
    fail :too_wide(u64(magnitude).bit_width() + 1, width)
  }

  fields.from_signed(value, width)
}

// Returns the bits that haven't been handed over. Those of an open gap are zeros.
pub spec fn Writer.held(self) -> [Bool] {
  claim result.size == @position() - 8 * @released_bytes

  @buffer.list()[@buffer.index_of(8 * @released_bytes)..]
}

// Returns the last bits that were written, or no bits if some of them have been handed over.
pub spec fn Writer.newest(self, count: Int) -> [Bool] {
  if 0 <= count <= @held().size { @held()[@held().size - count..] } else { [] }
}

// Returns the bits in a gap's place, or no bits if they aren't all held.
pub spec fn Writer.bits_in(self, gap: Gap) -> [Bool] {
  start = gap.position - 8 * @released_bytes
  if 0 <= start <= @held().size - gap.width { @held()[start..start + gap.width] } else { [] }
}

// Whether this writer has some more bits after the earlier one's, and is otherwise the same.
pub spec fn Writer.has_appended(self, earlier: Writer, count: Int) -> Bool {
  @position() == earlier.position() + count
    and @released_bytes == earlier.released_bytes
    and identical(@gaps, earlier.gaps)
    and @order() == earlier.order()
    and @held() == earlier.held() + @newest(count)
}

// Whether what it has appended is this number's code, in the predicted number of bits.
pub spec fn Writer.has_appended_code(self, earlier: Writer, number: Int, code: NumberCode) -> Bool {
  can_write(number, code)
    and @has_appended(earlier, size_for(number, code))
    and is_code_for(@newest(size_for(number, code)), number, code, @order())
}

// Returns how many cuts have dropped any bits.
pub spec fn Writer.cut_count(self) -> Int { @gaps.era }

// Whether it's too late for `reserve` to return this gap.
pub spec fn Writer.has_passed(self, gap: Gap) -> Bool { @gaps.has_passed(gap, @position()) }

// Whether this writer has a new gap after the earlier one's bits, and is otherwise the same.
pub spec fn Writer.has_reserved(self, earlier: Writer, reserved: Gap) -> Bool {
  reserved.position == earlier.position()
    and not earlier.has_passed(reserved)
    and @position() == reserved.end()
    and @released_bytes == earlier.released_bytes
    and @cut_count() == earlier.cut_count()
    and @order() == earlier.order()
    and @held() == earlier.held() + zeros(reserved.width)
    and every gap: Gap {
      @is_open(gap) == (earlier.is_open(gap) or gap == reserved and reserved.width > 0)
    }
}

pub spec fn Writer.can_fill(self, gap: Gap) -> Bool { gap.width == 0 or @is_open(gap) }

// Whether one of the earlier writer's gaps is now closed, and nothing outside that gap has changed.
// A gap of no bits may be any writer's, so filling one has to change nothing at all.
pub spec fn Writer.has_filled(self, earlier: Writer, filled: Gap) -> Bool {
  if filled.width == 0 { return identical(self, earlier) }
  8 * @released_bytes <= filled.position
    and filled.end() <= @position()
    and @position() == earlier.position()
    and @released_bytes == earlier.released_bytes
    and @cut_count() == earlier.cut_count()
    and @order() == earlier.order()
    and @held()
      == layout.replaced(earlier.held(), filled.position - 8 * @released_bytes, @bits_in(filled))
    and every gap: Gap { @is_open(gap) == (earlier.is_open(gap) and gap != filled) }
}

// Whether the bits from this position on are all still held, and no open gap lies across it.
pub spec fn Writer.can_cut_to(self, position: Int) -> Bool {
  8 * @released_bytes <= position <= @position() and every gap: Gap {
    if @is_open(gap) { gap.end() <= position or position <= gap.position }
  }
}

// Whether this writer has just the bits and the open gaps that the earlier one had before a
// position.
pub spec fn Writer.has_cut(self, earlier: Writer, position: Int) -> Bool {
  8 * earlier.released_bytes <= position <= earlier.position()
    and @position() == position
    and @released_bytes == earlier.released_bytes
    and @order() == earlier.order()
    and @held() == earlier.held()[..position - 8 * @released_bytes]
    and every gap: Gap {
      @is_open(gap) == (earlier.is_open(gap) and gap.position < position)
    }
}
