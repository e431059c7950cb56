// Tables of canonical prefix codes, as in DEFLATE and JPEG.
//
// Think of the next 32 bits of a stream as a number, highest bit first, called a window. The
// windows that begin with one code are a range, and in a canonical table each code's range starts
// where the one before it ends. So a table is a sorted list of ranges, which is the same for both
// bit orders.

must not panic

import ./fields { Order }
import ./layout { is_unsigned_of }
import ./words { word_bit, word_bits }
import ./write_error { WriteError }

const max_symbol = 65_535
internal const max_length = 32
const window_count = 1 << max_length

// A code of up to this many bits is found in one step. More would make each table slower to build.
const hint_bits = 10
const hint_count = 1 << hint_bits
const hint_shift = max_length - hint_bits

pub type TableError =
  | bad_symbol(Int)
  | bad_length(symbol: Int, length: Int)
  | repeated_symbol(Int)
  | too_many_codes

TableError is Shown {
  fn text(self) -> Text {
    match self {
      :bad_symbol(symbol) => "a table takes symbols from 0 to 65535, and not {symbol}"
      :bad_length(symbol, length) =>
        "a table takes lengths from 0 to 32, but symbol {symbol} has {length}"
      :repeated_symbol(symbol) => "symbol {symbol} is listed twice"
      :too_many_codes => "there are more codes than their lengths have room for"
    }
  }
}

type Length = u8 where 1 <= it <= max_length

// A symbol's code. `start` is the first window that begins with it.
internal type Entry { start: u32, internal readonly symbol: u16, internal readonly length: Length }
  claim @start % (1 << (max_length - @length)) == 0

// Returns how many bits of a window come after the code.
inline fn Entry.spare_bits(self) -> Int { max_length - Int(@length) }

inline fn Entry.end(self) -> Int { Int(@start) + (1 << @spare_bits()) }

// Returns the field that has the code's bits, highest first, when it's written in this order.
internal inline fn Entry.field(self, order: Order) -> u64 {
  claim is_unsigned_of(result, @length)
  claim word_bits(result, @length, order) == @bits()

  code = u64(@start) >> @spare_bits()
  prove every i in 0..32 {
    if i < @length {
      word_bit(code, @length, i, :msb_first) == word_bit(@start, 32, i, :msb_first)
    }
  } by bits

  if order == :msb_first { code } else { fields.mirrored(code, @length) }
}

pub type PrefixTable {
  // The codes, in their canonical sequence.
  entries: List<Entry>,
  // For each symbol up to the largest that's used, the index of its entry.
  places: List<u16?>,
  // For each way that a window can begin, the index of the entry to search from.
  hints: List<u16>,
} where hints.size == hint_count
  claim are_canonical(@entries)
  claim are_places_of(@places, @entries)
  claim are_hints_for(@hints, @entries)

// Builds a table from the lengths of the symbols 0, 1, 2…, where 0 means unused.
pub fn PrefixTable.of_lengths(lengths: [Int]) -> PrefixTable fails TableError {
  spec pairs = range_list(0, lengths.size).map(symbol => (symbol, lengths[symbol]))

  claim succeeds == (are_valid(pairs) and have_room(pairs))
  claim if succeeds { result.is_table_of(pairs) }

  if lengths.size > max_symbol + 1 { fail :bad_symbol(max_symbol + 1) }
  PrefixTable.of_pairs(List.filled_by(lengths.size, symbol => (symbol, lengths[symbol])))
}

// Builds a table from pairs of a symbol and its length. Symbols of equal length get their codes in
// the sequence that they're listed.
pub fn PrefixTable.of_pairs(pairs: [(Int, Int)]) -> PrefixTable fails TableError {
  claim succeeds == (are_valid(pairs) and have_room(pairs))
  claim if succeeds { result.is_table_of(pairs) }

  check_pairs(pairs)
  proof pigeonhole_in_range(pairs, pair => pair.0, 0, max_symbol + 1)
  var used = pairs.filter(pair => pair.1 > 0)
  used.sort_by_int(pair => pair.1)
  entries = assign_codes(used)
  PrefixTable { places: find_places(entries), hints: find_hints(entries), entries }
}

fn check_pairs(pairs: [(Int, Int)]) fails TableError {
  claim succeeds == are_valid(pairs)

  var is_listed = List<Bool>()
  for (symbol, length) in pairs {
    if not 0 <= symbol <= max_symbol { fail :bad_symbol(symbol) }
    if not 0 <= length <= max_length { fail :bad_length(symbol, length) }
    is_listed.grow_to(symbol + 1, false)
    if is_listed[symbol] { fail :repeated_symbol(symbol) }
    is_listed[symbol] = true
  }
}

fn assign_codes(pairs: [(Int, Int)]) -> List<Entry> fails TableError {
  proved require every pair in pairs { 0 <= pair.0 <= max_symbol and 1 <= pair.1 <= max_length }
  proved require pairs.sorted((a, b) => a.1 < b.1)
  claim succeeds == have_room(pairs)
  claim if succeeds { are_canonical(result) and result.size == pairs.size }
  claim if succeeds {
    every i in 0..pairs.size {
      result[i].symbol == pairs[i].0 and result[i].length == pairs[i].1
    }
  }

  var entries = List<Entry>(), start = 0
  for index, (symbol, length) in pairs {
    invariant entries.size == index and are_canonical(entries) and start == start_of(entries, index)
    invariant start == pairs[..index].sum(pair => room(pair.1))

    if start >= window_count { fail :too_many_codes }
    proof if index > 0 { stays_aligned(entries[index - 1], length) }
    entry = Entry { start: u32(start), symbol: u16(symbol), length: u8(length) }
    entries.push(entry)
    start = entry.end()
  }

  entries
}

fn find_places(entries: [Entry]) -> List<u16?> {
  proved require entries.size <= max_symbol + 1, entries.all_distinct(entry => entry.symbol)
  claim are_places_of(result, entries)

  var places = List<u16?>()
  for index, entry in entries {
    places.grow_to(Int(entry.symbol) + 1, none)
    places[entry.symbol] = u16(index)
  }

  places
}

fn find_hints(entries: [Entry]) -> List<u16> {
  proved require entries.size <= max_symbol + 1, are_canonical(entries)
  claim result.size == hint_count and are_hints_for(result, entries)

  var hints = List.filled(hint_count, u16(0)), index = 0
  for prefix in 0..hint_count {
    while index + 1 < entries.size and entries[index + 1].start <= prefix << hint_shift {
      index += 1
    }

    hints[prefix] = u16(index)
  }

  hints
}

// Returns how many bits the symbol would take. It fails just where a write would.
pub inline fn PrefixTable.size_of(self, symbol: Int) -> Int fails WriteError {
  claim succeeds == @has_code(symbol)
  claim if succeeds { result == @code(symbol).size }

  @entry_for(symbol).length
}

internal inline fn PrefixTable.entry_for(self, symbol: Int) -> Entry fails WriteError {
  claim succeeds == @has_code(symbol)
  claim if succeeds { result.bits() == @code(symbol) }

  some(some(index)) = @places.get(symbol) else fail :no_code(symbol)
  @entries[index]
}

// Returns the code that a window begins with, if there is one.
internal inline fn PrefixTable.entry_at(self, window: u32) -> Entry? {
  spec bits = word_bits(window, max_length, :msb_first)

  claim if result is some(entry) {
    @has_code(entry.symbol)
      and @code(entry.symbol) == entry.bits()
      and entry.bits() == bits[..entry.length]
  } by {
    if result is some(entry) { covers_just_its_code(entry, window) }
  }

  claim every symbol: Int {
    if @has_code(symbol) and @code(symbol).is_prefix_of(bits) {
      result is some(entry) and entry.symbol == symbol
    }
  }

  // The unused room is all after the last code, so clearing some of a code's bits never leads
  // there.
  claim every symbol: Int {
    if @has_code(symbol) and has_only_ones_of(bits, @code(symbol)) { result is not none }
  } by {
    if @place(symbol) is some(place) { fewer_ones_come_first(window, @entries[place].start) }
  }

  index = try @search(window)
  @entries[index]
}

// Returns the index of the code whose range has this window.
inline fn PrefixTable.search(self, window: u32) -> Int? {
  claim (result is none) == (window >= start_of(@entries, @entries.size))
  claim if result is some(found) {
    0 <= found < @entries.size and @entries[found].covers(window)
  }

  claim every i in 0..@entries.size {
    if @entries[i].covers(window) { result == i }
  }

  var index = Int(@hints[window >> hint_shift])
  while index < @entries.size {
    invariant 0 <= index and start_of(@entries, min(index, @entries.size)) <= window
    decreases @entries.size - index

    // No later code has a larger range, so this never skips too many. It lands on the right code or
    // on a longer one than this, so there's at most one step for each length.
    entry = @entries[index]
    skipped = Int(window - entry.start) >> entry.spare_bits()
    if skipped == 0 { return index }
    proof skips_few_enough(@entries, index, min(index + skipped, @entries.size))
    index += skipped
  }

  none
}

// Whether the table has a code for this symbol.
pub spec fn PrefixTable.has_code(self, symbol: Int) -> Bool { @place(symbol) is not none }

// Returns a symbol's code, in the sequence that its bits are read, or no bits if it has none.
pub spec fn PrefixTable.code(self, symbol: Int) -> [Bool] {
  if @place(symbol) is some(index) { @entries[index].bits() } else { [] }
}

// Whether these bits begin with this symbol's code.
pub spec fn PrefixTable.begins(self, bits: [Bool], symbol: Int) -> Bool {
  @has_code(symbol) and @code(symbol).is_prefix_of(bits)
}

spec fn PrefixTable.place(self, symbol: Int) -> Int? {
  if 0 <= symbol < @places.size and @places[symbol] is some(index) { Int(index) } else { none }
}

internal spec fn Entry.bits(self) -> [Bool] {
  claim result.size == @length

  word_bits(@start, max_length, :msb_first)[..@length]
}

spec fn Entry.covers(self, window: Int) -> Bool { @start <= window < @start + room(@length) }

// Returns how many windows begin with a code of this length.
spec fn room(length: Int) -> Int {
  if 1 <= length <= 32 { 1 << (32 - length) } else { 0 }
}

// Returns the first window after those of the codes before this index.
spec fn start_of(entries: [Entry], index: Int) -> Int {
  require 0 <= index <= entries.size

  if index == 0 { 0 } else { entries[index - 1].start + room(entries[index - 1].length) }
}

// The first code is all zeros, and each next is the one before plus one, with zeros appended.
// Shorter codes come first, and no two overlap.
spec fn are_canonical(entries: [Entry]) -> Bool {
  every i in 0..entries.size {
    entries[i].start == start_of(entries, i) and every j in 0..i {
      entries[j].length <= entries[i].length
        and entries[j].start + room(entries[j].length) <= entries[i].start
    }
  }
}

spec fn are_places_of(places: [u16?], entries: [Entry]) -> Bool {
  (every symbol in 0..places.size {
    if places[symbol] is some(i) { i < entries.size and entries[i].symbol == symbol }
  })
    and every i in 0..entries.size {
      entries[i].symbol < places.size and places[entries[i].symbol] is some(place) and place == i
    }
}

// A hint may be too early, but never too late.
spec fn is_hint_for(index: Int, prefix: Int, entries: [Entry]) -> Bool {
  index == 0 or 0 < index < entries.size and entries[index].start <= prefix * (1 << hint_shift)
}

spec fn are_hints_for(hints: [u16], entries: [Entry]) -> Bool {
  every prefix in 0..hints.size { is_hint_for(hints[prefix], prefix, entries) }
}

spec fn has_only_ones_of(bits: [Bool], code: [Bool]) -> Bool {
  every i in 0..bits.size {
    if bits[i] { i < code.size and code[i] }
  }
}

spec fn are_valid(pairs: [(Int, Int)]) -> Bool {
  pairs.all_distinct(pair => pair.0)
    and every pair in pairs { 0 <= pair.0 <= 65_535 and 0 <= pair.1 <= 32 }
}

spec fn have_room(pairs: [(Int, Int)]) -> Bool { pairs.sum(pair => room(pair.1)) <= 1 << 32 }

// Whether just the listed symbols have codes, of the listed lengths, and those of equal length are
// in the listed sequence. Only one canonical table is like that.
spec fn PrefixTable.is_table_of(self, pairs: [(Int, Int)]) -> Bool {
  (every pair in pairs { @code(pair.0).size == pair.1 })
    and (every symbol: Int {
      if @has_code(symbol) {
        any pair in pairs { pair.0 == symbol }
      }
    })
    and every j in 0..pairs.size {
      every i in 0..j {
        if pairs[i].1 == pairs[j].1
            and @place(pairs[i].0) is some(first)
            and @place(pairs[j].0) is some(second) {
          first < second
        }
      }
    }
}

// Where one code ends, a code that's as long or longer can start.
proof fn stays_aligned(entry: Entry, length: Int) {
  require entry.length <= length <= max_length
  claim (entry.start + room(entry.length)) % room(length) == 0
}

proof fn covers_just_its_code(entry: Entry, window: u32) {
  claim entry.covers(window)
    == (entry.bits() == word_bits(window, max_length, :msb_first)[..entry.length])

  same_start(entry.start, entry.length, window)
}

proof fn same_start(start: u32, length: Length, window: u32) {
  require start % (1 << (32 - length)) == 0
  claim (start <= window < start + (1 << (32 - length))) == every i in 0..32 {
    if i < length { has_bit(start, 31 - i) == has_bit(window, 31 - i) }
  } by bits
}

proof fn fewer_ones_come_first(window: u32, start: u32) {
  spec has_no_other_ones = every i in 0..32 {
    if has_bit(window, 31 - i) { has_bit(start, 31 - i) }
  }

  claim if has_no_other_ones { window <= start } by bits
}

proof fn skips_few_enough(entries: [Entry], from: Int, to: Int) {
  require are_canonical(entries), 0 <= from < to <= entries.size
  claim start_of(entries, to) <= entries[from].start + (to - from) * room(entries[from].length)
  decreases to

  if to > from + 1 { skips_few_enough(entries, from, to - 1) }
}
