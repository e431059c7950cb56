// Tables of canonical prefix codes, as in DEFLATE and JPEG.
//
// Think of the next 32 bits of a stream as a number, highest bit first, called a window. The
// windows that begin with one code are a range, and in a canonical table each code's range starts
// where the one before it ends. So a table is a sorted list of ranges, which is the same for both
// bit orders.

must not panic

import ./write_error { WriteError }

const max_symbol = 65_535
internal const max_length = 32
const window_count = 1 << max_length

// A code of up to this many bits is found in one step. More would make each table slower to build.
const hint_bits = 10
const hint_count = 1 << hint_bits
const hint_shift = max_length - hint_bits

pub type TableError =
  | bad_symbol(Int)
  | bad_length(symbol: Int, length: Int)
  | repeated_symbol(Int)
  | too_many_codes

TableError is Shown {
  fn text(self) -> Text {
    match self {
      :bad_symbol(symbol) => "a table takes symbols from 0 to 65535, and not {symbol}"
      :bad_length(symbol, length) =>
        "a table takes lengths from 0 to 32, but symbol {symbol} has {length}"
      :repeated_symbol(symbol) => "symbol {symbol} is listed twice"
      :too_many_codes => "there are more codes than their lengths have room for"
    }
  }
}

type Length = u8 where 1 <= it <= max_length

// A symbol's code. `start` is the first window that begins with it.
internal data Entry { start: u32, symbol: u16, length: Length }

// Returns how many bits of a window come after the code.
inline fn Entry.spare_bits(self) -> Int { max_length - Int(@length) }

inline fn Entry.end(self) -> Int { Int(@start) + (1 << @spare_bits()) }

// Returns the code as a number, whose highest bit goes first.
internal inline fn Entry.code(self) -> u64 { u64(@start) >> @spare_bits() }

pub type PrefixTable {
  // The codes, in their canonical sequence.
  entries: List<Entry>,
  // For each symbol up to the largest that's used, the index of its entry.
  places: List<u16?>,
  // For each way that a window can begin, the index of the entry to search from.
  hints: List<u16>,
}

// Builds a table from the lengths of the symbols 0, 1, 2…, where 0 means unused.
pub fn PrefixTable.of_lengths(lengths: [Int]) -> PrefixTable fails TableError {
  if lengths.size > max_symbol + 1 { fail :bad_symbol(max_symbol + 1) }
  PrefixTable.of_pairs(List.filled_by(lengths.size, symbol => (symbol, lengths[symbol])))
}

// Builds a table from pairs of a symbol and its length. Symbols of equal length get their codes in
// the sequence that they're listed.
pub fn PrefixTable.of_pairs(pairs: [(Int, Int)]) -> PrefixTable fails TableError {
  check_pairs(pairs)
  var used = pairs.filter(pair => pair.1 > 0)
  used.sort_by_int(pair => pair.1)
  entries = assign_codes(used)
  PrefixTable { places: find_places(entries), hints: find_hints(entries), entries }
}

fn check_pairs(pairs: [(Int, Int)]) fails TableError {
  var is_listed = List<Bool>()
  for (symbol, length) in pairs {
    if not 0 <= symbol <= max_symbol { fail :bad_symbol(symbol) }
    if not 0 <= length <= max_length { fail :bad_length(symbol, length) }
    is_listed.grow_to(symbol + 1, false)
    if is_listed[symbol] { fail :repeated_symbol(symbol) }
    is_listed[symbol] = true
  }
}

// The pairs have to be in range, and sorted by length.
fn assign_codes(pairs: [(Int, Int)]) -> List<Entry> fails TableError {
  var entries = List<Entry>(), start = 0
  for (symbol, length) in pairs {
    if start >= window_count { fail :too_many_codes }
    entry = Entry { start: u32(start), symbol: u16(symbol), length: u8(length) }
    entries.push(entry)
    start = entry.end()
  }

  entries
}

fn find_places(entries: [Entry]) -> List<u16?> {
  var places = List<u16?>()
  for index, entry in entries {
    places.grow_to(Int(entry.symbol) + 1, none)
    places[entry.symbol] = u16(index)
  }

  places
}

fn find_hints(entries: [Entry]) -> List<u16> {
  var hints = List.filled(hint_count, u16(0)), index = 0
  for prefix in 0..hint_count {
    while index + 1 < entries.size and entries[index + 1].start <= prefix << hint_shift {
      index += 1
    }

    hints[prefix] = u16(index)
  }

  hints
}

// Returns how many bits the symbol would take. It fails just where a write would.
pub inline fn PrefixTable.size_of(self, symbol: Int) -> Int fails WriteError {
  @entry_for(symbol).length
}

internal inline fn PrefixTable.entry_for(self, symbol: Int) -> Entry fails WriteError {
  some(some(index)) = @places.get(symbol) else fail :no_code(symbol)
  @entries[index]
}

// Returns the code that a window begins with, if there is one.
internal inline fn PrefixTable.entry_at(self, window: u32) -> Entry? {
  var index = Int(@hints[window >> hint_shift])
  while index < @entries.size {
    // No later code has a larger range, so this never skips too many. It lands on the right code or
    // on a longer one than this, so there's at most one step for each length.
    entry = @entries[index]
    skipped = Int(window - entry.start) >> entry.spare_bits()
    if skipped == 0 { return entry }
    index += skipped
  }

  none
}
