// Times reading each kind of code against a loop of single bits, and fails if either reads a wrong
// value.

import bitio { Order, PrefixTable, ReadError, Reader, WriteError, Writer }
import random

const code_count = 10_000_000

data Mismatch {}

// Returns the nanoseconds that each step took, in the fastest of a few runs.
fn time<E>(count: Int, run: fn() fails E) -> F64 fails E {
  var best = F64.infinity()
  for _ in 0..3 {
    start = Clock.monotonic()
    run()
    best = min(best, (Clock.monotonic() - start).float_seconds() * 1e9 / F64(count))
  }

  best
}

fn time_reads(
  bytes: [u8],
  order: Order,
  values: [Int],
  next: fn(edit Reader) -> Int fails ReadError,
) -> F64 {
  time(values.size, () => {
    var reader = Reader.new(bytes, order)
    for value in values {
      if next(edit reader) != value { fail Mismatch {} }
    }
  })
}

fn compare(
  job: Str,
  order: Order,
  values: [Int],
  write: fn(edit Writer, Int) fails WriteError,
  read_whole: fn(edit Reader) -> Int fails ReadError,
  read_by_bits: fn(edit Reader) -> Int fails ReadError,
) {
  var bytes = List<u8>()
  writing = time(values.size, () => {
    var writer = Writer.new(order)
    for value in values { write(edit writer, value) }
    bytes = writer.finish()
  })

  figures = [
    8.0 * F64(bytes.size) / F64(values.size),
    writing,
    time_reads(bytes, order, values, read_whole),
    time_reads(bytes, order, values, read_by_bits),
  ]
  Console.print("{order}: {job.pad_end(28)}{figures.map(x => x.to_fixed(1).pad_start(9)).join("")}")
}

// Small values are the likeliest, as they are where these codes are used.
fn geometric(mean: F64) -> List<Int> {
  var rng = random.new(1)
  List.filled_by(
    code_count,
    _ => (-(mean + 0.5) * (1.0 - rng.float()).ln()).to_int_clamped(0, 65_535),
  )
}

inline fn zeros_by_bits(edit reader: Reader) -> Int fails ReadError {
  var count = 0
  while not reader.read_bit() { count += 1 }
  count
}

// The loops for numbers read just the run a bit at a time, and then the field in one call.
fn time_numbers(order: Order) {
  for (job, mean) in [("unary", 1.0), ("unary, 95% of them 0", 0.05)] {
    compare(
      job,
      order,
      geometric(mean),
      (edit writer, value) => writer.write_code(u64(value), :unary_of_zeros),
      (edit reader) => Int(reader.read_code(:unary_of_zeros)),
      (edit reader) => zeros_by_bits(edit reader),
    )
  }

  compare(
    "Rice, k = 4",
    order,
    geometric(24.0),
    (edit writer, value) => writer.write_code(u64(value), :rice(4)),
    (edit reader) => Int(reader.read_code(:rice(4))),
    (edit reader) => (zeros_by_bits(edit reader) << 4) + Int(reader.read_unsigned(4)),
  )

  compare(
    "Exp-Golomb, k = 0",
    order,
    geometric(8.0),
    (edit writer, value) => writer.write_code(u64(value), :exp_golomb(0)),
    (edit reader) => Int(reader.read_code(:exp_golomb(0))),
    (edit reader) => exp_golomb_by_bits(edit reader),
  )

  compare(
    "signed Exp-Golomb, k = 0",
    order,
    geometric(8.0).map(alternating),
    (edit writer, value) => writer.write_signed_code(value, :exp_golomb(0)),
    (edit reader) => reader.read_signed_code(:exp_golomb(0)),
    (edit reader) => alternating(exp_golomb_by_bits(edit reader)),
  )
}

inline fn exp_golomb_by_bits(edit reader: Reader) -> Int fails ReadError {
  run = zeros_by_bits(edit reader)
  (1 << run) - 1 + Int(reader.read_unsigned(run))
}

inline fn alternating(number: Int) -> Int {
  if number & 1 == 1 { (number + 1) / 2 } else { -number / 2 }
}

// The usual decoder for a canonical code, given how many codes there are of each length, and the
// symbols in their codes' sequence.
inline fn symbol_by_bits(edit reader: Reader, counts: [Int], symbols: [Int]) -> Int
    fails ReadError {
  var offset = 0, first = 0
  for count in counts {
    offset = 2 * offset + Int(reader.read_bit())
    if offset < count { return symbols[first + offset] }
    offset -= count
    first += count
  }

  -1
}

fn time_symbols(job: Str, order: Order, lengths: [Int], values: [Int]) {
  table = PrefixTable.of_lengths(lengths)
  counts = List.filled_by(32, i => lengths.count(length => length == i + 1))
  symbols = List.filled_by(lengths.size, symbol => symbol).sorted_by(symbol => lengths[symbol])
  compare(
    job,
    order,
    values,
    (edit writer, symbol) => writer.write_symbol(symbol, table),
    (edit reader) => reader.read_symbol(table),
    (edit reader) => symbol_by_bits(edit reader, counts, symbols),
  )
}

fn uniform(limit: Int) -> List<Int> {
  var rng = random.new(1)
  List.filled_by(code_count, _ => rng.below(limit))
}

fn main() {
  deflate = List.filled(144, 8) + List.filled(112, 9) + List.filled(24, 7) + List.filled(8, 8)
  skewed = List.filled_by(60, symbol => 3 + symbol / 4)
  Console.print("{"".pad_end(39)}     bits    write     read  by bits  (ns a code)")
  for order in Order.all {
    time_numbers(order)
    time_symbols(
      "prefix, 3 to 17 bits",
      order,
      skewed,
      geometric(5.3).map(symbol => min(symbol, 59)),
    )
    time_symbols("prefix, DEFLATE's fixed", order, deflate, uniform(288))
    time_symbols("prefix, 65,536 symbols", order, List.filled(65_536, 16), uniform(65_536))
  }

  building = time(10_000, () => {
    for _ in 0..10_000 {
      if PrefixTable.of_lengths(deflate).size_of(256) != 7 { fail Mismatch {} }
    }
  })

  Console.print("building DEFLATE's fixed table takes {building.to_fixed(0)} ns")
}
