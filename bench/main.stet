// Times each kind of call on a large stream, and fails if anything reads back wrong.

import bitio { Bits, Order, Reader, Writer }
import random

const field_count = 50_000_000
const gap_count = 5_000_000
const record_count = 1 << 24
const cut_count = 10_000_000
const splice_bytes = 256 << 20

// There are too many for a processor to learn their widths, and few enough to stay in its cache.
const sample_count = 1 << 16

type Field { value: u64, width: Int }
data Mismatch {}

fn sample_fields(max_width: Int) -> List<Field> {
  var rng = random.new(1)
  List.filled_by(sample_count, i => {
    width = 1 + rng.below(max_width)
    Field { value: (u64(i) *% 0x9e37_79b9_7f4a_7c15) >> (64 - width), width }
  })
}

fn report(job: Str, start: MonotonicTime, count: Int, unit: Str) {
  nanoseconds = (Clock.monotonic() - start).float_seconds() * 1e9 / F64(count)
  Console.print("{job.pad_end(48)}{nanoseconds.to_fixed(2).pad_start(7)} ns a {unit}")
}

fn time_fields(order: Order, max_width: Int) {
  fields = sample_fields(max_width)

  var start = Clock.monotonic(), writer = Writer.new(order), chunks = List<List<u8>>()
  for i in 0..field_count {
    field = fields[i % sample_count]
    writer.write_unsigned(field.value, field.width)
    if i % sample_count == 0 { chunks.push(writer.take_bytes()) }
  }

  chunks.push(writer.finish())
  report("{order}: write 1 to {max_width} bits", start, field_count, "field")

  var bytes = List<u8>()
  for chunk in take chunks { bytes.extend(chunk) }
  start = Clock.monotonic()
  var reader = Reader.new(bytes, order)
  for i in 0..field_count {
    field = fields[i % sample_count]
    if reader.read_unsigned(field.width) != field.value { fail Mismatch {} }
  }

  report("{order}: read them", start, field_count, "field")
}

// All the gaps are open at once, and bytes are taken after each fill. That would take quadratic
// time if a fill searched the gaps, or a take moved all the bytes that are held back.
fn time_gaps(is_reversed: Bool) {
  start = Clock.monotonic()
  var writer = Writer.new(:msb_first), bytes = List<u8>()
  gaps = List.filled_by(gap_count, _ => writer.reserve(23))
  for i in 0..gap_count {
    index = if is_reversed { gap_count - 1 - i } else { i }
    writer.fill_unsigned(gaps[index], u64(index))
    bytes.append(writer.take_bytes())
  }

  bytes.append(writer.finish())
  report(
    "reserve, fill and take, {if is_reversed { "last" } else { "first" }} gap first",
    start,
    gap_count,
    "gap",
  )

  var reader = Reader.new(bytes, :msb_first)
  for index in 0..gap_count {
    if reader.read_unsigned(23) != u64(index) { fail Mismatch {} }
  }
}

// Each record has a length and a body, and the bytes are taken after every so many records.
fn time_stream(batch: Int) {
  start = Clock.monotonic()
  var writer = Writer.new(:msb_first), sent = 0
  for _ in 0..record_count / batch {
    for _ in 0..batch {
      length = writer.reserve(13)
      writer.write_unsigned(215, 51)
      writer.fill_unsigned(length, 51)
    }

    sent += writer.take_bytes().size
  }

  report("stream records, taking {8 * batch} bytes at a time", start, record_count, "record")
  if sent != 8 * record_count { fail Mismatch {} }
}

// Each record is begun and dropped, behind some gaps that stay open and hold all their bits back.
fn time_cuts(kept_gaps: Int) {
  var writer = Writer.new(:msb_first)
  for _ in 0..kept_gaps { _ = writer.reserve(23) }

  start = Clock.monotonic()
  for _ in 0..cut_count {
    record = writer.position()
    writer.write_unsigned(1, 3)
    _ = writer.reserve(13)
    writer.write_signed(215, 11)
    writer.cut_to(record)
  }

  report("write and cut, behind {kept_gaps} open gaps", start, cut_count, "record")
  if writer.position() != 23 * kept_gaps { fail Mismatch {} }
}

fn time_splice(source: [u8], offset: Int, order: Order) {
  start = Clock.monotonic()
  var writer = Writer.new(order)
  writer.write_unsigned(0, offset)
  writer.write_bits(Bits.new(source, :msb_first))
  report("splice msb_first into {order} at bit {offset}", start, source.size, "byte")

  var reader = Reader.of_bits(writer.pending_bits()), back = Writer.new(:msb_first)
  reader.skip(offset)
  back.write_bits(reader.read_bits(8 * source.size))
  if back.finish() != source { fail Mismatch {} }
}

fn main() {
  for order in Order.all {
    time_fields(order, 16)
    time_fields(order, 64)
  }

  time_gaps(false)
  time_gaps(true)
  for batch in [1, 1 << 13, 1 << 17, 1 << 20] { time_stream(batch) }
  time_cuts(0)
  time_cuts(gap_count)

  source = List.filled_by(splice_bytes, i => u8.wrap(i ^ (i >> 11)))
  time_splice(source, 0, :msb_first)
  time_splice(source, 3, :msb_first)
  time_splice(source, 3, :lsb_first)
}
