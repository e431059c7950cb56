// A weather station's compact log, written as a stream and then read back. Each record is:
//
//   3 bits    its kind
//   19 bits   how many bits its body has, so that a reader can skip a kind that it doesn't know
//   the body
//   padding to a whole byte
//
// A body of temperatures has a 10-bit count, and then a signed 11-bit field for each.

import bitio { Reader, Writer }
import codec

const temperatures_kind = 1
const note_kind = 5  // The reader below is too old to know this one.

// Leaves out the samples that are missing, so neither the count nor the length is known at first.
fn write_temperatures(edit writer: Writer, samples: [Int?]) {
  writer.write_unsigned(temperatures_kind, 3)
  length_gap = writer.reserve(19)
  count_gap = writer.reserve(10)

  var count = u64(0)
  for sample in samples {
    writer.write_signed(sample else continue, 11)
    count += 1
  }

  writer.fill_unsigned(count_gap, count)
  writer.fill_unsigned(length_gap, u64(writer.position() - length_gap.end()))
  writer.align()
}

fn write_note(edit writer: Writer, note: Str) {
  writer.write_unsigned(note_kind, 3)
  writer.write_unsigned(u64(8 * note.size), 19)
  writer.write_bytes(note)
  writer.align()
}

fn print_records(log: [u8]) {
  var reader = Reader.new(log, :msb_first)
  while reader.remaining() > 0 {
    kind = reader.read_unsigned(3)
    length = Int(reader.read_unsigned(19))
    var body = reader.subreader(length)  // A bad count can't make it read into the next record.
    reader.align()

    if kind == temperatures_kind {
      var temperatures = List<Int>()
      for _ in 0..Int(body.read_unsigned(10)) { temperatures.push(body.read_signed(11)) }
      Console.print("read temperatures {temperatures}")
    } else {
      Console.print("skipped {length} bits of kind {kind}")
    }
  }
}

// Stands in for a file or a socket.
fn send(bytes: [u8], edit log: List<u8>) {
  Console.print("sent {codec.hex(bytes)}")
  log.extend(bytes)
}

fn main() {
  var writer = Writer.new(:msb_first), log = List<u8>()
  write_temperatures(edit writer, [215, none, -40, 3])
  send(writer.take_bytes(), edit log)
  write_note(edit writer, "ice")
  write_temperatures(edit writer, [-1024])
  send(writer.finish(), edit log)

  print_records(log)
  print_records(log[..5]) catch e { Console.print("a log that's cut short: {e}") }
}
