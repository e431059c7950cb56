// Runs generated lists of large steps, and measures what's still allocated after each. A proof can
// count a list's items, but can't see its spare room.

import bitio { Writer }
import tasks
import ../core/gaps { Gap, Gaps }

const ceiling = 1 << 30

// The test runner doesn't say how much memory is in use, but does stop work that goes over a limit.
fn measured<E: Copy>(work: concurrent fn() fails E) {
  tasks.isolated(limits: tasks.Limits { memory: ceiling }, work)
}

// Asks for all of the rest, which stops the measured work if it holds more than this.
fn expect_at_most(bytes: Int) {
  var rest = List<u8>()
  rest.reserve_exact(ceiling - bytes)
}

type Burst = Int where 1 <= it <= 3
type Eighths = Int where 0 <= it <= 8

// A fill goes over some of the open gaps, from one end, and may leave one in every hundred.
type GapStep = reserve(Burst) | fill(Eighths, is_from_last: Bool, leaves_some: Bool) | cut(Eighths)

test "the memory for gaps follows how many are open" (steps: [GapStep; 6]) {
  measured(() => {
    var gaps = Gaps.new(), open = List<Gap>(), position = 0
    for step in steps {
      match step {
        :reserve(burst) => for _ in 0..5000 * burst {
          open.push(gaps.open(position, 1))
          position += 1
        }
        :fill(eighths, is_from_last, leaves_some) => {
          for index in 0..open.size * eighths / 8 {
            if leaves_some and index % 100 == 0 { continue }
            expect gaps.close(open[if is_from_last { open.size - 1 - index } else { index }])
          }
        }
        :cut(eighths) => {
          position = position * eighths / 8
          gaps.cut_to(position)
        }
      }

      open.retain(gap => gaps.is_open(gap))
      open.shrink_to_fit()

      // The test's own list takes 32 bytes for each.
      expect_at_most((320 + 32) * open.size + 330_000)
    }
  })
}

type Mebibytes = Int where 0 <= it <= 8

// A record is some bytes, an open gap and some more. A cut keeps a share of the bits that are held.
type WriterStep =
  | record(before: Mebibytes, after: Mebibytes)
  | fill_first
  | cut(Eighths)
  | take_bytes
  | finish

test "a writer's memory follows the bits that it holds" (steps: [WriterStep; 6]) {
  check_writer(steps)
}

test "a cut also frees the bytes that were handed over before it" {
  check_writer([:record(7, 8), :take_bytes, :cut(0)])
}

test "many small cuts free as much as one large one" {
  check_writer([WriterStep.record(8, 8)] + List.filled(40, WriterStep.cut(7)))
}

fn check_writer(steps: [WriterStep]) {
  measured(() => {
    var writer = Writer.new(:msb_first), gaps = List<Gap>()
    for step in steps {
      match step {
        :record(before, after) => {
          writer.write_code(u64(before << 23), :unary_of_zeros)
          gaps.push(writer.reserve(1))
          writer.write_code(u64(after << 23), :unary_of_zeros)
        }
        :fill_first => if gaps.first() is some(gap) { writer.fill_unsigned(gap, 1) }
        :cut(eighths) => {
          start = 8 * writer.released_bytes
          writer.cut_to(start + (writer.position() - start) * eighths / 8)
        }
        :take_bytes => _ = writer.take_bytes()
        :finish => {
          for gap in gaps { writer.fill_unsigned(gap, 1) }
          _ = writer.finish()
        }
      }

      gaps.retain(gap => writer.is_open(gap))
      held_bytes = writer.position() / 8 - writer.released_bytes
      expect_at_most(8 * held_bytes + (4 << 20) + 50_000)
    }
  })
}
