// Runs generated lists of large steps, and measures what's still allocated after each. A proof can
// count a list's items, but can't see its spare room.

import tasks
import ../core/gaps { Gap, Gaps }

const ceiling = 1 << 30

// The test runner doesn't say how much memory is in use, but does stop work that goes over a limit.
fn measured<E: Copy>(work: concurrent fn() fails E) {
  tasks.isolated(limits: tasks.Limits { memory: ceiling }, work)
}

// Asks for all of the rest, which stops the measured work if it holds more than this.
fn expect_at_most(bytes: Int) {
  var rest = List<u8>()
  rest.reserve_exact(ceiling - bytes)
}

type Burst = Int where 1 <= it <= 3
type Eighths = Int where 0 <= it <= 8

// A fill goes over some of the open gaps, from one end, and may leave one in every hundred.
type GapStep = reserve(Burst) | fill(Eighths, is_from_last: Bool, leaves_some: Bool) | cut(Eighths)

test "the memory for gaps follows how many are open" (steps: [GapStep; 6]) {
  measured(() => {
    var gaps = Gaps.new(), open = List<Gap>(), position = 0
    for step in steps {
      match step {
        :reserve(burst) => for _ in 0..5000 * burst {
          open.push(gaps.open(position, 1))
          position += 1
        }
        :fill(eighths, is_from_last, leaves_some) => {
          for index in 0..open.size * eighths / 8 {
            if leaves_some and index % 100 == 0 { continue }
            expect gaps.close(open[if is_from_last { open.size - 1 - index } else { index }])
          }
        }
        :cut(eighths) => {
          position = position * eighths / 8
          gaps.cut_to(position)
        }
      }

      open.retain(gap => gaps.is_open(gap))
      open.shrink_to_fit()

      // The test's own list takes 32 bytes for each.
      expect_at_most((320 + 32) * open.size + 330_000)
    }
  })
}
