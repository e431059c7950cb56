// For the scripts that measure their own time or memory, and so have to be built natively.

import unix
import ./checks { check }

// It counts the processor's time, since the other scripts run beside this one.
pub fn check_time<E>(limit: Duration, job: Str, work: fn() fails E) {
  start = usage().time
  work()
  taken = usage().time - start
  check(taken < limit, "{job} in under {limit}, where it took {taken}")
}

pub fn check_peak_memory(limit_bytes: Int) {
  peak = usage().peak_bytes
  check(peak < limit_bytes, "staying under {limit_bytes >> 20} MiB, where it took {peak >> 20}")
}

type Usage { time: Duration, peak_bytes: Int }

fn usage() -> Usage {
  :ok(user, system, peak_bytes) = Process.resource_usage() else panic("can't measure this process")
  Usage { time: Duration.from_ms((user + system) / 1000), peak_bytes }
}
