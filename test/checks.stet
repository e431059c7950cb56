// The check that every script makes. It doesn't import `unix`, so a script that needs no more than
// this can run on any target.

pub data Mismatch { job: Text }

pub fn check(is_right: Bool, job: Str) {
  if not is_right { fail Mismatch { job } }
}
