// Times work for the scripts. It counts the processor's time, since they run side by side.

import unix

// A busy machine can hold up one try, even by the processor's time.
const max_tries = 3

fn used() -> Duration {
  :ok(user, system, _) = Process.resource_usage() else panic("can't read the processor's time")
  1us * (user + system)
}

pub fn time<E>(work: fn() fails E) -> Duration {
  start = used()
  work()
  used() - start
}

// Does the work and logs its time. It panics if that's over the limit.
pub fn run<E>(what: Str, work: fn() fails E, limit: Duration? = none) {
  taken = time(work)
  Log.line("{what}: {taken.ms()} ms")
  if limit is some(allowed) and taken > allowed { panic("too slow: {what} took over {allowed}") }
}

// Whether a comparison of times comes out well on any of a few tries.
pub fn passes_a_try<E>(what: Str, comparison: fn() -> Bool fails E) -> Bool {
  for _ in 0..max_tries {
    if comparison() { return true }
  }

  Log.line("too slow: {what}")
  false
}
