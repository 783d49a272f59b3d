// Times work for the scripts. It counts the processor's time, since they run side by side.

import unix

fn used() -> Duration {
  :ok(user, system, _) = Process.resource_usage() else panic("can't read the processor's time")
  1us * (user + system)
}

pub fn time<E>(work: fn() fails E) -> Duration {
  start = used()
  work()
  used() - start
}
