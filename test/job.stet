// Times a job for the scripts, and panics if it goes wrong or takes too long.

pub type Job { title: Text, limit: Duration?, began: MonotonicTime }

pub fn Job.new(title: Str, limit: Duration? = none) -> Job {
  Job { title, limit, began: Clock.monotonic() }
}

pub fn Job.check(self, holds: Bool, what: Str) {
  if holds { return }
  Log.line("{@title}: expected {what}")
  panic("a job went wrong")
}

// A long loop calls this on each pass, so that a slow job is stopped at its limit.
pub fn Job.check_time(self) {
  if @limit is some(limit) {
    @check(Clock.monotonic() - @began <= limit, "to finish in time")
  }
}

pub fn Job.finish(self) {
  @check_time()
  Console.print("{@title}: {Clock.monotonic() - @began}")
}
