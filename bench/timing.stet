// How the benchmarks time their jobs. Times go to standard error, so that a script can compare the
// answers on standard output.
import unix { Stderr }

// Adds up the time that each job takes.
pub type Stopwatch { last: MonotonicTime, pub readonly totals: Map<Text, Duration> = Map() }

pub fn Stopwatch.new() -> Stopwatch { Stopwatch { last: Clock.monotonic() } }

// Charges the time since the last lap to a job.
pub fn Stopwatch.lap(edit self, job: Str) {
  now = Clock.monotonic()
  @totals.get_or_insert(job, 0s) += now - @last
  @last = now
}

// Charges just the time that `work` takes to a job.
pub fn Stopwatch.time<T: Owned, E>(edit self, job: Str, work: fn() -> T fails E) -> T fails E {
  @last = Clock.monotonic()
  answer = work()
  @lap(job)
  answer
}

// Prints the total of each job whose name starts with `prefix`.
pub fn Stopwatch.report(self, prefix: Str = "") {
  for job, total in @totals {
    if not job.starts_with(prefix) { continue }
    milliseconds = (total.float_seconds() * 1000.0).to_fixed(2)
    _ = Stderr.write("{job.pad_end(32)}{milliseconds.pad_start(10)} ms\n")
  }
}

pub data Timed<T: Owned> { answer: T, taken: Duration }

// Times a job that's only done once, and reports it straight away.
pub fn timed<T: Owned, E>(job: Str, work: fn() -> T fails E) -> ignorable Timed<T> fails E {
  var watch = Stopwatch()
  answer = watch.time(job, work)
  watch.report()
  Timed { answer, taken: watch.totals[job] }
}

// A busy machine can slow any one run, so this has three tries.
pub fn expect_in_time<E>(is_in_time: fn() -> Bool fails E) {
  for _ in 0..3 {
    if is_in_time() { return }
  }

  panic("the steps took too long")
}
