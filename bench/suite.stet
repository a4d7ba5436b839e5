// How the benchmarks and the checks choose their jobs, time them and report a failure.
//
// A job's name is a topic, a slash and a case. A program runs the jobs or the whole topics that its
// arguments name, or every job if they name none. With --list, it only prints those jobs' names.

pub type Suite { is_listing: Bool, wanted: List<Text>, offered: Set<Text> = Set() }

// Returns the program's exit code. A job that fails ends the program with its failure.
pub fn run<E>(offer_jobs: fn(edit Suite) fails E) -> u8 {
  arguments: List<Text> = Env.args().map(argument => "{argument}")
  var suite = Suite {
    is_listing: arguments.has("--list"),
    wanted: arguments.filter(argument => argument != "--list"),
  }

  offer_jobs(edit suite)
  unknown = suite.wanted.first_where(name => not suite.offered.has(name)) else return 0
  Log.line("there's no job or topic named {unknown}, and --list shows those that there are")
  2
}

// Runs a job if it was asked for.
pub fn Suite.job<E>(edit self, name: Str, work: fn() fails E) { @job_within(name, none, work) }

// The same for one whose memory has to peak below a limit. That can only be measured for a whole
// process, so --list prints it after the name, for checks/run.py.
pub fn Suite.job_within<E>(edit self, name: Str, megabytes: Int?, work: fn() fails E) {
  (topic, _) = name.cut('/')
  @offered.add(name)
  @offered.add(topic)
  if not (@wanted.is_empty() or @wanted.any(each => each == name or each == topic)) { return }
  if not @is_listing { return work() }
  Console.print(if megabytes is some(limit) { "{name} {limit}" } else { name })
}

pub data Missed { what: Text }

pub Missed is Shown {
  fn text(self) -> Text { "expected {@what}" }
}

pub fn ensure(is_met: Bool, what: Str) {
  if not is_met { fail Missed { what } }
}

pub fn time<E>(work: fn() fails E) -> Duration {
  start = Clock.monotonic()
  work()
  Clock.monotonic() - start
}

pub fn ensure_within_a_second<E>(what: Str, work: fn() fails E) {
  taken = time(work)
  ensure(taken < 1s, "{what} within a second, and it took {taken}")
}

// `time_with` takes whether to include something that should cost little or nothing. The usual
// limit leaves room for caches, and the best of three tries for a busy machine.
pub fn ensure_little_cost<E>(
  what: Str,
  time_with: fn(Bool) -> Duration fails E,
  percent: Int = 400,
) {
  limit = min(time_with(false), min(time_with(false), time_with(false))) * percent / 100 + 2ms
  var taken = time_with(true)
  for _ in 0..2 {
    if taken >= limit { taken = time_with(true) }
  }

  ensure(taken < limit, "{what} within {limit}, and it took {taken}")
}
