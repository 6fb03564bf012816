// Made-up pools for the other tests, which see only what a user of the package would.
import climber { Advice, Climber, Interval, Reason, Settings }

pub type Wobble = Int where 1 <= it <= 100

// Gunther's universal scalability law: a smooth hill whose top is at `best` workers.
pub fn hill(best: Int, workers: Int) -> F64 {
  n = F64(workers)
  1000.0 * n / (1.0 + n * n / F64(best * best))
}

// Each worker adds as much as the last, up to `best`, and then throughput falls steeply. The
// unit is small enough that whole numbers still show a slope at the far end.
pub fn ridge(best: Int, workers: Int) -> F64 {
  1e6 * F64(min(workers, best)) * min(1.0, F64(best) / F64(workers)).powi(2)
}

// Throughputs for `run`. With 50 workers, each completes 5,000 jobs.
pub fn rising(_at: Int, workers: Int) -> F64 { 100.0 * F64(workers) }
pub fn falling(_at: Int, workers: Int) -> F64 { 10_000.0 - 100.0 * F64(workers) }

pub fn needs_50(_at: Int, workers: Int) -> F64 {
  if workers >= 50 { 5000.0 } else { 0.0 }
}

// The first advice is 45.
pub const usual = Settings { min_workers: 1, max_workers: 256, start: 50 }

pub fn starting_at(start: Int, wobble_percent: Int = 10, max_workers: Int = 1000) -> Climber {
  Climber.new(Settings { min_workers: 1, max_workers, start, wobble_percent })
}

pub fn up_to_256(start: Int) -> Climber { starting_at(start, max_workers: 256) }

pub fn shedding_after(intervals: Int) -> Climber {
  Climber.new(Settings { ..usual, shed_after: intervals })
}

// It has just risen from 50 to 55, after averaging 5,000 jobs a second.
pub fn just_risen() -> Climber {
  var climber = Climber.new(usual)
  history = run(edit climber, 96, rising)
  expect history[94].center == 50 and ending(history) == (55, :more_is_better)
  climber
}

// It has just fallen from 50 to 45, after averaging 5,000 jobs a second.
pub fn just_fallen() -> Climber {
  var climber = Climber.new(usual)
  history = run(edit climber, 96, falling)
  expect history[94].center == 50 and ending(history) == (45, :fewer_is_better)
  climber
}

pub fn shed_to_8() -> Climber {
  var climber = shedding_after(1)
  expect idle_for(edit climber, 20)[19].workers == 8
  climber
}

// For how many intervals a pool goes on running its old count, when it's told to change.
pub data Delays { to_add: Int = 0, to_drop: Int = 0 }

// What an interval completed, which is reported rounded down, how long it lasted, and how many of
// its workers the report leaves out.
pub data Outcome { completed: F64, seconds: F64 = 1.0, missing_workers: Int = 0 }
pub data Entry { interval: Interval, advice: Advice }

// Runs a pool that follows its advice, after any delay, and always has work waiting. `outcome` is
// given the interval's number, the count that ran in it, and the count that ran in the one before.
pub fn run_timed(
  edit climber: Climber,
  intervals: Size,
  outcome: fn(Int, Int, Int) -> Outcome,
  delays: Delays = Delays {},
) -> List<Entry> {
  var history = List<Entry>(), workers = climber.workers(), waited = 0
  for at in 0..intervals {
    earlier = workers
    advised = climber.workers()
    delay = if advised > workers { delays.to_add } else { delays.to_drop }
    if advised != workers and waited < delay {
      waited += 1
    } else {
      workers = advised
      waited = 0
    }

    Outcome { completed, seconds, missing_workers } = outcome(at, workers, earlier)
    interval = Interval {
      completed: completed.to_int_clamped(0, 1 << 56),
      backlog: 100,
      workers: workers - missing_workers,
      length: (seconds * 1e6).round().to_int_clamped(1, 1 << 56) * 1us,
    }

    history.push(Entry { interval, advice: climber.report(interval) })
  }

  history
}

// Runs that pool in intervals of a second. `throughput` is given the interval's number and the
// count that ran, and what it returns is rounded to the nearest job.
pub fn run(
  edit climber: Climber,
  intervals: Size,
  throughput: fn(Int, Int) -> F64,
  delays: Delays = Delays {},
) -> List<Advice> {
  history = run_timed(
    edit climber,
    intervals,
    (at, workers, _) => Outcome { completed: throughput(at, workers).round() },
    delays,
  )

  history.map(entry => entry.advice)
}

// The two ways to report a backlog that README.md allows.
pub type Backlog = left_at_end | least_seen

// A pool that runs its advice, and whose jobs wait until a worker is free.
pub data Queue { reports: Backlog = :left_at_end, left: Int = 0 }

// Runs and reports one interval, in which each worker can complete `per_worker` jobs.
pub fn Queue.run(edit self, edit climber: Climber, arrivals: Int, per_worker: Int = 100) -> Entry {
  workers = climber.workers()
  at_start = @left
  completed = min(at_start + arrivals, per_worker * workers)
  @left += arrivals - completed
  backlog = if @reports == :least_seen { min(at_start, @left) } else { @left }
  interval = Interval { completed, backlog, workers }
  Entry { interval, advice: climber.report(interval) }
}

// Reports one interval that ran the advice, and had work waiting.
pub fn report_busy(edit climber: Climber, completed: Size) -> Advice {
  climber.report(Interval { completed, backlog: 1, workers: climber.workers() })
}

// Reports intervals that each ran the advice, and had no work waiting.
pub fn idle_for(edit climber: Climber, intervals: Size) -> List<Advice> {
  List.filled_by(intervals, _ => {
    advice = climber.report(Interval { completed: 1000, backlog: 0, workers: climber.workers() })
    expect climber.workers() == advice.workers
    advice
  })
}

pub fn counts(history: [Advice]) -> List<Int> { history.map(advice => advice.workers) }
pub fn distinct_counts(history: [Advice]) -> List<Int> { Set.of(counts(history)).keys().sorted() }
pub fn reasons(history: [Advice]) -> List<Reason> { history.map(advice => advice.reason) }

// Each report that moved the center from `start` onward, numbered from 1, and where it went.
pub fn moves(start: Int, history: [Advice]) -> List<(Int, Int)> {
  var found = List<(Int, Int)>(), center = start
  for at, advice in history {
    if advice.center != center { found.push((at + 1, advice.center)) }
    center = advice.center
  }

  found
}

// The last advice's center and reason.
pub fn ending(history: [Advice]) -> (Int, Reason) {
  last = history[history.size - 1]
  (last.center, last.reason)
}

pub fn work_per_second(history: [Entry]) -> F64 {
  F64(history.sum(entry => entry.interval.completed))
    / history.sum(entry => entry.interval.length.float_seconds())
}
