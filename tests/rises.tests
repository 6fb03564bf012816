// Whatever the pool is like, a rise that costs more than half of its throughput doesn't stand.
import climber { Advice, Climber, Interval, Settings }
import random
import ./pools { Wobble, rising, run }

// What goes wrong with a pool whose workers otherwise complete 100 jobs a second each.
type Trouble = nothing | limit_on_workers | outage | slow_intervals | short_intervals
type Percent = Int where 0 <= it <= 100
data Phase { trouble: Trouble, percent_left: Percent, limit: u8, extra_intervals: u8 }
type Phases = List<Phase> where it.size <= 6

// A counted interval, the center that it ran under, and the advice that it got.
data Counted { interval: Interval, center: Int, advice: Advice }

fn run_interval(phase: Phase, workers: Int, edit rng: random.Rng) -> Interval {
  ms = rng.between(900, 1100)
  healthy = Interval { completed: workers * ms / 10, backlog: 1, workers, length: ms * 1ms }
  completed = healthy.completed * phase.percent_left / 100
  length = healthy.length * 100 / (1 + phase.percent_left)
  match phase.trouble {
    :nothing => healthy
    :limit_on_workers => Interval {
      ..healthy,
      completed: if workers > phase.limit { completed } else { healthy.completed },
    }
    :outage => Interval { ..healthy, completed }
    :slow_intervals => Interval { ..healthy, length }
    :short_intervals => Interval {
      ..healthy,
      completed: healthy.completed / 4,
      length: healthy.length / 4,
    }
  }
}

// Each phase follows a healthy stretch, so that it's likely to begin soon after a rise. Intervals
// that don't count are mixed in, and would hide a fall if they did.
fn run_phases(edit climber: Climber, phases: Phases, seed: u32) -> List<Counted> {
  var rng = random.new(seed), history = List<Counted>()
  for phase in phases {
    for at in 0..192 + Int(phase.extra_intervals) {
      workers = climber.workers()
      if rng.chance(0.1) {
        _ = climber.report(Interval { completed: 1 << 40, backlog: 0, workers })
      }

      if rng.chance(0.1) {
        _ = climber.report(Interval { completed: 1 << 40, backlog: 1, workers: workers + 1 })
      }

      trouble: Trouble = if at < 128 { :nothing } else { phase.trouble }
      interval = run_interval(Phase { ..phase, trouble }, workers, edit rng)
      center = climber.center
      history.push(Counted { interval, center, advice: climber.report(interval) })
    }
  }

  history
}

fn work(entries: [Counted]) -> i128 { entries.sum(entry => entry.interval.completed) }
fn time(entries: [Counted]) -> i128 { entries.sum(entry => entry.interval.length.micros()) }

// Whether the entry at `at` is the 32nd after a rise that cost more than half of the throughput.
fn ends_costly_rise(history: [Counted], at: Int) -> Bool {
  if at < 63 { return false }
  before = history[at - 63..at - 31]
  after = history[at - 31..at + 1]
  before[31].advice.center > before[31].center
    and before[31].advice.reason != :fall_undone
    and 2 * work(after) * time(before) < work(before) * time(after)
}

test "just the rises that cost more than half are taken back, and the next takes three findings" (
  phases: Phases,
  start: u8,
  wobble: Percent,
  seed: u32,
) {
  var climber = Climber.new(Settings {
    min_workers: 1,
    max_workers: 1000,
    start: 1 + Int(start),
    wobble_percent: max(1, wobble),
  })

  history = run_phases(edit climber, phases, seed)
  for at, entry in history {
    expect (entry.advice.reason == :rise_undone) == ends_costly_rise(history, at)
    if ends_costly_rise(history, at) {
      expect entry.advice.center == history[at - 32].center
      expect history[at + 1..].first_items(95).all(later => later.advice.center <= later.center)
    }
  }
}

type Room = Int where 1 <= it <= 300

test "whichever rise is taken back, each new try goes at most half as far, or half a wobble" (
  below_start: u8,
  room: Room,
  wobble_percent: Wobble,
) {
  start = 1 + Int(below_start)
  max_workers = start + room
  var climber = Climber.new(Settings { min_workers: 1, max_workers, start, wobble_percent })
  _ = run(edit climber, 64, rising)

  // Each rise is made to fail in a copy, while the original climbs on.
  while climber.center < max_workers {
    from = climber.center
    _ = run(edit climber, 32, rising)
    var failing = copy climber
    for _ in 0..3 {
      tried = failing.center - from
      expect run(edit failing, 32, (_, _) => 0.0)[31].center == from
      _ = run(edit failing, 96, rising)
      expect 1 <= failing.center - from <= max(max(1, tried / 2), from * wobble_percent / 200)
    }
  }
}
