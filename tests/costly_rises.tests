// A rise that costs more than half of the throughput is taken back, and nothing else is.
import climber { Advice, Climber, Interval, Length, Settings }
import random
import ./pools { Wobble, just_risen, rising, run, starting_at, up_to_256 }

// Each worker completes 100 jobs, but above `limit` workers the whole pool completes only `left`.
fn cliff(limit: Int, workers: Int, left: F64 = 0.0) -> F64 {
  if workers <= limit { 100.0 * F64(workers) } else { left }
}

test "a rise that deadlocks the pool is taken back" {
  var climber = up_to_256(start: 1)
  history = run(edit climber, 20_000, (_, workers) => cliff(20, workers))
  expect history[318].center == 19
  expect history[319..351].all(advice => advice.center == 28)
  expect history[351].center == 19 and history[351].reason == :rise_undone
  expect history[351..447].all(advice => advice.center <= 19)
  expect history.sum(advice => cliff(20, advice.workers)) >= 1200.0 * 20_000.0
}

test "idle and unapplied intervals don't count toward taking a rise back" {
  var plain = up_to_256(start: 1), interrupted = up_to_256(start: 1)
  for expected in run(edit plain, 20_000, (_, workers) => cliff(20, workers)) {
    workers = interrupted.workers()
    _ = interrupted.report(Interval { completed: 0, backlog: 0, workers })
    _ = interrupted.report(Interval { completed: 0, backlog: 100, workers: workers + 1 })
    expect run(edit interrupted, 1, (_, ran) => cliff(20, ran)) == [expected]
  }
}

test "a noisy pool that slows to a trickle is rescued" {
  var rng = random.new(each(1..=8)), climber = up_to_256(start: 1), total = 0.0
  _ = run(edit climber, 20_000, (_, workers) => {
    completed = cliff(20, workers, left: 200.0) * (1.0 + 0.15 * rng.normal())
    total += completed
    completed
  })

  expect total >= 1200.0 * 20_000.0
}

// Reports this many equal intervals, and returns the last advice.
fn repeat(edit climber: Climber, times: Int, completed: Size, length: Length = 1s) -> Advice {
  history = List.filled_by(times, _ => climber.report(Interval {
    completed,
    backlog: 100,
    workers: climber.workers(),
    length,
  }))

  history[times - 1]
}

test "just under half is taken back, and exactly half isn't" {
  var under = just_risen(), half = just_risen()
  advice = repeat(edit under, 32, completed: 2499)
  expect advice.center == 50 and advice.reason == :rise_undone
  expect repeat(edit half, 32, completed: 2500).center == 55
}

test "shorter intervals aren't a fall, and longer ones are" {
  var shorter = just_risen(), longer = just_risen()
  expect repeat(edit shorter, 32, completed: 1250, length: 250ms).center == 55
  expect repeat(edit longer, 32, completed: 5000, length: 2s + 1us).center == 50
}

test "a long stall weighs as much as it lasted" {
  var climber = just_risen()
  _ = repeat(edit climber, 31, completed: 5500)
  expect repeat(edit climber, 1, completed: 0, length: 1m).reason == :rise_undone
}

test "the largest intervals are compared exactly" {
  most = 1 << 56
  length = (1 << 60) * 1us
  missing = each(0, 1)
  var climber = up_to_256(start: 50)
  for _ in 0..96 {
    workers = climber.workers()
    completed = if workers > 50 { most } else { most / 2 }
    _ = climber.report(Interval { completed, backlog: 100, workers, length })
  }

  expect climber.center == 55
  _ = repeat(edit climber, 31, most / 8 * 3, length)
  expect repeat(edit climber, 1, most / 8 * 3 - missing, length).center == [55, 50][missing]
}

test "a fall wins over a clear call for more workers" {
  var climber = just_risen()
  advice = run(edit climber, 32, (_, workers) => 40.0 * F64(workers))[31]
  expect advice.center == 50 and advice.reason == :rise_undone and advice.confidence > 0.5
}

test "the next rise takes three new findings, and is shorter" {
  var climber = just_risen()
  _ = repeat(edit climber, 32, completed: 0)
  history = run(edit climber, 96, rising)
  expect history[..95].all(advice => advice.center == 50) and history[95].center == 52
}

test "each retry of a long rise goes half as far, down to half a wobble" {
  var climber = up_to_256(start: 100)
  history = run(edit climber, 160, rising)
  expect history[158].center == 130 and history[159].center == 170

  for stride in [20, 10, 6, 6] {
    expect repeat(edit climber, 32, completed: 0).center == 130
    expect run(edit climber, 96, rising)[95].center == 130 + stride
  }
}

test "a rise that the maximum cut short isn't retried in full" {
  var climber = Climber.new(Settings { min_workers: 1, max_workers: 23 })
  history = run(edit climber, 448, (_, workers) => cliff(20, workers))
  expect history[319].center == 23 and history[351].center == 19
  expect history[447].center == 21
}

// A response that's too faint to be clear in 32 intervals, and is clear in 64.
fn run_faintly(edit climber: Climber, intervals: Size) -> List<Advice> {
  center = climber.center
  run(edit climber, intervals, (at, workers) => {
    swing = if at / 4 % 2 == 0 { 35.0 } else { 15.0 }
    if workers > center { 1000.0 + swing } else { 1000.0 - swing }
  })
}

test "what was measured at an undone rise doesn't count toward the three new findings" {
  var climber = just_risen()
  expect run_faintly(edit climber, 32)[31].reason == :rise_undone

  // With those 32 intervals, the next 32 would be enough for a finding.
  history = run_faintly(edit climber, 192)
  expect history.chunks(32).map(round => round[31].reason)
    == [:lost_in_noise, :confirming, :lost_in_noise, :confirming, :lost_in_noise, :more_is_better]
}

test "an undone rise has the confidence of the latest measurement" {
  var climber = just_risen()
  advice = repeat(edit climber, 32, completed: 100)
  expect advice.reason == :rise_undone and advice.confidence == 0.0
}

test "an outage takes back one rise, and no more" {
  var climber = just_risen()
  history = run(edit climber, 5000 - 96, (_, _) => 0.0)
  expect history[31].reason == :rise_undone
  expect history[31..].all(advice => advice.center == 50)
}

test "a collapse with no rise just before moves nothing" {
  var never_worked = up_to_256(start: 64), worked = just_risen()
  expect run(edit never_worked, 5000, (_, _) => 0.0).all(advice => advice.center == 64)

  _ = repeat(edit worked, 32, completed: 5000)
  expect run(edit worked, 1000, (_, _) => 0.0).all(advice => advice.center == 55)
}

test "no pool is left stopped for more than 32 intervals, wherever it deadlocks" (
  below_start: u8,
  headroom: u8,
  wobble: u8,
) {
  start = 1 + Int(below_start)
  limit = start + Int(headroom)
  wobble_percent = 1 + Int(wobble) % 100
  var climber = starting_at(start, wobble_percent)
  var stopped_for = 0
  for advice in run(edit climber, 2000, (_, workers) => cliff(limit, workers)) {
    stopped_for = if advice.workers > limit { stopped_for + 1 } else { 0 }
    expect stopped_for <= 32
  }
}

// What goes wrong with a pool whose workers otherwise complete 100 jobs a second each.
type Trouble = nothing | limit_on_workers | outage | slow_intervals | short_intervals
type Percent = Int where 0 <= it <= 100
data Phase { trouble: Trouble, percent_left: Percent, limit: u8, extra_intervals: u8 }
type Phases = List<Phase> where it.size <= 6

// A counted interval, the center that it ran under, and the advice that it got.
data Counted { interval: Interval, center: Int, advice: Advice }

fn run_interval(phase: Phase, workers: Int, edit rng: random.Rng) -> Interval {
  ms = rng.between(900, 1100)
  healthy = Interval { completed: workers * ms / 10, backlog: 1, workers, length: ms * 1ms }
  completed = healthy.completed * phase.percent_left / 100
  length = healthy.length * 100 / (1 + phase.percent_left)
  match phase.trouble {
    :nothing => healthy
    :limit_on_workers => Interval {
      ..healthy,
      completed: if workers > phase.limit { completed } else { healthy.completed },
    }
    :outage => Interval { ..healthy, completed }
    :slow_intervals => Interval { ..healthy, length }
    :short_intervals => Interval {
      ..healthy,
      completed: healthy.completed / 4,
      length: healthy.length / 4,
    }
  }
}

// Each phase follows a healthy stretch, so that it's likely to begin soon after a rise. Intervals
// that don't count are mixed in, and would hide a fall if they did.
fn run_phases(edit climber: Climber, phases: Phases, seed: u32) -> List<Counted> {
  var rng = random.new(seed), history = List<Counted>()
  for phase in phases {
    for at in 0..192 + Int(phase.extra_intervals) {
      workers = climber.workers()
      if rng.chance(0.1) {
        _ = climber.report(Interval { completed: 1 << 40, backlog: 0, workers })
      }

      if rng.chance(0.1) {
        _ = climber.report(Interval { completed: 1 << 40, backlog: 1, workers: workers + 1 })
      }

      trouble: Trouble = if at < 128 { :nothing } else { phase.trouble }
      interval = run_interval(Phase { ..phase, trouble }, workers, edit rng)
      center = climber.center
      history.push(Counted { interval, center, advice: climber.report(interval) })
    }
  }

  history
}

fn work(entries: [Counted]) -> i128 { entries.sum(entry => entry.interval.completed) }
fn time(entries: [Counted]) -> i128 { entries.sum(entry => entry.interval.length.micros()) }

// Whether the entry at `at` is the 32nd after a rise that cost more than half of the throughput.
fn ends_costly_rise(history: [Counted], at: Int) -> Bool {
  if at < 63 { return false }
  before = history[at - 63..at - 31]
  after = history[at - 31..at + 1]
  before[31].advice.center > before[31].center
    and before[31].advice.reason != :fall_undone
    and 2 * work(after) * time(before) < work(before) * time(after)
}

test "just the rises that cost more than half are taken back, and the next takes three findings" (
  phases: Phases,
  start: u8,
  wobble: Percent,
  seed: u32,
) {
  var climber = Climber.new(Settings {
    min_workers: 1,
    max_workers: 1000,
    start: 1 + Int(start),
    wobble_percent: max(1, wobble),
  })

  history = run_phases(edit climber, phases, seed)
  for at, entry in history {
    expect (entry.advice.reason == :rise_undone) == ends_costly_rise(history, at)
    if ends_costly_rise(history, at) {
      expect entry.advice.center == history[at - 32].center
      expect history[at + 1..].first_items(95).all(later => later.advice.center <= later.center)
    }
  }
}

type Room = Int where 1 <= it <= 300

test "whichever rise is taken back, each new try goes at most half as far, or half a wobble" (
  below_start: u8,
  room: Room,
  wobble_percent: Wobble,
) {
  start = 1 + Int(below_start)
  max_workers = start + room
  var climber = Climber.new(Settings { min_workers: 1, max_workers, start, wobble_percent })
  _ = run(edit climber, 64, rising)

  // Each rise is made to fail in a copy, while the original climbs on.
  while climber.center < max_workers {
    from = climber.center
    _ = run(edit climber, 32, rising)
    var failing = copy climber
    for _ in 0..3 {
      tried = failing.center - from
      expect run(edit failing, 32, (_, _) => 0.0)[31].center == from
      _ = run(edit failing, 96, rising)
      expect 1 <= failing.center - from <= max(max(1, tried / 2), from * wobble_percent / 200)
    }
  }
}
