// Pools whose throughput collapses, after a rise or without one.
import climber { Advice, Climber, Interval, Length, Settings }
import random
import ./pools { just_risen, rising, run, starting_at, up_to_256 }

// Each worker completes 100 jobs, but above `limit` workers the whole pool completes only `left`.
fn cliff(limit: Int, workers: Int, left: F64 = 0.0) -> F64 {
  if workers <= limit { 100.0 * F64(workers) } else { left }
}

test "a rise that deadlocks the pool is taken back" {
  var climber = up_to_256(start: 1)
  history = run(edit climber, 20_000, (_, workers) => cliff(20, workers))
  expect history[318].center == 19
  expect history[319..351].all(advice => advice.center == 28)
  expect history[351].center == 19 and history[351].reason == :rise_undone
  expect history[351..447].all(advice => advice.center <= 19)
  expect history.sum(advice => cliff(20, advice.workers)) >= 1200.0 * 20_000.0
}

test "idle and unapplied intervals don't count toward taking a rise back" {
  var plain = up_to_256(start: 1), interrupted = up_to_256(start: 1)
  for expected in run(edit plain, 20_000, (_, workers) => cliff(20, workers)) {
    workers = interrupted.workers()
    _ = interrupted.report(Interval { completed: 0, backlog: 0, workers })
    _ = interrupted.report(Interval { completed: 0, backlog: 100, workers: workers + 1 })
    expect run(edit interrupted, 1, (_, ran) => cliff(20, ran)) == [expected]
  }
}

test "a noisy pool that slows to a trickle is rescued" {
  var rng = random.new(each(1..=8)), climber = up_to_256(start: 1), total = 0.0
  _ = run(edit climber, 20_000, (_, workers) => {
    completed = cliff(20, workers, left: 200.0) * (1.0 + 0.15 * rng.normal())
    total += completed
    completed
  })

  expect total >= 1200.0 * 20_000.0
}

// Reports this many equal intervals, and returns the last advice.
fn repeat(edit climber: Climber, times: Int, completed: Size, length: Length = 1s) -> Advice {
  history = List.filled_by(times, _ => climber.report(Interval {
    completed,
    backlog: 100,
    workers: climber.workers(),
    length,
  }))

  history[times - 1]
}

test "just under half is taken back, and exactly half isn't" {
  var under = just_risen(), half = just_risen()
  advice = repeat(edit under, 32, completed: 2499)
  expect advice.center == 50 and advice.reason == :rise_undone
  expect repeat(edit half, 32, completed: 2500).center == 55
}

test "shorter intervals aren't a fall, and longer ones are" {
  var shorter = just_risen(), longer = just_risen()
  expect repeat(edit shorter, 32, completed: 1250, length: 250ms).center == 55
  expect repeat(edit longer, 32, completed: 5000, length: 2s + 1us).center == 50
}

test "a long stall weighs as much as it lasted" {
  var climber = just_risen()
  _ = repeat(edit climber, 31, completed: 5500)
  expect repeat(edit climber, 1, completed: 0, length: 1m).reason == :rise_undone
}

test "the largest intervals are compared exactly" {
  most = 1 << 56
  length = (1 << 60) * 1us
  missing = each(0, 1)
  var climber = up_to_256(start: 50)
  for _ in 0..96 {
    workers = climber.workers()
    completed = if workers > 50 { most } else { most / 2 }
    _ = climber.report(Interval { completed, backlog: 100, workers, length })
  }

  expect climber.center == 55
  _ = repeat(edit climber, 31, most / 8 * 3, length)
  expect repeat(edit climber, 1, most / 8 * 3 - missing, length).center == [55, 50][missing]
}

test "a fall wins over a clear call for more workers" {
  var climber = just_risen()
  advice = run(edit climber, 32, (_, workers) => 40.0 * F64(workers))[31]
  expect advice.center == 50 and advice.reason == :rise_undone and advice.confidence > 0.5
}

test "the next rise takes three new findings, and is shorter" {
  var climber = just_risen()
  _ = repeat(edit climber, 32, completed: 0)
  history = run(edit climber, 96, rising)
  expect history[..95].all(advice => advice.center == 50) and history[95].center == 52
}

test "each retry of a long rise goes half as far, down to half a wobble" {
  var climber = up_to_256(start: 100)
  history = run(edit climber, 160, rising)
  expect history[158].center == 130 and history[159].center == 170

  for stride in [20, 10, 6, 6] {
    expect repeat(edit climber, 32, completed: 0).center == 130
    expect run(edit climber, 96, rising)[95].center == 130 + stride
  }
}

test "a rise that the maximum cut short isn't retried in full" {
  var climber = Climber.new(Settings { min_workers: 1, max_workers: 23 })
  history = run(edit climber, 448, (_, workers) => cliff(20, workers))
  expect history[319].center == 23 and history[351].center == 19
  expect history[447].center == 21
}

// A response that's too faint to be clear in 32 intervals, and is clear in 64.
fn run_faintly(edit climber: Climber, intervals: Size) -> List<Advice> {
  center = climber.center
  run(edit climber, intervals, (at, workers) => {
    swing = if at / 4 % 2 == 0 { 35.0 } else { 15.0 }
    if workers > center { 1000.0 + swing } else { 1000.0 - swing }
  })
}

test "what was measured at an undone rise doesn't count toward the three new findings" {
  var climber = just_risen()
  expect run_faintly(edit climber, 32)[31].reason == :rise_undone

  // With those 32 intervals, the next 32 would be enough for a finding.
  history = run_faintly(edit climber, 192)
  expect history.chunks(32).map(round => round[31].reason)
    == [:lost_in_noise, :confirming, :lost_in_noise, :confirming, :lost_in_noise, :more_is_better]
}

test "an undone rise has the confidence of the latest measurement" {
  var climber = just_risen()
  advice = repeat(edit climber, 32, completed: 100)
  expect advice.reason == :rise_undone and advice.confidence == 0.0
}

test "an outage takes back one rise, and no more" {
  var climber = just_risen()
  history = run(edit climber, 5000 - 96, (_, _) => 0.0)
  expect history[31].reason == :rise_undone
  expect history[31..].all(advice => advice.center == 50)
}

test "a collapse with no rise just before moves nothing" {
  var never_worked = up_to_256(start: 64), worked = just_risen()
  expect run(edit never_worked, 5000, (_, _) => 0.0).all(advice => advice.center == 64)

  _ = repeat(edit worked, 32, completed: 5000)
  expect run(edit worked, 1000, (_, _) => 0.0).all(advice => advice.center == 55)
}

test "no pool is left stopped for more than 32 intervals, wherever it deadlocks" (
  below_start: u8,
  headroom: u8,
  wobble: u8,
) {
  start = 1 + Int(below_start)
  limit = start + Int(headroom)
  wobble_percent = 1 + Int(wobble) % 100
  var climber = starting_at(start, wobble_percent)
  var stopped_for = 0
  for advice in run(edit climber, 2000, (_, workers) => cliff(limit, workers)) {
    stopped_for = if advice.workers > limit { stopped_for + 1 } else { 0 }
    expect stopped_for <= 32
  }
}
