// Doubts in which the old center doesn't work either.
import climber { Climber }
import random
import ./pools { Wobble, falling, rising, run, starting_at }

// In how many of the last 2,000 of 20,000 intervals the pool completes any work.
fn intervals_at_work(take climber: Climber, throughput: fn(Int, Int) -> F64) -> Int {
  var count = 0
  _ = run(edit climber, 20_000, (at, workers) => {
    completed = throughput(at, workers)
    if at >= 18_000 and completed > 0.0 { count += 1 }
    completed
  })

  count
}

test "a pool that works only between two limits gets back to work" {
  (start, wobble_percent, least, most) = each((70, 10, 68, 77), (40, 50, 35, 100))
  at_work = intervals_at_work(starting_at(start, wobble_percent), (_, workers) => {
    if least <= workers <= most { 100.0 * F64(workers) } else { 0.0 }
  })

  expect at_work >= 400
}

test "so does one whose limits come in the middle of a descent" {
  at_work = intervals_at_work(starting_at(400), (at, workers) => {
    if at < 160 or 200 <= workers <= 270 { 100_000.0 - 100.0 * F64(workers) } else { 0.0 }
  })

  expect at_work >= 400
}

type Start = Int where 4 <= it <= 400
type Margin = Int where 0 <= it <= 40

test "no pool that works at its first count is left stopped, between any two limits" (
  start: Start,
  below: Margin,
  above: Margin,
  wobble_percent: Wobble,
  gains_from_more: Bool,
) {
  var climber = starting_at(start, wobble_percent), stopped_for = 0
  first = climber.workers()
  _ = run(edit climber, 2048, (_, workers) => {
    is_working = first - below <= workers <= first + above

    // That's a round to see what a fall cost, one for the old center, and one for another count.
    stopped_for = if is_working { 0 } else { stopped_for + 1 }
    expect stopped_for <= 96
    if not is_working {
      0.0
    } else if gains_from_more {
      100.0 * F64(workers)
    } else {
      1e6 / F64(workers)
    }
  })
}

// What the counts that don't work still complete.
table Trickle | jobs: F64 | per_worker: F64 {
  nothing     | 0.0       | 0.0
  level       | 10_000.0  | 0.0
  rising      | 10_000.0  | 10.0
  falling     | 10_000.0  | -10.0
}

test "whatever the other counts do, a doubt leads back to the one that still works" (
  start: Start,
  wobble_percent: Wobble,
  trickle: Trickle,
  is_noisy: Bool,
  keeps_high_side: Bool,
  seed: u32,
) {
  var climber = starting_at(start, wobble_percent), rng = random.new(seed)
  ran = run(edit climber, 96, (_, workers) => 1e9 / F64(workers))[..4].map(advice => advice.workers)
  (low, high) = (ran[2], ran[0])

  // Where fewer do better, the first finding ends the doubt, so it tries only the better side.
  works = if keeps_high_side and trickle != :falling { high } else { low }
  history = run(edit climber, 192, (_, workers) => {
    jobs = if workers == works {
      1e9 / F64(workers)
    } else {
      trickle.jobs + trickle.per_worker * F64(workers)
    }

    if is_noisy { jobs * (1.0 + 0.02 * rng.normal()) } else { jobs }
  })

  if history[31].reason == :fall_in_doubt {
    expect history[31..].any(advice => advice.workers == works)
    expect climber.center >= start or history.any(advice => advice.reason == :fall_undone)
  }
}

test "after an outage of any length, the old center comes back with its first whole round" {
  outage = each(32..=200)
  var climber = starting_at(50)
  _ = run(edit climber, 96, falling)
  history = run(edit climber, outage.round_up(32) + 32, (at, workers) => {
    if at >= outage and workers >= 50 { 1000.0 } else { 0.0 }
  })

  expect history[31].reason == :fall_in_doubt and climber.center == 50
}

// The counts of each round after `fall_in_doubt`, in a pool that fell from 50 and ran 45 and 55.
fn rounds_in_doubt(rounds: Size, throughput: fn(Int) -> F64) -> List<List<Int>> {
  var climber = starting_at(50), ran = List<Int>()
  _ = run(edit climber, 96, falling)
  expect run(edit climber, 32, (_, _) => 0.0)[31].reason == :fall_in_doubt
  _ = run(edit climber, 32 * rounds, (_, workers) => {
    ran.push(workers)
    throughput(workers)
  })

  ran.chunks(32).map(round => Set.of(round).keys().sorted())
}

test "the old sides take turns for a trial, from a doubt's second round" {
  expect rounds_in_doubt(5, _ => 0.0)
    == [[41, 50], [41, 45, 50], [41, 50, 55], [41, 45, 50], [41, 50, 55]]
}

test "a count that does better in its trial stays, until it has taken the fall back" {
  expect rounds_in_doubt(4, workers => if workers == 45 { 5000.0 } else { 0.0 })
    == [[41, 50], [41, 45, 50], [41, 45], [45, 55]]
}

test "a count that worked is run before a finding for fewer ends the doubt" {
  expect rounds_in_doubt(2, workers => 6000.0 - 100.0 * F64(workers)) == [[41, 45, 50], [41, 49]]
}

test "a trial stays within a cut, and gets its count back when that's lifted" {
  var climber = starting_at(50)
  _ = run(edit climber, 96, falling)
  climber.set_max_workers(52)
  needs_55 = run(edit climber, 320, (_, workers) => if workers >= 55 { 5000.0 } else { 0.0 })
  expect needs_55.map(advice => advice.workers).max() == some(52) and climber.center == 45

  climber.set_max_workers(1000)
  expect run(edit climber, 96, (_, workers) => if workers >= 55 { 5000.0 } else { 0.0 })
    .any(advice => advice.reason == :fall_undone)
}
