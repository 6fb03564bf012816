// A fall that costs more than half of the throughput is doubted, and taken back once an old count
// is clearly better.
import climber { Climber, Interval, Settings }
import random
import ./pools {
  Wobble, distinct_counts, falling, just_fallen, moves, needs_50, rising, run, starting_at,
  up_to_256,
}

// Deadlocks with fewer than `limit` workers, and gains nothing from more.
fn plateau(limit: Int, workers: Int) -> F64 {
  if workers >= limit { 2000.0 } else { 0.0 }
}

// Deadlocks with fewer than `limit` workers, and does better all the way down to there.
fn ledge(limit: Int, workers: Int) -> F64 {
  if workers >= limit { F64(1_000_000 / workers) } else { 0.0 }
}

test "a plateau that ends in a deadlock doesn't stop the pool" {
  var climber = up_to_256(start: 256)
  history = run(edit climber, 20_000, (_, workers) => plateau(24, workers))
  expect history.all(advice => advice.center >= 24)

  // Each advice is run in the interval after it.
  ran = history[7167..19_999]
  expect ran.sum(advice => plateau(24, advice.workers)) >= 1800.0 * F64(ran.size)
}

// Its limit goes up just as `no_gain` lowers the center from 50.
fn moving_limit(at: Int, workers: Int) -> F64 {
  plateau(if at < 1536 { 24 } else { 50 }, workers)
}

test "a fall that deadlocks the pool doesn't stop it for good" {
  var climber = up_to_256(start: 50)
  history = run(edit climber, 1600, moving_limit)
  expect history[1534].center == 50 and history[1535].center == 45
  expect history[1567].center == 45 and history[1567].reason == :fall_in_doubt
  expect history[1567..1599].all(advice => advice.workers is 41 | 50)
  expect history[1599].center == 50 and history[1599].reason == :fall_undone
  expect history[1599].confidence > 0.5

  later = run(edit climber, 1536, (_, workers) => plateau(24, workers))
  expect later[..1535].all(advice => advice.center == 50) and later[1535].center == 48
}

test "idle and unapplied intervals change nothing before, in or after a doubt" {
  var plain = up_to_256(start: 50), interrupted = up_to_256(start: 50)
  for at, expected in run(edit plain, 20_000, moving_limit) {
    workers = interrupted.workers()
    _ = interrupted.report(Interval { completed: 0, backlog: 0, workers })
    _ = interrupted.report(Interval { completed: 0, backlog: 100, workers: workers + 1 })
    expect run(edit interrupted, 1, (_, ran) => moving_limit(at, ran)) == [expected]
  }
}

test "a pool that does better down to a limit keeps half of its best throughput" {
  limit = each(2..=59)
  noise = each(0.0, 0.05)
  var rng = random.new(limit), climber = up_to_256(start: 256), total = 0.0
  _ = run(edit climber, 4000, (at, workers) => {
    completed = ledge(limit, workers) * (1.0 + noise * rng.normal())
    if at >= 3000 { total += completed }
    completed
  })

  expect total / 1000.0 >= ledge(limit, limit) / 2.0
}

test "just under half is doubted, and exactly half isn't" {
  var under = just_fallen(), half = just_fallen()
  doubted = run(edit under, 36, (_, _) => 2499.0)[31..]
  expect doubted[0].center == 45 and doubted[0].reason == :fall_in_doubt
  expect distinct_counts(doubted) == [41, 50]

  kept = run(edit half, 36, (_, _) => 2500.0)[31..]
  expect kept[0].center == 45 and kept[0].reason == :lost_in_noise
  expect distinct_counts(kept) == [41, 49]
}

test "a doubt lasts while the response is lost in noise, and the center doesn't rise" {
  var climber = just_fallen()
  history = run(edit climber, 5000 - 96, (_, _) => 0.0)
  expect history[31].reason == :fall_in_doubt
  expect history.all(advice => advice.center == 45)
    and distinct_counts(history.last_items(4)) == [41, 50]
}

test "a finding for fewer workers ends a doubt, and is the first of a new row" {
  var climber = just_fallen()
  history = run(edit climber, 128, (_, workers) => 6000.0 - 100.0 * F64(workers))
  expect history.chunks(32).map(round => round[31].reason)
    == [:fall_in_doubt, :confirming, :confirming, :fewer_is_better]
  expect history[..127].all(advice => advice.center == 45)
    and distinct_counts(history[63..127]) == [41, 49]
}

test "a flat finding ends a doubt too" {
  var climber = just_fallen()
  history = run(edit climber, 32 + 512 + 4, (_, _) => 1000.0)
  expect distinct_counts(history[511..538]) == [41, 50] and history[543].reason == :confirming
  expect distinct_counts(history[543..]) == [41, 49]
}

test "going back from a fall isn't taken back, even if the pool then stops" {
  var climber = just_fallen()
  advice = run(edit climber, 64, needs_50)[63]
  expect advice.center == 50 and advice.reason == :fall_undone
  expect run(edit climber, 5000 - 160, (_, _) => 0.0).all(later => later.center == 50)
}

test "the longest fall is taken back at once, and each retry goes half as far" {
  var climber = up_to_256(start: 256)
  history = run(edit climber, 192, (_, workers) => ledge(1, workers))
  expect history[190].center == 91 and history[191].center == 46

  for stride in [22, 11, 5, 4, 4] {
    expect run(edit climber, 32, (_, _) => 0.0)[31].reason == :fall_in_doubt
    expect run(edit climber, 32, (_, workers) => ledge(91, workers))[31].center == 91
    expect run(edit climber, 96, (_, workers) => ledge(1, workers))[95].center == 91 - stride
  }
}

type Limit = Int where 2 <= it <= 200

test "no pool that works at its start is left stopped, wherever it deadlocks below that" (
  limit: Limit,
  headroom: u8,
  wobble_percent: Wobble,
  is_plateau: Bool,
) {
  start = limit + Int(headroom)
  var climber = starting_at(start, wobble_percent)
  var stopped_for = 0
  history = run(edit climber, 4000, (_, workers) => {
    if is_plateau { plateau(limit, workers) } else { ledge(limit, workers) }
  })

  // It takes 32 intervals to see what a fall cost, and the next may be on the wave's low side.
  for advice in history {
    stopped_for = if advice.workers < limit { stopped_for + 1 } else { 0 }
    expect stopped_for <= 33
  }
}

// The rest of this file has doubts in which the old center doesn't work either.

// In how many of the last 2,000 of 20,000 intervals the pool completes any work.
fn intervals_at_work(take climber: Climber, throughput: fn(Int, Int) -> F64) -> Int {
  var count = 0
  _ = run(edit climber, 20_000, (at, workers) => {
    completed = throughput(at, workers)
    if at >= 18_000 and completed > 0.0 { count += 1 }
    completed
  })

  count
}

test "a pool that works only between two limits gets back to work" {
  (start, wobble_percent, least, most) = each((70, 10, 68, 77), (40, 50, 35, 100))
  at_work = intervals_at_work(starting_at(start, wobble_percent), (_, workers) => {
    if least <= workers <= most { 100.0 * F64(workers) } else { 0.0 }
  })

  expect at_work >= 400
}

test "so does one whose limits come in the middle of a descent" {
  at_work = intervals_at_work(starting_at(400), (at, workers) => {
    if at < 160 or 200 <= workers <= 270 { 100_000.0 - 100.0 * F64(workers) } else { 0.0 }
  })

  expect at_work >= 400
}

type Start = Int where 4 <= it <= 400
type Margin = Int where 0 <= it <= 40

test "no pool that works at its first count is left stopped, between any two limits" (
  start: Start,
  below: Margin,
  above: Margin,
  wobble_percent: Wobble,
  gains_from_more: Bool,
) {
  var climber = starting_at(start, wobble_percent), stopped_for = 0
  first = climber.workers()
  _ = run(edit climber, 2048, (_, workers) => {
    is_working = first - below <= workers <= first + above

    // That's a round to see what a fall cost, one for the old center, and one for another count.
    stopped_for = if is_working { 0 } else { stopped_for + 1 }
    expect stopped_for <= 96
    if not is_working {
      0.0
    } else if gains_from_more {
      100.0 * F64(workers)
    } else {
      1e6 / F64(workers)
    }
  })
}

// What the counts that don't work still complete.
table Trickle | jobs: F64 | per_worker: F64 {
  nothing     | 0.0       | 0.0
  level       | 10_000.0  | 0.0
  rising      | 10_000.0  | 10.0
  falling     | 10_000.0  | -10.0
}

test "whatever the other counts do, a doubt leads back to the one that still works" (
  start: Start,
  wobble_percent: Wobble,
  trickle: Trickle,
  is_noisy: Bool,
  keeps_high_side: Bool,
  seed: u32,
) {
  var climber = starting_at(start, wobble_percent), rng = random.new(seed)
  ran = run(edit climber, 96, (_, workers) => 1e9 / F64(workers))[..4].map(advice => advice.workers)
  (low, high) = (ran[2], ran[0])

  // Where fewer do better, the first finding ends the doubt, so it tries only the better side.
  works = if keeps_high_side and trickle != :falling { high } else { low }
  history = run(edit climber, 192, (_, workers) => {
    jobs = if workers == works {
      1e9 / F64(workers)
    } else {
      trickle.jobs + trickle.per_worker * F64(workers)
    }

    if is_noisy { jobs * (1.0 + 0.02 * rng.normal()) } else { jobs }
  })

  if history[31].reason == :fall_in_doubt {
    expect history[31..].any(advice => advice.workers == works)
    expect climber.center >= start or history.any(advice => advice.reason == :fall_undone)
  }
}

test "after an outage of any length, the old center comes back with its first whole round" {
  outage = each(32..=200)
  var climber = starting_at(50)
  _ = run(edit climber, 96, falling)
  history = run(edit climber, outage.round_up(32) + 32, (at, workers) => {
    if at >= outage and workers >= 50 { 1000.0 } else { 0.0 }
  })

  expect history[31].reason == :fall_in_doubt and climber.center == 50
}

// The counts of each round after `fall_in_doubt`, in a pool that fell from 50 and ran 45 and 55.
fn rounds_in_doubt(rounds: Size, throughput: fn(Int) -> F64) -> List<List<Int>> {
  var climber = starting_at(50), ran = List<Int>()
  _ = run(edit climber, 96, falling)
  expect run(edit climber, 32, (_, _) => 0.0)[31].reason == :fall_in_doubt
  _ = run(edit climber, 32 * rounds, (_, workers) => {
    ran.push(workers)
    throughput(workers)
  })

  ran.chunks(32).map(round => Set.of(round).keys().sorted())
}

test "the old sides take turns for a trial, from a doubt's second round" {
  expect rounds_in_doubt(5, _ => 0.0)
    == [[41, 50], [41, 45, 50], [41, 50, 55], [41, 45, 50], [41, 50, 55]]
}

test "if the old low side is still on the wave, the old high side gets its trials" {
  var climber = Climber.new(Settings { min_workers: 45, max_workers: 1000, start: 50 })
  history =
    run(edit climber, 256, (at, workers) => if at < 96 { falling(at, workers) } else { 0.0 })
  expect moves(50, history) == [(96, 45)] and history[127].reason == :fall_in_doubt

  // Each advice is run in the interval after it.
  expect history[127..255].chunks(32).map(round => distinct_counts(round))
    == [[45, 50], [45, 50, 55], [45, 50, 55], [45, 50, 55]]
}

test "a count that does better in its trial stays, until it has taken the fall back" {
  expect rounds_in_doubt(4, workers => if workers == 45 { 5000.0 } else { 0.0 })
    == [[41, 50], [41, 45, 50], [41, 45], [45, 55]]
}

test "a count that worked is run before a finding for fewer ends the doubt" {
  expect rounds_in_doubt(2, workers => 6000.0 - 100.0 * F64(workers)) == [[41, 45, 50], [41, 49]]
}
