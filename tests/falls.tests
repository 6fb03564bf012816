// Pools whose throughput collapses after a fall.
import climber { Interval }
import random
import ./pools { Wobble, distinct_counts, just_fallen, needs_50, run, starting_at, up_to_256 }

// Deadlocks with fewer than `limit` workers, and gains nothing from more.
fn plateau(limit: Int, workers: Int) -> F64 {
  if workers >= limit { 2000.0 } else { 0.0 }
}

// Deadlocks with fewer than `limit` workers, and does better all the way down to there.
fn ledge(limit: Int, workers: Int) -> F64 {
  if workers >= limit { F64(1_000_000 / workers) } else { 0.0 }
}

test "a plateau that ends in a deadlock doesn't stop the pool" {
  var climber = up_to_256(start: 256)
  history = run(edit climber, 20_000, (_, workers) => plateau(24, workers))
  expect history.all(advice => advice.center >= 24)

  // Each advice is run in the interval after it.
  ran = history[7167..19_999]
  expect ran.sum(advice => plateau(24, advice.workers)) >= 1800.0 * F64(ran.size)
}

// Its limit goes up just as `no_gain` lowers the center from 50.
fn moving_limit(at: Int, workers: Int) -> F64 {
  plateau(if at < 1536 { 24 } else { 50 }, workers)
}

test "a fall that deadlocks the pool doesn't stop it for good" {
  var climber = up_to_256(start: 50)
  history = run(edit climber, 1600, moving_limit)
  expect history[1534].center == 50 and history[1535].center == 45
  expect history[1567].center == 45 and history[1567].reason == :fall_in_doubt
  expect history[1567..1599].all(advice => advice.workers is 41 | 50)
  expect history[1599].center == 50 and history[1599].reason == :fall_undone
  expect history[1599].confidence > 0.5

  later = run(edit climber, 1536, (_, workers) => plateau(24, workers))
  expect later[..1535].all(advice => advice.center == 50) and later[1535].center == 48
}

test "idle and unapplied intervals change nothing before, in or after a doubt" {
  var plain = up_to_256(start: 50), interrupted = up_to_256(start: 50)
  for at, expected in run(edit plain, 20_000, moving_limit) {
    workers = interrupted.workers()
    _ = interrupted.report(Interval { completed: 0, backlog: 0, workers })
    _ = interrupted.report(Interval { completed: 0, backlog: 100, workers: workers + 1 })
    expect run(edit interrupted, 1, (_, ran) => moving_limit(at, ran)) == [expected]
  }
}

test "a pool that does better down to a limit keeps half of its best throughput" {
  limit = each(2..=59)
  noise = each(0.0, 0.05)
  var rng = random.new(limit), climber = up_to_256(start: 256), total = 0.0
  _ = run(edit climber, 4000, (at, workers) => {
    completed = ledge(limit, workers) * (1.0 + noise * rng.normal())
    if at >= 3000 { total += completed }
    completed
  })

  expect total / 1000.0 >= ledge(limit, limit) / 2.0
}

test "just under half is doubted, and exactly half isn't" {
  var under = just_fallen(), half = just_fallen()
  doubted = run(edit under, 36, (_, _) => 2499.0)[31..]
  expect doubted[0].center == 45 and doubted[0].reason == :fall_in_doubt
  expect distinct_counts(doubted) == [41, 50]

  kept = run(edit half, 36, (_, _) => 2500.0)[31..]
  expect kept[0].center == 45 and kept[0].reason == :lost_in_noise
  expect distinct_counts(kept) == [41, 49]
}

test "a doubt lasts while the response is lost in noise, and the center doesn't rise" {
  var climber = just_fallen()
  history = run(edit climber, 5000 - 96, (_, _) => 0.0)
  expect history[31].reason == :fall_in_doubt
  expect history.all(advice => advice.center == 45)
    and distinct_counts(history.last_items(4)) == [41, 50]
}

test "a finding for fewer workers ends a doubt, and is the first of a new row" {
  var climber = just_fallen()
  history = run(edit climber, 128, (_, workers) => 6000.0 - 100.0 * F64(workers))
  expect history.chunks(32).map(round => round[31].reason)
    == [:fall_in_doubt, :confirming, :confirming, :fewer_is_better]
  expect history[..127].all(advice => advice.center == 45)
    and distinct_counts(history[63..127]) == [41, 49]
}

test "a flat finding ends a doubt too" {
  var climber = just_fallen()
  history = run(edit climber, 32 + 512 + 4, (_, _) => 1000.0)
  expect distinct_counts(history[511..538]) == [41, 50] and history[543].reason == :confirming
  expect distinct_counts(history[543..]) == [41, 49]
}

test "going back from a fall isn't taken back, even if the pool then stops" {
  var climber = just_fallen()
  advice = run(edit climber, 64, needs_50)[63]
  expect advice.center == 50 and advice.reason == :fall_undone
  expect run(edit climber, 5000 - 160, (_, _) => 0.0).all(later => later.center == 50)
}

test "the longest fall is taken back at once, and each retry goes half as far" {
  var climber = up_to_256(start: 256)
  history = run(edit climber, 192, (_, workers) => ledge(1, workers))
  expect history[190].center == 91 and history[191].center == 46

  for stride in [22, 11, 5, 4, 4] {
    expect run(edit climber, 32, (_, _) => 0.0)[31].reason == :fall_in_doubt
    expect run(edit climber, 32, (_, workers) => ledge(91, workers))[31].center == 91
    expect run(edit climber, 96, (_, workers) => ledge(1, workers))[95].center == 91 - stride
  }
}

type Limit = Int where 2 <= it <= 200

test "no pool that works at its start is left stopped, wherever it deadlocks below that" (
  limit: Limit,
  headroom: u8,
  wobble_percent: Wobble,
  is_plateau: Bool,
) {
  start = limit + Int(headroom)
  var climber = starting_at(start, wobble_percent)
  var stopped_for = 0
  history = run(edit climber, 4000, (_, workers) => {
    if is_plateau { plateau(limit, workers) } else { ledge(limit, workers) }
  })

  // It takes 32 intervals to see what a fall cost, and the next may be on the wave's low side.
  for advice in history {
    stopped_for = if advice.workers < limit { stopped_for + 1 } else { 0 }
    expect stopped_for <= 33
  }
}
