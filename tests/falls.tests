// Pools whose throughput collapses after a fall.
import climber { Climber, Settings }
import random
import ./pools { Wobble, run }

fn up_to_256(start: Int) -> Climber {
  Climber.new(Settings { min_workers: 1, max_workers: 256, start })
}

// Deadlocks with fewer than `limit` workers, and gains nothing from more.
fn plateau(limit: Int, workers: Int) -> F64 {
  if workers >= limit { 2000.0 } else { 0.0 }
}

// Deadlocks with fewer than `limit` workers, and does better all the way down to there.
fn ledge(limit: Int, workers: Int) -> F64 {
  if workers >= limit { F64(1_000_000 / workers) } else { 0.0 }
}

test "a fall that deadlocks the pool doesn't stop it for good" {
  var climber = up_to_256(start: 256)
  history = run(edit climber, 20_000, (_, workers) => plateau(24, workers))
  expect history[7166].center == 26 and history[7167].center == 21

  // Each advice is run in the interval after it.
  ran = history[7167..19_999]
  expect ran.sum(advice => plateau(24, advice.workers)) >= 1800.0 * F64(ran.size)
}

test "a pool that does better down to a limit keeps half of its best throughput" {
  limit = each(2..=59)
  noise = each(0.0, 0.05)
  var rng = random.new(limit), climber = up_to_256(start: 256), total = 0.0
  _ = run(edit climber, 4000, (at, workers) => {
    completed = ledge(limit, workers) * (1.0 + noise * rng.normal())
    if at >= 3000 { total += completed }
    completed
  })

  expect total / 1000.0 >= ledge(limit, limit) / 2.0
}

type Limit = Int where 2 <= it <= 200

test "no pool that works at its start is left stopped, wherever it deadlocks below that" (
  limit: Limit,
  headroom: u8,
  wobble_percent: Wobble,
  is_plateau: Bool,
) {
  start = limit + Int(headroom)
  var climber = Climber.new(Settings { min_workers: 1, max_workers: 1000, start, wobble_percent })
  var stopped_for = 0
  history = run(edit climber, 4000, (_, workers) => {
    if is_plateau { plateau(limit, workers) } else { ledge(limit, workers) }
  })

  // It takes 32 intervals to see what a fall cost, and the next may be on the wave's low side.
  for advice in history {
    stopped_for = if advice.workers < limit { stopped_for + 1 } else { 0 }
    expect stopped_for <= 33
  }
}
