// Pools that lose work or time when their count changes.
import climber { Interval }
import random
import ./pools { Entry, Outcome, Wobble, falling, hill, rising, run_timed, starting_at }

// The share of its work that an interval loses, if it ran more workers than the last, or fewer.
data Cost { to_add: F64 = 0.0, to_drop: F64 = 0.0 }

fn Cost.of(self, workers: Int, earlier: Int) -> F64 {
  if workers > earlier { @to_add } else if workers < earlier { @to_drop } else { 0.0 }
}

// Returns the center after each report.
fn centers(start: Int, cost: Cost, throughput: fn(Int) -> F64) -> List<Int> {
  var climber = starting_at(start)
  history = run_timed(edit climber, 20_000, (_, workers, earlier) => Outcome {
    completed: throughput(workers) * (1.0 - cost.of(workers, earlier)),
  })

  history.map(entry => entry.advice.center)
}

test "a cost on dropping workers doesn't raise a pool whose workers add nothing" {
  noise = each(0.0, 0.01, 0.05)
  var rng = random.new(each(1..=3))
  expect centers(50, Cost { to_drop: 0.05 }, _ => 10_000.0 * (1.0 + noise * rng.normal()))
    .all(center => center <= 50)
}

test "a cost on dropping workers doesn't drive the center up from the peak" {
  expect centers(50, Cost { to_drop: 0.4 }, workers => hill(50, workers))
    .all(center => center <= 60)
}

test "a cost on adding workers doesn't sink a pool that needs more" {
  expect centers(50, Cost { to_add: 0.4 }, workers => 100.0 * F64(workers))
    .all(center => center >= 50)
}

test "a small cost on adding workers doesn't slow a climb" {
  expect centers(50, Cost { to_add: 0.05 }, workers => 100.0 * F64(workers))[599] == 1000
}

type Percent = Int where 0 <= it <= 100
type Noise = Int where 0 <= it <= 10
type Start = Int where 10 <= it <= 500

// What more workers do to throughput, when the count is held.
table Slope | power: F64 {
  level     | 0.0
  rising    | 1.0
  falling   | -1.0
}

// A resize loses a share of the interval's work, or stalls it for a share of ten seconds.
data Pool { slope: Slope, to_add: Percent, to_drop: Percent, stalls: Bool, noise_percent: Noise }

fn Pool.outcome(self, workers: Int, earlier: Int, edit rng: random.Rng) -> Outcome {
  noise = F64(@noise_percent) / 100.0 * rng.normal()
  completed = 1e7 * F64(workers).pow(@slope.power) * (1.0 + noise)
  cost = Cost { to_add: F64(@to_add) / 100.0, to_drop: F64(@to_drop) / 100.0 }.of(workers, earlier)
  if @stalls {
    Outcome { completed, seconds: 1.0 + 10.0 * cost }
  } else {
    Outcome { completed: completed * (1.0 - cost) }
  }
}

fn Pool.expect_true_reasons(self, history: [Entry]) {
  for Entry { advice, .. } in history {
    expect @slope == :rising or advice.reason is not :more_is_better | :at_maximum
    expect @slope == :falling or advice.reason != :fewer_is_better
  }
}

test "whatever a resize costs, the center only follows what the workers add" (
  pool: Pool,
  start: Start,
  wobble_percent: Wobble,
  seed: u32,
) {
  var climber = starting_at(start, wobble_percent)
  var rng = random.new(seed)
  history =
    run_timed(edit climber, 2048, (_, workers, earlier) => pool.outcome(workers, earlier, edit rng))
  pool.expect_true_reasons(history)
  if pool.slope == :rising { expect history.all(entry => entry.advice.center >= start) }
}

test "nor does it follow the resizes that a changing maximum brings" (pool: Pool, seed: u32) {
  maxima = each([52, 55, 52, 55], [55, 52, 55, 52], [55, 55, 52, 55], [52, 55, 55, 55])
  var climber = starting_at(50), rng = random.new(seed), ran = climber.workers()
  for at in 0..512 {
    climber.set_max_workers(maxima[at % 4])
    pool.expect_true_reasons(run_timed(edit climber, 1, (_, workers, _) => {
      pool.outcome(workers, replace(edit ran, workers), edit rng)
    }))
  }
}

test "a cost that's small, or the same both ways, leaves the peak to be found" (start: Start) {
  cost = each(Cost { to_add: 0.03 }, Cost { to_drop: 0.03 }, Cost { to_add: 0.2, to_drop: 0.2 })
  var climber = starting_at(start)
  _ = run_timed(edit climber, 2048, (_, workers, earlier) => Outcome {
    completed: hill(50, workers) * (1.0 - cost.of(workers, earlier)),
  })

  expect hill(50, climber.center) >= 0.97 * hill(50, 50)
}

// One finding is enough to take a fall back.
test "a cost doesn't hide a drift from a doubt, in a pool that's slow to add workers" {
  cost = each(0.0, 100.0, 300.0, 500.0, 2000.0)
  var climber = starting_at(50), now = 0.0
  _ = run_timed(edit climber, 96, (_, workers, _) => Outcome { completed: 1e6 / F64(workers) })
  history = run_timed(edit climber, 1024, (_, workers, earlier) => {
    now += if workers > earlier { 4.0 } else { 1.0 }
    Outcome { completed: 5000.0 + 10.0 * now - if workers == earlier { 0.0 } else { cost } }
  })

  expect history[31].advice.reason == :fall_in_doubt
  expect history.all(entry => entry.advice.center <= 45)
}

test "a cost that's lost in the noise doesn't make a gentle slope look flat" {
  var climber = starting_at(50), rng = random.new(each(1..=4))
  history = run_timed(edit climber, 20_000, (_, workers, earlier) => Outcome {
    completed: 1e4 * F64(workers).pow(0.1)
      * (1.0 + 0.06 * rng.normal() - Cost { to_add: 0.04 }.of(workers, earlier)),
  })

  expect history.all(entry => entry.advice.center >= 50)
}

// One stray finding can take a fall back, or add a move to a climb.
test "a large cost gives noise hardly more stray findings than it gets alone" {
  var climber = starting_at(50), rng = random.new(1)
  history = run_timed(edit climber, 5000 * 32, (_, workers, earlier) => Outcome {
    completed: 1e4 * (1.0 + 0.02 * rng.normal() - Cost { to_drop: 0.4 }.of(workers, earlier)),
  })

  expect history.count(entry => entry.advice.reason == :confirming) <= 2
}

// README.md gives these two limits, and what to do about each.
test "a cost that lasts two intervals passes for a response, unless the first is left out" {
  is_left_out = each(false, true)
  var climber = starting_at(50), ran = climber.workers(), slow_for = 0
  for _ in 0..2000 {
    workers = climber.workers()
    if workers < ran { slow_for = 2 }
    reported = if is_left_out and slow_for == 2 { ran } else { workers }
    completed = if slow_for > 0 { 9500 } else { 10_000 }
    _ = climber.report(Interval { completed, backlog: 100, workers: reported })
    ran = workers
    slow_for = max(slow_for - 1, 0)
  }

  expect climber.center == if is_left_out { 50 } else { 1000 }
}

test "a cost that outweighs the response holds the center still, unless the wave is wider" {
  wobble_percent = each(10, 25)
  var climber = starting_at(50, wobble_percent)
  history = run_timed(edit climber, 2000, (_, workers, earlier) => Outcome {
    completed: 100.0 * F64(workers) * (1.0 - Cost { to_add: 0.4 }.of(workers, earlier)),
  })

  expect history.any(entry => entry.advice.center > 50) == (wobble_percent == 25)
}
