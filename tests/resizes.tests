// Pools that lose work or time when their count changes.
import random
import ./pools { Entry, Outcome, hill, run_timed, starting_at }

// The share of its work that an interval loses, if it ran more workers than the last, or fewer.
data Cost { to_add: F64 = 0.0, to_drop: F64 = 0.0 }

fn Cost.of(self, workers: Int, earlier: Int) -> F64 {
  if workers > earlier { @to_add } else if workers < earlier { @to_drop } else { 0.0 }
}

// Returns the center after each report.
fn centers(start: Int, cost: Cost, throughput: fn(Int) -> F64) -> List<Int> {
  var climber = starting_at(start)
  history = run_timed(edit climber, 20_000, (_, workers, earlier) => Outcome {
    completed: throughput(workers) * (1.0 - cost.of(workers, earlier)),
  })

  history.map(entry => entry.advice.center)
}

test "a cost on dropping workers doesn't raise a pool whose workers add nothing" {
  noise = each(0.0, 0.01, 0.05)
  var rng = random.new(each(1..=3))
  expect centers(50, Cost { to_drop: 0.05 }, _ => 10_000.0 * (1.0 + noise * rng.normal()))
    .all(center => center <= 50)
}

test "a cost on dropping workers doesn't drive the center up from the peak" {
  expect centers(50, Cost { to_drop: 0.4 }, workers => hill(50, workers))
    .all(center => center <= 60)
}

test "a cost on adding workers doesn't sink a pool that needs more" {
  expect centers(50, Cost { to_add: 0.4 }, workers => 100.0 * F64(workers))
    .all(center => center >= 50)
}

test "a small cost on adding workers doesn't slow a climb" {
  expect centers(50, Cost { to_add: 0.05 }, workers => 100.0 * F64(workers))[599] == 1000
}
