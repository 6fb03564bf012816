// Pools whose throughput collapses, after a rise or without one.
import climber { Climber, Settings }
import ./pools { run }

fn up_to_256(start: Int = 1) -> Climber {
  Climber.new(Settings { min_workers: 1, max_workers: 256, start })
}

// Each worker completes 100 jobs, but above `limit` workers the whole pool completes only `left`.
fn cliff(limit: Int, workers: Int, left: F64 = 0.0) -> F64 {
  if workers <= limit { 100.0 * F64(workers) } else { left }
}

test "a rise that deadlocks the pool is taken back" {
  var climber = up_to_256()
  history = run(edit climber, 20_000, (_, workers) => cliff(20, workers))
  expect history[318].center == 19
  expect history[319..351].all(advice => advice.center == 28)
  expect history[351].center == 19
  expect history[351..447].all(advice => advice.center <= 19)
  expect history.sum(advice => cliff(20, advice.workers)) >= 1200.0 * 20_000.0
}

test "no pool is left stopped for more than 32 intervals, wherever it deadlocks" (
  below_start: u8,
  headroom: u8,
  wobble: u8,
) {
  start = 1 + Int(below_start)
  limit = start + Int(headroom)
  wobble_percent = 1 + Int(wobble) % 100
  var climber = Climber.new(Settings { min_workers: 1, max_workers: 1000, start, wobble_percent })
  var stopped_for = 0
  for advice in run(edit climber, 2000, (_, workers) => cliff(limit, workers)) {
    stopped_for = if advice.workers > limit { stopped_for + 1 } else { 0 }
    expect stopped_for <= 32
  }
}
