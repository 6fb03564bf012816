// Workloads that drift steadily, in pools that take time to change their count.
import ./pools { Delays, run_slowly, starting_at }

test "growing throughput doesn't raise a pool that's slow to add workers" {
  var climber = starting_at(50)
  delays = Delays { to_add: each(1, 3) }
  history = run_slowly(edit climber, 2000, delays, (at, _) => 10_000.0 + 10.0 * F64(at + 1))
  expect history.all(advice => advice.center <= 50)
}

test "shrinking throughput doesn't raise a pool that's slow to drop workers" {
  var climber = starting_at(50)
  delays = Delays { to_drop: each(1, 3) }
  history = run_slowly(edit climber, 2000, delays, (at, _) => 40_000.0 - 10.0 * F64(at + 1))
  expect history.all(advice => advice.center <= 50)
}

test "a slow pool climbs a real slope during a drift" {
  var climber = starting_at(50)
  delays = Delays { to_add: each(1, 3) }
  _ = run_slowly(edit climber, 1000, delays, (at, workers) => F64((1001 + at) * workers))
  expect climber.center == 1000
}
