// Pools that apply their advice late, or whose throughput follows the count late.
import climber { Interval }
import random
import ./pools { Wobble, counts, hill, run, starting_at }

test "a pool whose jobs finish one interval late isn't worn down" {
  var climber = starting_at(30), earlier = 30
  history = run(edit climber, 10_000, (_, workers) => hill(40, replace(edit earlier, workers)))
  expect climber.center == 30
  expect history.all(advice => advice.reason is :measuring | :lost_in_noise)
}

type Start = Int where 2 <= it <= 500
type Noise = Int where 0 <= it <= 20

test "workers that all pull their weight are never said to add nothing, however late it shows" (
  start: Start,
  wobble_percent: Wobble,
  noise_percent: Noise,
  seed: u32,
) {
  // The wave repeats after four intervals, so longer delays look like these.
  half_intervals = each(0..8)
  var climber = starting_at(start, wobble_percent)
  var rng = random.new(seed), counts = List.filled(4, Int(start))
  history = run(edit climber, 1600, (_, workers) => {
    counts.insert(0, workers)
    counts.truncate(5)
    delayed = counts[half_intervals / 2] + counts[(half_intervals + 1) / 2]
    50.0 * F64(delayed) * (1.0 + F64(noise_percent) / 100.0 * rng.normal())
  })

  expect history.all(advice => advice.reason != :no_gain)

  // With a longer delay, the response can look reversed.
  if half_intervals <= 2 { expect history.all(advice => advice.center >= start) }
}

test "a pool that takes an interval to apply its advice still finds the top" {
  var climber = starting_at(1), workers = 1
  for _ in 0..3000 {
    advised = climber.workers()
    completed = hill(40, workers).to_int_clamped(0, 1 << 56)
    _ = climber.report(Interval { completed, backlog: 1, workers })
    workers = advised
  }

  expect hill(40, climber.center) >= 0.98 * hill(40, 40)
}

test "jobs that run on into the next interval don't hide the top" {
  var climber = starting_at(each(1, 500)), earlier = 1
  _ = run(
    edit climber,
    3000,
    (_, workers) => (hill(40, replace(edit earlier, workers)) + hill(40, workers)) / 2.0,
  )
  expect hill(40, climber.center) >= 0.98 * hill(40, 40)
}
