// Noise doesn't move the center, and doesn't hide a response that's strong enough.
import random
import ./pools { hill, run, starting_at }

test "it finds the top through noise" {
  var rng = random.new(each(1..=8)), climber = starting_at(each(1, 500))
  history = run(edit climber, 4000, (_, workers) => hill(40, workers) * (1.0 + 0.05 * rng.normal()))
  expect history[3000..].all(advice => hill(40, advice.center) >= 0.95 * hill(40, 40))
}

test "through 5% noise, it soon gets near any peak, and keeps nearly all of its throughput" {
  var rng = random.new(1), waits = List<Int>(), shares = List<F64>()
  for best in [4, 12, 40, 120, 400] {
    for _ in 0..8 {
      var climber = starting_at(1)
      history = run(edit climber, 4000, (_, workers) => {
        100.0 * hill(best, workers) * (1.0 + 0.05 * rng.normal())
      })

      top = hill(best, best)
      waits.push(
        1 + (history.find_where(advice => hill(best, advice.center) >= 0.9 * top) else 4000)
      )
      shares.push(history[1999..3999].sum(advice => hill(best, advice.workers)) / 2000.0 / top)
    }
  }

  expect waits.sum() <= 550 * waits.size and shares.sum() >= 0.97 * F64(shares.size)
}

test "noise alone doesn't raise the center" {
  var rng = random.new(each(1..=8)), climber = starting_at(50)
  history = run(edit climber, 4096, (_, _) => 1000.0 + 200.0 * rng.normal())
  expect history.all(advice => advice.center <= 50 and advice.confidence <= 0.5)
  expect history[4095].reason == :lost_in_noise
}

test "loud noise doesn't wear the center down" {
  var rng = random.new(each(1..=4)), climber = starting_at(50)
  history = run(edit climber, 20_000, (_, _) => 1000.0 + 200.0 * rng.normal())
  expect history.all(advice => advice.center == 50)
}

test "noise of other kinds doesn't raise the center" {
  kind = each(0..4)
  var rng = random.new(each(1..=4)), climber = starting_at(50), level = 1e5
  history = run(edit climber, 4096, (_, _) => {
    level += 300.0 * rng.normal()
    match kind {
      0 => level                                           // A random walk.
      1 => 1000.0 * (2.0 * rng.normal()).exp()             // Rare, huge batches.
      2 => if rng.chance(0.3) { 1.0 } else { 0.0 }         // Less than a job in each interval.
      else => if rng.chance(0.02) { 0.0 } else { 1000.0 }  // Stalls.
    }
  })

  expect history.all(advice => advice.reason != :more_is_better)
}
