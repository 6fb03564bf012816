// The center finds the peak and follows it, in moves of the right length.
import climber { Climber, Settings }
import random
import ./pools { Wobble, hill, ridge, rising, run, starting_at }

test "it finds the top of a hill, from below or above, and stays there" {
  best = each(4, 24, 300)
  var climber = starting_at(each(1, 1000))
  history = run(edit climber, 3000, (_, workers) => hill(best, workers))
  expect history[1000..].all(advice => hill(best, advice.center) >= 0.96 * hill(best, best))
}

test "the widest wave doesn't carry the center away from the top" {
  settings = Settings { min_workers: 1, max_workers: 1000, start: 40, wobble_percent: 100 }
  var climber = Climber.new(settings)
  history = run(edit climber, 3000, (_, workers) => hill(40, workers))
  expect history.all(advice => 20 <= advice.center <= 80)
}

type Best = Int where 1 <= it <= 300
type Start = Int where 1 <= it <= 1000

test "any wobble that's accepted ends up near the top, with most of its throughput" (
  best: Best,
  start: Start,
  wobble_percent: Wobble,
) {
  var climber = starting_at(start, wobble_percent)
  history = run(edit climber, 3000, (_, workers) => 1000.0 * hill(best, workers))[1500..]
  expect history.all(advice => best / 2 <= advice.center <= best * 2)
  expect history.sum(advice => hill(best, advice.workers)) >= 0.75 * 1500.0 * hill(best, best)
}

test "it settles at a sharp peak, and doesn't keep jumping over it" {
  best = each(10, 37, 100, 400)
  var climber = starting_at(each(1, 1000))
  history = run(edit climber, 3000, (_, workers) => ridge(best, workers))
  expect history[1000..].all(advice => (advice.center - best).abs() <= max(1, best / 8))
}

test "it follows the peak when the workload changes" {
  var rng = random.new(each(1..=4)), climber = starting_at(1)
  for best in [20, 150, 8, 60] {
    _ = run(edit climber, 2500, (_, workers) => hill(best, workers) * (1.0 + 0.03 * rng.normal()))
    expect hill(best, climber.center) >= 0.95 * hill(best, best)
  }
}

test "it finds the top while the work slowly gets harder and easier" {
  var climber = starting_at(1)
  _ = run(
    edit climber,
    3000,
    (at, workers) => hill(40, workers) * (1.0 + 0.5 * (F64(at) / 50.0).sin()),
  )
  expect hill(40, climber.center) >= 0.98 * hill(40, 40)
}

test "the center moves once a finding is confirmed, and then after every round" {
  var climber = starting_at(50)
  history = run(edit climber, 128, rising)
  expect history[..31].all(advice => advice.reason == :measuring and advice.confidence == 0.0)
  expect history[31].reason == :confirming and history[31].confidence > 0.99
  expect history[32].reason == :measuring and history[32].confidence == history[31].confidence
  expect history[..95].all(advice => advice.center == 50)
  expect history[95].reason == :more_is_better and history[95].center == 55
  expect history[127].reason == :more_is_better and history[127].center == 65
}

test "a gentle slope shortens a move" {
  // Throughput rises 0.075% for each 1% more workers, which allows 7 workers of the wobble's 10.
  var climber = starting_at(100)
  _ = run(edit climber, 96, (_, workers) => 92_500.0 + 75.0 * F64(workers))
  expect climber.center == 107
}

test "a turn goes half as far as the last move, even if the row started over in between" {
  var climber = starting_at(100)
  history = run(edit climber, 160, rising)
  expect history[158].center == 130 and history[159].center == 170

  // One job more on the wave's low side leans against the findings so far.
  leaning = run(edit climber, 32, (at, workers) => if at < 2 and workers < 170 {
    13_001.0
  } else {
    13_000.0
  })

  expect leaning[31].reason == :lost_in_noise

  _ = run(edit climber, 96, (_, workers) => 30_000.0 - 100.0 * F64(workers))
  expect climber.center == 150
}

// README.md gives this limit.
test "the wave gets little from a peak that's one count wide" {
  var climber = starting_at(1)
  history = run(edit climber, 20_000, (_, workers) => if workers == 2 { 2000.0 } else { 1000.0 })
  expect climber.center == 2
  expect history.count(advice => advice.workers == 2) < history.size / 10
}
