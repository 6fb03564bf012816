// Background load that has a rhythm of its own, such as a job that runs on a timer.
import math { tau }
import random
import ./pools { Delays, hill, report_busy, rising, run, starting_at }

test "a regular burst doesn't raise the center" {
  period = each(2..=64)
  for offset in 0..4 {
    var rng = random.new(period), climber = starting_at(50)
    history = run(edit climber, 1024, (at, _) => {
      burst = if (at + offset) % period == 0 { 500.0 } else { 0.0 }
      1000.0 + burst + 10.0 * rng.normal()
    })

    expect history.all(advice => advice.reason != :more_is_better)
  }
}

test "a regular swell doesn't raise the center" {
  period = each(2..=64)
  for offset in 0..4 {
    var rng = random.new(period), climber = starting_at(50)
    history = run(edit climber, 1024, (at, _) => {
      1000.0 + 300.0 * (tau * F64(at + offset) / F64(period)).sin() + 10.0 * rng.normal()
    })

    expect history.all(advice => advice.reason != :more_is_better)
  }
}

// README.md gives this limit. Four counted intervals and two delays make a cycle of ten.
test "only a swell with the period of a slow pool's wave raises its center" {
  period = each(3..=30)
  var has_risen = false
  for quarters in 0..4 * period {
    var climber = starting_at(50)
    history = run(
      edit climber,
      2500,
      (at, _) => 1000.0 + 300.0 * (tau * F64(4 * at + quarters) / F64(4 * period)).sin(),
      Delays { to_add: 3, to_drop: 3 },
    )

    if history.any(advice => advice.center > 50) { has_risen = true }
  }

  expect has_risen == (period == 10)
}

test "a swell that slips slowly against the wave doesn't raise the center" {
  period = F64(each(370..=430)) / 100.0
  var rng = random.new(1), climber = starting_at(50)
  history = run(edit climber, 4096, (at, _) => {
    1000.0 + 200.0 * (tau * F64(at) / period).sin() + 20.0 * rng.normal()
  })

  expect history.all(advice => advice.reason != :more_is_better)
}

test "it finds the top beside a loud swell" {
  period = each(3.0, 5.0, 7.0, 12.0, 60.0)
  var climber = starting_at(each(5, 200))
  _ = run(
    edit climber,
    8000,
    (at, workers) => hill(40, workers) * (1.0 + 0.4 * (tau * F64(at) / period).sin()),
  )
  expect hill(40, climber.center) >= 0.95 * hill(40, 40)
}

test "a background that copies the wave exactly doesn't move the center" {
  swing = each(-100.0, 100.0)
  var climber = starting_at(50)
  history =
    run(edit climber, 4000, (at, _) => if at % 4 is 1 | 2 { 1000.0 + swing } else { 1000.0 })
  expect history.all(advice => advice.center == 50)
}

// README.md gives this limit. A finding that follows a row moves the center by itself.
test "a background that copies the wave can move the center once, if it begins during a climb" {
  var climber = starting_at(50)
  expect run(edit climber, 128, rising)[127].center == 65
  history = run(edit climber, 4000, (at, _) => if at % 4 is 1 | 2 { 6500.0 } else { 4500.0 })
  expect history[31..].all(advice => advice.center == 85)
}

// README.md gives these two limits.
test "a regular empty interval can hold the center still" {
  period = each(8, 9, 12)
  var climber = starting_at(10)
  history = run(edit climber, 5000, (at, workers) => {
    if at % period == 0 { 0.0 } else { hill(50, workers).floor() }
  })

  expect history.all(advice => advice.center == 10)
}

test "a second climber on the same work and timer passes for a response" {
  var first = starting_at(50), second = starting_at(50)
  centers = List.filled_by(384, _ => {
    completed = 100 * second.workers()
    (report_busy(edit first, completed).center, report_busy(edit second, completed).center)
  })

  expect centers[95] == (55, 55) and centers[383] == (1000, 1000)
}
