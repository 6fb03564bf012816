// The wave, the confidence and the settings. The other rules each have a file in tests/.
import ./tests/pools { report_busy, starting_at }

fn first_counts(settings: Settings, count: Size) -> List<Int> {
  var climber = Climber.new(settings), counts = List<Int>()
  for _ in 0..count {
    counts.push(climber.workers())
    _ = report_busy(edit climber, 100)
  }

  counts
}

test "the count follows a square wave around the center" {
  settings = Settings { min_workers: 1, max_workers: 100, start: 50 }
  expect first_counts(settings, 8) == [45, 55, 55, 45, 45, 55, 55, 45]
  expect first_counts(Settings { ..settings, wobble_percent: 20 }, 2) == [40, 60]
  expect first_counts(Settings { ..settings, start: 4 }, 2) == [3, 5]
}

test "the wave turns over after a finding" {
  var climber = starting_at(50, max_workers: 100), counts = List<Int>()
  for _ in 0..40 {
    counts.push(climber.workers())
    _ = report_busy(edit climber, 100 * climber.workers())
  }

  expect counts[28..] == [45, 55, 55, 45, 55, 45, 45, 55, 55, 45, 45, 55]
}

test "a bound cuts the wave short" {
  expect first_counts(Settings { min_workers: 30, max_workers: 99 }, 2) == [30, 33]
  expect first_counts(Settings { min_workers: 1, max_workers: 52, start: 50 }, 2) == [45, 52]
  expect first_counts(Settings { min_workers: 1, max_workers: 2 }, 2) == [1, 2]
}

test "the wave goes at most halfway down to none" {
  settings = Settings { min_workers: 1, max_workers: 100, start: 40, wobble_percent: 100 }
  expect first_counts(settings, 2) == [20, 80]
  expect first_counts(Settings { ..settings, start: 5 }, 2) == [3, 10]
  expect first_counts(Settings { ..settings, wobble_percent: 50 }, 2) == [20, 60]
}

test "a wave that's cut short doesn't make a slope look gentler" {
  var climber = Climber.new(Settings { min_workers: 1000, max_workers: 9999 })

  // From 1,000 to 1,100 workers, throughput rises 0.15% for each 1% more. That allows a full
  // wobble.
  for _ in 0..96 {
    _ = report_busy(edit climber, 60_000 + 10 * climber.workers())
  }

  expect climber.center == 1100
}

test "a wave that stops halfway down doesn't make a slope look gentler" {
  settings = Settings { min_workers: 1, max_workers: 9999, start: 1000, wobble_percent: 60 }
  var climber = Climber.new(settings)

  // From 500 to 1,600 workers, throughput rises 0.4% for each 1% more. That allows 400 workers.
  for _ in 0..96 { _ = report_busy(edit climber, 1570 + climber.workers()) }
  expect climber.center == 1400
}

test "the confidence is that of the latest measurement, whatever the reason" {
  var climber = starting_at(50, max_workers: 100)
  for _ in 0..31 { _ = report_busy(edit climber, 100 * climber.workers()) }
  clear = report_busy(edit climber, 100 * climber.workers()).confidence
  expect clear > 0.99

  workers = climber.workers()
  expect climber.report(Interval { completed: 0, backlog: 0, workers }).confidence == clear
  expect climber.report(Interval { completed: 0, backlog: 1, workers: 0 }).confidence == clear
  for _ in 0..31 { expect report_busy(edit climber, 5000).confidence == clear }
  expect report_busy(edit climber, 5000).confidence == 0.0
}

test "a response that's lost in noise still has its confidence" {
  var climber = starting_at(50, max_workers: 100)
  for _ in 0..31 {
    _ = report_busy(edit climber, if climber.workers() > 50 { 101 } else { 100 })
  }

  // Each cycle differs by two jobs, where 10.2 / sqrt(8) would be clear.
  advice = report_busy(edit climber, 100)
  expect advice.reason == :lost_in_noise and advice.confidence.is_near(4.0 / (4.0 + 13.005), 1e-9)
}

test "settings that make no sense are refused" {
  good = Settings { min_workers: 2, max_workers: 8 }
  expect Climber.new(Settings { ..good, min_workers: each(0, -1) }) fails :min_below_one
  expect Climber.new(Settings { ..good, max_workers: 1 }) fails :max_below_min
  expect Climber.new(Settings { ..good, start: each(1, 9) }) fails :start_out_of_bounds
  expect Climber.new(Settings { ..good, wobble_percent: each(0, 101) }) fails :wobble_out_of_range
}

test "a shed_after below one is refused, after the other checks" {
  bad = Settings { min_workers: 1, max_workers: 256, start: 50, shed_after: each(0, -1) }
  expect Climber.new(bad) fails :shed_after_below_one
  expect Climber.new(Settings { ..bad, min_workers: 0 }) fails :min_below_one
  expect Climber.new(Settings { ..bad, max_workers: 0 }) fails :max_below_min
  expect Climber.new(Settings { ..bad, start: 257 }) fails :start_out_of_bounds
  expect Climber.new(Settings { ..bad, wobble_percent: 0 }) fails :wobble_out_of_range
}

expect "{BadSettings.min_below_one}" == "min_workers must be at least 1"
expect "{BadSettings.max_below_min}" == "max_workers must be at least min_workers"
expect "{BadSettings.start_out_of_bounds}" == "start must be from min_workers to max_workers"
expect "{BadSettings.wobble_out_of_range}" == "wobble_percent must be from 1 to 100"
expect "{BadSettings.shed_after_below_one}" == "shed_after must be at least 1"
