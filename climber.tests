import ./tests/pools { starting_at }

// Reports an interval in which the pool followed its advice and had work waiting.
fn Climber.report_busy(edit self, completed: Size) -> Advice {
  @report(Interval { completed, backlog: 1, workers: @workers() })
}

fn first_counts(settings: Settings, count: Size) -> List<Int> {
  var climber = Climber.new(settings), counts = List<Int>()
  for _ in 0..count {
    counts.push(climber.workers())
    _ = climber.report_busy(100)
  }

  counts
}

test "the count follows a square wave around the center" {
  settings = Settings { min_workers: 1, max_workers: 100, start: 50 }
  expect first_counts(settings, 8) == [45, 55, 55, 45, 45, 55, 55, 45]
  expect first_counts(Settings { ..settings, wobble_percent: 20 }, 2) == [40, 60]
  expect first_counts(Settings { ..settings, start: 4 }, 2) == [3, 5]
}

test "the wave turns over after a finding" {
  var climber = starting_at(50, max_workers: 100), counts = List<Int>()
  for _ in 0..40 {
    counts.push(climber.workers())
    _ = climber.report_busy(100 * climber.workers())
  }

  expect counts[28..] == [45, 55, 55, 45, 55, 45, 45, 55, 55, 45, 45, 55]
}

test "a bound cuts the wave short" {
  expect first_counts(Settings { min_workers: 30, max_workers: 99 }, 2) == [30, 33]
  expect first_counts(Settings { min_workers: 1, max_workers: 52, start: 50 }, 2) == [45, 52]
  expect first_counts(Settings { min_workers: 1, max_workers: 2 }, 2) == [1, 2]
}

test "the wave goes at most halfway down to none" {
  settings = Settings { min_workers: 1, max_workers: 100, start: 40, wobble_percent: 100 }
  expect first_counts(settings, 2) == [20, 80]
  expect first_counts(Settings { ..settings, start: 5 }, 2) == [3, 10]
  expect first_counts(Settings { ..settings, wobble_percent: 50 }, 2) == [20, 60]
}

test "a wave that's cut short doesn't make a slope look gentler" {
  var climber = Climber.new(Settings { min_workers: 1000, max_workers: 9999 })

  // From 1,000 to 1,100 workers, throughput rises 0.15% for each 1% more. That allows a full
  // wobble.
  for _ in 0..96 { _ = climber.report_busy(60_000 + 10 * climber.workers()) }
  expect climber.center == 1100
}

test "a wave that stops halfway down doesn't make a slope look gentler" {
  settings = Settings { min_workers: 1, max_workers: 9999, start: 1000, wobble_percent: 60 }
  var climber = Climber.new(settings)

  // From 500 to 1,600 workers, throughput rises 0.4% for each 1% more. That allows 400 workers.
  for _ in 0..96 { _ = climber.report_busy(1570 + climber.workers()) }
  expect climber.center == 1400
}

test "the confidence is that of the latest measurement, whatever the reason" {
  var climber = starting_at(50, max_workers: 100)
  for _ in 0..31 { _ = climber.report_busy(100 * climber.workers()) }
  clear = climber.report_busy(100 * climber.workers()).confidence
  expect clear > 0.99

  workers = climber.workers()
  expect climber.report(Interval { completed: 0, backlog: 0, workers }).confidence == clear
  expect climber.report(Interval { completed: 0, backlog: 1, workers: 0 }).confidence == clear
  for _ in 0..31 { expect climber.report_busy(5000).confidence == clear }
  expect climber.report_busy(5000).confidence == 0.0
}

test "a response that's lost in noise still has its confidence" {
  var climber = starting_at(50, max_workers: 100)
  for _ in 0..31 {
    _ = climber.report_busy(if climber.workers() > 50 { 101 } else { 100 })
  }

  // Each cycle differs by two jobs, where 10.2 / sqrt(8) would be clear.
  advice = climber.report_busy(100)
  expect advice.reason == :lost_in_noise and advice.confidence.is_near(4.0 / (4.0 + 13.005), 1e-9)
}

test "equal bounds leave one count" {
  var climber = Climber.new(Settings { min_workers: 7, max_workers: 7 })
  for completed in 0..100 {
    advice = climber.report_busy(completed)
    expect advice.workers == 7 and advice.reason == :no_room
  }
}

test "settings that make no sense are refused" {
  good = Settings { min_workers: 2, max_workers: 8 }
  expect Climber.new(Settings { ..good, min_workers: each(0, -1) }) fails :min_below_one
  expect Climber.new(Settings { ..good, max_workers: 1 }) fails :max_below_min
  expect Climber.new(Settings { ..good, start: each(1, 9) }) fails :start_out_of_bounds
  expect Climber.new(Settings { ..good, wobble_percent: each(0, 101) }) fails :wobble_out_of_range
}

test "a shed_after below one is refused, after the other checks" {
  bad = Settings { min_workers: 1, max_workers: 256, start: 50, shed_after: each(0, -1) }
  expect Climber.new(bad) fails :shed_after_below_one
  expect Climber.new(Settings { ..bad, min_workers: 0 }) fails :min_below_one
  expect Climber.new(Settings { ..bad, max_workers: 0 }) fails :max_below_min
  expect Climber.new(Settings { ..bad, start: 257 }) fails :start_out_of_bounds
  expect Climber.new(Settings { ..bad, wobble_percent: 0 }) fails :wobble_out_of_range
}

test "a maximum that's refused, or that's no change, leaves no trace" {
  var climber = Climber.new(Settings { min_workers: 10, max_workers: 55, start: 50, shed_after: 2 })
  for _ in 0..each(0, 1, 100) { _ = climber.report_busy(100 * climber.workers()) }
  for _ in 0..each(0, 3) {
    _ = climber.report(Interval { completed: 0, backlog: 0, workers: climber.workers() })
  }

  var untouched = copy climber
  expect climber.set_max_workers(9) fails :max_below_min
  climber.set_max_workers(55)
  expect climber.max_workers == 55 and climber.workers() == untouched.workers()
  for at in 0..200 {
    workers = untouched.workers()
    interval = Interval { completed: 100 * workers, backlog: if at < 2 { 0 } else { 1 }, workers }
    expect climber.report(interval) == untouched.report(interval)
  }
}

expect "{BadSettings.min_below_one}" == "min_workers must be at least 1"
expect "{BadSettings.max_below_min}" == "max_workers must be at least min_workers"
expect "{BadSettings.start_out_of_bounds}" == "start must be from min_workers to max_workers"
expect "{BadSettings.wobble_out_of_range}" == "wobble_percent must be from 1 to 100"
expect "{BadSettings.shed_after_below_one}" == "shed_after must be at least 1"

test "the wave waits while there's no backlog" {
  var climber = starting_at(50, max_workers: 100)
  for _ in 0..10 {
    advice = climber.report(Interval { completed: 100, backlog: 0, workers: 45 })
    expect advice.workers == 45 and advice.reason == :no_backlog
  }

  expect climber.report_busy(100).workers == 55
}

test "advice is repeated until it's applied" {
  var climber = starting_at(50, max_workers: 100)
  advice =
    climber.report(Interval { completed: 100, backlog: each(0, 9), workers: each(0, 44, 46, 500) })
  expect advice.workers == 45 and advice.reason == :not_applied
  expect climber.report_busy(100).workers == 55
}

test "a timer that runs late with more workers isn't taken for more throughput" {
  tick = each(1ms, 1us)
  var climber = starting_at(50, max_workers: 100)
  for _ in 0..2000 {
    ticks = 1000 + 4 * climber.workers()
    interval = Interval {
      completed: 7 * ticks,
      backlog: 1,
      workers: climber.workers(),
      length: ticks * tick,
    }

    expect climber.report(interval).center <= 50
  }
}

test "equal intervals give the same counts, whatever their length" {
  length = each(1us, 100ms, 24h)
  var timed = starting_at(5, max_workers: 100), untimed = starting_at(5, max_workers: 100)
  for _ in 0..2000 {
    workers = timed.workers()
    completed = min(workers, 30) / 2
    advice = timed.report(Interval { completed, backlog: 1, workers, length })
    expect advice.workers == untimed.report_busy(completed).workers
  }

  expect timed.center > 5
}
