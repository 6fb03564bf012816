// The advice keeps to its bounds, whatever is reported and however large they are.
import climber { Climber, Interval, Length, Settings }
import ./pools { hill, report_busy, run }

test "any intervals give a count in bounds and a confidence from 0 to 1" (
  work: List<(Size, Length)>,
  room: u8,
) {
  var climber = Climber.new(Settings { min_workers: 3, max_workers: 3 + Int(room) })
  for _ in 0..64 {
    for (completed, length) in work {
      advice =
        climber.report(Interval { completed, backlog: 1, workers: climber.workers(), length })
      expect 3 <= advice.workers <= 3 + Int(room) and 0.0 <= advice.confidence <= 1.0
    }
  }
}

test "the largest pool climbs to its bound" {
  max_workers = 1 << 56
  var climber =
    Climber.new(Settings { min_workers: 1, max_workers, wobble_percent: each(1, 10, 100) })
  _ = run(edit climber, 8000, (_, workers) => F64(workers))
  expect climber.center == max_workers
}

test "a maximum can be as large as an Int" {
  max_workers = Int.max_value()
  settings = Settings { min_workers: 1, max_workers, start: max_workers, wobble_percent: 100 }
  var climber = Climber.new(settings)
  history = run(edit climber, 96, (_, workers) => F64(workers) / 128.0)  // That fits in a Size.
  expect history[0].workers == max_workers and history[95].reason == :at_maximum
}

test "it stops at a bound, and says so" {
  var climber = Climber.new(Settings { min_workers: 10, max_workers: 20 })
  last = run(edit climber, 320, (_, workers) => hill(100, workers))[319]
  expect last.center == 20 and last.reason == :at_maximum and last.confidence > 0.5

  later = run(edit climber, 320, (_, workers) => hill(2, workers))[319]
  expect later.center == 10 and later.reason == :at_minimum and later.confidence > 0.5
}

test "equal bounds leave one count" {
  var climber = Climber.new(Settings { min_workers: 7, max_workers: 7 })
  for completed in 0..100 {
    advice = report_busy(edit climber, completed)
    expect advice.workers == 7 and advice.reason == :no_room
  }
}
