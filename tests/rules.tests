// The rules in NOTES.md, tried on odd input and on pools that are less tidy than a formula.
import climber { Climber, Interval, Length, Settings }
import random
import ./pools { Queue, hill, run, starting_at }

test "any intervals give a count in bounds and a confidence from 0 to 1" (
  work: List<(Size, Length)>,
  room: u8,
) {
  var climber = Climber.new(Settings { min_workers: 3, max_workers: 3 + Int(room) })
  for _ in 0..64 {
    for (completed, length) in work {
      advice =
        climber.report(Interval { completed, backlog: 1, workers: climber.workers(), length })
      expect 3 <= advice.workers <= 3 + Int(room) and 0.0 <= advice.confidence <= 1.0
    }
  }
}

test "the largest pool climbs to its bound" {
  max_workers = 1 << 56
  var climber =
    Climber.new(Settings { min_workers: 1, max_workers, wobble_percent: each(1, 10, 100) })
  _ = run(edit climber, 8000, (_, workers) => F64(workers))
  expect climber.center == max_workers
}

test "a maximum can be as large as an Int" {
  max_workers = Int.max_value()
  settings = Settings { min_workers: 1, max_workers, start: max_workers, wobble_percent: 100 }
  var climber = Climber.new(settings)
  history = run(edit climber, 96, (_, workers) => F64(workers) / 128.0)  // That fits in a Size.
  expect history[0].workers == max_workers and history[95].reason == :at_maximum
}

test "idle and unapplied intervals don't change later advice" (seed: u32) {
  var rng = random.new(seed), plain = starting_at(5), interrupted = starting_at(5)
  for expected in run(edit plain, 500, (_, workers) => hill(40, workers)) {
    workers = interrupted.workers()

    // These would make more workers look far better, if they were counted.
    while rng.chance(0.5) {
      ran = workers + rng.below(3)
      backlog = if ran == workers { 0 } else { rng.below(9) }
      expect interrupted.report(Interval {
        completed: ran * 1_000_000,
        backlog,
        workers: ran,
      }).workers == workers
    }

    expect run(edit interrupted, 1, (_, ran) => hill(40, ran)) == [expected]
  }
}

test "a pool with a queue grows until it keeps up, and no further" {
  var rng = random.new(each(1..=4)), climber = starting_at(1), queue = Queue {}
  for at in 0..5000 {
    queue.left = min(queue.left, 5000)  // Callers give up on a long queue.
    arrivals = rng.between(1800, 2200)
    advice = queue.run(edit climber, arrivals, per_worker: rng.between(95, 105)).advice

    // The work needs 20 workers, and one stride is at most half of the center.
    expect advice.center <= 33
    if at > 2000 { expect queue.left < 1000 }
  }
}

test "a pool that takes an interval to apply its advice still finds the top" {
  var climber = starting_at(1), workers = 1
  for _ in 0..3000 {
    advised = climber.workers()
    completed = hill(40, workers).to_int_clamped(0, 1 << 56)
    _ = climber.report(Interval { completed, backlog: 1, workers })
    workers = advised
  }

  expect hill(40, climber.center) >= 0.98 * hill(40, 40)
}

test "jobs that run on into the next interval don't hide the top" {
  var climber = starting_at(each(1, 500)), earlier = 1
  _ = run(
    edit climber,
    3000,
    (_, workers) => (hill(40, replace(edit earlier, workers)) + hill(40, workers)) / 2.0,
  )
  expect hill(40, climber.center) >= 0.98 * hill(40, 40)
}

test "noise of other kinds doesn't raise the center" {
  kind = each(0..4)
  var rng = random.new(each(1..=4)), climber = starting_at(50), level = 1e5
  history = run(edit climber, 4096, (_, _) => {
    level += 300.0 * rng.normal()
    match kind {
      0 => level                                           // A random walk.
      1 => 1000.0 * (2.0 * rng.normal()).exp()             // Rare, huge batches.
      2 => if rng.chance(0.3) { 1.0 } else { 0.0 }         // Less than a job in each interval.
      else => if rng.chance(0.02) { 0.0 } else { 1000.0 }  // Stalls.
    }
  })

  expect history.all(advice => advice.reason != :more_is_better)
}
