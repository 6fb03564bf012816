// Idle and unapplied intervals are left out. shedding.tests has those of a pool that sheds.
import climber { Interval }
import random
import ./pools { hill, report_busy, run, starting_at }

test "the wave waits while there's no backlog" {
  var climber = starting_at(50, max_workers: 100)
  for _ in 0..10 {
    advice = climber.report(Interval { completed: 100, backlog: 0, workers: 45 })
    expect advice.workers == 45 and advice.reason == :no_backlog
  }

  expect report_busy(edit climber, 100).workers == 55
}

test "advice is repeated until it's applied" {
  var climber = starting_at(50, max_workers: 100)
  advice =
    climber.report(Interval { completed: 100, backlog: each(0, 9), workers: each(0, 44, 46, 500) })
  expect advice.workers == 45 and advice.reason == :not_applied
  expect report_busy(edit climber, 100).workers == 55
}

test "idle and unapplied intervals don't change later advice" (seed: u32) {
  var rng = random.new(seed), plain = starting_at(5), interrupted = starting_at(5)
  for expected in run(edit plain, 500, (_, workers) => hill(40, workers)) {
    workers = interrupted.workers()

    // These would make more workers look far better, if they were counted.
    while rng.chance(0.5) {
      ran = workers + rng.below(3)
      backlog = if ran == workers { 0 } else { rng.below(9) }
      expect interrupted.report(Interval {
        completed: ran * 1_000_000,
        backlog,
        workers: ran,
      }).workers == workers
    }

    expect run(edit interrupted, 1, (_, ran) => hill(40, ran)) == [expected]
  }
}

// README.md gives this limit.
test "a count that the pool can't reach ends all learning" {
  var climber = starting_at(50)
  history = List.filled_by(5000, _ => {
    workers = min(climber.workers(), 52)
    climber.report(Interval { completed: 100 * workers, backlog: 100, workers })
  })

  expect history[1..].all(advice => advice.workers == 55 and advice.reason == :not_applied)
}
