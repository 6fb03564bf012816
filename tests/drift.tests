// Workloads that drift steadily, in pools that take time to change their count.
import climber { Advice, Climber, Interval }
import random
import ./pools { Delays, Outcome, Wobble, falling, run, run_timed, starting_at }

test "growing throughput doesn't raise a pool that's slow to add workers" {
  var climber = starting_at(50)
  delays = Delays { to_add: each(1, 3) }
  history = run(edit climber, 2000, (at, _) => 10_000.0 + 10.0 * F64(at + 1), delays)
  expect history.all(advice => advice.center <= 50)
}

test "shrinking throughput doesn't raise a pool that's slow to drop workers" {
  var climber = starting_at(50)
  delays = Delays { to_drop: each(1, 3) }
  history = run(edit climber, 2000, (at, _) => 40_000.0 - 10.0 * F64(at + 1), delays)
  expect history.all(advice => advice.center <= 50)
}

// A pool whose throughput grows with the time `now`, whatever the count. Adding workers takes it
// `to_add` intervals, which it doesn't report.
data SlowPool { to_add: Int, ran: Int, now: Int = 0 }

// Runs and reports an interval that has work waiting.
fn SlowPool.run(edit self, edit climber: Climber) -> Advice {
  workers = climber.workers()
  @now += if workers > @ran { 1 + @to_add } else { 1 }
  @ran = workers
  climber.report(Interval { completed: 10_000 + 10 * @now, backlog: 1, workers })
}

test "a slow pool that's idle now and then, like clockwork, isn't raised by a drift" {
  busy_for = each(1, 3, 4, 5, 6, 7, 8, 10)
  var climber = starting_at(50)
  var pool = SlowPool { to_add: each(1..=3), ran: climber.workers() }
  for at in 0..1024 {
    expect pool.run(edit climber).center <= 50
    if at % busy_for == 0 {
      _ = climber.report(Interval { completed: 0, backlog: 0, workers: climber.workers() })
      pool.now += 1
    }
  }
}

// What the pool reports is exact: the work between two readings of the clock.
test "a drift is no response if a slow change makes a report late, and the timer catches up" {
  (late_to_add, late_to_drop) = each((0.5, 0.0), (0.0, 0.5), (0.5, 0.2), (0.9, 0.9))
  caught_up = each(0.2, 1.0)
  pace = each(-100.0, 100.0)
  var climber = starting_at(50), now = 0.0, late = 0.0
  history = run_timed(edit climber, 1024, (_, workers, earlier) => {
    delay = if workers > earlier {
      late_to_add
    } else if workers < earlier {
      late_to_drop
    } else {
      0.0
    }

    seconds = 1.0 + delay - caught_up * replace(edit late, delay)
    now += seconds
    Outcome { completed: (1e6 + pace * (now - seconds / 2.0)) * seconds, seconds }
  })

  expect history.all(entry => entry.advice.confidence <= 0.5)
}

test "a slow pool climbs a real slope during a drift" {
  var climber = starting_at(50)
  delays = Delays { to_add: each(1, 3) }
  _ = run(edit climber, 1000, (at, workers) => F64((1001 + at) * workers), delays)
  expect climber.center == 1000
}

type Delay = Int where 0 <= it <= 12
type Percent = Int where 0 <= it <= 50

// How the time that a change takes shows in the reports.
type Wait = unapplied_intervals | longer_interval | no_report

// Throughput that ignores the workers. It changes by a fixed amount, or else by a fixed share.
data Drift { hundredths: i16, compounds: Bool, noise_percent: Percent }

fn Drift.throughput(self, seconds: F64, edit rng: random.Rng) -> F64 {
  pace = F64(@hundredths) / 100.0
  level = if @compounds { 1e7 * (pace * seconds / 1e7 * 3.0).exp() } else { 1e8 + pace * seconds }

  // Noise that's about as large as the drift is the likeliest to help it over the threshold.
  level + pace * F64(@noise_percent) / 5.0 * rng.normal()
}

test "a steady drift alone is never a clear response, however a change takes its time" (
  drift: Drift,
  to_add: Delay,
  to_drop: Delay,
  delays_vary: Bool,
  wait: Wait,
  idle_percent: Percent,
  wobble_percent: Wobble,
  seed: u32,
) {
  var climber = starting_at(50, wobble_percent)
  var rng = random.new(seed), now = 0, ran = climber.workers()
  for _ in 0..1600 {
    workers = climber.workers()
    longest = if workers > ran { to_add } else if workers < ran { to_drop } else { 0 }
    delay = if delays_vary { rng.below(longest + 1) } else { longest }
    if wait == :unapplied_intervals {
      for _ in 0..delay {
        _ = climber.report(Interval { completed: 1, backlog: 1, workers: ran })
      }
    }

    seconds = if wait == :longer_interval { 1 + delay } else { 1 }
    now += 1 + delay
    throughput = drift.throughput(F64(now) - F64(seconds) / 2.0, edit rng)
    completed = (throughput * F64(seconds)).to_int_clamped(0, 1 << 56)
    advice = climber.report(Interval { completed, backlog: 1, workers, length: seconds * 1s })
    expect advice.center <= 50

    // Noise is allowed a stray finding, once in 100,000 measurements.
    if drift.noise_percent == 0 { expect advice.confidence <= 0.5 }

    ran = workers
    while rng.below(100) < idle_percent {
      _ = climber.report(Interval { completed: 1, backlog: 0, workers: climber.workers() })
      now += 1
    }
  }
}

// Here one finding would be enough.
test "a steady drift alone doesn't take a fall back" (drift: Drift, to_add: Delay, to_drop: Delay) {
  var climber = starting_at(50), rng = random.new(1)
  _ = run(edit climber, 96, falling)
  expect run(edit climber, 32, (_, _) => 0.0)[31].reason == :fall_in_doubt

  quiet = Drift { ..drift, noise_percent: 0 }
  delays = Delays { to_add, to_drop }
  history = run(edit climber, 4000, (at, _) => quiet.throughput(F64(at), edit rng), delays)
  expect history.all(advice => advice.center <= 45)
}

test "a slope that's stronger than the drift is climbed, however long a change takes" (
  pace: i8,
  to_add: Delay,
  to_drop: Delay,
) {
  // Each side of the wave is at least ten workers from the other.
  gain = 1 + Int(pace).abs() * (to_add + to_drop + 1) / 5
  var climber = starting_at(50)
  _ = run(
    edit climber,
    500 * (2 + to_add + to_drop),
    (at, workers) => F64(10_000_000 + Int(pace) * at + gain * workers),
    Delays { to_add, to_drop },
  )

  expect climber.center >= 100
}

test "a slow pool that's left no room, like clockwork, isn't raised by a drift" {
  busy_for = each(1..=4)
  phase = each(0..busy_for)
  var climber = starting_at(1)
  var pool = SlowPool { to_add: each(1..=3), ran: climber.workers() }
  for at in 0..1024 {
    expect pool.run(edit climber).center == 1
    if at % busy_for == phase {
      climber.set_max_workers(1)
      expect climber.report(Interval { completed: 1, backlog: 1, workers: 1 }).reason == :no_room
      climber.set_max_workers(1000)
      pool.now += 1
    }
  }
}

test "a slow pool that's cut like clockwork, and stalls each time, isn't raised by a drift" {
  busy_for = each(1..=4)
  phase = each(0..busy_for)
  var climber = starting_at(1000)
  var pool = SlowPool { to_add: each(1..=3), ran: climber.workers() }
  for at in 0..512 {
    center = climber.center
    expect pool.run(edit climber).center <= center
    if at % busy_for == phase {
      climber.set_max_workers(climber.center - 1)
      climber.set_max_workers(1000)
      pool.now += 1
    }
  }
}

test "one cut leaves a slope that's weaker than the drift as clear as it was" {
  var climber = starting_at(50)
  history = run(edit climber, 16, (at, workers) => F64(10_000 + 1000 * at + 10 * workers))
  climber.set_max_workers(49)
  climber.set_max_workers(1000)
  later = run(edit climber, 80, (at, workers) => F64(26_000 + 1000 * at + 10 * workers))
  expect history[15].center == 50 and later[79].reason == :more_is_better
}

// README.md gives this limit.
test "a drift can raise a slow pool that has every third interval left out" {
  var climber = starting_at(50)
  _ = run_timed(
    edit climber,
    3000,
    (at, _, _) => Outcome {
      completed: 10_000.0 + 10.0 * F64(at),
      missing_workers: if at % 3 == 0 { 1 } else { 0 },
    },
    Delays { to_add: 3 },
  )

  expect climber.center == 266
}
