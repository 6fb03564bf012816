// Pools whose intervals differ in length, as when they pause.
import climber { Interval }
import random
import ./pools { Entry, Outcome, hill, report_busy, run_timed, starting_at, work_per_second }

// Every fifth interval has a pause that grows with the count. The best is 2,500 a second, at 50.
fn pausing_from(start: Int) -> List<Entry> {
  var climber = starting_at(start)
  run_timed(edit climber, 20_000, (at, workers, _) => Outcome {
    completed: 100.0 * F64(workers),
    seconds: if at % 5 == 0 { 1.0 + F64(workers * workers) / 500.0 } else { 1.0 },
  })
}

test "pauses don't drive the center up from the peak, or from beyond it" {
  (start, most) = each((50, 60), (200, 200))
  expect pausing_from(start).all(entry => entry.advice.center <= most)
}

test "a pool that pauses gets most of its best throughput" {
  expect work_per_second(pausing_from(each(10, 50))[10_000..]) >= 2250.0
}

type Count = Int where 10 <= it <= 300
type Period = Int where 2 <= it <= 32

// Each worker completes 100 in each interval, and all the time that they lose to each other comes
// in pauses. So however those fall, total work over total time follows the hill.
data Pauses { best: Count, period: Period, phase: u8, are_random: Bool, seed: u32 }

fn Pauses.history(self, start: Int) -> List<Entry> {
  var climber = starting_at(start), rng = random.new(@seed)

  // Random ones are at least one in five, so that hardly any round is without one.
  period = if @are_random { min(@period, 5) } else { @period }
  run_timed(edit climber, 6000, (at, workers, _) => {
    is_paused = if @are_random { rng.below(period) == 0 } else { (at + @phase) % period == 0 }
    pause = F64(period * workers * workers) / F64(@best * @best)
    Outcome { completed: 100.0 * F64(workers), seconds: if is_paused { 1.0 + pause } else { 1.0 } }
  })
}

test "however the pauses fall, the center never goes where much less work gets done" (
  pauses: Pauses,
  start: Count,
) {
  var most = hill(pauses.best, start)
  for entry in pauses.history(start) {
    throughput = hill(pauses.best, entry.advice.center)
    expect throughput >= 0.9 * most
    most = max(most, throughput)
  }
}

test "the peak is found through frequent pauses" (best: Count, phase: u8) {
  pauses = Pauses { best, period: each(2, 3, 5, 6, 7), phase, are_random: false, seed: 0 }
  last = pauses.history(start: best / 5)[5999]
  expect hill(best, last.advice.center) >= 0.8 * hill(best, best)
}

test "a timer that runs late with more workers isn't taken for more throughput" {
  tick = each(1ms, 1us)
  var climber = starting_at(50, max_workers: 100)
  for _ in 0..2000 {
    ticks = 1000 + 4 * climber.workers()
    interval = Interval {
      completed: 7 * ticks,
      backlog: 1,
      workers: climber.workers(),
      length: ticks * tick,
    }

    expect climber.report(interval).center <= 50
  }
}

test "equal intervals give the same counts, whatever their length" {
  length = each(1us, 100ms, 24h)
  var timed = starting_at(5, max_workers: 100), untimed = starting_at(5, max_workers: 100)
  for _ in 0..2000 {
    workers = timed.workers()
    completed = min(workers, 30) / 2
    advice = timed.report(Interval { completed, backlog: 1, workers, length })
    expect advice.workers == report_busy(edit untimed, completed).workers
  }

  expect timed.center > 5
}
