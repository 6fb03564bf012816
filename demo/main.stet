// Steers a simulated pool through a day whose workload changes, and draws where the center goes.
import climber { Climber, Interval, Settings }
import random

// The climber isn't told any of this.
table Shift | title: Str                         | best_workers: Int | has_backlog: Bool {
  morning   | "Jobs mostly wait for the network" | 40                | true
  noon      | "Jobs fight over a lock"           | 8                 | true
  evening   | "The lock is gone"                 | 24                | true
  night     | "Hardly any work comes in"         | 24                | false
}

const intervals_per_shift = 1600

// Stands in for a real pool: runs this many workers for an interval, and says how that went.
fn run_pool(workers: Int, shift: Shift, edit rng: random.Rng) -> Interval {
  if not shift.has_backlog {
    return Interval { completed: rng.below(20), backlog: 0, workers }
  }

  crowding = (F64(workers) / F64(shift.best_workers)).powi(2)
  jobs = 100.0 * F64(workers) / (1.0 + crowding) * (1.0 + 0.02 * rng.normal())
  Interval { completed: jobs.to_int_clamped(0, 1_000_000), backlog: 500, workers }
}

fn main() {
  var climber = Climber.new(Settings { min_workers: 2, max_workers: 64 }), rng = random.new(1)
  for shift in Shift.all {
    Console.print(
      if shift.has_backlog {
        "{shift.title}: {shift.best_workers} workers are best."
      } else {
        "{shift.title}."
      }
    )

    for count in 1..=intervals_per_shift {
      center_before = climber.center
      advice = climber.report(run_pool(climber.workers(), shift, edit rng))
      if advice.center != center_before or count == intervals_per_shift {
        step = "{count}".pad_start(6) + "  {advice.reason}".pad_end(18)
        bar = "#".repeat(advice.center)
        Console.print("{step} confidence {advice.confidence.to_fixed(2)}  {bar} {advice.center}")
      }
    }
  }
}
