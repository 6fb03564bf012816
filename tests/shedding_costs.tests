// What shedding saves and costs in a busy queue. README.md gives these figures.
import climber { Climber, Interval, Settings }
import random

type Report = left_at_end | least_seen

// Averages over all intervals. The jobs that are waiting are those left at an interval's end.
data Costs { workers: F64, percent_with_wait: F64, jobs_waiting: F64 }

// About 2,000 jobs arrive evenly through each interval, and a worker completes up to 100.
fn costs(shed_after: Int?, report: Report) -> Costs {
  var climber = Climber.new(Settings { min_workers: 1, max_workers: 256, start: 50, shed_after })
  var rng = random.new(1), history = List<(Int, Int)>(), left = 0
  for _ in 0..22_000 {
    workers = climber.workers()
    at_start = left
    left += (2000.0 + 200.0 * rng.normal()).to_int_clamped(0, 1 << 56)
    completed = min(left, 100 * workers)
    left -= completed
    backlog = if report == :least_seen { min(at_start, left) } else { left }
    _ = climber.report(Interval { completed, backlog, workers })
    history.push((workers, left))
  }

  settled = history[2000..]
  size = F64(settled.size)
  Costs {
    workers: F64(settled.sum(((workers, _)) => workers)) / size,
    percent_with_wait: 100.0 * F64(settled.count(((_, waiting)) => waiting > 0)) / size,
    jobs_waiting: F64(settled.sum(((_, waiting)) => waiting)) / size,
  }
}

fn Costs.rounded(self) -> Text {
  "{@workers.to_fixed(0)}, {@percent_with_wait.to_fixed(1)}%, {@jobs_waiting.to_fixed(1)}"
}

test "a longer row keeps less work waiting, and reporting the least backlog keeps more" {
  (shed_after, at_end, least) = each(
    (1, "26, 22.2%, 44.5", "27, 28.5%, 97.7"),
    (3, "26, 9.9%, 13.8", "28, 15.9%, 36.5"),
    (10, "25, 3.4%, 3.6", "27, 8.3%, 13.1"),
    (30, "26, 1.2%, 1.0", "26, 4.5%, 5.4"),
    (100, "27, 0.4%, 0.3", "26, 1.9%, 1.8"),
  )

  expect costs(shed_after, :left_at_end).rounded() == at_end
  expect costs(shed_after, :least_seen).rounded() == least
}

test "without the setting, that queue keeps all of its workers and no work waits" {
  expect costs(none, each(Report.all)).rounded() == "45, 0.0%, 0.0"
}
