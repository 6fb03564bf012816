// What shedding saves and costs in a busy queue. README.md gives these figures.
import climber { Climber, Settings }
import random
import ./pools { Backlog, Queue, usual }

// Averages over all intervals. The jobs that are waiting are those left at an interval's end.
data Costs { workers: F64, percent_with_wait: F64, jobs_waiting: F64 }

// About 2,000 jobs arrive evenly through each interval, and a worker completes up to 100.
fn costs(shed_after: Int?, reports: Backlog) -> Costs {
  var climber = Climber.new(Settings { ..usual, shed_after })
  var rng = random.new(1), queue = Queue { reports }
  history = List.filled_by(22_000, _ => {
    arrivals = (2000.0 + 200.0 * rng.normal()).to_int_clamped(0, 1 << 56)
    entry = queue.run(edit climber, arrivals)
    (entry.interval.workers, queue.left)
  })

  settled = history[2000..]
  size = F64(settled.size)
  Costs {
    workers: F64(settled.sum(((workers, _)) => workers)) / size,
    percent_with_wait: 100.0 * F64(settled.count(((_, waiting)) => waiting > 0)) / size,
    jobs_waiting: F64(settled.sum(((_, waiting)) => waiting)) / size,
  }
}

fn Costs.rounded(self) -> Text {
  "{@workers.to_fixed(0)}, {@percent_with_wait.to_fixed(1)}%, {@jobs_waiting.to_fixed(1)}"
}

test "a longer row keeps less work waiting, and reporting the least backlog keeps more" {
  (shed_after, at_end, least) = each(
    (1, "26, 22.2%, 44.5", "27, 28.5%, 97.7"),
    (3, "26, 9.9%, 13.8", "28, 15.9%, 36.5"),
    (10, "25, 3.4%, 3.6", "27, 8.3%, 13.1"),
    (30, "26, 1.2%, 1.0", "26, 4.5%, 5.4"),
    (100, "27, 0.4%, 0.3", "26, 1.9%, 1.8"),
  )

  expect costs(shed_after, :left_at_end).rounded() == at_end
  expect costs(shed_after, :least_seen).rounded() == least
}

test "without the setting, that queue keeps all of its workers and no work waits" {
  expect costs(none, each(Backlog.all)).rounded() == "45, 0.0%, 0.0"
}
