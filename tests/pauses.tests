// Pools whose time is spread unevenly over their intervals.
import ./pools { Entry, Outcome, run_timed, starting_at, work_per_second }

// Every fifth interval has a pause that grows with the count. The best is 2,500 a second, at 50.
fn pausing_from(start: Int) -> List<Entry> {
  var climber = starting_at(start)
  run_timed(edit climber, 20_000, (at, workers, _) => Outcome {
    completed: 100.0 * F64(workers),
    seconds: if at % 5 == 0 { 1.0 + F64(workers * workers) / 500.0 } else { 1.0 },
  })
}

test "pauses don't drive the center up from the peak, or from beyond it" {
  (start, most) = each((50, 60), (200, 200))
  expect pausing_from(start).all(entry => entry.advice.center <= most)
}

test "a pool that pauses gets most of its best throughput" {
  expect work_per_second(pausing_from(each(10, 50))[10_000..]) >= 2250.0
}
