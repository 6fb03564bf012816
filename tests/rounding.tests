// Rounding that passes for a response. README.md gives these limits.
import climber { Interval }
import ./pools { moves, run, starting_at }

test "whole jobs that are counted in a smaller unit can raise the center" {
  (units_per_job, expected) =
    each((1, List<(Int, Int)>()), (1000, [(1376, 55), (4288, 65), (5376, 85)]))
  var climber = starting_at(50)
  history = run(edit climber, 6000, (at, _) => {
    jobs = 2244 * (at + 1) / 1000 - 2244 * at / 1000
    F64(jobs * units_per_job)
  })

  expect moves(50, history) == expected
}

test "so can a constant throughput, if what's completed is near 2^56" {
  per_second = 12_009_599_006_321_321
  unit = each(1, 1000)
  var climber = starting_at(50)
  for _ in 0..384 {
    workers = climber.workers()
    seconds = if workers > climber.center { 3 } else { 1 }
    completed = per_second / unit * seconds
    _ = climber.report(Interval { completed, backlog: 100, workers, length: seconds * 1s })
  }

  expect climber.center == if unit == 1 { 75 } else { 50 }
}
