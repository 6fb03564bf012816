// Doubts in which the old center doesn't work either.
import climber { Climber, Settings }
import ./pools { run }

fn starting_at(start: Int, wobble_percent: Int = 10) -> Climber {
  Climber.new(Settings { min_workers: 1, max_workers: 1000, start, wobble_percent })
}

// In how many of the last 2,000 of 20,000 intervals the pool completes any work.
fn intervals_at_work(take climber: Climber, throughput: fn(Int, Int) -> F64) -> Int {
  var count = 0
  _ = run(edit climber, 20_000, (at, workers) => {
    completed = throughput(at, workers)
    if at >= 18_000 and completed > 0.0 { count += 1 }
    completed
  })

  count
}

test "a pool that works only between two limits gets back to work" {
  (start, wobble_percent, least, most) = each((70, 10, 68, 77), (40, 50, 35, 100))
  at_work = intervals_at_work(starting_at(start, wobble_percent), (_, workers) => {
    if least <= workers <= most { 100.0 * F64(workers) } else { 0.0 }
  })

  expect at_work >= 400
}

test "so does one whose limits come in the middle of a descent" {
  at_work = intervals_at_work(starting_at(400), (at, workers) => {
    if at < 160 or 200 <= workers <= 270 { 100_000.0 - 100.0 * F64(workers) } else { 0.0 }
  })

  expect at_work >= 400
}
