// Pools whose throughput goes up in steps, and is level between them.
import random
import ./pools {
  Entry, Outcome, Wobble, moves, ridge, run, run_timed, starting_at, work_per_second,
}

// There are 64 equal shards, so 64 workers or more give 64,000, and 32 to 63 give half of that.
fn sharded(wobble_percent: Int) -> List<Entry> {
  var climber = starting_at(100, wobble_percent)
  run_timed(edit climber, 20_000, (_, workers, _) => Outcome {
    completed: F64(64_000 / 64.ceil_div(workers)),
  })
}

test "no_gain goes down a plateau by one wobble at a time" {
  history = sharded(wobble_percent: 10).map(entry => entry.advice)
  stays = history.chunks_by(advice => advice.center).map(stay => (stay[0].center, stay[0].reason))
  expect stays[1..5] == [(90, :no_gain), (81, :no_gain), (73, :no_gain), (66, :no_gain)]
  expect history.all(advice => advice.center >= 64)
}

test "with the widest wave, no_gain goes halfway down each time" {
  var climber = starting_at(100, wobble_percent: 100)
  history = run(edit climber, 3072, (_, _) => 10_000.0)
  falls = moves(100, history)
  expect falls == [(1536, 50), (2048, 25), (2560, 13), (3072, 7)]
  expect falls.all(((report, _)) => history[report - 1].reason == :no_gain)
}

test "a sharded pool keeps the throughput of its best plateau" {
  expect work_per_second(sharded(wobble_percent: each(10, 5))[10_000..]) >= 60_000.0
}

// README.md gives the first of these figures.
test "a flat pool is halved in thousands of intervals" {
  (wobble_percent, intervals) = each((10, 4608), (5, 8704))
  var climber = starting_at(200, wobble_percent)
  history = run(edit climber, intervals, (_, _) => 1000.0)
  expect history[intervals - 2].center > 100 >= history[intervals - 1].center
}

test "short steps down a plateau don't shorten the next fewer_is_better" {
  var climber = starting_at(100)
  expect run(edit climber, 2048, (_, _) => 1e4)[2047].center == 81

  // The strides were 10 and 18, though the second stopped after 9.
  expect run(edit climber, 96, (_, workers) => 1e6 / F64(workers))[95].center == 81 - 36
}

type Start = Int where 2 <= it <= 400
type Percent = Int where 1 <= it <= 99

test "a pool that starts on its best plateau is never lowered off it" (
  start: Start,
  edge_percent: Percent,
  percent_left: Percent,
  wobble_percent: Wobble,
) {
  edge = max(1, start * edge_percent / 100)
  var climber = starting_at(start, wobble_percent)
  history = run(edit climber, 4096, (_, workers) => {
    if workers >= edge { 100_000.0 } else { 1000.0 * F64(percent_left) }
  })

  expect history.all(advice => advice.center >= edge)
}

test "it crosses a plateau to a peak at fewer workers" {
  var rng = random.new(each(1..=4)), climber = starting_at(100)
  history = run(
    edit climber,
    24_000,
    (_, workers) => max(ridge(10, workers), 4e6) * (1.0 + 0.03 * rng.normal()),
  )
  expect history.any(advice => advice.reason == :no_gain)
  expect 9 <= climber.center <= 11
}

test "it sheds workers that add nothing, and loses little by trying one fewer" {
  var climber = starting_at(20)
  history = run(edit climber, 20_000, (_, workers) => 1000.0 * F64(min(workers, 4)))[10_000..]
  expect history.all(advice => advice.center is 4 | 5)
  expect history.sum(advice => min(advice.workers, 4)) >= 4 * history.size * 99 / 100
}
