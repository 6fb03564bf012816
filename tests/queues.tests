// Pools whose backlog is that of a real queue. shedding.tests has those that shed.
import climber { Reason }
import random
import ./pools { Backlog, Queue, starting_at }

// A queue that's often idle, and stalls now and then. README.md gives this limit. Returns the
// reason of each report, and the jobs that its interval left.
fn stalling_queue(reports: Backlog) -> List<(Reason, Int)> {
  var climber = starting_at(60), queue = Queue { reports }
  List.filled_by(20_000, at => {
    entry = queue.run(edit climber, arrivals: 5000, per_worker: if at % 11 == 0 { 0 } else { 100 })
    (entry.advice.reason, queue.left)
  })
}

test "a stalling queue keeps its workers if it reports the least backlog that it saw" {
  expect stalling_queue(:least_seen)
    .all(((reason, left)) => reason != :fewer_is_better and left <= 5000)
}

test "it can lose them if it reports what was left at the end" {
  history = stalling_queue(:left_at_end)
  expect history.any(((reason, _)) => reason == :fewer_is_better)
  expect history.map(((_, left)) => left).max() == some(173_000)
}

test "a pool with a queue grows until it keeps up, and no further" {
  var rng = random.new(each(1..=4)), climber = starting_at(1), queue = Queue {}
  for at in 0..5000 {
    queue.left = min(queue.left, 5000)  // Callers give up on a long queue.
    arrivals = rng.between(1800, 2200)
    advice = queue.run(edit climber, arrivals, per_worker: rng.between(95, 105)).advice

    // The work needs 20 workers, and one stride is at most half of the center.
    expect advice.center <= 33
    if at > 2000 { expect queue.left < 1000 }
  }
}
