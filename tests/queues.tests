// A queue that's often idle, and stalls now and then. README.md gives this limit.
import climber { Reason }
import ./pools { Backlog, Queue, starting_at }

// Returns the reason of each report, and the jobs that its interval left.
fn stalling_queue(reports: Backlog) -> List<(Reason, Int)> {
  var climber = starting_at(60), queue = Queue { reports }
  List.filled_by(20_000, at => {
    entry = queue.run(edit climber, arrivals: 5000, per_worker: if at % 11 == 0 { 0 } else { 100 })
    (entry.advice.reason, queue.left)
  })
}

test "a stalling queue keeps its workers if it reports the least backlog that it saw" {
  expect stalling_queue(:least_seen)
    .all(((reason, left)) => reason != :fewer_is_better and left <= 5000)
}

test "it can lose them if it reports what was left at the end" {
  history = stalling_queue(:left_at_end)
  expect history.any(((reason, _)) => reason == :fewer_is_better)
  expect history.map(((_, left)) => left).max() == some(173_000)
}
