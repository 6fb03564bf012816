// A queue that's often idle, and stalls now and then. README.md gives this limit.
import climber { Interval, Reason }
import ./pools { starting_at }

type Report = left_at_end | least_seen

// Returns the reason of each report, and the jobs that its interval left.
fn stalling_queue(report: Report) -> List<(Reason, Int)> {
  var climber = starting_at(60), left = 0
  List.filled_by(20_000, at => {
    workers = climber.workers()
    at_start = left
    left += 5000
    completed = if at % 11 == 0 { 0 } else { min(left, 100 * workers) }
    left -= completed
    backlog = if report == :least_seen { min(at_start, left) } else { left }
    (climber.report(Interval { completed, backlog, workers }).reason, left)
  })
}

test "a stalling queue keeps its workers if it reports the least backlog that it saw" {
  expect stalling_queue(:least_seen)
    .all(((reason, left)) => reason != :fewer_is_better and left <= 5000)
}

test "it can lose them if it reports what was left at the end" {
  history = stalling_queue(:left_at_end)
  expect history.any(((reason, _)) => reason == :fewer_is_better)
  expect history.map(((_, left)) => left).max() == some(173_000)
}
