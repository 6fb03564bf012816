// Laws about a whole history of reports. This file is only here for its proofs.
import ./climber { Advice, Climber, Interval }

// Whatever is reported, no advice ever leaves the bounds that the user gave.
pub fn advise_all(edit climber: Climber, intervals: [Interval]) -> List<Advice> {
  claim result.size == intervals.size
  claim every advice in result {
    old climber.min_workers <= advice.workers <= old climber.max_workers
  }

  var history = List<Advice>()
  for interval in intervals { history.push(climber.report(interval)) }
  history
}

// However long a pool is idle, and whatever it completes meanwhile, it's left just as it was.
pub fn idle_through(edit climber: Climber, intervals: [Interval]) {
  require every interval in intervals { interval.backlog == 0 }

  claim identical(climber, old climber)

  for interval in intervals { _ = climber.report(interval) }
}

// The center doesn't creep up in a history that has no confident advice.
pub fn is_ever_confident(edit climber: Climber, intervals: [Interval]) -> Bool {
  claim result or climber.center <= old climber.center

  var was_confident = false
  for interval in intervals {
    if climber.report(interval).confidence > 0.5 { was_confident = true }
  }

  was_confident
}
