// Laws about a whole history of reports. This file is only here for its proofs.
import ./climber { Advice, Climber, Interval, Settings }
import ./response { Finding }
import ./tally { Tally }

// What a user can do next. A new maximum may be refused.
pub type Step = report(Interval) | set_max_workers(Int)

// However the maximum changes, the count never passes the latest one that was accepted.
pub fn keeps_to_latest_maximum(edit climber: Climber, steps: [Step]) -> Bool {
  claim result

  least = climber.min_workers
  var most = climber.max_workers
  for step in steps {
    invariant climber.min_workers == least and climber.max_workers == most

    match step {
      :set_max_workers(max_workers) => {
        try_set_max_workers(edit climber, max_workers)
        if max_workers >= least { most = max_workers }
      }
      :report(interval) => if not (least <= climber.report(interval).workers <= most) {
        return false
      }
    }

    if not (least <= climber.workers() <= most) { return false }
  }

  true
}

// However long a pool is idle, and whatever it completes meanwhile, it gets no more workers, and
// all that was learned is left just as it was. Without `shed_after`, so is everything else.
pub fn idle_through(edit climber: Climber, intervals: [Interval]) {
  require every interval in intervals { interval.backlog == 0 }

  claim climber.workers() <= (old climber).workers()
  claim climber.has_learned_as(old climber)
  claim if old climber.shedder.shed_after is none { identical(climber, old climber) }

  for interval in intervals { _ = climber.report(interval) }
}

// Shedding never changes what's learned. A climber without the setting, which is told only of the
// counted intervals and the changes, gives just the same advice for each. In between it has the
// same center, and what it advises is the full count.
pub fn learns_the_same(settings: Settings, steps: [Step]) -> Bool {
  claim result

  // Settings that are refused have no history.
  var climber = Climber.new(settings) catch _ { return true }
  var plain = Climber.new(Settings { ..settings, shed_after: none }) catch _ { return false }
  for step in steps {
    invariant climber.has_learned_as(plain) and plain.shedder.shed_after is none

    match step {
      :set_max_workers(max_workers) => {
        try_set_max_workers(edit climber, max_workers)
        try_set_max_workers(edit plain, max_workers)
        prove climber.has_learned_as(plain)
      }
      :report(interval) => {
        is_counted =
          interval.backlog > 0 and interval.workers == climber.workers() == plain.workers()
        if is_counted {
          if not advise_the_same(edit climber, edit plain, interval) { return false }
        } else if climber.report(interval).center != plain.center {
          return false
        }
      }
    }

    if climber.center != plain.center or climber.full_count() != plain.workers() { return false }
  }

  true
}

// One step of that. Both are told of an interval that ran the full count, and had work waiting.
fn advise_the_same(edit climber: Climber, edit plain: Climber, interval: Interval) -> Bool {
  proved require climber.has_learned_as(plain) and plain.shedder.shed_after is none
  proved require is_at_full_count(climber)
  proved require interval.backlog > 0 and interval.workers == plain.workers()

  claim result and climber.has_learned_as(plain) and plain.shedder.shed_after is none

  advice = climber.report(interval)
  plain_advice = plain.report(interval)

  // The search is too long unless it takes the reasons in turn.
  spec agree = advice.reason == plain_advice.reason and climber.has_learned_as(plain)

  prove if advice.reason is :no_room { agree }
  prove if advice.reason is :measuring { agree }
  prove if advice.reason is :lost_in_noise { agree }
  prove if advice.reason is :rise_undone { agree }
  prove if advice.reason is :fall_in_doubt { agree }
  prove if advice.reason is :fall_undone { agree }
  prove if advice.reason is :confirming | :at_maximum | :at_minimum { agree }
  prove if advice.reason is :more_is_better { agree }
  prove if advice.reason is :fewer_is_better { agree }
  prove if advice.reason is :no_gain { agree }
  prove agree
  prove climber.workers() == plain.workers()
  advice == plain_advice and advice.center == plain.center
}

// Once work has waited for three applied intervals in a row, the advice is the full count, however
// many unapplied ones or changes came between them.
pub fn gives_back_in_three(edit climber: Climber, steps: [Step]) -> Bool {
  claim result

  var waited = 0
  for step in steps {
    invariant is_at_full_count(climber) or climber.shedder.restored_row >= waited

    advised = match step {
      :set_max_workers(max_workers) => {
        try_set_max_workers(edit climber, max_workers)
        climber.workers()
      }
      :report(interval) => {
        if interval.workers == climber.workers() {
          waited = if interval.backlog > 0 { min(waited + 1, 3) } else { 0 }
        }

        climber.report(interval).workers
      }
    }

    if waited == 3 and advised != climber.full_count() { return false }
  }

  true
}

// The center doesn't creep up in a history that has no confident advice, whatever the maximum does.
pub fn is_ever_confident(edit climber: Climber, steps: [Step]) -> Bool {
  claim result or climber.center <= old climber.center

  var was_confident = false
  for step in steps {
    match step {
      :set_max_workers(max_workers) => try_set_max_workers(edit climber, max_workers)
      :report(interval) => if climber.report(interval).confidence > 0.5 { was_confident = true }
    }
  }

  was_confident
}

// Take any 64 counted intervals in a row. Say that the 32nd followed a row of findings with a move,
// and throughput then fell to less than half. Just then, the last takes a rise back, or begins to
// doubt a fall.
pub fn judges_costly_moves(
  edit climber: Climber,
  before: [Interval],
  after: [Interval],
) -> ProofOnly<Bool> {
  // With equal bounds no interval is counted.
  require climber.min_workers < climber.max_workers, is_at_full_count(climber)
  require before.size == 32, after.size == 32

  claim result

  report_all_busy(edit climber, before[..31])
  from = climber.center
  reason = report_busy(edit climber, before[31]).reason
  has_moved = reason is :more_is_better | :fewer_is_better | :no_gain
  to = climber.center
  prove before == before[..31] + [before[31]] and after == after[..31] + [after[31]]

  // If a round ended there, it left a move to be judged just if it made one.
  prove if climber.round.intervals == 0 { has_moved == (climber.move is not none) }
  prove if has_moved {
    climber.round.intervals == 0
      and climber.move is some(move)
      and move.from.center == from
      and (move.direction is :up) == (reason is :more_is_better)
      and move.before.work == work(before)
      and move.before.micros == micros(before)
  }

  report_all_busy(edit climber, after[..31])

  // The last interval completes the round that it's compared with.
  prove if has_moved {
    climber.round.intervals == 31
      and climber.round.work + after[31].completed == work(after)
      and climber.round.micros + after[31].length.micros() == micros(after)
  }

  last = report_busy(edit climber, after[31])
  proof_only(
    if not has_moved or 2 * work(after) * micros(before) >= work(before) * micros(after) {
      last.reason is not :rise_undone | :fall_in_doubt
    } else if reason is :more_is_better {
      last.reason is :rise_undone and last.center == from
    } else {
      last.reason is :fall_in_doubt
        and last.center == to
        and climber.doubt?.from.center == some(from)
    }
  )
}

// Whatever comes between them, it's the 32 counted intervals after a move that judge it. No change
// makes a rise look like a fall, or has one taken back upward.
pub fn judges_across_changes(edit climber: Climber, first: Interval, later: [Step]) -> Bool {
  claim result

  from = climber.center
  reason = climber.report(first).reason
  if reason is not :more_is_better | :fewer_is_better | :no_gain { return true }

  move = copy climber.move else return false
  var after = Tally.new()
  for step in later {
    invariant identical(climber.move, some(move)) and identical(climber.round, after)

    match step {
      :set_max_workers(max_workers) => try_set_max_workers(edit climber, max_workers)
      :report(interval) => {
        is_counted = interval.backlog > 0
          and interval.workers == climber.workers() == climber.full_count()
          and climber.min_workers < climber.max_workers
        if is_counted { after.add(interval.completed, interval.length) }
        center = climber.center
        advice = climber.report(interval)
        prove (advice.reason is :rise_undone | :fall_in_doubt)
          == (after.intervals == 32 and after.is_under_half_of(move.before))
        if after.intervals == 32 and after.is_under_half_of(move.before) {
          return if reason is :more_is_better {
            advice.reason is :rise_undone and advice.center == min(from, center)
          } else {
            advice.reason is :fall_in_doubt
              and advice.center == center
              and climber.doubt?.from.center == some(from)
          }
        }

        if advice.reason is :rise_undone | :fall_in_doubt { return false }
        if after.intervals == 32 { return true }
      }
    }
  }

  true
}

// However long a doubt lasts, in every four counted intervals the wave reaches the old center, or
// runs the very count of its old low side, if the fall left that behind. Each goes only as far as
// the maximum.
pub fn retries_old_count(edit climber: Climber, intervals: [Interval; 4]) -> Bool {
  require is_at_full_count(climber)

  claim result

  doubt = copy climber.doubt else return true
  for at, interval in intervals {
    invariant is_at_full_count(climber) and climber.wave.low_beats_left() <= 2 - at
    invariant climber.doubt is some(now)
      and now.from == doubt.from
      and now.tries_old_low() == doubt.tries_old_low()

    if climber.workers() >= min(doubt.from.center, climber.max_workers) { return true }
    if doubt.tries_old_low() and climber.workers() == min(doubt.from.low, climber.max_workers) {
      return true
    }

    _ = report_busy(edit climber, interval)
    if climber.doubt is none { return true }
  }

  false
}

// While the maximum is never changed, it's never in the way of going back, and the center falls
// just when the reason says so.
pub fn goes_all_the_way_back(settings: Settings, intervals: [Interval]) -> Bool {
  claim result

  // Settings that are refused have no history.
  var climber = Climber.new(settings) catch _ { return true }
  for interval in intervals {
    invariant (climber.doubt?.from.center else climber.center) <= climber.max_workers
    invariant if climber.move is some(move) {
      move.from.center <= climber.max_workers
        and (move.direction is :up) == (move.from.center < climber.center)
    }

    center = climber.center
    advice = climber.report(interval)
    if (advice.center < center) != (advice.reason is :fewer_is_better | :no_gain | :rise_undone) {
      return false
    }

    if climber.doubt is some(doubt) and doubt.from.center > climber.max_workers { return false }
  }

  true
}

// The center stays where it started for the first 95 counted intervals.
pub fn first_move_waits(settings: Settings, intervals: [Interval]) -> Bool {
  require intervals.size < 96

  claim result

  // Settings that are refused have no history.
  var climber = Climber.new(settings) catch _ { return true }
  start = climber.center
  for at, interval in intervals {
    invariant climber.center == start and climber.move is none and climber.doubt is none
    invariant is_far_from_moving(climber, at, to_rise: true, to_fall: true)

    if report_busy(edit climber, interval).center != start { return false }
  }

  true
}

// The center doesn't swing. For 95 counted intervals after a move, it only goes the other way to
// take one back. After a move was taken back, it doesn't move at all.
pub fn turn_waits(edit climber: Climber, first: Interval, later: [Interval]) -> Bool {
  require later.size < 96

  claim result

  from = climber.center
  is_undone = climber.report(first).reason is :rise_undone | :fall_undone
  to = climber.center
  for at, interval in later {
    invariant if is_undone {
      climber.center == to and climber.move is none and climber.doubt is none
    }

    invariant is_far_from_moving(
      climber,
      at,
      to_rise: to < from or is_undone,
      to_fall: to > from or is_undone,
    )

    center = climber.center
    advice = report_busy(edit climber, interval)
    if to < from and advice.center > center and advice.reason is not :fall_undone { return false }
    if to > from and advice.center < center and advice.reason is not :rise_undone { return false }
    if is_undone and advice.center != center { return false }
  }

  true
}

// Whether it's no nearer to these moves than so many intervals could have brought it from nothing.
spec fn is_far_from_moving(climber: Climber, intervals: Int, to_rise: Bool, to_fall: Bool) -> Bool {
  (not to_rise or progress(climber, :more_is_better) <= intervals)
    and (not to_fall
      or max(progress(climber, :fewer_is_better), progress(climber, :flat)) <= intervals)
}

spec fn progress(climber: Climber, finding: Finding) -> Int {
  32 * climber.streak.in_a_row(finding) + climber.round.intervals
}

spec fn work(intervals: [Interval]) -> Int { intervals.sum(interval => interval.completed) }
spec fn micros(intervals: [Interval]) -> Int { intervals.sum(interval => interval.length.micros()) }

// No interval is counted while workers are shed.
fn is_at_full_count(climber: Climber) -> Bool { climber.shedder.lowered is none }

// Asks for a new maximum, and goes on if it's refused.
fn try_set_max_workers(edit climber: Climber, max_workers: Int) {
  climber.set_max_workers(max_workers) catch _ {}
}

// Reports an interval that ran as advised, and had work waiting. At the full count, it's counted.
fn report_busy(edit climber: Climber, interval: Interval) -> Advice {
  claim if old climber.min_workers < old climber.max_workers and is_at_full_count(old climber) {
    if old climber.round.intervals == 31
        and old climber.move is some(move)
        and 2 * (old climber.round.work + interval.completed) * move.before.micros
          < move.before.work * (old climber.round.micros + interval.length.micros()) {
      if move.direction is :up {
        result.reason is :rise_undone and result.center == min(move.from.center, old climber.center)
      } else {
        result.reason is :fall_in_doubt
      }
    } else {
      result.reason is not :rise_undone | :fall_in_doubt
    }
  }

  climber.report(Interval {
    ..interval,
    backlog: max(1, interval.backlog),
    workers: climber.workers(),
  })
}

fn report_all_busy(edit climber: Climber, intervals: [Interval]) {
  require climber.min_workers < climber.max_workers, intervals.size < 32, is_at_full_count(climber)

  claim has_counted(climber, old climber, intervals)

  for at, interval in intervals {
    invariant has_counted(climber, old climber, intervals[..at])

    _ = report_busy(edit climber, interval)
  }
}

// What less than a round of counted intervals does. If they began a round, it holds just them.
spec fn has_counted(now: Climber, earlier: Climber, intervals: [Interval]) -> Bool {
  now.min_workers < now.max_workers
    and is_at_full_count(now)
    and now.round.intervals == (earlier.round.intervals + intervals.size) % 32
    and if earlier.round.intervals == 0 {
      now.round.work == work(intervals)
        and now.round.micros == micros(intervals)
        and now.center == earlier.center
        and identical(now.move, earlier.move)
    }
}
