// Finds the number of workers that gives a pool the most throughput.
//
// Run `workers()` workers for an interval, `report` how it went, and repeat. The advice
// wobbles around a center in a small square wave, and the center moves when throughput follows
// that wave clearly. A rise that costs more than half of the throughput is taken back. A fall that
// does is doubted, and taken back once an old count is clearly better. With `shed_after`, an idle
// pool is advised fewer workers than the wave's full count, and gets them back when work waits.
// The maximum can be changed between reports, and what was learned carries on.

pub module

import ./doubt { Doubt }
import ./response { Reading, Record }
import ./shedder { Shedder }
import ./streak { Streak }
import ./stride { Direction, Stride }
import ./tally { Tally }
import ./wave { Position, Side, Wave }

must not panic

pub data Settings {
  min_workers: Int,
  max_workers: Int,
  // The first center. If it's left out, that is min_workers.
  start: Int? = none,
  // How far the wave goes to each side, as a share of the center. It goes at least one worker, and
  // its low side stops at half of the center.
  wobble_percent: Int = 10,
  // How many idle intervals in a row shed a tenth of the workers. If it's left out, none are shed.
  shed_after: Int? = none,
}

pub type BadSettings =
  | min_below_one
  | max_below_min
  | start_out_of_bounds
  | wobble_out_of_range
  | shed_after_below_one

BadSettings is Shown {
  fn text(self) -> Text {
    match self {
      :min_below_one => "min_workers must be at least 1"
      :max_below_min => "max_workers must be at least min_workers"
      :start_out_of_bounds => "start must be from min_workers to max_workers"
      :wobble_out_of_range => "wobble_percent must be from 1 to 100"
      :shed_after_below_one => "shed_after must be at least 1"
    }
  }
}

pub type Length = Duration where it > 0s

// What the pool did since the last report.
pub data Interval {
  // The work that was finished, in any unit, such as jobs or bytes.
  completed: Size,
  // The work that was waiting for a worker. Give the least that you saw during the interval, or
  // else what was waiting at its end. A queue that's often idle, and sometimes stalls, needs the
  // least. With `shed_after`, it must be in the unit of `completed`.
  backlog: Size,
  // How many workers really ran.
  workers: Int,
  // How long it lasted. Leave this out if all of your intervals are equally long.
  length: Length = 1s,
}

pub table Reason  | explanation: Str {
  measuring       | "the wave goes on while the response is measured"
  confirming      | "the wave was turned over, to check a finding before the center moves"
  more_is_better  | "throughput rose with the wave, so the center rose"
  fewer_is_better | "throughput fell as the wave rose, so the center fell"
  no_gain         | "a long, quiet measurement showed no gain from more workers, so the center fell"
  rise_undone     | "throughput fell to less than half after a rise, so the center went back"
  fall_in_doubt   | "throughput fell to less than half after a fall, so the old count is tried again"
  fall_undone     | "the count from before a fall was clearly better, so the center went back"
  lost_in_noise   | "no response stood out from the noise, so the center stayed"
  at_maximum      | "more workers would be better, but the center is at max_workers"
  at_minimum      | "fewer workers would do at least as well, but the center is at min_workers"
  no_backlog      | "no work was waiting, so the interval was left out"
  not_applied     | "the pool didn't run the recommended count, so the interval was left out"
  no_room         | "the bounds allow only one count"
  shed            | "no work was waiting for a while, so the advice was lowered"
  restored        | "work was waiting, so workers that had been shed were given back"
}

pub data Advice {
  // How many workers to run in the next interval.
  workers: Int,
  // The best count found so far, which `workers` wobbles around unless some were shed.
  center: Int,
  // How clearly throughput followed the wave in the latest measurement, from 0 to 1. The response
  // is clear if this is above one half.
  confidence: F64,
  reason: Reason,
}

// A rise or a fall, which is judged when the round after it ends.
internal data Move {
  direction: Direction,  // A cut can put the center below where it stood, even after a rise.
  from: Position,        // The maximum may have been cut below these counts since.
  before: Tally,         // The round that led up to it.
}

pub type Climber {
  pub readonly min_workers: Int,
  pub readonly max_workers: Int,
  pub readonly center: Int,
  wobble_percent: Int,
  internal readonly shedder: Shedder,
  internal readonly wave: Wave = Wave.new(),
  record: Record = Record.new(),
  stride: Stride = Stride.new(),
  confidence: F64 = 0.0,
  internal readonly streak: Streak = Streak.new(),
  internal readonly round: Tally = Tally.new(),
  internal readonly move: Move? = none,
  internal readonly doubt: Doubt? = none,
}
  claim 1 <= @min_workers <= @center <= @max_workers
  claim 1 <= @wobble_percent <= 100
  claim 0.0 <= @confidence <= 1.0
  claim @round.intervals == @record.beats_in_round
  claim if @move is some(move) {
    @min_workers <= move.from.low <= move.from.center <= move.from.high
      and if move.direction is :up {
        @center - move.from.center <= max(1, move.from.center / 2)
      } else {
        @center < move.from.center
      }
  }
  claim if @doubt is some(doubt) {
    @min_workers <= doubt.from.low <= doubt.from.center <= doubt.from.high
      and @center < doubt.from.center
      and @move is none
      and @streak.findings.is_empty()
  }
  claim if @shedder.lowered is some(workers) { @min_workers <= workers < @full_count() }

pub fn Climber.new(settings: Settings) -> Climber fails BadSettings {
  claim succeeds
    == (1
        <= settings.min_workers
        <= (settings.start else settings.min_workers)
        <= settings.max_workers
      and 1 <= settings.wobble_percent <= 100
      and (settings.shed_after else 1) >= 1)

  claim if succeeds {
    result.min_workers == settings.min_workers
      and result.max_workers == settings.max_workers
      and result.center == (settings.start else settings.min_workers)
      and result.wobble_percent == settings.wobble_percent
      and result.shedder.shed_after == settings.shed_after
      and result.shedder.idle_row == 0
      and result.workers() == result.full_count()
  }

  Settings { min_workers, max_workers, start, wobble_percent, shed_after } = settings
  center = start else min_workers

  // With no workers nothing would be done, so a wave that reached 0 would stall the pool.
  if min_workers < 1 { fail :min_below_one }
  if max_workers < min_workers { fail :max_below_min }
  if not (min_workers <= center <= max_workers) { fail :start_out_of_bounds }
  if not (1 <= wobble_percent <= 100) { fail :wobble_out_of_range }
  if shed_after is some(after) and after < 1 { fail :shed_after_below_one }
  Climber { min_workers, max_workers, center, wobble_percent, shedder: Shedder.new(shed_after) }
}

// The count that is recommended now. Start the pool with this many.
pub fn Climber.workers(self) -> Int {
  claim @min_workers <= result <= @full_count() <= @max_workers
  claim if @shedder.shed_after is none { result == @full_count() }

  @shedder.lowered else @full_count()
}

// What the wave advises, before any workers are shed.
internal fn Climber.full_count(self) -> Int {
  claim @min_workers <= result <= @max_workers

  // It's one wobble from the center on the wave's side, unless a bound or half of the center comes
  // first. In a doubt, the high side reaches at least the old center, or is a count from before the
  // fall, unless the maximum comes first.
  spec wobble = max(1, @center * @wobble_percent / 100)
  spec high = if @doubt is some(doubt) {
    match doubt.candidate() {
      :old_center => max(@center + wobble, doubt.from.center)
      :old_low => doubt.from.low
      :old_high => doubt.from.high
    }
  } else {
    @center + wobble
  }

  claim if @wave.side() is :high {
    result == min(high, @max_workers)
  } else {
    result == max(max(@center - wobble, (@center + 1) / 2), @min_workers)
  }

  @workers_on(@wave.side())
}

// Changes the maximum at once, so ask `workers()` for the count to run next. A center that's above
// it is cut, and has to climb again if the maximum is raised. All else carries on.
pub fn Climber.set_max_workers(edit self, max_workers: Int) fails BadSettings {
  claim if max_workers < old @min_workers { fails :max_below_min } else { succeeds }
  claim if fails or max_workers == old @max_workers { identical(self, old self) }
  claim if succeeds {
    @max_workers == max_workers and @center == min(old @center, max_workers)
  }

  claim @center <= old @center

  // All that was learned carries on. The measurements only note that the center was cut.
  claim identical(self, Climber {
    ..old self,
    max_workers: @max_workers,
    center: @center,
    record: @record,
    shedder: @shedder,
  })

  claim @record.has_measured_as(old @record)
  claim if @center == old @center { identical(@record, old @record) }

  // So does the shedding, as long as its advice is below the full count.
  spec advised = (old self).workers()
  spec was_shed = advised < (old self).full_count()

  claim @workers() == if was_shed { min(advised, @full_count()) } else { @full_count() }
  claim @shedder.shed_after == old @shedder.shed_after
    and @shedder.idle_row == old @shedder.idle_row
  claim @shedder.restored_row
    == if @workers() < @full_count() { old @shedder.restored_row } else { 0 }

  // A lower maximum never asks for more workers, and a higher one never for fewer.
  claim if max_workers <= old @max_workers { @workers() <= advised } else { @workers() >= advised }

  if max_workers < @min_workers { fail :max_below_min }

  // A shed advice must be below the full count, so it's set aside until the new one is known.
  var shedder = replace(edit @shedder, Shedder.new(none))
  @max_workers = max_workers
  if @center > max_workers {
    @center = max_workers
    @record.interrupt()
  }

  shedder.fit_under(@full_count())
  @shedder = shedder
}

// Takes in one interval, and says how many workers to run in the next.
pub fn Climber.report(edit self, interval: Interval) -> Advice {
  claim @min_workers == old @min_workers and @max_workers == old @max_workers
  claim @wobble_percent == old @wobble_percent and @shedder.shed_after == old @shedder.shed_after
  claim @min_workers <= result.workers <= @max_workers
  claim result.workers == @workers() and result.center == @center

  // --- Which intervals are counted ---

  spec advised = (old self).workers()
  spec full = (old self).full_count()
  spec is_applied = interval.workers == advised
  spec is_idle = is_applied and interval.backlog == 0
  spec is_waiting = is_applied and interval.backlog > 0

  // An unapplied interval leaves no trace, so it can't affect later advice either. Nor does an idle
  // one, unless the pool sheds.
  claim if not is_applied or (is_idle and @shedder.shed_after is none) {
    identical(self, old self) and result.workers == advised
  }

  // Only an interval that ran the full count, with work waiting, changes what's learned.
  claim if is_waiting and advised == full {
    result.workers == @full_count()
  } else {
    identical(self, Climber { ..old self, shedder: @shedder })
  }

  // The reason says when an interval was left out, and why.
  claim (result.reason is :not_applied) == not is_applied
  claim (result.reason is :no_backlog | :shed) == is_idle
  claim (result.reason is :restored) == (is_waiting and advised < full)

  // --- Shedding ---

  // The last of a row of idle intervals sheds a tenth, if there's room. Any other repeats the
  // advice.
  spec ends_row =
    is_idle and old @shedder.shed_after is some(after) and old @shedder.idle_row + 1 == after

  claim (result.reason is :shed) == (ends_row and advised > @min_workers)
  claim if result.reason is :shed {
    result.workers == max(advised - max(1, advised / 10), @min_workers)
  }

  claim if result.reason is :no_backlog { result.workers == advised }
  claim if is_idle and @shedder.shed_after is not none {
    @shedder.idle_row == if ends_row { 0 } else { old @shedder.idle_row + 1 }
  }

  claim if is_waiting { @shedder.idle_row == 0 }

  // A row of waiting intervals gets a quarter more, then double, and then the full count. One that
  // left more waiting than it completed gets that at once.
  spec place = old @shedder.restored_row + 1

  claim if result.reason is :restored {
    result.workers
      == if interval.backlog > interval.completed or place == 3 {
        full
      } else {
        min(if place == 1 { advised + max(1, advised / 4) } else { 2 * advised }, full)
      }
  }

  claim if is_applied {
    @shedder.restored_row == if is_waiting and result.workers < @full_count() { place } else { 0 }
  }

  // --- The confidence ---

  // The confidence is a score from 0 to 1, and never NaN. The reason agrees with it.
  claim 0.0 <= result.confidence <= 1.0 and result.confidence == @confidence
  claim if result.reason is :more_is_better | :fewer_is_better | :at_maximum | :fall_undone {
    result.confidence > 0.5
  }

  claim if result.reason is :lost_in_noise | :no_gain { result.confidence <= 0.5 }
  claim if result.reason is :measuring | :no_backlog | :not_applied | :no_room | :shed | :restored {
    result.confidence == old @confidence
  }

  // --- Findings ---

  // A finding comes only at the end of a round. It's added to the earlier ones, and the next is
  // measured afresh, with the wave turned over.
  spec is_finding = result.reason is :confirming | :more_is_better | :fewer_is_better | :no_gain
    | :at_maximum | :at_minimum

  claim if is_finding {
    old @round.intervals == 31
      and @round.intervals == 0
      and @streak.findings == old @streak.findings + [@streak.finding]
      and @record.is_empty()
      and @wave.is_upright != old @wave.is_upright
  }

  // Nothing else adds one. Going back, or beginning to doubt, forgets them all, and what was
  // measured since.
  spec forgets = result.reason is :rise_undone | :fall_in_doubt | :fall_undone

  claim if not is_finding {
    @streak.findings == old @streak.findings
      or ((forgets or result.reason is :lost_in_noise) and @streak.findings.is_empty())
  }

  claim if forgets { @streak.findings.is_empty() and @record.is_empty() }

  // A clear measurement is always a finding, unless the findings are forgotten there and then.
  claim if old @round.intervals == 31 and @round.intervals == 0 and result.confidence > 0.5 {
    is_finding or forgets
  }

  // --- Moves ---

  // The center rises only on a clear response, and the reason says which way it went.
  claim if @center > old @center { result.confidence > 0.5 }
  claim (@center > old @center) == (result.reason is :more_is_better | :fall_undone)

  // Taking a rise back goes to where the center stood, unless a cut has already gone that far.
  claim if result.reason is :rise_undone {
    old @move is some(rise) and @center == min(rise.from.center, old @center)
  } else {
    (@center < old @center) == (result.reason is :fewer_is_better | :no_gain)
  }

  // The center follows a finding just when it's the third like one in a row, and there's room.
  spec can_rise = is_finding and old @center < old @max_workers
  spec can_fall = is_finding and old @center > old @min_workers

  claim (result.reason is :more_is_better) == (can_rise and @streak.in_a_row(:more_is_better) == 3)
  claim (result.reason is :fewer_is_better)
    == (can_fall and @streak.in_a_row(:fewer_is_better) == 3)
  claim (result.reason is :no_gain) == (can_fall and @streak.in_a_row(:flat) == 3)

  // One move, even one that takes a rise back, is at most half of the center, or one worker.
  // Taking a fall back goes to where the center stood, however far that is, or else to the maximum.
  claim if result.reason is :fall_undone {
    old @doubt is some(doubt) and @center == min(doubt.from.center, @max_workers)
  } else {
    (@center - old @center).abs() <= max(1, old @center / 2)
  }

  // Nothing is known of the counts below the wave, so `no_gain` stops at its low side.
  spec wobble = max(1, old @center * old @wobble_percent / 100)

  claim if result.reason is :no_gain { @center >= max(old @center - wobble, (old @center + 1) / 2) }

  // A move remembers where the center stood, and the two counts that the wave ran there.
  claim if result.reason is :more_is_better | :fewer_is_better | :no_gain {
    @move is some(move)
      and move.from.center == old @center
      and move.from.low == (old self).workers_on(:low)
      and move.from.high == (old self).workers_on(:high)
  }

  // --- Doubts ---

  // A doubt begins with `fall_in_doubt`, and lasts until the next finding. It tries the old low
  // side only if the fall left that behind.
  spec was_in_doubt = old @doubt is not none

  claim if result.reason is :fall_in_doubt {
    not was_in_doubt
      and old @move is some(fall)
      and @doubt is some(doubt)
      and doubt.from == fall.from
      and doubt.tries_old_low() == (fall.from.low > @workers_on(:low))
      and doubt.candidate() is :old_center
  } else if is_finding or result.reason is :fall_undone {
    @doubt is none
  } else {
    @doubt?.from == (old @doubt)?.from and @doubt?.tries_old_low() == (old @doubt)?.tries_old_low()
  }

  // Until then the wave goes on, so its high side comes round.
  claim if result.reason is :measuring | :lost_in_noise and (old @wave).side() is :low {
    @wave.low_beats_left() == (old @wave).low_beats_left() - 1
  }

  // If that finding isn't for more workers, or a cut has left no room for more, it's the first of a
  // new row. Otherwise it's `fall_undone`, and the wave turns over as it does after any other.
  claim if was_in_doubt and is_finding {
    result.reason is :confirming
      and @streak.findings.size == 1
      and (@streak.finding != :more_is_better or @center == @max_workers)
  }

  claim if result.reason is :fall_undone { @wave.is_upright != old @wave.is_upright }

  reason = @leave_out(interval) else @count(interval)
  Advice { workers: @workers(), center: @center, confidence: @confidence, reason }
}

// Whether the two are alike in everything but their shedding.
internal spec fn Climber.has_learned_as(self, other: Climber) -> Bool {
  @min_workers == other.min_workers
    and @max_workers == other.max_workers
    and @center == other.center
    and @wobble_percent == other.wobble_percent
    and identical(@wave, other.wave)
    and identical(@record, other.record)
    and identical(@stride, other.stride)
    and identical(@confidence, other.confidence)
    and identical(@streak, other.streak)
    and identical(@round, other.round)
    and identical(@move, other.move)
    and identical(@doubt, other.doubt)
}

// Lets the shedder see the interval, and says why it's left out. That's none if it's to be counted.
fn Climber.leave_out(edit self, interval: Interval) -> Reason? {
  if interval.workers != @workers() { return :not_applied }

  // An idle pool's throughput shows how much work came in, and not how much it could do. The wave
  // waits too, so that it doesn't add workers that have nothing to do.
  if interval.backlog == 0 {
    has_shed = @shedder.add_idle(interval.workers, @min_workers)
    return if has_shed { :shed } else { :no_backlog }
  }

  // A count below the full one is on neither side of the wave, so it isn't measured either.
  is_swamped = interval.backlog > interval.completed
  if @shedder.add_waiting(@full_count(), is_swamped) { return :restored }
  if @min_workers == @max_workers {
    @record.interrupt()
    return :no_room
  }

  none
}

// Takes the interval as one beat of the wave.
fn Climber.count(edit self, interval: Interval) -> Reason {
  require @shedder.lowered is none

  seconds = interval.length.float_seconds()
  is_round_over = @record.add(@wave.side(), interval.workers, F64(interval.completed), seconds)
  @round.add(interval.completed, interval.length)
  @wave.advance()
  if edit @doubt is some(doubt) { doubt.advance(@record) }
  if not is_round_over { return :measuring }

  round = replace(edit @round, Tally.new())
  @end_round(round)
}

// Measures the response, and follows it unless the last move was costly.
fn Climber.end_round(edit self, round: Tally) -> Reason {
  require @round.intervals == 0, @shedder.lowered is none

  reading = @record.read(@depth())
  @confidence = reading.confidence
  @judge_move(round) else @follow(reading, round)
}

// Deals with the move that came just before this round, if there was one and it was costly. Past a
// cliff both sides of the wave are equally bad, so no reading would lead back from there.
fn Climber.judge_move(edit self, round: Tally) -> Reason? {
  require @round.intervals == 0, @shedder.lowered is none

  move = try @move.take()
  if not round.is_under_half_of(move.before) { return none }
  match move.direction {
    :up => {
      // If the center was cut below where it stood, going back there would be a rise.
      @go_back(:down, min(move.from.center, @center))
      :rise_undone
    }
    :down => {
      // Going back would be a rise, so an old count first has to show that it's better.
      @forget()
      @doubt = Doubt.new(move.from, @workers_on(:low))
      :fall_in_doubt
    }
  }
}

// Acts on the reading that ended this round.
fn Climber.follow(edit self, reading: Reading, round: Tally) -> Reason {
  require @move is none, @round.intervals == 0, @shedder.lowered is none

  claim (result is :fall_undone)
    == (old @doubt is not none
      and reading.finding is :more_is_better
      and old @center < @max_workers)

  direction: Direction = match reading.finding {
    :unclear => {
      @streak.add_unclear(reading.lean)
      return :lost_in_noise
    }
    :more_is_better => :up
    // A plateau may hide a peak at fewer workers, and if it doesn't, they do just as well.
    :fewer_is_better | :flat => :down
  }

  @wave.turn_over()

  // Any finding ends a doubt, even if a cut has left no room to go back.
  if @doubt.take() is some(doubt) and direction == :up and @center < @max_workers {
    @go_back(:up, min(doubt.from.center, @max_workers))
    return :fall_undone
  }

  is_confirmed = @streak.add(reading.finding)
  @record = Record.new()

  if not is_confirmed { return :confirming }
  if direction == :up and @center == @max_workers { return :at_maximum }
  if direction == :down and @center == @min_workers { return :at_minimum }

  from = @position()
  distance = @stride.next(direction, @center, @wobble(), reading.steepness)
  to = @toward(direction, distance)

  // A plateau is only known to reach the wave's low side.
  @center = if reading.finding == :flat { max(to, from.low) } else { to }
  @move = Move { direction, from, before: round }
  if reading.finding == :flat { return :no_gain }
  if direction == :up { :more_is_better } else { :fewer_is_better }
}

// Takes the last move back, or as much of it as a cut has left.
fn Climber.go_back(edit self, direction: Direction, to: Int) {
  require @move is none, @doubt is none, @round.intervals == 0, @shedder.lowered is none
  require @min_workers <= to <= @max_workers

  @stride.turn_back(direction, (to - @center).abs())
  @center = to
  @forget()
}

// Forgets what was found and measured, so that the next row of findings starts from nothing.
fn Climber.forget(edit self) {
  require @round.intervals == 0

  @record = Record.new()
  @streak = Streak.new()
}

// How far the wave goes to each side of the center, where nothing cuts it short.
fn Climber.wobble(self) -> Int { max(1, Int(i128(@center) * @wobble_percent / 100)) }

fn Climber.workers_on(self, side: Side) -> Int {
  match side {
    :high => {
      usual = @toward(:up, @wobble())
      doubt = @doubt else return usual
      min(doubt.high_side(usual), @max_workers)
    }
    // A side with almost no workers would lose to the other, however far past the peak that was.
    :low => @toward(:down, min(@wobble(), max(1, @center / 2)))
  }
}

fn Climber.position(self) -> Position {
  Position { center: @center, low: @workers_on(:low), high: @workers_on(:high) }
}

fn Climber.depth(self) -> F64 {
  high = @workers_on(:high)
  low = @workers_on(:low)
  F64(high - low) / (F64(high) + F64(low))
}

// The count that is `distance` from the center, or the bound that comes first.
fn Climber.toward(self, direction: Direction, distance: Int) -> Int {
  require distance >= 1

  match direction {
    :down => @center - min(distance, @center - @min_workers)
    :up => @center + min(distance, @max_workers - @center)
  }
}
