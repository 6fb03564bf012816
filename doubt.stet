// Chooses the wave's high side while a fall is in doubt.
//
// It reaches the old center first. But the wave never ran that count, and a pool can have limits on
// both sides. So while that doesn't help, the two counts that did run before the fall get a trial,
// one in each round, and one that does better takes over the high side.

import ./response { Record, cycles_per_round }
import ./wave { Position, beats_per_cycle }

// A trial takes a round's last cycle, so the measurement hears of it before it can end the doubt.
// It begins a beat earlier, so that its count is held for two beats whichever way up the wave is.
const cycles_before_trial = cycles_per_round - 2
const beats_before_trial = (cycles_per_round - 1) * beats_per_cycle - 1

// A count from before the fall that can have the high side.
pub type Candidate = old_center | old_low | old_high

// The holder's throughput, which the challenger has to beat.
data Trial { to_beat: F64 }

pub type Doubt {
  // Where the wave stood before the fall. A cut leaves this alone, so that its counts are tried
  // once the maximum allows it.
  pub readonly from: Position,
  holder: Candidate = :old_center,  // It has the high side, except during a trial.
  challenger: Candidate,            // It gets the next trial, or has the one that's on.
  reserve: Candidate = :old_high,   // It gets the trial after that.
  trial: Trial? = none,
  is_first_round: Bool = true,
}

// `low` is the wave's low side since the fall. After a short fall that may still be the old one,
// which then needs no trial, so the old high side takes its turns.
pub fn Doubt.new(from: Position, low: Int) -> Doubt {
  Doubt { from, challenger: if from.low > low { :old_low } else { :old_high } }
}

pub fn Doubt.tries_old_low(self) -> Bool {
  @holder is :old_low or @challenger is :old_low or @reserve is :old_low
}

// The one that has the high side now.
pub fn Doubt.candidate(self) -> Candidate {
  if @trial is none { @holder } else { @challenger }
}

// The count for the high side, if the maximum allows it. With no doubt it would be `usual`.
pub fn Doubt.high_side(self, usual: Int) -> Int {
  match @candidate() {
    :old_center => max(usual, @from.center)
    :old_low => @from.low
    :old_high => @from.high
  }
}

// Begins or ends a trial, if the record's latest beat calls for that.
pub fn Doubt.advance(edit self, record: Record) {
  if record.beats_in_round == beats_before_trial {
    @consider_trial(record)
  } else if record.beats_in_round == 0 {
    @is_first_round = false
    if @trial.take() is some(trial) { @judge(trial, record) }
  }
}

fn Doubt.consider_trial(edit self, record: Record) {
  on_high = record.throughput(:high, cycles_before_trial)
  on_low = record.throughput(:low, cycles_before_trial)

  // A trial disturbs the measurement, so a high side that's on its way to a finding is left
  // alone. In the first round it's left alone unless it's losing, since that could end the doubt.
  is_left_alone = if @is_first_round { on_high >= on_low } else { on_high > 2.0 * on_low }
  if not is_left_alone { @trial = Trial { to_beat: on_high } }
}

// The winner keeps the high side. The loser waits behind the reserve, so that each gets its turn.
fn Doubt.judge(edit self, trial: Trial, record: Record) {
  has_won = record.throughput(:high, cycles: 1) > trial.to_beat
  (winner, loser) = if has_won { (@challenger, @holder) } else { (@holder, @challenger) }
  @holder = winner
  @challenger = @reserve
  @reserve = loser
}
