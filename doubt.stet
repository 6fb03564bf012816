// Chooses the wave's high side while a fall is in doubt.
//
// It reaches the old center first. But the wave never ran that count, and a pool can have limits on
// both sides. So while that doesn't help, the two counts that did run before the fall get a trial,
// one in each round, and one that does better takes over the high side.

import ./response { Record, cycles_per_round }
import ./wave { beats_per_cycle }

// A trial takes a round's last cycle, so the measurement hears of it before it can end the doubt.
// It begins a beat earlier, so that its count is held for two beats whichever way up the wave is.
const cycles_before_trial = cycles_per_round - 2
const beats_before_trial = (cycles_per_round - 1) * beats_per_cycle - 1

type Choice = old_center | old_low | old_high

pub type Doubt {
  // Where the center stood before the fall, and the two sides of its wave. A cut leaves these
  // alone, so that they're tried once the maximum allows it.
  pub readonly from: Int,
  pub readonly low: Int,
  pub readonly high: Int,
  // The first is on the high side, and the others wait for their trials.
  order: [Choice; 3] = [:old_center, :old_low, :old_high],
  // During a trial of the second, the throughput of the first.
  to_beat: F64? = none,
  is_first_round: Bool = true,
}

pub fn Doubt.new(from: Int, low: Int, high: Int) -> Doubt { Doubt { from, low, high } }

// The count from before the fall that's on the high side now. It's none for the old center.
pub fn Doubt.old_side(self) -> Int? {
  match @order[if @to_beat is none { 0 } else { 1 }] {
    :old_center => none
    :old_low => @low
    :old_high => @high
  }
}

// Begins or ends a trial, if the record's latest beat calls for that.
pub fn Doubt.advance(edit self, record: Record) {
  if record.beats_in_round == beats_before_trial {
    on_high = record.throughput(:high, cycles_before_trial)
    on_low = record.throughput(:low, cycles_before_trial)

    // A trial disturbs the measurement, so a high side that's on its way to a finding is left
    // alone. In the first round it's left alone unless it's losing, since that could end the doubt.
    is_left_alone = if @is_first_round { on_high >= on_low } else { on_high > 2.0 * on_low }
    if not is_left_alone { @to_beat = on_high }
  } else if record.beats_in_round == 0 {
    @is_first_round = false
    to_beat = @to_beat.take() else return
    if record.throughput(:high, cycles: 1) > to_beat { @order.swap(0, 1) }
    @order.swap(1, 2)
  }
}
