// The square wave that the recommended count follows.

pub type Side = low | high

// A cycle is low, high, high, low. Both sides have the same midpoint in time, so a steady drift in
// the workload favors neither, as long as the beats are evenly spaced.
pub const beats_per_cycle = 4

// Where the wave stands: its center, and the counts that it runs on its two sides.
pub data Position { center: Int, low: Int, high: Int }

pub type Wave { beat: Int = 0, pub readonly is_upright: Bool = true }
  where 0 <= beat < beats_per_cycle

pub fn Wave.new() -> Wave { Wave {} }

pub fn Wave.side(self) -> Side {
  if (@beat is 1 | 2) == @is_upright { :high } else { :low }
}

// How many more beats are on the low side, counting this one.
pub spec fn Wave.low_beats_left(self) -> Int {
  if @side() is :high { 0 } else if @beat is 0 | 2 { 1 } else { 2 }
}

pub fn Wave.advance(edit self) { @beat = (@beat + 1) % beats_per_cycle }

// Swaps the sides of all the beats to come.
pub fn Wave.turn_over(edit self) {
  claim @beat == old @beat and @side() != (old self).side()

  @is_upright = not @is_upright
}
