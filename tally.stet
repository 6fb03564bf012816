// Adds up a round's work and time in whole numbers, so that two rounds compare exactly.

import ./response { beats_per_round }

pub type Tally {
  pub readonly intervals: Int = 0,
  pub readonly work: i128 = 0,
  pub readonly micros: i128 = 0,
}
  claim 0 <= @intervals <= beats_per_round
  // These are the most that a Size and a Duration can hold.
  claim 0 <= @work <= @intervals * (1 << 56) and 0 <= @micros <= @intervals * (1 << 60)

pub fn Tally.new() -> Tally { Tally {} }

pub fn Tally.add(edit self, completed: Size, length: Duration) {
  require @intervals < beats_per_round, length > 0s

  @intervals += 1
  @work += completed
  @micros += length.micros()
}

// Whether this got less than half as much work done per unit of time.
pub fn Tally.is_under_half_of(self, earlier: Tally) -> Bool {
  claim result == (2 * @work * earlier.micros < earlier.work * @micros)

  prove 0 <= @work <= 1 << 61 and 0 <= earlier.work <= 1 << 61
  prove 0 <= @micros <= 1 << 65 and 0 <= earlier.micros <= 1 << 65

  // Doubling the largest product would overflow.
  now = @work * earlier.micros
  now < earlier.work * @micros - now
}
