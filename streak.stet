// Decides when a finding has been repeated often enough to act on.
//
// Background load that has the wave's own rhythm looks just like a response, but it doesn't turn
// over when the wave does. So the wave is turned over after each finding, and only a real response
// keeps giving the same one.

import ./response { Finding, Lean }

// Two aren't enough, since a background rhythm can slip half a cycle just as the wave turns over.
const findings_needed = 3

pub type Streak {
  pub readonly finding: Finding = :unclear,
  length: Int = 0,
  // All that were added since `new`, with the oldest first.
  pub readonly findings: ProofOnly<List<Finding>> = proof_only([]),
} where 0 <= length <= findings_needed
  claim @length == @in_a_row(@finding)
  claim if @findings.last() is some(last) { last == @finding }

// How many of the latest findings in a row are this one, counting up to three.
pub spec fn Streak.in_a_row(self, finding: Finding) -> Int {
  size = @findings.size
  if size < 1 or @findings[size - 1] != finding { return 0 }
  if size < 2 or @findings[size - 2] != finding { return 1 }
  if size < 3 or @findings[size - 3] != finding { return 2 }
  3
}

pub fn Streak.new() -> Streak { Streak {} }

// Returns true if this finding is confirmed by the ones before it.
pub fn Streak.add(edit self, finding: Finding) -> Bool {
  claim @findings == old @findings + [finding]
  claim result == (@in_a_row(finding) == 3)

  length = if finding == @finding { min(@length + 1, findings_needed) } else { 1 }
  self = Streak { finding, length, findings: proof_only(@findings + [finding]) }
  length == findings_needed
}

// Takes in a measurement that was lost in noise, and starts over if that breaks the row.
pub fn Streak.add_unclear(edit self, lean: Lean) {
  if breaks_row(lean, @finding) { self = Streak.new() }
}

// If a lean the opposite way didn't break a row, a background rhythm could slip half a cycle, and
// then confirm its own finding. A dispute breaks any row, since a resize's cost can keep the lean
// from ever going against a row of stray findings.
table breaks_row(lean: Lean, row: Finding) -> Bool {
  :disputed | _                => true
  :downward | :more_is_better  => true
  :upward   | :fewer_is_better => true
  _         | _                => false
}
