// Decides when a finding has been repeated often enough to act on.
//
// Background load that has the wave's own rhythm looks just like a response, but it doesn't turn
// over when the wave does. So the wave is turned over after each finding, and only a real response
// keeps giving the same one.

import ./response { Finding }

// Two aren't enough, since a background rhythm can slip half a cycle just as the wave turns over.
const findings_needed = 3

pub type Streak { pub readonly finding: Finding = :unclear, length: Int = 0 }
  where 0 <= length <= findings_needed

pub fn Streak.new() -> Streak { Streak {} }

// Returns true if this finding is confirmed by the ones before it.
pub fn Streak.add(edit self, finding: Finding) -> Bool {
  length = if finding == @finding { min(@length + 1, findings_needed) } else { 1 }
  self = Streak { finding, length }
  length == findings_needed
}
