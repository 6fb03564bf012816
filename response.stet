// Measures how strongly throughput follows the wave, compared with the rhythms next to it.

import math { pi }
import ./wave { Side, beats_per_cycle }

// A stretch of the latest cycles that is measured as a whole. A short one answers soon, and a long
// one hears a fainter response. The response has to be `margin` times as strong as its neighbors,
// which is Student's t for a chance of 1 in 100,000 that noise alone points upward so clearly.
table Window | cycles: Int | neighbors: Int | margin: F64 {
  shortest   | 8           | 7              | 10.2
  short      | 16          | 15             | 6.2
  medium     | 32          | 15             | 6.2
  long       | 64          | 31             | 5.1
  longest    | 128         | 31             | 5.1
}

// The response is measured after each round of this many cycles.
pub const cycles_per_round = 8
pub const beats_per_round = cycles_per_round * beats_per_cycle

// A loud rhythm right beside the wave's spills into it. Most of that rhythm is then in the nearest
// neighbor, where an average over all of them would understate it.
const nearest_margin = 5.0

// Throughput is only called flat if a slope of this steepness would have stood out from the noise.
const gentle_steepness = 0.2

pub type Finding = more_is_better | fewer_is_better | flat | unclear

pub data Reading {
  finding: Finding,
  // From 0 to 1. It's above one half when the response, less what a drift could explain, beats its
  // neighbors by the margin.
  confidence: F64,
  // By how many percent throughput changes, in either direction, for one percent more workers.
  // If it's flat, this is the most that could have been missed, and if it's unclear, 0.
  steepness: F64,
}

data Cycle {
  // The throughput in each beat. The middle two are on one side of the wave, and the last is on
  // the same side as the next cycle's first.
  beats: [F64; beats_per_cycle] = [0.0; beats_per_cycle],
  // The throughput on the wave's high side less that on its low side.
  contrast: F64 = 0.0,
  // The throughput in the cycle's first half less that in its second. A rhythm that slips against
  // the wave moves between the contrast and this. A response that's one interval late is all here.
  tilt: F64 = 0.0,
  // The throughput on both sides together.
  total: F64 = 0.0,
  // Work is counted in whole units, so the contrast can be off by about one unit even if nothing
  // disturbs it. This is the square of that error.
  rounding: F64 = 0.0,
  // Whether a new maximum took the count off the wave, in this cycle or just before it.
  is_interrupted: Bool = false,
}

// The throughput that has been seen since the last finding.
pub type Record {
  cycles: List<Cycle> = [],  // The oldest is first.
  open_cycle: Cycle = Cycle {},
  pub readonly beats_in_round: Int = 0,
} where 0 <= beats_in_round < beats_per_round

pub fn Record.new() -> Record { Record {} }

pub spec fn Record.is_empty(self) -> Bool {
  @cycles.is_empty() and identical(@open_cycle, Cycle {}) and @beats_in_round == 0
}

// Whether the two are alike in everything but a note that the open cycle was interrupted.
pub spec fn Record.has_measured_as(self, other: Record) -> Bool {
  identical(@cycles, other.cycles)
    and identical(@open_cycle, Cycle {
      ..other.open_cycle,
      is_interrupted: @open_cycle.is_interrupted,
    })
    and @beats_in_round == other.beats_in_round
}

// Adds one beat of the wave. Returns true if that completes a round.
pub fn Record.add(edit self, side: Side, completed: F64, seconds: F64) -> Bool {
  throughput = completed / seconds
  @open_cycle.beats[@beats_in_round % beats_per_cycle] = throughput
  @open_cycle.contrast += if side is :high { throughput } else { -throughput }
  is_first_half = @beats_in_round % beats_per_cycle < beats_per_cycle / 2
  @open_cycle.tilt += if is_first_half { throughput } else { -throughput }
  @open_cycle.total += throughput
  @open_cycle.rounding += 1.0 / seconds.powi(2) / F64(beats_per_cycle)
  @beats_in_round = (@beats_in_round + 1) % beats_per_round
  if @beats_in_round % beats_per_cycle == 0 {
    @cycles.push(replace(edit @open_cycle, Cycle {}))
    if @cycles.size > Window.longest.cycles { _ = @cycles.remove(0) }
  }

  @beats_in_round == 0
}

// Notes that the count wasn't held between the last beat and the next, even if the wave holds it.
pub fn Record.interrupt(edit self) { @open_cycle.is_interrupted = true }

// `depth` is the wave's (high - low) / (high + low). The shortest window with a clear response
// decides, since the workload may have changed during a longer one.
pub fn Record.read(self, depth: F64) -> Reading {
  claim 0.0 <= result.confidence <= 1.0
  claim (result.confidence > 0.5) == (result.finding is :more_is_better | :fewer_is_better)

  var best_confidence = 0.0
  for window in Window.all {
    if window.cycles > @cycles.size { break }
    cycles = @cycles.last_items(window.cycles)
    response = strength(cycles, 0, cycle => cycle.contrast)
    threshold = max(
      window.margin * noise(cycles, window.neighbors),
      nearest_margin * nearest_neighbor(cycles),
    )
    confidence = confidence_in(response, threshold + drift_allowance(cycles))
    if confidence > 0.5 {
      finding: Finding = if response > 0.0 { :more_is_better } else { :fewer_is_better }
      return Reading {
        finding,
        confidence,
        steepness: response.abs() / full_response(cycles, depth),
      }
    }

    if confidence > best_confidence { best_confidence = confidence }

    // Only the longest window may say this. Trying fewer workers costs throughput at the edge of a
    // plateau, so it should be rare. Throughput that follows the wave late isn't flat either.
    if window == :longest
        and response <= 0.0
        and late_response(cycles) < threshold
        and threshold < gentle_steepness * full_response(cycles, depth) {
      return Reading { finding: :flat, confidence: best_confidence, steepness: gentle_steepness }
    }
  }

  Reading { finding: :unclear, confidence: best_confidence, steepness: 0.0 }
}

// Whether all that's been recorded, however noisy, points the opposite way to an earlier finding.
pub fn Record.leans_against(self, finding: Finding) -> Bool {
  contrast = @cycles.sum(cycle => cycle.contrast)
  match finding {
    :more_is_better => contrast < 0.0
    :fewer_is_better => contrast > 0.0
    :flat | :unclear => false
  }
}

// What the response would be if throughput were in proportion to the worker count.
fn full_response(cycles: [Cycle], depth: F64) -> F64 {
  depth * cycles.sum(cycle => cycle.total) / F64(cycles.size)
}

// The most contrast that a steady drift could have given the average cycle.
//
// The wave cancels a drift between evenly spaced beats. But a change of count can take any time,
// which isn't seen here, and the drift goes on meanwhile. So only the pace that it keeps while the
// count is held is known to cancel. All the rest of it may have come at one of the wave's edges.
fn drift_allowance(cycles: [Cycle]) -> F64 {
  require not cycles.is_empty()

  size = F64(cycles.size)
  change = cycles[cycles.size - 1].beats[3] - cycles[0].beats[0]

  // Then the count may never have been held, so no pace is known.
  if cycles.all(cycle => cycle.is_interrupted) { return change.abs() / size }

  sign = if change < 0.0 { -1.0 } else { 1.0 }
  var slowest = F64.infinity()
  for at, cycle in cycles {
    slowest = min(slowest, sign * (cycle.beats[2] - cycle.beats[1]))
    if at > 0 {
      slowest = min(slowest, sign * (cycle.beats[0] - cycles[at - 1].beats[3]))
    }
  }

  // Rounding can make a step look one unit of work longer than it was.
  unit = (cycles.sum(cycle => cycle.rounding) / size).sqrt()
  even_part = max(slowest - unit, 0.0) * (size * F64(beats_per_cycle) - 1.0)

  // A pace that the window as a whole didn't keep is some other rhythm's, and not the drift's.
  if even_part > change.abs() { return change.abs() / size }
  (change.abs() - even_part) / size
}

// How much of the tilt can't be put down to a change in the workload. A drift or a step tilts the
// cycles too, though in all by at most half of what it does to a cycle's total.
fn late_response(cycles: [Cycle]) -> F64 {
  require not cycles.is_empty()

  change = (cycles[cycles.size - 1].total - cycles[0].total).abs()
  strength(cycles, 0, cycle => cycle.tilt).abs() - change / 2.0 / F64(cycles.size)
}

// How strongly throughput follows a rhythm that gains or loses `slips` half cycles on the wave
// during this window. With no slips, that is the wave's own rhythm.
fn strength(cycles: [Cycle], slips: Int, part: fn(Cycle) -> F64) -> F64 {
  size = F64(cycles.size)
  var sum = 0.0
  for at, cycle in cycles {
    sum += part(cycle) * (pi * F64(slips) * (F64(at) + 0.5) / size).cos()
  }

  sum / size
}

// The strength that the wave's own rhythm would have by chance. Nothing drives its neighbors, so
// whatever they hold is noise.
fn noise(cycles: [Cycle], neighbors: Int) -> F64 {
  var power = 0.0

  // A cosine picks up half as much of the noise's power as a constant does.
  for slips in 1..=neighbors {
    power += 2.0 * strength(cycles, slips, cycle => cycle.contrast).powi(2)
  }

  // Without this floor, a slow pool's rounding could pass for a response with no noise at all.
  rounding = cycles.sum(cycle => cycle.rounding) / F64(cycles.size).powi(2)
  max(power / F64(neighbors), rounding).sqrt()
}

fn nearest_neighbor(cycles: [Cycle]) -> F64 {
  strength(cycles, 1, cycle => cycle.contrast).hypot(strength(cycles, 1, cycle => cycle.tilt))
}

fn confidence_in(response: F64, threshold: F64) -> F64 {
  claim result.is_nan() or 0.0 <= result <= 1.0

  response.powi(2) / (response.powi(2) + threshold.powi(2))
}
