// Measures how strongly throughput follows the wave, compared with the rhythms next to it.

import math { pi }
import ./wave { Side, beats_per_cycle }

// A stretch of the latest cycles that is measured as a whole. A short one answers soon, and a long
// one hears a fainter response. The response has to be `margin` times as strong as its neighbors,
// which is Student's t for a chance of 1 in 100,000 that noise alone points upward so clearly.
table Window | cycles: Int | neighbors: Int | margin: F64 {
  shortest   | 8           | 7              | 10.2
  short      | 16          | 15             | 6.2
  medium     | 32          | 15             | 6.2
  long       | 64          | 31             | 5.1
  longest    | 128         | 31             | 5.1
}

// The response is measured after each round of this many cycles.
pub const cycles_per_round = 8

// Work is counted in whole units, so a cycle can be off by about one even if nothing else disturbs
// it. Without this floor, a slow pool's rounding could pass for a response with no noise at all.
const rounding_noise = 1.0

pub type Finding = more_is_better | fewer_is_better | unclear

pub data Reading {
  finding: Finding,
  // From 0 to 1. It's above one half when the response beats its neighbors by the margin.
  confidence: F64,
}

// The throughput that has been seen since the center last moved.
pub type Record {
  // For each cycle, oldest first, the throughput on its high side less that on its low side.
  contrasts: List<F64> = [],
  open_contrast: F64 = 0.0,
  beats_in_round: Int = 0,
} where 0 <= beats_in_round < cycles_per_round * beats_per_cycle

pub fn Record.new() -> Record { Record {} }

// Adds one beat of the wave. Returns a reading if that completes a round.
pub fn Record.add(edit self, side: Side, throughput: F64) -> Reading? {
  @open_contrast += if side is :high { throughput } else { -throughput }
  @beats_in_round = (@beats_in_round + 1) % (cycles_per_round * beats_per_cycle)
  if @beats_in_round % beats_per_cycle == 0 {
    @contrasts.push(replace(edit @open_contrast, 0.0))
    if @contrasts.size > Window.longest.cycles { _ = @contrasts.remove(0) }
  }

  if @beats_in_round == 0 { @read() } else { none }
}

// The shortest window with a clear response decides, since the workload may have changed during a
// longer one.
fn Record.read(self) -> Reading {
  var best_confidence = 0.0
  for window in Window.all {
    if window.cycles > @contrasts.size { break }
    contrasts = @contrasts.last_items(window.cycles)
    response = strength(contrasts, 0)
    confidence = confidence_in(response, window.margin * noise(contrasts, window.neighbors))
    if confidence > 0.5 {
      return Reading {
        finding: if response > 0.0 { :more_is_better } else { :fewer_is_better },
        confidence,
      }
    }

    if confidence > best_confidence { best_confidence = confidence }
  }

  Reading { finding: :unclear, confidence: best_confidence }
}

// How strongly throughput follows a rhythm that gains or loses `slips` half cycles on the wave
// during this window. With no slips, that is the wave's own rhythm.
fn strength(contrasts: [F64], slips: Int) -> F64 {
  size = F64(contrasts.size)
  var sum = 0.0
  for at, contrast in contrasts {
    sum += contrast * (pi * F64(slips) * (F64(at) + 0.5) / size).cos()
  }

  sum / size
}

// The strength that the wave's own rhythm would have by chance. Nothing drives its neighbors, so
// whatever they hold is noise.
fn noise(contrasts: [F64], neighbors: Int) -> F64 {
  var power = 0.0

  // A cosine picks up half as much of the noise's power as a constant does.
  for slips in 1..=neighbors { power += 2.0 * strength(contrasts, slips).powi(2) }
  max(power / F64(neighbors), rounding_noise.powi(2) / F64(contrasts.size)).sqrt()
}

fn confidence_in(response: F64, threshold: F64) -> F64 {
  response.powi(2) / (response.powi(2) + threshold.powi(2))
}
