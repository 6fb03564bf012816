// Measures how strongly throughput follows the wave, compared with the rhythms next to it.

import math { pi }
import ./wave { Side, beats_per_cycle }

// A stretch of the latest cycles that is measured as a whole. A short one answers soon, and a long
// one hears a fainter response. The response has to be `margin` times as strong as its neighbors,
// which is Student's t for a chance of 1 in 100,000 that noise alone points upward so clearly.
//
// Its settled cycles have to show the same response. They hold only half of its beats, so they get
// the easier `settled_margin`, for a chance of 1 in 1,000.
table Window | cycles: Int | neighbors: Int | margin: F64 | settled_margin: F64 {
  shortest   | 8           | 7              | 10.2        | 5.3
  short      | 16          | 15             | 6.2         | 3.8
  medium     | 32          | 15             | 6.2         | 3.8
  long       | 64          | 31             | 5.1         | 3.4
  longest    | 128         | 31             | 5.1         | 3.4
}

// A settled cycle is made from two whole ones in a row, so a window has one fewer of them.
fn Window.settled_cycles(self) -> Int { @cycles - 1 }

// There must be fewer neighbors than cycles, so the settled ones have one fewer of those too.
fn Window.settled_neighbors(self) -> Int { @neighbors - 1 }

// The longest window whose margins hold for so many settled cycles. If a changing maximum has
// unsettled some, that's a shorter window than they came from, or none.
fn Window.for_settled(count: Size) -> Window? {
  Window.all.last_where(window => window.settled_cycles() <= count)
}

// The response is measured after each round of this many cycles.
pub const cycles_per_round = 8
pub const beats_per_round = cycles_per_round * beats_per_cycle

// A loud rhythm right beside the wave's spills into it. Most of that rhythm is then in the nearest
// neighbor, where an average over all of them would understate it.
const nearest_margin = 5.0

// If the whole cycles show this many times the response of the settled ones, they may be clear only
// for what a resize costs. The settled ones are then all the evidence, and need the full margin.
const suspect_ratio = 1.5

// Throughput is only called flat if a slope of this steepness would have stood out from the noise.
const gentle_steepness = 0.2

pub type Finding = more_is_better | fewer_is_better | flat | unclear

// Which way all that's been recorded points, however noisy it is. It's `disputed` if a window's
// whole cycles were clear, but its settled ones pointed the opposite way.
pub type Lean = neither | upward | downward | disputed

pub data Reading {
  finding: Finding,
  // From 0 to 1. It's above one half when the response, less what a drift could explain, beats its
  // neighbors by the margin, in both the whole cycles and the settled ones.
  confidence: F64,
  // By how many percent throughput changes, in either direction, for one percent more workers.
  // If it's flat, this is the most that could have been missed, and if it's unclear, 0.
  steepness: F64,
  // Which way it points if it's unclear. Otherwise the finding says that, and this is `neither`.
  lean: Lean = :neither,
}

// One counted interval.
data Beat { side: Side = :low, workers: Int = 0, completed: F64 = 0.0, seconds: F64 = 1.0 }

fn Beat.throughput(self) -> F64 { @completed / @seconds }

data Cycle {
  beats: [Beat; beats_per_cycle] = [Beat {}; beats_per_cycle],
  // Whether a new maximum took the count off the wave, in this cycle or just before it.
  is_interrupted: Bool = false,
}

// The two beats in a row that the wave spends on one side.
data Hold { first: Beat, second: Beat }

// A cycle's middle beats are one hold.
fn Hold.within(cycle: Cycle) -> Hold {
  [_, first, second, _] = cycle.beats
  Hold { first, second }
}

// Its last beat and the next cycle's first are another, on the wave's other side.
fn Hold.between(earlier: Cycle, later: Cycle) -> Hold {
  [_, _, _, first] = earlier.beats
  [second, _, _, _] = later.beats
  Hold { first, second }
}

// Whether the second beat ran the same count as the first, and so shows nothing of what a resize
// costs. It does unless a new maximum or a doubt's trial came between them.
fn Hold.is_settled(self) -> Bool { @second.workers == @first.workers }

// How much throughput rose from the first beat to the second.
fn Hold.step(self) -> F64 { @second.throughput() - @first.throughput() }

// What one cycle adds to a measurement.
data Swing {
  // The throughput on the wave's high side less that on its low side.
  contrast: F64 = 0.0,
  // The throughput in the cycle's first half less that in its second. A rhythm that slips against
  // the wave moves between the contrast and this. A response that's one interval late is all here.
  tilt: F64 = 0.0,
  // The throughput on both sides together.
  total: F64 = 0.0,
}

// Cycles that are measured together, which are all whole or all settled.
data Series {
  swings: List<Swing>,
  // Their average contrast.
  response: F64,
  // Work is counted in whole units, so each contrast can be off by about one unit even if nothing
  // disturbs it. This is the square of that error.
  rounding: F64,
}

// What one window shows.
type Measurement {
  whole: Series,
  settled: Series,
  // How strong the response of each has to be to stand out from the noise.
  whole_threshold: F64,
  settled_threshold: F64,
  // How much of a response a drift could explain. Both have to beat this as well.
  drift: F64,
}
  claim not @whole.swings.is_empty()

// The throughput that has been seen since the last finding.
pub type Record {
  cycles: List<Cycle> = [],  // The oldest is first.
  open_cycle: Cycle = Cycle {},
  pub readonly beats_in_round: Int = 0,
} where 0 <= beats_in_round < beats_per_round

pub fn Record.new() -> Record { Record {} }

pub spec fn Record.is_empty(self) -> Bool {
  @cycles.is_empty() and identical(@open_cycle, Cycle {}) and @beats_in_round == 0
}

// Whether the two are alike in everything but a note that the open cycle was interrupted.
pub spec fn Record.has_measured_as(self, other: Record) -> Bool {
  identical(@cycles, other.cycles)
    and identical(@open_cycle, Cycle {
      ..other.open_cycle,
      is_interrupted: @open_cycle.is_interrupted,
    })
    and @beats_in_round == other.beats_in_round
}

// Adds one beat of the wave. Returns true if that completes a round.
pub fn Record.add(edit self, side: Side, workers: Int, completed: F64, seconds: F64) -> Bool {
  @open_cycle.beats[@beats_in_round % beats_per_cycle] = Beat { side, workers, completed, seconds }
  @beats_in_round = (@beats_in_round + 1) % beats_per_round
  if @beats_in_round % beats_per_cycle == 0 {
    @cycles.push(replace(edit @open_cycle, Cycle {}))
    if @cycles.size > Window.longest.cycles { _ = @cycles.remove(0) }
  }

  @beats_in_round == 0
}

// Notes that the count wasn't held between the last beat and the next, even if the wave holds it.
pub fn Record.interrupt(edit self) { @open_cycle.is_interrupted = true }

// Total work over total time on one side of the wave, in so many of the latest whole cycles.
pub fn Record.throughput(self, side: Side, cycles: Size) -> F64 {
  beats =
    @cycles.last_items(cycles).flat_map(cycle => cycle.beats.filter(beat => beat.side == side))
  beats.sum(beat => beat.completed) / beats.sum(beat => beat.seconds)
}

// `depth` is the wave's (high - low) / (high + low). The shortest window with a clear response
// decides, since the workload may have changed during a longer one.
pub fn Record.read(self, depth: F64) -> Reading {
  claim 0.0 <= result.confidence <= 1.0
  claim (result.confidence > 0.5) == (result.finding is :more_is_better | :fewer_is_better)

  var best_confidence = 0.0, is_disputed = false
  for window in Window.all {
    if window.cycles > @cycles.size { break }
    measurement = Measurement.of(@cycles.last_items(window.cycles), window) else continue
    confidence = measurement.confidence()
    if confidence > 0.5 {
      is_upward = measurement.whole.response > 0.0
      finding: Finding = if is_upward { :more_is_better } else { :fewer_is_better }
      return Reading { finding, confidence, steepness: measurement.steepness(depth) }
    }

    if confidence > best_confidence { best_confidence = confidence }
    if measurement.is_disputed() { is_disputed = true }

    // Only the longest window may say this. Trying fewer workers costs throughput at the edge of a
    // plateau, so it should be rare.
    if window == :longest and measurement.is_flat(depth) {
      return Reading { finding: :flat, confidence: best_confidence, steepness: gentle_steepness }
    }
  }

  lean: Lean = if is_disputed { :disputed } else { Series.of(@cycles).lean() }
  Reading { finding: :unclear, confidence: best_confidence, steepness: 0.0, lean }
}

// It's none if too few of the cycles are settled for any margin.
fn Measurement.of(cycles: [Cycle], window: Window) -> Measurement? {
  require cycles.size >= 2

  whole = Series.of(cycles)
  settled = Series.of(settled_cycles(cycles))
  settled_window = try Window.for_settled(settled.swings.size)
  is_suspect = whole.response.abs() > suspect_ratio * settled.response.abs()
  settled_margin = if is_suspect { settled_window.margin } else { settled_window.settled_margin }
  settled_noise = settled.noise(settled_window.settled_neighbors())
  nearest = nearest_margin * whole.nearest_neighbor()
  whole_threshold = max(window.margin * whole.noise(window.neighbors), nearest)
  settled_threshold = max(settled_margin * settled_noise, nearest)
  Measurement { whole, settled, whole_threshold, settled_threshold, drift: drift_allowance(cycles) }
}

// What a resize costs can look like a response in the whole cycles, and a pause can fall between
// the settled beats. So only what both show is believed.
fn Measurement.confidence(self) -> F64 {
  if @points_both_ways() { return 0.0 }
  min(@whole_confidence(), confidence_in(@settled.response, @settled_threshold + @drift))
}

fn Measurement.whole_confidence(self) -> F64 {
  confidence_in(@whole.response, @whole_threshold + @drift)
}

fn Measurement.points_both_ways(self) -> Bool { @whole.response * @settled.response < 0.0 }
fn Measurement.is_disputed(self) -> Bool { @points_both_ways() and @whole_confidence() > 0.5 }

fn Measurement.steepness(self, depth: F64) -> F64 {
  min(@whole.response.abs(), @settled.response.abs()) / @whole.full_response(depth)
}

// Throughput that follows the wave late isn't flat, and nor is any whose noise could hide a slope.
fn Measurement.is_flat(self, depth: F64) -> Bool {
  @whole.response <= 0.0
    and not @settled.shows_a_gain()
    and @whole.late_response() < @whole_threshold
    and @whole_threshold < gentle_steepness * @whole.full_response(depth)
}

// Cycles that are made only of settled beats. Each has one of them twice, between its two neighbors
// from the wave's other side, so a steady drift cancels here as it does in a whole cycle.
fn settled_cycles(cycles: [Cycle]) -> List<Cycle> {
  var settled = List<Cycle>()
  for at in 1..cycles.size {
    before = Hold.within(cycles[at - 1])
    middle = Hold.between(cycles[at - 1], cycles[at])
    after = Hold.within(cycles[at])
    if before.is_settled() and middle.is_settled() and after.is_settled() {
      settled.push(Cycle { beats: [before.second, middle.second, middle.second, after.second] })
    }
  }

  settled
}

// The most contrast that a steady drift could have given the average cycle.
//
// The wave cancels a drift between evenly spaced beats. But a change of count can take any time,
// which isn't seen here, and the drift goes on meanwhile. So only the pace that it keeps while the
// count is held is known to cancel. All the rest of it may have come at one of the wave's edges.
fn drift_allowance(cycles: [Cycle]) -> F64 {
  require cycles.size >= 2

  // This is the drift in one cycle. It's taken between settled beats, so that no cost can hide it.
  oldest = Hold.within(cycles[0]).second
  latest = Hold.within(cycles[cycles.size - 1]).second
  change = (latest.throughput() - oldest.throughput()) / F64(cycles.size - 1)

  // Then the count may never have been held, so no pace is known.
  if cycles.all(cycle => cycle.is_interrupted) { return change.abs() }

  sign = if change < 0.0 { -1.0 } else { 1.0 }
  var slowest = F64.infinity(), shortest = F64.infinity(), longest = 0.0
  for at, cycle in cycles {
    slowest = min(slowest, sign * Hold.within(cycle).step())
    if at > 0 {
      slowest = min(slowest, sign * Hold.between(cycles[at - 1], cycle).step())
    }

    for beat in cycle.beats {
      shortest = min(shortest, beat.seconds)
      longest = max(longest, beat.seconds)
    }
  }

  // Rounding can make a step look one unit of work longer than it was. And if the beats differ in
  // length, only the share that fits between the shortest is known to be even.
  pace = max(slowest - 1.0 / shortest, 0.0) * shortest / longest
  even_part = pace * F64(beats_per_cycle)

  // A pace that the window as a whole didn't keep is some other rhythm's, and not the drift's.
  if even_part > change.abs() { return change.abs() }
  change.abs() - even_part
}

// Each beat weighs as much as it lasted, so the average swing compares the two sides by their total
// work over their total time. A plain average of throughputs would overlook most of a long pause.
fn Series.of(cycles: [Cycle]) -> Series {
  seconds = cycles.sum(cycle => cycle.beats.sum(beat => beat.seconds))
  overall = cycles.sum(cycle => cycle.beats.sum(beat => beat.completed)) / seconds
  usual_seconds = seconds / F64(cycles.size * beats_per_cycle)
  swings = cycles.map(cycle => {
    var swing = Swing {}
    for at, beat in cycle.beats {
      // This scales the beat's distance from the overall throughput. Equal lengths add exactly 0.
      extra = (beat.throughput() - overall) * (beat.seconds / usual_seconds - 1.0)
      throughput = beat.throughput() + extra
      swing.contrast += if beat.side is :high { throughput } else { -throughput }
      swing.tilt += if at < beats_per_cycle / 2 { throughput } else { -throughput }
      swing.total += throughput
    }

    swing
  })

  response = strength(swings, 0, swing => swing.contrast)
  Series { swings, response, rounding: 1.0 / usual_seconds.powi(2) }
}

fn Series.lean(self) -> Lean {
  if @response > 0.0 { :upward } else if @response < 0.0 { :downward } else { :neither }
}

// Whether the high side did better than rounding and a change in the workload can explain. Such a
// change tilts a settled cycle by at least as much as it adds to the contrast.
fn Series.shows_a_gain(self) -> Bool {
  @response > strength(@swings, 0, swing => swing.tilt).abs() + @rounding_error()
}

// What the response would be if throughput were in proportion to the worker count.
fn Series.full_response(self, depth: F64) -> F64 {
  depth * @swings.sum(swing => swing.total) / F64(@swings.size)
}

// How much of the tilt can't be put down to a change in the workload. A drift or a step tilts the
// cycles too, though in all by at most half of what it does to a cycle's total.
fn Series.late_response(self) -> F64 {
  require not @swings.is_empty()

  change = (@swings[@swings.size - 1].total - @swings[0].total).abs()
  strength(@swings, 0, swing => swing.tilt).abs() - change / 2.0 / F64(@swings.size)
}

// The strength that the wave's own rhythm would have by chance. Nothing drives its neighbors, so
// whatever they hold is noise.
fn Series.noise(self, neighbors: Int) -> F64 {
  var power = 0.0

  // A cosine picks up half as much of the noise's power as a constant does.
  for slips in 1..=neighbors {
    power += 2.0 * strength(@swings, slips, swing => swing.contrast).powi(2)
  }

  // Without this floor, a slow pool's rounding could pass for a response with no noise at all.
  max((power / F64(neighbors)).sqrt(), @rounding_error())
}

// About how far rounding alone can put the response off. The squares of the swings' errors add up.
fn Series.rounding_error(self) -> F64 { @swings.sum(_ => @rounding).sqrt() / F64(@swings.size) }

fn Series.nearest_neighbor(self) -> F64 {
  strength(@swings, 1, swing => swing.contrast).hypot(strength(@swings, 1, swing => swing.tilt))
}

// How strongly throughput follows a rhythm that gains or loses `slips` half cycles on the wave
// during this window. With no slips, that is the wave's own rhythm.
fn strength(swings: [Swing], slips: Int, part: fn(Swing) -> F64) -> F64 {
  size = F64(swings.size)
  step = pi * F64(slips) / size

  // The weight is the cosine of `step` times 0.5, 1.5 and so on. Each follows from the two before.
  factor = 2.0 * step.cos()
  var sum = 0.0, weight = (step / 2.0).cos(), earlier = weight
  for swing in swings {
    sum += part(swing) * weight
    earlier = replace(edit weight, factor * weight - earlier)
  }

  sum / size
}

fn confidence_in(response: F64, threshold: F64) -> F64 {
  claim result.is_nan() or 0.0 <= result <= 1.0

  response.powi(2) / (response.powi(2) + threshold.powi(2))
}
