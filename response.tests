import random
import ./wave { Wave }

// Takes a reading after each round, of a throughput that depends on the beat and the wave's side.
fn readings(rounds: Size, throughput: fn(Int, F64) -> F64) -> List<Reading> {
  var record = Record.new(), wave = Wave.new(), found = List<Reading>()
  for beat in 0..rounds * 32 {
    sign = if wave.side() is :high { 1.0 } else { -1.0 }
    workers = if wave.side() is :high { 55 } else { 45 }
    if record.add(wave.side(), workers, throughput(beat, sign), seconds: 1.0) {
      found.push(record.read(depth: 0.1))
    }

    wave.advance()
  }

  expect found.size == rounds
  found
}

fn findings(rounds: Size, throughput: fn(Int, F64) -> F64) -> List<Finding> {
  readings(rounds, throughput).map(reading => reading.finding)
}

test "a clean response is clear after one round" {
  expect findings(1, (_, sign) => 1000.0 + 50.0 * sign) == [:more_is_better]
  expect findings(1, (_, sign) => 1000.0 - 50.0 * sign) == [:fewer_is_better]
  expect readings(1, (_, sign) => 1000.0 + 50.0 * sign)[0].confidence > 0.99
}

test "steepness compares the response with the depth of the wave" {
  expect readings(1, (_, sign) => 1000.0 + 100.0 * sign)[0].steepness.is_near(1.0, 1e-12)
  expect readings(1, (_, sign) => 1000.0 - 25.0 * sign)[0].steepness.is_near(0.25, 1e-12)
}

test "a steady drift is no response" {
  slope = each(-20.0, 0.0, 20.0)
  expect readings(4, (beat, _) => 9000.0 + slope * F64(beat))
    .all(reading => reading.confidence == 0.0)
}

test "a steep drift doesn't hide a response" {
  expect findings(1, (beat, sign) => 90_000.0 - 500.0 * F64(beat) + 10.0 * sign)
    == [:more_is_better]
}

// Adding workers takes two intervals, so a cycle lasts for six.
fn time_of(beat: Int) -> F64 { F64(beat + (beat + 3) / 4 * 2) }

test "a response has to beat the part of a drift that came while the count changed" {
  // That part is 200 in each cycle, and the response is 20.
  expect findings(1, (beat, sign) => 9000.0 + 100.0 * time_of(beat) + 5.0 * sign)
    == [:more_is_better]
  expect findings(1, (beat, _) => 9000.0 + 100.0 * time_of(beat)) == [:unclear]
  expect findings(1, (beat, _) => 9000.0 - 100.0 * time_of(beat)) == [:unclear]
}

test "a slow drift's rounding is no response" {
  // The steps are 2 at each rising edge, 0 at each falling one, and 1 while the count is held.
  expect findings(15, (beat, _) => (0.8 * F64(beat + (beat + 3) / 4) + 0.7).floor())
    .all(finding => finding == :unclear)
}

test "a loud background that alternates doesn't make an uneven drift look even" {
  swing = each(-500.0, -100.0, 50.0, 500.0)
  expect findings(1, (beat, _) => 9000.0 + 100.0 * time_of(beat) + swing * F64(beat % 2))
    == [:unclear]
}

test "one job more in each cycle could be rounding" {
  expect findings(1, (beat, sign) => if beat % 2 == 0 and sign > 0.0 { 3.0 } else { 2.0 })
    == [:unclear]
}

// With no noise, eight cycles have to differ by 10.2 / sqrt(8), or 3.6 jobs each.
test "in one quiet round, four jobs more in each cycle are clear, and three aren't" {
  extra = each(3.0, 4.0)
  expect findings(1, (beat, _) => if beat % 4 == 2 { 50.0 + extra } else { 50.0 })
    == [if extra == 4.0 { :more_is_better } else { :unclear }]
}

test "only the beats after a resize are no response, and nor are only the others" {
  expect findings(1, (beat, _) => [1000.0, 1000.0, 1000.0, 500.0][beat % 4]) == [:unclear]

  // The settled beats say more, and the whole cycles fewer.
  reading = readings(1, (beat, _) => [1000.0, 500.0, 1100.0, 1000.0][beat % 4])[0]
  expect reading.finding == :unclear and reading.confidence == 0.0 and reading.lean == :disputed
}

test "a resize's cost doesn't make a slope look steeper" {
  reading = readings(1, (beat, _) => [1050.0, 1150.0, 1150.0, 650.0][beat % 4])[0]
  expect reading.steepness.is_near(0.5, 1e-12)
}

test "a faint response is heard in a longer window" {
  var rng = random.new(1)
  found = findings(16, (_, sign) => 1000.0 + 40.0 * sign + 100.0 * rng.normal())
  expect found[0] == :unclear and found[15] == :more_is_better
}

test "a loud rhythm that's far from the wave's doesn't hide a response" {
  found =
    findings(16, (beat, sign) => 1000.0 + 20.0 * sign + 400.0 * (2.0 * pi * F64(beat) / 7.0).sin())
  expect found[15] == :more_is_better
}

test "the latest round outweighs a long past" {
  found =
    findings(16, (beat, sign) => 1000.0 + if beat < 15 * 32 { 90.0 * sign } else { -9.0 * sign })
  expect found[14] == :more_is_better and found[15] == :fewer_is_better
}

test "the steepness is that of the window that decided" {
  reading = readings(4, (beat, sign) => if beat < 96 { 9000.0 } else { 1000.0 + 50.0 * sign })[3]
  expect reading.steepness.is_near(0.5, 1e-12)
}

test "an unclear reading has the confidence of its best window" {
  // One job more in each cycle for a round, which is best heard without the level round before it.
  alone = readings(1, (beat, _) => if beat % 4 == 2 { 51.0 } else { 50.0 })[0]
  after = readings(2, (beat, _) => if beat >= 32 and beat % 4 == 2 { 51.0 } else { 50.0 })[1]
  expect after == alone and alone.finding == :unclear and alone.confidence > 0.0
}

test "throughput is flat only after a long, quiet measurement" {
  found = findings(16, (_, _) => 1000.0)
  expect found[..15].all(finding => finding == :unclear) and found[15] == :flat
}

test "a late response isn't flat, even if it's faint or the workload drifts" {
  late_side = each([0.0, 0.0, 1.0, 1.0], [1.0, 1.0, 0.0, 0.0])
  expect findings(16, (beat, _) => 1000.0 + 0.5 * late_side[beat % 4])[15] == :unclear
  expect findings(16, (beat, _) => 9000.0 + F64(beat) + 50.0 * late_side[beat % 4])[15] == :unclear
}

test "a drift or a step in the workload isn't taken for a late response" {
  change = each(-5000.0, 5000.0)
  expect findings(16, (beat, _) => 9000.0 + change * F64(beat) / 512.0)[15] == :flat

  // These are between two cycles, and in the middle of one.
  step_at = each(200, 202)
  expect findings(16, (beat, _) => if beat < step_at { 9000.0 } else { 9000.0 + change })[15]
    == :flat
}

test "throughput is flat only if a gentle slope would have been clear in the same noise" {
  var flat_count = 0
  for seed in 1..=300 {
    loudness = 1 + (seed - 1) % 150
    var rng = random.new(seed)
    level = List.filled_by(512, _ => 1000.0 + F64(loudness) * rng.normal())
    reading = readings(16, (beat, _) => level[beat])[15]
    if reading.finding != :flat { continue }
    flat_count += 1
    expect reading.steepness == 0.2

    // A fifth of a percent less throughput for each percent more workers.
    fall = 0.2 * 0.1 * level.sum() / 512.0
    expect findings(16, (beat, sign) => level[beat] - fall * sign)[15] == :fewer_is_better
  }

  expect flat_count >= 30
}

test "a pool that completes nothing isn't flat" {
  expect findings(20, (_, _) => 0.0).all(finding => finding == :unclear)
}

test "noise alone is unclear" {
  var rng = random.new(each(1..=4))
  expect findings(100, (_, _) => 1000.0 + 200.0 * rng.normal()).all(found => found == :unclear)
}

fn mean(values: [F64]) -> F64 { values.sum() / F64(values.size) }

fn standard_error(values: [F64]) -> F64 {
  size = F64(values.size)
  (values.sum(value => (value - mean(values)).powi(2)) / (size - 1.0) / size).sqrt()
}

// One round uses all the neighbors that it has, so their noise is the textbook's standard error.
test "one round agrees with two plain t-tests, a check of the nearest neighbor, and the drift" (
  seed: u32,
  gain: u8,
) {
  var rng = random.new(seed), contrasts = [0.0; 8], in_step = 0.0, out_of_step = 0.0
  var seen = List<F64>()
  reading = readings(1, (beat, sign) => {
    throughput = 1000.0 + F64(gain) * sign + 100.0 * rng.normal()
    seen.push(throughput)
    contrasts[beat / 4] += sign * throughput

    slip = (pi * F64(beat / 4 * 2 + 1) / 16.0).cos() / 8.0
    in_step += throughput * slip * sign
    out_of_step += throughput * slip * [1.0, 1.0, -1.0, -1.0][beat % 4]
    throughput
  })[0]

  // The even beats are settled. Each low one but the first is set against the high ones beside it.
  settled = List.filled_by(7, at => seen[4 * at + 2] - 2.0 * seen[4 * at + 4] + seen[4 * at + 6])

  // The count is held from each odd beat to the next. Only noise that happens to go the same way in
  // all of those steps has a pace.
  change = (seen[30] - seen[2]) / 7.0
  held = List.filled_by(15, at => (seen[2 * at + 2] - seen[2 * at + 1]) * change / change.abs())
  pace = max((held.min() else panic("there are 15")) - 1.0, 0.0)
  drift = change.abs() - if 4.0 * pace > change.abs() { 0.0 } else { 4.0 * pace }

  nearest = 5.0 * in_step.hypot(out_of_step)
  of_all = mean(contrasts) / (max(10.2 * standard_error(contrasts), nearest) + drift)
  margin = if mean(contrasts).abs() > 1.5 * mean(settled).abs() { 10.2 } else { 5.3 }
  of_settled = mean(settled) / (max(margin * standard_error(settled), nearest) + drift)

  // This is the one that's nearer to 0, or 0 if they're on both sides of it.
  ratio = of_all.clamp(min(of_settled, 0.0), max(of_settled, 0.0))
  expect reading.confidence.is_near(ratio * ratio / (ratio * ratio + 1.0), 1e-9)
  expect (reading.finding == :more_is_better) == (ratio > 1.0)
}

// The chance that Student's t is above `margin`. As an angle, its density is a power of the cosine.
fn chance_above(margin: F64, freedom: Int) -> F64 {
  start = (margin / F64(freedom).sqrt()).atan()
  area_from(start, freedom) / area_from(-pi / 2.0, freedom)
}

fn area_from(angle: F64, freedom: Int) -> F64 {
  width = (pi / 2.0 - angle) / 1000.0
  List
    .filled_by(1000, step => angle + (F64(step) + 0.5) * width)
    .sum(middle => width * middle.cos().pow(F64(freedom - 1)))
}

// This is from a printed table of Student's t.
expect chance_above(2.365, freedom: 7).is_near(0.025, 1e-4)

// A slip in a margin would only show once in thousands of measurements, so no simulation sees it.
test "each window's margin gives noise just under 1 chance in 100,000 of pointing upward" {
  window = each(Window.all)
  expect window.neighbors < window.cycles
  expect 0.75e-5 < chance_above(window.margin, freedom: window.neighbors) <= 1e-5
}

test "each settled margin gives it just under 1 chance in 1,000" {
  window = each(Window.all)
  expect window.settled_neighbors() == window.neighbors - 1
  expect 0.75e-3 < chance_above(window.settled_margin, freedom: window.neighbors - 1) <= 1e-3
}

test "a rhythm's strength is its plain cosine sum" (seed: u32) {
  var rng = random.new(seed)
  swings = List.filled_by(1 + rng.below(128), _ => Swing { contrast: rng.normal() })
  slips = rng.below(32)
  plain = List.filled_by(swings.size, at => {
    swings[at].contrast * (pi * F64(slips) * (F64(at) + 0.5) / F64(swings.size)).cos()
  })

  expect (strength(swings, slips, swing => swing.contrast) - mean(plain)).abs() < 1e-11
}

test "old cycles are forgotten" {
  var record = Record.new()
  for _ in 0..2000 { _ = record.add(:low, 45, 1.0, seconds: 1.0) }
  expect record.cycles.size == 128
}
