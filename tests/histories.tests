// Long, mixed histories of pools that shed and change their maximum, for the other tests.
import climber { Advice, Climber, Interval, Reason, Settings }
import random
import ./pools { Wobble, hill, reasons }

pub type Row = Int where 1 <= it <= 6
pub type Minimum = Int where 1 <= it <= 30

pub data Pool { min_workers: Minimum, room: u8, headroom: u8, wobble_percent: Wobble, seed: u32 }

pub fn Pool.settings(self) -> Settings {
  start = @min_workers + Int(@room)
  Settings {
    min_workers: @min_workers,
    max_workers: start + Int(@headroom),
    start,
    wobble_percent: @wobble_percent,
  }
}

// The changes of the maximum that came before an interval, each with the count that it left.
pub data Step { changes: List<(Int, Int)>, interval: Interval, advice: Advice }

// How likely the maximum is to change before an interval, and to change again after that.
pub table Changes | chance: F64 {
  absent          | 0.0
  rare            | 0.01
  frequent        | 0.5
}

// Most are near the center, where they cut it or the wave. Some leave no room, or plenty.
fn draw_maximum(climber: Climber, edit rng: random.Rng) -> Int {
  if rng.chance(0.01) { return climber.min_workers }
  if rng.chance(0.3) { return 600 }
  max(climber.min_workers, climber.center + rng.between(-6, 12))
}

// Spells of idleness and of work come and go. Throughput peaks at 60 workers, but it stops for a
// while now and then, which gets moves taken back. Some intervals run another count.
pub fn Pool.history(self, shed_after: Int, how_often: Changes) -> List<Step> {
  var climber = Climber.new(Settings { ..@settings(), shed_after }), rng = random.new(@seed)
  var history = List<Step>(), idle_chance = 0.0, is_stopped = false
  for _ in 0..3000 {
    if rng.chance(0.03) { idle_chance = [0.0, 0.0, 0.3, 0.7, 1.0][rng.below(5)] }
    if rng.chance(if is_stopped { 0.015 } else { 0.003 }) { is_stopped = not is_stopped }

    var changes = List<(Int, Int)>()
    while how_often != :absent and rng.chance(how_often.chance) {
      climber.set_max_workers(draw_maximum(climber, edit rng))
      changes.push((climber.max_workers, climber.workers()))
    }

    workers = if rng.chance(0.1) { rng.below(2 * climber.center) } else { climber.workers() }
    completed = if is_stopped { 0 } else { hill(60, workers).to_int_clamped(0, 1 << 56) }
    waiting = [1, 10, completed, completed + 1][rng.below(4)]
    backlog = if rng.chance(idle_chance) { 0 } else { max(1, waiting) }
    interval = Interval { completed, backlog, workers }
    advice = climber.report(interval)
    expect climber.workers() == advice.workers
    history.push(Step { changes, interval, advice })
  }

  history
}

test "those histories shed, restore, move the center and take moves back" {
  how_often = each(Changes.absent, Changes.rare)
  var reasons = Set<Reason>()
  for seed in 0..40 {
    room = u8(if seed % 2 == 0 { 10 } else { 200 })
    pool = Pool { min_workers: 1, room, headroom: 200, wobble_percent: 10, seed: u32(seed) }
    reasons.extend(pool.history(2, how_often).map(entry => entry.advice.reason))
  }

  expect reasons.has_all(Set<Reason>.of([
    :shed,
    :restored,
    :rise_undone,
    :fall_in_doubt,
    :fall_undone,
  ]))
}
