// Long, mixed histories of pools that shed and change their maximum, checked against a plain model
// and the rules that must always hold.
import climber { Advice, Climber, Interval, Reason, Settings }
import random
import ./pools { Wobble, hill, reasons }

// The rules on shedding as README.md words them, on top of a climber that doesn't shed.
type Model {
  plain: Climber,
  shed_after: Int,
  latest: Advice,
  idle_row: Int = 0,
  restored_row: Int = 0,
}

fn Model.new(settings: Settings, shed_after: Int) -> Model {
  plain = Climber.new(settings)
  latest = Advice {
    workers: plain.workers(),
    center: plain.center,
    confidence: 0.0,
    reason: :measuring,
  }

  Model { plain, shed_after, latest }
}

fn Model.report(edit self, interval: Interval) -> Advice {
  advised = @latest.workers
  full = @plain.workers()
  if interval.workers != advised { return @advise(advised, :not_applied) }

  if interval.backlog == 0 {
    @restored_row = 0
    @idle_row += 1
    if @idle_row < @shed_after { return @advise(advised, :no_backlog) }

    @idle_row = 0
    if advised == @plain.min_workers { return @advise(advised, :no_backlog) }
    return @advise(max(min(advised - advised / 10, advised - 1), @plain.min_workers), :shed)
  }

  @idle_row = 0
  if advised == full {
    @latest = @plain.report(interval)
    return @latest
  }

  @restored_row += 1
  raised = [max(advised * 5 / 4, advised + 1), advised * 2, full][@restored_row - 1]
  @advise(if interval.backlog > interval.completed { full } else { min(raised, full) }, :restored)
}

// A shed advice stays as far as it fits, and any other follows the full count.
fn Model.set_max_workers(edit self, max_workers: Int) {
  was_shed = @latest.workers < @plain.workers()
  @plain.set_max_workers(max_workers)
  workers = if was_shed { min(@latest.workers, @plain.workers()) } else { @plain.workers() }
  @latest = Advice { ..@latest, workers, center: @plain.center }
}

fn Model.advise(edit self, workers: Int, reason: Reason) -> Advice {
  @latest = Advice { ..@latest, workers, reason }
  @latest
}

type Row = Int where 1 <= it <= 6
type Minimum = Int where 1 <= it <= 30

data Pool { min_workers: Minimum, room: u8, headroom: u8, wobble_percent: Wobble, seed: u32 }

fn Pool.settings(self) -> Settings {
  start = @min_workers + Int(@room)
  Settings {
    min_workers: @min_workers,
    max_workers: start + Int(@headroom),
    start,
    wobble_percent: @wobble_percent,
  }
}

// The changes of the maximum that came before an interval, each with the count that it left.
data Step { changes: List<(Int, Int)>, interval: Interval, advice: Advice }

// How likely the maximum is to change before an interval, and to change again after that.
table Changes | chance: F64 {
  absent      | 0.0
  rare        | 0.01
  frequent    | 0.5
}

// Most are near the center, where they cut it or the wave. Some leave no room, or plenty.
fn draw_maximum(climber: Climber, edit rng: random.Rng) -> Int {
  if rng.chance(0.01) { return climber.min_workers }
  if rng.chance(0.3) { return 600 }
  max(climber.min_workers, climber.center + rng.between(-6, 12))
}

// Spells of idleness and of work come and go. Throughput peaks at 60 workers, but it stops for a
// while now and then, which gets moves taken back. Some intervals run another count.
fn Pool.history(self, shed_after: Int, how_often: Changes) -> List<Step> {
  var climber = Climber.new(Settings { ..@settings(), shed_after }), rng = random.new(@seed)
  var history = List<Step>(), idle_chance = 0.0, is_stopped = false
  for _ in 0..3000 {
    if rng.chance(0.03) { idle_chance = [0.0, 0.0, 0.3, 0.7, 1.0][rng.below(5)] }
    if rng.chance(if is_stopped { 0.015 } else { 0.003 }) { is_stopped = not is_stopped }

    var changes = List<(Int, Int)>()
    while how_often != :absent and rng.chance(how_often.chance) {
      climber.set_max_workers(draw_maximum(climber, edit rng))
      changes.push((climber.max_workers, climber.workers()))
    }

    workers = if rng.chance(0.1) { rng.below(2 * climber.center) } else { climber.workers() }
    completed = if is_stopped { 0 } else { hill(60, workers).to_int_clamped(0, 1 << 56) }
    waiting = [1, 10, completed, completed + 1][rng.below(4)]
    backlog = if rng.chance(idle_chance) { 0 } else { max(1, waiting) }
    interval = Interval { completed, backlog, workers }
    advice = climber.report(interval)
    expect climber.workers() == advice.workers
    history.push(Step { changes, interval, advice })
  }

  history
}

test "every advice is the plain model's" (pool: Pool, shed_after: Row) {
  var model = Model.new(pool.settings(), shed_after)
  for Step { changes, interval, advice } in pool.history(shed_after, each(Changes.all)) {
    for (max_workers, workers) in changes {
      model.set_max_workers(max_workers)
      expect workers == model.latest.workers
    }

    expect advice == model.report(interval)
  }
}

test "shedding changes nothing that's learned, and never keeps work waiting for long" (
  pool: Pool,
  shed_after: Row,
) {
  var plain = Climber.new(pool.settings()), advised = plain.workers(), waited = 0
  for Step { changes, interval, advice } in pool.history(shed_after, each(Changes.all)) {
    for (max_workers, workers) in changes {
      plain.set_max_workers(max_workers)
      advised = workers
    }

    if interval.workers == advised {
      waited = if interval.backlog > 0 { waited + 1 } else { 0 }
      if interval.backlog > 0 and advised == plain.workers() {
        expect advice == plain.report(interval)
      }
    }

    expect advice.center == plain.center and pool.min_workers <= advice.workers <= plain.workers()
    if interval.backlog == 0 { expect advice.workers <= advised }
    if waited >= 3 { expect advice.workers == plain.workers() }
    advised = advice.workers
  }
}

test "whatever the maximum does, it's never passed, and only a clear response raises the center" (
  pool: Pool,
  shed_after: Row,
) {
  var max_workers = pool.settings().max_workers, center = pool.min_workers + Int(pool.room)
  for Step { changes, advice, .. } in pool.history(
    shed_after,
    each(Changes.rare, Changes.frequent),
  ) {
    for (changed, workers) in changes {
      max_workers = changed
      center = min(center, changed)
      expect pool.min_workers <= workers <= max_workers
    }

    expect pool.min_workers <= advice.workers <= max_workers and advice.center <= max_workers
    if advice.center > center { expect advice.confidence > 0.5 }
    center = advice.center
  }
}

test "those histories shed, restore, move the center and take moves back" {
  how_often = each(Changes.absent, Changes.rare)
  var reasons = Set<Reason>()
  for seed in 0..40 {
    room = u8(if seed % 2 == 0 { 10 } else { 200 })
    pool = Pool { min_workers: 1, room, headroom: 200, wobble_percent: 10, seed: u32(seed) }
    reasons.extend(pool.history(2, how_often).map(entry => entry.advice.reason))
  }

  expect reasons.has_all(Set<Reason>.of([
    :shed,
    :restored,
    :rise_undone,
    :fall_in_doubt,
    :fall_undone,
  ]))
}
