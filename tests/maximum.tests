// Pools whose maximum changes while they run.
import climber { Advice, Climber, Interval, Settings }
import ./histories { Changes, Pool, Row, Step }
import ./pools {
  counts, distinct_counts, ending, falling, idle_for, just_fallen, just_risen, needs_50, reasons,
  report_busy, rising, run, shed_to_8, shedding_after, starting_at, usual,
}

fn busy_for(edit climber: Climber, intervals: Size) -> List<Advice> {
  run(edit climber, intervals, (_, _) => 1000.0)
}

test "a cut lowers the center at once, and a raise doesn't put it back" {
  var climber = Climber.new(usual)
  climber.set_max_workers(20)
  expect climber.max_workers == 20 and climber.center == 20 and climber.workers() == 18
  history = busy_for(edit climber, 4)
  expect counts(history) == [20, 20, 18, 18] and history.all(advice => advice.reason == :measuring)

  climber.set_max_workers(256)
  expect climber.center == 20 and climber.workers() == 18
  expect counts(busy_for(edit climber, 4)) == [22, 22, 18, 18]
}

test "the next interval is applied if it ran the count from after the change" {
  var climber = Climber.new(usual)
  expect counts(busy_for(edit climber, 1)) == [55]
  climber.set_max_workers(52)
  expect climber.center == 50 and climber.workers() == 52

  stale = climber.report(Interval { completed: 1000, backlog: 100, workers: 55 })
  expect stale.workers == 52 and stale.reason == :not_applied
  history = busy_for(edit climber, 2)
  expect counts(history) == [52, 45] and reasons(history) == [:measuring, :measuring]
}

test "the maximum can be anything from the minimum up" {
  var climber = Climber.new(Settings { ..usual, min_workers: 10 })
  expect climber.set_max_workers(each(9, 0, -1, Int.min_value())) fails :max_below_min
  expect climber.max_workers == 256 and climber.center == 50 and climber.workers() == 45

  climber.set_max_workers(10)
  expect climber.center == 10 and climber.workers() == 10
  pinned = busy_for(edit climber, 1)[0]
  expect pinned.workers == 10 and pinned.reason == :no_room

  climber.set_max_workers(9_223_372_036_854_775_807)
  expect climber.center == 10 and climber.workers() == 10
  freed = busy_for(edit climber, 1)[0]
  expect freed.workers == 11 and freed.reason == :measuring
}

test "a center that the maximum held back climbs on with its next finding" {
  var climber = Climber.new(Settings { ..usual, max_workers: 50 })
  expect ending(run(edit climber, 96, rising)) == (50, :at_maximum) and climber.workers() == 50
  climber.set_max_workers(256)
  expect climber.workers() == 55
  expect ending(run(edit climber, 32, rising)) == (55, :more_is_better)
}

test "a cut isn't a move to be judged, and the center stops at the new maximum" {
  var climber = Climber.new(usual)
  _ = run(edit climber, 64, rising)
  climber.set_max_workers(10)
  expect ending(run(edit climber, 32, rising)) == (10, :at_maximum)
}

test "changes that the wave doesn't reach change no advice" {
  var changed = Climber.new(usual), plain = Climber.new(usual)
  history = run(edit plain, 128, rising)
  for at, expected in history {
    expect run(edit changed, 1, rising) == [expected]
    changed.set_max_workers([200, 256][at % 2])
  }

  expect ending(history[..96]) == (55, :more_is_better) and ending(history) == (65, :more_is_better)
}

test "a pool has to climb again after a failover" {
  var climber = Climber.new(Settings { ..usual, max_workers: 64 })
  expect ending(run(edit climber, 200, rising)).0 == 64
  climber.set_max_workers(20)
  _ = run(edit climber, 100, rising)
  climber.set_max_workers(256)
  expect run(edit climber, 50, rising).all(advice => advice.center == 20)
  expect ending(run(edit climber, 200, rising)).0 == 256
}

test "shed workers are given back up to the new full count" {
  var climber = shed_to_8()
  climber.set_max_workers(30)
  expect climber.center == 30 and climber.workers() == 8
  history = busy_for(edit climber, 4)
  expect counts(history) == [10, 20, 27, 30]
  expect reasons(history) == [:restored, :restored, :restored, :measuring]
}

test "a cut to the shed advice, or below it, leaves nothing to give back" {
  (max_workers, full_count) = each((9, 8), (8, 7), (2, 1))
  var climber = shed_to_8()
  climber.set_max_workers(max_workers)
  expect climber.workers() == full_count
  climber.set_max_workers(256)
  expect climber.workers() == full_count and reasons(busy_for(edit climber, 1)) == [:measuring]
}

test "a change neither adds to the idle row nor breaks it" {
  (max_workers, expected) = each((300, [45, 41]), (30, [27, 25]))
  var climber = shedding_after(3)
  _ = idle_for(edit climber, 1)
  climber.set_max_workers(max_workers)
  expect counts(idle_for(edit climber, 2)) == expected
}

test "an idle row that ends at the minimum starts again, though it shed nothing" {
  var climber = shedding_after(3)
  _ = busy_for(edit climber, 1)
  climber.set_max_workers(1)
  expect counts(idle_for(edit climber, 4)) == [1, 1, 1, 1]
  climber.set_max_workers(256)
  expect counts(idle_for(edit climber, 2)) == [2, 1]
}

test "a change neither adds to the restored row nor breaks it" {
  var climber = shed_to_8()
  for (max_workers, expected) in [(300, 10), (49, 20), (256, 45)] {
    climber.set_max_workers(max_workers)
    expect counts(busy_for(edit climber, 1)) == [expected]
  }
}

test "a costly rise is taken back after a cut, but never upward" {
  (max_workers, expected) = each((52, 50), (51, 50), (50, 50), (49, 49), (20, 20))
  var climber = just_risen()
  _ = run(edit climber, 4, (_, _) => 0.0)
  climber.set_max_workers(max_workers)
  expect climber.center == max_workers
  if each(false, true) { climber.set_max_workers(256) }
  expect ending(run(edit climber, 28, (_, _) => 0.0)) == (expected, :rise_undone)
}

test "a costly rise that was cut away isn't followed by another, whatever was measured" {
  var climber = just_risen()
  _ = run(edit climber, 31, (_, workers) => 40.0 * F64(workers))
  climber.set_max_workers(50)
  climber.set_max_workers(256)
  expect ending(run(edit climber, 1, (_, workers) => 40.0 * F64(workers))) == (50, :rise_undone)

  history = run(edit climber, 96, rising)
  expect history[..95].all(advice => advice.center == 50) and history[95].center == 52
}

test "the comparison after a move waits while there's no room" {
  var climber = just_risen()
  _ = run(edit climber, 4, (_, _) => 0.0)
  climber.set_max_workers(1)
  expect run(edit climber, 100, (_, _) => 1e6).all(advice => advice.reason == :no_room)
  climber.set_max_workers(256)
  expect ending(run(edit climber, 28, (_, _) => 0.0)) == (1, :rise_undone)
}

fn in_doubt() -> Climber {
  var climber = just_fallen()
  expect ending(run(edit climber, 32, needs_50)) == (45, :fall_in_doubt)
  climber
}

test "a fall is doubted and taken back across changes" {
  var climber = just_fallen()
  _ = run(edit climber, 4, needs_50)
  climber.set_max_workers(60)
  expect ending(run(edit climber, 28, needs_50)) == (45, :fall_in_doubt)
  _ = run(edit climber, 12, needs_50)
  climber.set_max_workers(70)
  expect ending(run(edit climber, 20, needs_50)) == (50, :fall_undone)
}

test "a doubt stays within a cut, and tries the old count again when that's lifted" {
  max_workers = each(49, 47, 45, 20, 2)
  var climber = just_fallen()
  _ = run(edit climber, each(0, 32), needs_50)
  climber.set_max_workers(max_workers)
  expect counts(run(edit climber, 64, needs_50)).max() == some(max_workers)

  climber.set_max_workers(256)
  expect climber.center == min(45, max_workers)
  expect ending(run(edit climber, 32, needs_50)) == (50, :fall_undone)

  // However far back that was, the next fall is half of the one that failed.
  expect ending(run(edit climber, 96, falling)) == (48, :fewer_is_better)
}

test "a fall is taken back only as far as the maximum" {
  var climber = in_doubt()
  climber.set_max_workers(47)
  expect ending(run(edit climber, 32, rising)) == (47, :fall_undone)
}

test "with no room to go back, a finding for more ends a doubt as the first of a row" {
  max_workers = each(45, 20)
  var climber = in_doubt()
  climber.set_max_workers(max_workers)
  expect run(edit climber, 96, rising).chunks(32).map(round => ending(round))
    == [(max_workers, :confirming), (max_workers, :confirming), (max_workers, :at_maximum)]

  climber.set_max_workers(256)
  expect counts(busy_for(edit climber, 4)).max() == some(max_workers + max_workers / 10)
}

test "a trial stays within a cut, and gets its count back when that's lifted" {
  var climber = starting_at(50)
  _ = run(edit climber, 96, falling)
  climber.set_max_workers(52)
  needs_55 = run(edit climber, 320, (_, workers) => if workers >= 55 { 5000.0 } else { 0.0 })
  expect needs_55.map(advice => advice.workers).max() == some(52) and climber.center == 45

  climber.set_max_workers(1000)
  expect run(edit climber, 96, (_, workers) => if workers >= 55 { 5000.0 } else { 0.0 })
    .any(advice => advice.reason == :fall_undone)
}

test "a maximum that's refused, or that's no change, leaves no trace" {
  var climber = Climber.new(Settings { min_workers: 10, max_workers: 55, start: 50, shed_after: 2 })
  for _ in 0..each(0, 1, 100) { _ = report_busy(edit climber, 100 * climber.workers()) }
  for _ in 0..each(0, 3) {
    _ = climber.report(Interval { completed: 0, backlog: 0, workers: climber.workers() })
  }

  var untouched = copy climber
  expect climber.set_max_workers(9) fails :max_below_min
  climber.set_max_workers(55)
  expect climber.max_workers == 55 and climber.workers() == untouched.workers()
  for at in 0..200 {
    workers = untouched.workers()
    interval = Interval { completed: 100 * workers, backlog: if at < 2 { 0 } else { 1 }, workers }
    expect climber.report(interval) == untouched.report(interval)
  }
}

test "whatever the maximum does, it's never passed, and only a clear response raises the center" (
  pool: Pool,
  shed_after: Row,
) {
  var max_workers = pool.settings().max_workers, center = pool.min_workers + Int(pool.room)
  for Step { changes, advice, .. } in pool.history(
    shed_after,
    each(Changes.rare, Changes.frequent),
  ) {
    for (changed, workers) in changes {
      max_workers = changed
      center = min(center, changed)
      expect pool.min_workers <= workers <= max_workers
    }

    expect pool.min_workers <= advice.workers <= max_workers and advice.center <= max_workers
    if advice.center > center { expect advice.confidence > 0.5 }
    center = advice.center
  }
}

// README.md gives these two limits.
test "a maximum that moves the wave's high side at every report hides the response" {
  var climber = starting_at(50)
  for report in 1..=512 {
    climber.set_max_workers(if report % 2 == 1 { 52 } else { 55 })
    advice = run(edit climber, 1, rising)[0]
    expect advice.center == 50
    if report % 32 == 0 {
      expect advice.reason == :lost_in_noise and advice.confidence == 0.0
    }
  }
}

test "a cut below the count that a pool needs stops it for good" {
  var climber = starting_at(50)
  climber.set_max_workers(10)
  climber.set_max_workers(1000)
  expect climber.workers() == 9
  history =
    run(edit climber, 5000, (at, workers) => if workers >= 20 { rising(at, workers) } else { 0.0 })
  expect history.all(advice => advice.center == 10) and distinct_counts(history) == [9, 11]
}
