// Idle pools that shed their spare workers, and get them back when work waits.
import climber { Advice, Climber, Interval, Settings }
import ./pools { Queue, counts, idle_for, reasons, shed_to_8, shedding_after, usual }

table Load | completed: Size | backlog: Size {
  idle     | 1000            | 0
  waiting  | 1000            | 10
  stalled  | 0               | 100
}

// Reports an interval that ran `workers`, whatever was advised.
fn report(edit climber: Climber, load: Load, workers: Int) -> Advice {
  advice = climber.report(Interval { completed: load.completed, backlog: load.backlog, workers })
  expect climber.workers() == advice.workers
  advice
}

// Reports intervals that each ran the advice.
fn apply(edit climber: Climber, loads: [Load]) -> List<Advice> {
  loads.map(load => report(edit climber, load, climber.workers()))
}

test "the last of each row of idle intervals sheds a tenth" {
  var climber = shedding_after(3)
  history = idle_for(edit climber, 9)
  expect counts(history) == [45, 45, 41, 41, 41, 37, 37, 37, 34]
  expect history.all(advice => advice.center == 50)
  for row in history.chunks(3) { expect reasons(row) == [:no_backlog, :no_backlog, :shed] }
}

test "a backlog breaks the row of idle intervals" {
  var climber = shedding_after(3)
  history = apply(edit climber, [:idle, :idle, :waiting, :idle, :idle, :idle])
  expect counts(history) == [45, 45, 55, 55, 55, 50]
  expect history[2].reason == :measuring and history[5].reason == :shed
}

test "nothing is shed without the setting, or before the longest row ends" {
  var climber = Climber.new(each(usual, Settings { ..usual, shed_after: Int.max_value() }))
  expect idle_for(edit climber, 1000)
    .all(advice => advice.workers == 45 and advice.reason == :no_backlog)
}

test "an unapplied interval neither adds to the idle row nor breaks it" {
  var climber = shedding_after(3)
  expect counts(idle_for(edit climber, 2)) == [45, 45]
  unapplied = report(edit climber, each(Load.waiting, Load.idle), 44)
  expect unapplied.workers == 45 and unapplied.reason == :not_applied
  last = idle_for(edit climber, 1)[0]
  expect last.workers == 41 and last.reason == :shed
}

test "shedding stops at the minimum" {
  var climber = Climber.new(Settings { ..usual, min_workers: 40, shed_after: 1 })
  history = apply(edit climber, [:idle, :idle, :idle, :waiting])
  expect counts(history) == [41, 40, 40, 45]
  expect reasons(history) == [:shed, :shed, :no_backlog, :restored]
}

test "equal bounds leave nothing to shed" {
  var climber = Climber.new(Settings { min_workers: 7, max_workers: 7, start: 7, shed_after: 1 })
  history = apply(edit climber, [:idle, :waiting])
  expect counts(history) == [7, 7]
  expect reasons(history) == [:no_backlog, :no_room]
}

test "waiting work gets a quarter more, then double, and then the full count" {
  var climber = shed_to_8()
  history = apply(edit climber, [:waiting, :waiting, :waiting, :waiting])
  expect counts(history) == [10, 20, 45, 55]
  expect reasons(history) == [:restored, :restored, :restored, :measuring]
}

test "an idle interval breaks the row of restored ones" {
  var climber = shed_to_8()
  history = apply(edit climber, [:waiting, :idle, :waiting, :waiting, :waiting])
  expect counts(history) == [10, 9, 11, 22, 45]
}

test "an idle interval breaks that row even if it sheds nothing" {
  var climber = shedding_after(2)
  expect idle_for(edit climber, 40)[39].workers == 8
  expect counts(apply(edit climber, [:waiting, :idle, :waiting, :idle])) == [10, 10, 12, 12]
}

test "a pool that was shed to one worker gets a whole one back" {
  var climber = shedding_after(1)
  expect idle_for(edit climber, 100)[99].workers == 1
  expect counts(apply(edit climber, [:waiting, :waiting, :waiting])) == [2, 4, 45]
}

test "a backlog that's greater than what was completed gets the full count at once" {
  (completed, backlog, expected) = each((1000, 1000, 10), (1000, 1001, 45), (0, 1, 45))
  var climber = shed_to_8()
  advice = climber.report(Interval { completed, backlog, workers: 8, length: each(1s, 1ms, 1h) })
  expect advice.workers == expected and advice.reason == :restored
}

test "an unapplied interval neither adds to the restored row nor breaks it, even at the full count" {
  var climber = shed_to_8()
  history = [
    report(edit climber, :waiting, 8),
    report(edit climber, :idle, 45),
    report(edit climber, :waiting, 45),
    report(edit climber, :waiting, 10),
  ]

  expect counts(history) == [10, 10, 10, 20]
  expect reasons(history) == [:restored, :not_applied, :not_applied, :restored]
}

test "doubling the largest pool stops at the full count" {
  most = Int.max_value()
  var climber = Climber.new(Settings { ..usual, max_workers: most, start: most, shed_after: 1 })
  history = apply(edit climber, [:idle, :idle, :idle, :idle, :waiting, :waiting])
  expect history[4].workers < history[5].workers and history[5].workers == 8_301_034_833_169_298_227
}

// Runs counted intervals, and has the pool shed workers and get them back before each one.
fn run_interrupted(edit climber: Climber, intervals: Size, throughput: fn(Int) -> Size) -> Advice {
  var history = List<Advice>()
  for _ in 0..intervals {
    expect reasons(apply(edit climber, [:idle, :idle, :stalled])) == [:shed, :shed, :restored]
    workers = climber.workers()
    history.push(climber.report(Interval { completed: throughput(workers), backlog: 100, workers }))
  }

  history[intervals - 1]
}

test "a fall, its doubt and its undoing all wait while workers are shed" {
  var climber = shedding_after(1)
  fall = run_interrupted(edit climber, 96, workers => 10_000 - 100 * workers)
  expect fall.center == 45 and fall.reason == :fewer_is_better
  doubt = run_interrupted(edit climber, 32, workers => if workers >= 50 { 5000 } else { 0 })
  expect doubt.center == 45 and doubt.reason == :fall_in_doubt
  back = run_interrupted(edit climber, 32, workers => if workers >= 50 { 5000 } else { 0 })
  expect back.center == 50 and back.reason == :fall_undone
}

test "a rise and its undoing wait while workers are shed" {
  var climber = shedding_after(1)
  rise = run_interrupted(edit climber, 96, workers => 100 * workers)
  expect rise.center == 55 and rise.reason == :more_is_better
  back = run_interrupted(edit climber, 32, _ => 0)
  expect back.center == 50 and back.reason == :rise_undone
}

// Runs 2,000 intervals of a queue whose jobs arrive at the start of each, and returns the last
// 1,000. A worker completes up to 100 jobs.
fn run_queue(edit climber: Climber, later_arrivals: Size) -> List<Interval> {
  var queue = Queue {}
  history = List.filled_by(2000, at => {
    queue.run(edit climber, arrivals: if at < 1000 { 450 } else { later_arrivals })
  })

  expect history.all(entry => entry.advice.center == 50)
  history[1000..].map(entry => entry.interval)
}

test "a steady queue runs just the workers that it needs" {
  var shedding = shedding_after(10), plain = Climber.new(usual)
  expect run_queue(edit shedding, 450).all(ran => ran.workers is 4 | 5 and ran.backlog <= 50)
  expect run_queue(edit plain, 450).all(ran => ran.workers == 45)
}

test "a queue that's flooded gets its workers back in one interval" {
  var climber = shedding_after(10)
  flood = run_queue(edit climber, 4000)[..5]
  expect flood.map(ran => ran.workers) == [5, 45, 55, 55, 45]
  expect flood.map(ran => ran.backlog) == [3550, 3050, 1550, 50, 0]
}
