// Shedding in long, mixed histories, checked against a plain model and the rules that must always
// hold.
import climber { Advice, Climber, Interval, Reason, Settings }
import ./histories { Changes, Pool, Row, Step }

// The rules on shedding as README.md and NOTES.md word them, on top of a climber that doesn't shed.
type Model {
  plain: Climber,
  shed_after: Int,
  latest: Advice,
  idle_row: Int = 0,
  restored_row: Int = 0,
}

fn Model.new(settings: Settings, shed_after: Int) -> Model {
  plain = Climber.new(settings)
  latest = Advice {
    workers: plain.workers(),
    center: plain.center,
    confidence: 0.0,
    reason: :measuring,
  }

  Model { plain, shed_after, latest }
}

fn Model.report(edit self, interval: Interval) -> Advice {
  advised = @latest.workers
  full = @plain.workers()
  if interval.workers != advised { return @advise(advised, :not_applied) }

  if interval.backlog == 0 {
    @restored_row = 0
    @idle_row += 1
    if @idle_row < @shed_after { return @advise(advised, :no_backlog) }

    @idle_row = 0
    if advised == @plain.min_workers { return @advise(advised, :no_backlog) }
    return @advise(max(min(advised - advised / 10, advised - 1), @plain.min_workers), :shed)
  }

  @idle_row = 0
  if advised == full {
    @latest = @plain.report(interval)
    return @latest
  }

  @restored_row += 1
  raised = [max(advised * 5 / 4, advised + 1), advised * 2, full][@restored_row - 1]
  @advise(if interval.backlog > interval.completed { full } else { min(raised, full) }, :restored)
}

// A shed advice stays as far as it fits, and any other follows the full count.
fn Model.set_max_workers(edit self, max_workers: Int) {
  was_shed = @latest.workers < @plain.workers()
  @plain.set_max_workers(max_workers)
  workers = if was_shed { min(@latest.workers, @plain.workers()) } else { @plain.workers() }
  @latest = Advice { ..@latest, workers, center: @plain.center }
}

fn Model.advise(edit self, workers: Int, reason: Reason) -> Advice {
  @latest = Advice { ..@latest, workers, reason }
  @latest
}

test "every advice is the plain model's" (pool: Pool, shed_after: Row) {
  var model = Model.new(pool.settings(), shed_after)
  for Step { changes, interval, advice } in pool.history(shed_after, each(Changes.all)) {
    for (max_workers, workers) in changes {
      model.set_max_workers(max_workers)
      expect workers == model.latest.workers
    }

    expect advice == model.report(interval)
  }
}

test "shedding changes nothing that's learned, and never keeps work waiting for long" (
  pool: Pool,
  shed_after: Row,
) {
  var plain = Climber.new(pool.settings()), advised = plain.workers(), waited = 0
  for Step { changes, interval, advice } in pool.history(shed_after, each(Changes.all)) {
    for (max_workers, workers) in changes {
      plain.set_max_workers(max_workers)
      advised = workers
    }

    if interval.workers == advised {
      waited = if interval.backlog > 0 { waited + 1 } else { 0 }
      if interval.backlog > 0 and advised == plain.workers() {
        expect advice == plain.report(interval)
      }
    }

    expect advice.center == plain.center and pool.min_workers <= advice.workers <= plain.workers()
    if interval.backlog == 0 { expect advice.workers <= advised }
    if waited >= 3 { expect advice.workers == plain.workers() }
    advised = advice.workers
  }
}
