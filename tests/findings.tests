// When findings move the center, tried on rounds of 32 intervals whose measurement is known.
import climber { Advice, Climber, Reason, Settings }
import ./pools { run }

// How many more jobs each interval completes on the wave's high side. A lean is a single job in
// the whole round, which could be rounding, so it's never clear.
table Round  | extra_in_each: Int | extra_in_one: Int {
  clear_up   | 100                | 0
  clear_down | -100               | 0
  lean_up    | 0                  | 1
  lean_down  | 0                  | -1
  level      | 0                  | 0
}

fn in_the_middle() -> Climber {
  Climber.new(Settings { min_workers: 30, max_workers: 80, start: 50 })
}

// A bound cuts one side of the wave short, so the center itself may be either side.
fn is_high(workers: Int, center: Int) -> Bool { workers > center or workers == 80 }

// Returns the advice that ends the round.
fn run_round(edit climber: Climber, round: Round, usual_jobs: Int = 10_000) -> Advice {
  center = climber.center
  history = run(edit climber, 32, (at, workers) => {
    extra = round.extra_in_each + if at < 2 { round.extra_in_one } else { 0 }
    F64(if is_high(workers, center) { usual_jobs + extra } else { usual_jobs })
  })

  expect history[..31].all(advice => advice.reason == :measuring and advice.center == center)
  history[31]
}

fn reasons(rounds: [Round]) -> List<Reason> {
  var climber = in_the_middle()
  rounds.map(round => run_round(edit climber, round).reason)
}

test "a measurement that leans upward ends a streak of fewer_is_better" {
  expect reasons([:clear_down, :clear_down, :lean_up, :clear_down, :clear_down, :clear_down])
    == [:confirming, :confirming, :lost_in_noise, :confirming, :confirming, :fewer_is_better]
}

test "a measurement that leans downward ends a streak of more_is_better" {
  expect reasons([:clear_up, :clear_up, :lean_down, :clear_up, :clear_up, :clear_up])
    == [:confirming, :confirming, :lost_in_noise, :confirming, :confirming, :more_is_better]
}

test "a measurement that's level, or leans the same way, leaves a streak alone" {
  expect reasons([:clear_down, :clear_down, each(:level, :lean_down), :clear_down])
    == [:confirming, :confirming, :lost_in_noise, :fewer_is_better]
  expect reasons([:clear_up, :clear_up, each(:level, :lean_up), :clear_up])
    == [:confirming, :confirming, :lost_in_noise, :more_is_better]
}

test "the lean is that of all the rounds since the last finding" {
  expect reasons([:clear_down, :clear_down, :lean_down, :lean_up, :clear_down])[4]
    == :fewer_is_better
  expect reasons([:clear_down, :clear_down, :lean_down, :lean_up, :lean_up, :clear_down])[5]
    == :confirming
}
