// When findings move the center, tried on rounds of 32 intervals whose measurement is known.
import climber { Advice, Climber, Reason, Settings }
import ./pools { run }

// How many more jobs each interval completes on the wave's high side. A lean is a single job in
// the whole round, which could be rounding, so it's never clear.
table Round  | extra_in_each: Int | extra_in_one: Int {
  clear_up   | 100                | 0
  clear_down | -100               | 0
  lean_up    | 0                  | 1
  lean_down  | 0                  | -1
  level      | 0                  | 0
}

fn in_the_middle() -> Climber {
  Climber.new(Settings { min_workers: 30, max_workers: 80, start: 50 })
}

// A bound or a doubt can put the high side anywhere above the low one.
fn is_high(workers: Int, center: Int) -> Bool { workers > max(center - center / 10, 30) }

// Returns the advice that ends the round.
fn run_round(edit climber: Climber, round: Round, usual_jobs: Int = 10_000) -> Advice {
  center = climber.center
  history = run(edit climber, 32, (at, workers) => {
    extra = round.extra_in_each + if at < 2 { round.extra_in_one } else { 0 }
    F64(if is_high(workers, center) { usual_jobs + extra } else { usual_jobs })
  })

  expect history[..31].all(advice => advice.reason == :measuring and advice.center == center)
  history[31]
}

fn reasons_after(rounds: [Round]) -> List<Reason> {
  var climber = in_the_middle()
  rounds.map(round => run_round(edit climber, round).reason)
}

test "a measurement that leans upward ends a streak of fewer_is_better" {
  expect reasons_after([:clear_down, :clear_down, :lean_up, :clear_down, :clear_down, :clear_down])
    == [:confirming, :confirming, :lost_in_noise, :confirming, :confirming, :fewer_is_better]
}

test "a measurement that leans downward ends a streak of more_is_better" {
  expect reasons_after([:clear_up, :clear_up, :lean_down, :clear_up, :clear_up, :clear_up])
    == [:confirming, :confirming, :lost_in_noise, :confirming, :confirming, :more_is_better]
}

test "a measurement that's level, or leans the same way, leaves a streak alone" {
  expect reasons_after([:clear_down, :clear_down, each(:level, :lean_down), :clear_down])
    == [:confirming, :confirming, :lost_in_noise, :fewer_is_better]
  expect reasons_after([:clear_up, :clear_up, each(:level, :lean_up), :clear_up])
    == [:confirming, :confirming, :lost_in_noise, :more_is_better]
}

test "the lean is that of all the rounds since the last finding" {
  expect reasons_after([:clear_down, :clear_down, :lean_down, :lean_up, :clear_down])[4]
    == :fewer_is_better
  expect reasons_after([:clear_down, :clear_down, :lean_down, :lean_up, :lean_up, :clear_down])[5]
    == :confirming
}

type Finding = more | fewer | no_gain

// The rules in README.md and NOTES.md, kept as plain lists.
data Model {
  findings: List<Finding> = [],  // Since the row last started over.
  leans: List<Int> = [],         // Of each unclear round since the last finding.
  is_in_doubt: Bool = false,
}

fn Model.reason_for(edit self, round: Round, center: Int, max_workers: Int) -> Reason {
  finding: Finding = match round {
    :clear_up => :more
    :clear_down => :fewer
    else => {
      @leans.push(round.extra_in_one)
      lean = @leans.last_items(16).sum()
      if @leans.size < 16 or lean > 0 {
        last = @findings.last()
        if (last is some(:more) and lean < 0) or (last is some(:fewer) and lean > 0) {
          @findings.clear()
        }

        return :lost_in_noise
      }

      :no_gain
    }
  }

  @leans.clear()
  if replace(edit @is_in_doubt, false) and finding == :more and center < max_workers {
    return :fall_undone
  }

  @findings.push(finding)
  if @findings.last_items(3) != [finding, finding, finding] { return :confirming }
  match finding {
    :more => if center == max_workers { :at_maximum } else { :more_is_better }
    :fewer => if center == 30 { :at_minimum } else { :fewer_is_better }
    :no_gain => if center == 30 { :at_minimum } else { :no_gain }
  }
}

// A stretch of like rounds. In a slow one, the pool does a tenth of its usual work.
data Stretch { round: Round, times: Times, is_slow: Bool = false }
type Times = Int where 1 <= it <= 48
type Stretches = List<Stretch> where it.size <= 10
type Maximum = Int where 31 <= it <= 80

// Each of `maxima` is set before the stretch that has its position.
fn expect_as_modeled(stretches: [Stretch], maxima: [Maximum] = []) {
  var climber = in_the_middle(), model = Model {}
  var has_risen_at_full_speed = false, has_fallen_at_full_speed = false
  for at, Stretch { round, times, is_slow } in stretches {
    if maxima.get(at) is some(changed) { climber.set_max_workers(changed) }
    max_workers = climber.max_workers
    for _ in 0..times {
      center = climber.center
      began_high = is_high(climber.workers(), center)
      advice = run_round(edit climber, round, usual_jobs: if is_slow { 1000 } else { 10_000 })
      if has_risen_at_full_speed and is_slow {
        expect advice.reason == :rise_undone
        model = Model {}
      } else if has_fallen_at_full_speed and is_slow {
        expect advice.reason == :fall_in_doubt
        model = Model { is_in_doubt: true }
      } else {
        expect advice.reason == model.reason_for(round, center, max_workers)
      }

      expect (advice.confidence > 0.5) == (round is :clear_up | :clear_down)

      // The wave turns over after each finding, and at no other time.
      expect (is_high(advice.workers, advice.center) == began_high)
        == (advice.reason is :lost_in_noise | :rise_undone | :fall_in_doubt)
      has_risen_at_full_speed = advice.reason is :more_is_better and not is_slow
      has_fallen_at_full_speed = advice.reason is :fewer_is_better | :no_gain and not is_slow
    }
  }
}

test "any stretches of rounds get the reasons that a plain model gives" (stretches: Stretches) {
  expect_as_modeled(stretches)
}

test "so do any stretches with a new maximum before each" (
  stretches: Stretches,
  maxima: [Maximum; 10],
) {
  expect_as_modeled(stretches, maxima)
}

test "so does any move that's judged and followed up under changing maxima" {
  stretches = [
    Stretch { round: each(Round.clear_up, Round.clear_down), times: 3 },
    Stretch { round: each(Round.clear_up, Round.level), times: 1, is_slow: each(false, true) },
    Stretch { round: each(Round.all), times: 1 },
    Stretch { round: each(Round.all), times: 3 },
  ]

  expect_as_modeled(stretches, [80, each(80, 52, 50, 47, 40), each(80, 47, 45), 80])
}

test "any five rounds get the reasons that the model gives" {
  expect_as_modeled(List.filled_by(5, _ => Stretch { round: each(Round.all), times: 1 }))
}

test "any four rounds after a doubted fall get the reasons that the model gives" {
  doubted = [
    Stretch { round: :clear_down, times: 3 },
    Stretch { round: each(Round.all), times: 1, is_slow: true },
  ]

  expect_as_modeled(doubted + List.filled_by(4, _ => Stretch { round: each(Round.all), times: 1 }))
}

test "a long plateau, after anything, goes as the model says down to the minimum" {
  plateau = Stretch { round: :level, times: 48 }
  expect_as_modeled([
    Stretch { round: each(Round.all), times: each(2, 3, 16) },
    Stretch { round: each(Round.all), times: 1, is_slow: true },
    plateau,
    plateau,
    plateau,
  ])
}
