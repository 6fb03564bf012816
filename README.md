# climber

A Stet package that finds the number of workers that gives a pool the most throughput. It wobbles the recommended count around a center in a small square wave, measures how strongly throughput follows that rhythm compared with the rhythms next to it, and moves the center when the response is clear. If you like, it also sheds the workers that an idle pool doesn't need. It reads no clock and starts no workers, so it fits any pool.

Add it to your program with `stet add PATH/TO/THIS/FOLDER pools/climber`.

```stet
import pools/climber { Climber, Interval, Settings }

// Stands in for your pool: resize it, let it run for an interval, and count what it did.
fn run_pool(workers: Int) -> Interval {
  completed = 100_000 * workers / (144 + workers * workers)  // This peaks at 12 workers.
  Interval { completed, backlog: 50, workers }
}

fn main() {
  var climber = Climber.new(Settings { min_workers: 1, max_workers: 64 })
  var workers = climber.workers()
  for _ in 0..1000 {
    advice = climber.report(run_pool(workers))
    workers = advice.workers
    if advice.reason is :more_is_better | :fewer_is_better {
      Console.print("{advice.center}: {advice.reason.explanation} ({advice.confidence.to_fixed(2)})")
    }
  }
}
```

`stet run demo/main.stet` draws the center as it follows a noisy workload that keeps changing.

## What you give it
| `Settings` | |
|-|-|
| `min_workers`, `max_workers` | The bounds. The minimum is at least 1. You can [change the maximum](#changing-the-maximum) later. |
| `start` | The first center, which is `min_workers` if you leave it out. |
| `wobble_percent` | How far the wave goes to each side, from 1 to 100. It's 10 by default, and at least one worker. The low side stops at half of the center. A wider wave is heard through more noise, and costs more throughput. |
| `shed_after` | How many idle intervals in a row shed a tenth of the workers. It's at least 1. If you leave it out, none are shed. See [Shedding spare workers](#shedding-spare-workers). |

| `Interval` | |
|-|-|
| `completed` | The work that was finished, in any unit. |
| `backlog` | The work that was waiting: the least that you saw, or else what was left at the end. A queue that stalls needs the least, as is said below. With `shed_after`, it must be in the same unit as `completed`. |
| `workers` | How many workers really ran. |
| `length` | How long it lasted. Leave it out if all intervals are equally long. Throughput is total work over total time, so an interval with a long pause weighs as much as it lasted. |

These things can mislead it, which the reports can't settle and no setting cures.

**Make an interval several times as long as a job.** Throughput that's more than one interval late can mislead the package. Throughput has to respond within the interval in which the count changed. If it lags by a whole interval the response is lost, and the center stays. If it lags by more than one and a half, and less than three, the response looks reversed, and the center runs away from the peak with full confidence. If it's spread over four intervals or more, as in a moving average, it can look flat, and the center then sinks to `min_workers`. So report each interval's own count of work, and not a smoothed one.

**Keep background load out of the wave's rhythm.** Load whose period is that of the wave as your pool really runs it, unapplied intervals included, can pass for a response, and move the center far in either direction. That period is four intervals plus the delays of one change up and one down, so with a delay of three at each change it's ten. Of smooth swells with periods from 3 to 30, only that one raises the center of such a pool. A period that's within a few percent of the wave's can do the same, most of all if resizes cost something. Choose an interval length that gives the wave another period than your timers have, or make it much longer than a resize, so that every advice is applied at once.

Even then, load with a period of exactly four doesn't always hold the center still. During a climb or a descent one measurement is enough for the next move, and it can't tell such a load from a response. So one that begins then can move the center one more stride, such as from 65 to 85, and hold it there.

**Make an interval long enough to take in your pauses.** A measurement can be as short as 32 intervals, and knows nothing of a pause that didn't come in it. So pauses that are rarer than that, and that grow with the count, can still take the center far past the peak. Long pauses are also loud noise, and can hold it still, most of all if they come in every fourth interval, or less often than every seventh.

**If your queue is often idle and sometimes stalls, report the least backlog that you saw,** counting the moment before the interval's work arrived. Idle intervals teach it nothing, so a stall that leaves work waiting is counted while the quiet intervals around it aren't. The wave waits through those, so the stalls can keep falling on one side of it, and give the opposite of the true finding. A simulated queue that reported what was left at the end got `fewer_is_better`, though every worker pulled its weight, and its worst backlog grew from 5,000 to 173,000. With the least backlog it kept its workers.

## What it returns
`Advice` has the `workers` to run next, the `center`, a `confidence` and a `reason`. The confidence is that of the latest measurement, from 0 to 1, and above one half the response is clear. It's a score, and not a probability.

| Reason | The center |
|-|-|
| `more_is_better` | Rose. |
| `fewer_is_better` | Fell. |
| `no_gain` | Fell, since long, quiet measurements showed that more workers add nothing. It goes no lower than the wave's low side. |
| `rise_undone` | Went back to where it stood before the last rise, which cost more than half of the throughput. If a lower maximum had already cut it that far, it stayed. |
| `fall_in_doubt` | Stayed, after a fall that cost more than half of the throughput. The wave now tries the old counts, if the maximum allows. |
| `fall_undone` | Went back to where it stood before that fall, or as near as the maximum allows, since more workers were clearly better. |
| `measuring` | Stayed. A measurement is made every 32 intervals, from up to the last 512. |
| `confirming` | Stayed, while a finding is checked with the wave turned upside down. |
| `lost_in_noise` | Stayed. This is also the usual answer at the peak, where there's no slope to hear. |
| `at_maximum`, `at_minimum`, `no_room` | Stayed, because of the bounds. |
| `no_backlog`, `not_applied` | Stayed. The interval was left out, and the last count is repeated. One that's both idle and unapplied is `not_applied`. |
| `shed`, `restored` | Stayed. The interval was left out, and the count was lowered or raised again. These come only with `shed_after`. |

On a simulated smooth peak at 4 to 400 workers, with 5% noise in each interval, it took about 500 intervals to get within a tenth of the best throughput, and then averaged 97% to 99% of it. With 20% noise that took a few thousand intervals, and with 40% it often never got there. Longer intervals or a wider wave help then.

**A flat pool shrinks slowly.** The reports can't show what lies below the wave, so each `no_gain` goes down by one wobble at most. The first takes at least 1,536 counted intervals, and each later one at least 512. So halving a flat pool takes about 4,600 with the usual wave, and 8,700 with a `wobble_percent` of 5, or more if it's noisy.

## Changing the maximum
Call `set_max_workers` between any two reports, as often as you like, and what was learned is kept. It takes any count from `min_workers` up. For a lower one it fails with `max_below_min`, and changes nothing.

```stet
import pools/climber { Climber, Interval, Settings }

fn main() {
  var climber = Climber.new(Settings { min_workers: 1, max_workers: 64, start: 50 })
  for at in 1..=600 {
    if at == 201 { climber.set_max_workers(20) }   // The database fails over.
    if at == 301 { climber.set_max_workers(256) }  // It's back, on a larger machine.
    workers = climber.workers()                    // Ask again after a change.
    advice = climber.report(Interval { completed: 100 * workers, backlog: 50, workers })
    if at % 50 == 0 { Console.print("{at}: the center is {advice.center}") }
  }
}
```

The failover cuts this center from 64 to 20. It's still 20 fifty intervals after the raise, and has climbed to 256 two hundred after that.

The change takes effect at once. `workers()` gives the new count, and the next interval is applied only if it ran that count. The wave's high side, `at_maximum` and `no_room` go by the new maximum.

**A center that's above the new maximum is cut down to it, and has to climb again.** Raising the maximum doesn't put it back, however short the cut was.

A change isn't a report. It has no reason, isn't counted, neither adds to a row nor breaks one, and isn't judged as a move is. The confidence, the wave's place, the measurements and the findings carry on, though a change that moves the wave can put a finding off by 32 intervals. So do these, within the new maximum:
- **The comparison after a move.** It can't tell what a cut cost from what the move did, so a deep cut just after a move can give `rise_undone` or `fall_in_doubt`. `rise_undone` never raises the center. If that's already at or below where it stood, it stays, and the findings and measurements are still forgotten.
- **A doubt.** The wave's high side and `fall_undone` stop at the maximum. If you raise it while the doubt lasts, the old count is tried again, and one finding for more takes the center all the way there, even from a cut. If the center is at the maximum, such a finding is just the first of a new row. The first finding ends the doubt even if the old count was out of reach, and that count then isn't tried again.
- **The shedding.** A shed advice stays while it's below the new full count. Otherwise the advice is the full count, and nothing is left to give back.

While the maximum equals the minimum, an interval with a backlog gets `no_room`, and isn't counted.

## Shedding spare workers
A pool that keeps up with its work has no backlog, so its advice never changes, however many workers it has to spare. Set `shed_after` to have them shed, and given back when work waits.

```stet
import pools/climber { Climber, Interval, Settings }

fn main() {
  settings = Settings { min_workers: 1, max_workers: 256, start: 50, shed_after: 10 }
  var climber = Climber.new(settings), backlog = 0
  for at in 1..=1005 {
    workers = climber.workers()
    backlog += if at <= 1000 { 450 } else { 4000 }  // Jobs arrive.
    completed = min(backlog, 100 * workers)         // Each worker does up to 100.
    backlog -= completed
    advice = climber.report(Interval { completed, backlog, workers })
    Console.print("{at}: {workers} workers left {backlog} jobs ({advice.reason})")
  }
}
```

This queue goes from 45 workers down to 4 or 5, and never leaves more than 50 jobs. When the flood comes, it runs 5, 45, 55, 55 and 45 workers, and has then caught up.

The **full count** is what the wave advises. With `shed_after`, the advice is anywhere from `min_workers` to the full count, and `workers()` always gives the latest advice. An interval is **applied** if it ran the advice, whether or not that was the full count, and **idle** if it had no backlog.

**Shedding.** The last of `shed_after` idle intervals in a row lowers the advice by a tenth, rounded down, and by at least one worker, but not below the minimum. Its reason is `shed`, and counting then starts again. Any other idle interval repeats the advice with `no_backlog`, as does every idle one at the minimum. An interval with a backlog breaks the row.

**Giving back.** An interval that has a backlog, and ran an advice below the full count, gets `restored`. It raises the advice, but never above the full count:
- The first in a row adds a quarter, rounded down, and at least one worker.
- The second doubles the advice.
- The third gives the full count.
- Any of them gives the full count at once if its `backlog` is greater than what it `completed`. So the two must be in the same unit.

An idle interval breaks this row.

**What stays.** An unapplied interval changes nothing, even if it ran the full count. It adds to neither row, and breaks neither. So your pool has to be able to run every count down to `min_workers`, and one that's slow to resize is slow to get its workers back.

Idle and `restored` intervals aren't counted. The center, the confidence, the wave's place, the measurements, the findings, the comparison after a move and any doubt all wait. They go on with the next interval that runs the full count and has a backlog.

### What it costs, and how to choose `shed_after`
**The pool finds its need by shedding too far, so some work waits each time.** More of it waits if you report the least backlog that you saw than if you report what was left at the end. An interval that began with an empty queue then looks idle even though it fell behind, so the workers come back at least an interval later.

Here is a simulated queue that gets about 2,000 jobs in each interval, give or take 10%, and whose workers do 100 each. It needs 20 workers on average. Without the setting it runs 45, and no work waits. With it, it averages 25 to 28 in each of these cases:

| `shed_after` | Intervals that end with work waiting | Jobs left, on average | The same two, if you report the least backlog |
|-|-|-|-|
| 1 | 22.2% | 44.5 | 28.5%, 97.7 |
| 3 | 9.9% | 13.8 | 15.9%, 36.5 |
| 10 | 3.4% | 3.6 | 8.3%, 13.1 |
| 30 | 1.2% | 1.0 | 4.5%, 5.4 |
| 100 | 0.4% | 0.3 | 1.9%, 1.8 |

So `shed_after` trades how often work waits against how soon you stop paying. Start with 10, and then go by these:
- **Raise it if work waits too often.** A pool sheds too far at most once in every `shed_after` intervals.
- **Lower it if spare workers stay too long.** Halving a large pool takes seven or eight sheds, and going from 54 workers to 5 takes 25. Each takes `shed_after` idle intervals.
- **If work comes in bursts that have a backlog, make it longer than the lulls between them** to keep the workers for the next burst.
- **Set `min_workers` to what you must always have.** Shedding goes that low in a quiet spell, whatever the center is.

If the pool needs nearly its full count, work that waited after a shed can still be waiting at the full count. Those intervals are counted like any others, so the center may find sooner that more workers are better.

## A rise that wrecks throughput
After each rise, the throughput of the next 32 counted intervals is compared with that of the 32 before it, as total work over total time. Idle, `restored` and unapplied intervals aren't counted. If it fell to less than half, the 32nd report puts the center back, with `rise_undone`. Exactly half isn't enough. This needs no confirming, and wins over whatever else those intervals showed. The next rise needs three new findings, and may be shorter.

The reports can't tell a limit, such as a deadlock above 20 workers, from an outage. So an outage just after a rise takes it back too, and a limit is tried again and again, at a cost each time.

**This doesn't rescue a pool that starts beyond such a limit, or that collapses with no rise just before.** If you know of a limit, keep `max_workers` within it.

## A fall that wrecks throughput
After each `fewer_is_better` or `no_gain`, throughput is compared in the same way. But the center never rises while the response is lost in noise, so the old count has to show that it's better:
- If throughput fell to less than half, the 32nd report gives `fall_in_doubt`, whatever else those intervals showed. The center stays, and all findings and measurements are forgotten.
- From that report on, the wave's high side is the count where the center stood before the fall, if that's higher than usual.
- If that doesn't help, the two counts that really ran before the fall take turns for a **trial**, the lower first. A trial puts one on the high side for the last five of a measurement's 32 intervals. If it does better than the count that was there, it stays, and that count waits for a trial of its own.
- The first 32 intervals have a trial only if the high side is doing worse than the low side. Later ones have a trial unless it's doing more than twice as well.
- The first finding ends the doubt, and the usual wave returns. A measurement that's lost in noise doesn't end it, so a doubt lasts as long as the pool completes nothing.
- If that finding is that more is better, the center goes straight back to where it stood, however far that is, with `fall_undone`. It does so whichever count was on the high side, since its old wave runs both of the old ones. This needs no confirming. The next fall needs three new findings, and is shortened as a retried rise is.
- Any other finding leaves the center where it is, and is the first of a new row.

Going back, by `fall_undone` or `rise_undone`, is never itself doubted or taken back. [A lower maximum](#changing-the-maximum) can cut either short.

The center is back 64 counted intervals after the fall at the soonest, or about 128 if it takes a trial, and the limit is tried again and again, at a cost each time. One finding decides, so background load in the wave's rhythm can end a doubt wrongly, in either direction.

**This doesn't rescue a pool that starts below such a limit, that collapses with no fall just before, or that stays stuck when it gets its workers back.** An old count is run for just two counted intervals at a time, so the pool has to recover at once. If you know of a limit, keep `min_workers` at a count that's safe.

## What a resize costs
Starting or stopping workers may cost some work or time. The wave holds each count for two intervals, and the second is **settled**: it ran the same count as the counted interval before it. A response is believed only if the settled intervals show it by themselves, and all the intervals together show it too. So a cost that's over within the first interval at the new count doesn't pass for a response, however large it is.

**A cost that lasts longer than that interval still passes for a response.** One on dropping workers can take the center to your maximum, and one on adding them can sink it. Make an interval longer than a resize, or go on reporting the old count until the cost is nearly over, so that those intervals are left out.

**A large cost can hold the center still,** if it outweighs the response and points the other way. With the usual wave, a pool whose workers all pull their weight stops climbing if adding them costs about a third of an interval's work. Gentler slopes are hidden by less, and so is a plateau. The settled intervals can't decide alone, since a pause that comes in every other interval looks just like such a cost. Longer intervals or a wider wave get around it, and so does leaving out the interval that has the cost.

Only the counted intervals are compared, so a resize goes unseen if it follows one that was left out, as when shed workers come back. That matters only if it happens like clockwork. And a maximum that moves the wave's high side at every report leaves that side no settled intervals, so nothing is found meanwhile.

## A workload that drifts
A steady drift alone doesn't raise the center, however long your pool takes to add or drop workers. The time that a change takes isn't measured, so a response has to beat whatever part of the drift could have come during the changes, as well as the noise.

That part is at most what throughput drifts in one cycle of the wave, unapplied intervals included. It's next to nothing in a prompt pool with no noise. A slope that's weaker may be lost in noise until the drift ends, and a wider wave helps then. If every cycle that's measured had a cut of the center or a `no_room` interval, a response has to beat the cycle's whole drift, even in a prompt pool.

**One pattern defeats this:** a pool that's slow to change, and that's also idle after every second counted interval, like clockwork. Its counted intervals can't be told from those of a prompt pool with a real slope, so a drift can raise its center, with or without `shed_after`. Another interval length gets around it. A slow pool with no noise looks the same if adding and dropping workers both cost it a little, but less than it drifts during a change.

## How sure it is
An interval is **counted** if it ran the full count and had a backlog, and the bounds allowed more than one count. Every 32nd ends with a measurement, which may give a **finding**: that more workers are better, that fewer are, or that they add nothing. A **move** is a report's change to the center, so a cut isn't one. A move is **costly** if the 32 counted intervals after it had less than half the throughput of the 32 before it. Taking a move back never counts as costly.

**The proofs stop at the measurement.** They say what's done with a finding and its confidence, and not that either is right about your pool. So it isn't proved that the center finds the peak, or that noise, drift or background load never raises it.

### Proved
These hold for every history of reports and changes of the maximum.

**The advice**
- It's from your minimum to the full count, which is never above your latest maximum. Without `shed_after`, it's the full count.
- The full count is one wobble above or below the center, unless a bound or half of the center comes first. In a doubt, its high side reaches the old center, or is one of the two counts from before the fall, as far as the maximum allows.
- An unapplied interval changes nothing. Without `shed_after`, nor does an idle one.
- `Climber.new` refuses just the settings that are out of range, and no call panics.

**Moves**
- The confidence is from 0 to 1. The center rises only when it's above one half, and so never with `lost_in_noise`.
- The reason says which way the center moved. But `rise_undone` leaves a center that was already cut that far.
- A measurement with a confidence above one half is always a finding, unless it comes with `rise_undone` or `fall_in_doubt`. After each finding the wave turns over, and measuring starts afresh.
- The third like finding in a row moves the center, and so does each one after it, unless a bound is in the way. The only other moves are those that take one back.
- So, while the maximum isn't changed, the center stays put for the first 95 counted intervals. For 95 after a move, it goes the other way only to take a move back. For 95 after going back, it stays put.
- A move is at most half of the center, except that a center of 1 can rise to 2, and `fall_undone` can go further.
- `no_gain` never takes the center below the wave's low side.

**Costly moves**
- A costly rise gets `rise_undone` at the 32nd counted interval after it, and nothing else does. The center goes back to where it stood, or stays if it was cut below that.
- A costly fall gets `fall_in_doubt` in the same way, and the center stays. Both forget all findings and measurements.
- A doubt lasts until the next finding. Of any four counted intervals in it, with no change between them, at least one runs the old center or more, or else the old wave's low side, as far as the maximum allows. When each count gets its trial is only tested.
- If that finding is for more workers, and the center is below the maximum, it gives `fall_undone`. The center goes back to where it stood, as far as the maximum allows. Otherwise the finding is the first of a new row.

**Changing the maximum**
- A change is refused just when it's below the minimum. One that's refused, or that gives the maximum that you have, changes nothing.
- A change never raises the center, and lowers it only to the new maximum.
- It keeps the confidence, the wave's place, the measurements, the findings, the comparison after a move, any doubt and the idle row. It keeps a shed advice and its `restored` row if that advice is below the new full count.

**Shedding**
- An idle interval never raises the advice or moves the center, and nothing is learned from it.
- Workers are shed and given back just when [the rules above](#shedding-spare-workers) say, and by just that many. When work has waited for three applied intervals in a row, the advice is the full count.
- The counted intervals get exactly the advice that they'd get by themselves, with the same changes and without `shed_after`. But shedding can make work wait, and so change which intervals are counted.

### Only tested
- What a measurement finds, and that the confidence tells a response from noise. The margins are checked against Student's t. Chance can still imitate a response, though 60 million intervals of pure noise raised the center not once, and nor did as many with a cost on dropping workers.
- That the center finds and follows the peak, on simulated pools with random noise, drift, stalls, deadlocks, queues and background load in many rhythms. Bursts on a timer are tested only in pools that apply their advice at once. Smooth swells are also tested in one that takes three intervals.
- That a steady drift alone doesn't raise the center or take a fall back, and that a stronger slope is still climbed, with changes of count that take up to 12 intervals. Nor does a drift raise it when the maximum is cut like clockwork.
- That the center follows total work over total time, with pauses on a timer or at random, and that what a resize costs isn't taken for a response.
- That a doubt runs a count that worked, and gets the pool back to work, with limits on one side of it or on both.
- That a response with a fixed delay isn't taken for `no_gain`.
- Which unclear measurements break a row of findings, and when the reason is `confirming`, `at_maximum` or `at_minimum`. These are compared with a plain model.
- How many workers shedding saves and how much work it keeps waiting, on simulated queues.
- The wave's rhythm, and the length of each move within its limit, such as that a retried rise or fall is shorter.

### Checked at run time
Building an `Interval` panics if its `completed` or `backlog` is negative or above 2^56, or if its `length` isn't positive.
