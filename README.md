# climber

This Stet package finds the number of workers that gives a pool the most throughput. Adding workers helps until they get in each other's way, and that point moves as the workload changes. You report what your pool did in each interval, and the package tells you how many workers to run in the next. It reads no clock and starts no workers, so you can use it with any pool.

## Getting started
Add the package to your program with `stet add PATH/TO/THIS/FOLDER pools/climber`. Then put this in src/main.stet, and run `stet run src/main.stet`.

```stet
import pools/climber { Climber, Interval, Settings }

// Stands in for your pool: resize it, let it run for an interval, and count what it did.
fn run_pool(workers: Int) -> Interval {
  completed = 100_000 * workers / (144 + workers * workers)  // This peaks at 12 workers.
  Interval { completed, backlog: 50, workers }
}

fn main() {
  var climber = Climber.new(Settings { min_workers: 1, max_workers: 64, start: 4 })
  for at in 1..=300 {
    advice = climber.report(run_pool(climber.workers()))
    if at % 100 == 0 { Console.print("After {at} intervals, it suggests about {advice.center}.") }
  }
}
```

It prints:

```text
After 100 intervals, it suggests about 5.
After 200 intervals, it suggests about 11.
After 300 intervals, it suggests about 13.
```

Make an interval several times as long as a job or a resize, and read [the limits](#limits) before you steer a real pool. To watch it follow a noisy workload that keeps changing, run `stet run demo/main.stet` in this folder.

## How it works
The **center** is the best count found so far. The advice goes a little below and above it, for two intervals each, in a square **wave**. The distance to each side is one **wobble**. If throughput follows that rhythm much more strongly than the rhythms next to it, the response is clear.

An interval is **counted** if the pool ran the wave's count and had work waiting, and the bounds allow more than one count. The others teach it nothing, and the wave waits for them. Every 32nd counted interval ends with a measurement, which may give a **finding**: that more workers are better, that fewer are, or that they add nothing. The third like finding in a row **moves** the center, and so does each one after it. So the first move takes at least 96 intervals, and so does a turn, unless it takes a move back.

A move is **costly** if the 32 counted intervals after it have less than half the throughput of the 32 before it. A costly rise is then taken back. A costly fall begins a **doubt**, in which the wave's high side tries the counts from before the fall. The next finding ends the doubt, and takes the fall back if it's for more workers. Going back never counts as costly.

## What you give it
| `Settings` | |
|-|-|
| `min_workers`, `max_workers` | The bounds. The minimum is at least 1. |
| `start` | The first center, which is `min_workers` if you leave it out. |
| `wobble_percent` | The wobble, from 1 to 100 percent of the center. It's 10 by default, and at least one worker. A wider wave is heard through more noise, and costs more throughput. |
| `shed_after` | How many idle intervals in a row [shed workers](#shedding-spare-workers). It's at least 1. If you leave it out, none are shed. |

| `Interval` | |
|-|-|
| `completed` | The work that was finished, best counted in whole jobs. |
| `backlog` | The work that was waiting: the least that you saw, or else what was left at the end. If it's 0, the interval is **idle**. |
| `workers` | How many workers really ran. If that's the advice, the interval is **applied**. |
| `length` | How long it lasted. Leave it out if all intervals are equally long. Throughput is total work over total time. |

Building an `Interval` panics if `completed` or `backlog` is negative or above 2^56, or if `length` isn't positive.

## What it returns
`Advice` has the `workers` to run next, the `center`, a `confidence` and a `reason`, whose `explanation` is a sentence for your log. The confidence is that of the latest measurement, from 0 to 1, and above one half the response is clear. It's a score, and not a probability.

| Reason | The center |
|-|-|
| `more_is_better`, `fewer_is_better` | Rose, or fell. |
| `no_gain` | Fell, since long, quiet measurements showed that more workers add nothing. |
| `rise_undone`, `fall_undone` | Went back after a costly move. |
| `fall_in_doubt` | Stayed, and a doubt began. |
| `measuring` | Stayed, between two measurements. |
| `confirming` | Stayed, while a finding is checked with the wave turned upside down. |
| `lost_in_noise` | Stayed. This is also the usual answer at the peak, where there's no slope to hear. |
| `at_maximum`, `at_minimum`, `no_room` | Stayed, because of the bounds. |
| `no_backlog`, `not_applied` | Stayed. The interval was left out, and the last count is repeated. |
| `shed`, `restored` | Stayed. The interval was left out, and the count was lowered or raised again. |

## Changing the maximum
Call `climber.set_max_workers(20)` between any two reports, and then ask `workers()` for the count to run. What was learned is kept. A maximum below `min_workers` fails with `max_below_min`.

A center that's above the new maximum is **cut** down to it, and has to climb again. Raising the maximum doesn't put it back, however short the cut was.

## Shedding spare workers
A pool that keeps up with its work is idle, so its advice never changes, however many workers it has to spare. With `shed_after`, each row of that many idle intervals lowers the advice by a tenth, down to `min_workers`.

When work waits, the advice goes back up to the **full count**, which is what the wave advises. The first such interval adds a quarter, the second doubles the advice, and the third gives the full count. Any of them gives it at once if its `backlog` is greater than what it `completed`, so the two must be in the same unit.

The pool finds its need by shedding too far, so some work waits each time. A simulated queue got about 2,000 jobs an interval, which is work for 20 workers. Without the setting it ran 45, and no work waited. With it, it averaged 25 to 28:

| `shed_after` | Intervals that end with work waiting | Jobs left, on average | The same two, if you report the least backlog |
|-|-|-|-|
| 1 | 22.2% | 44.5 | 28.5%, 97.7 |
| 3 | 9.9% | 13.8 | 15.9%, 36.5 |
| 10 | 3.4% | 3.6 | 8.3%, 13.1 |
| 30 | 1.2% | 1.0 | 4.5%, 5.4 |
| 100 | 0.4% | 0.3 | 1.9%, 1.8 |

Start with 10. Raise it if work waits too often, or to outlast the lulls between bursts, and lower it if spare workers stay too long. Set `min_workers` to what you must always have.

## Limits
The ones that you're likeliest to meet come first.

1. **Noise slows it down.** With 5% noise in each interval, simulated pools took about 500 intervals to get within a tenth of their best throughput, and then averaged 97% to 99% of it. With 20% that took thousands, and with 40% they often never got there. A drift in the workload can hide a weak slope too. Use longer intervals or a wider wave.
2. **Late throughput misleads it.** A lag of one interval holds the center still, and a lag of about two drives it away from the peak with full confidence. A moving average can sink it to `min_workers`. Make an interval several times as long as a job, and report each interval's own work.
3. **A count that the pool can't reach ends all learning,** since advice is repeated until it's applied. Keep `max_workers` within reach, and lower it if `not_applied` goes on. With `shed_after`, every count down to `min_workers` must be within reach too.
4. **A resize can cost too much, or for too long.** A cost that's over within one interval doesn't pass for a response, but holds the center still if it outweighs one, as when adding workers costs a third of an interval's work. A longer cost does pass for one, and can take the center to either bound. Use longer intervals, or go on reporting the old count until the cost is over.
5. **A flat pool shrinks slowly.** The first `no_gain` takes at least 1,536 counted intervals, and halving the pool about 4,600. Choose a `start` near your need, or a wider wave.
6. **Load in the wave's rhythm can pass for a response.** The wave's period is four intervals, plus any that a change up and a change down leave unapplied. Load at or near that period, or rarely near twice it, can move the center far. At exactly four intervals it mostly holds the center still, but can add a move to a climb or end a doubt wrongly. Choose an interval that keeps your timers away from that period, and that's much longer than a resize.
7. **Pauses can mislead it or stop it.** Pauses that are rarer than one in 32 intervals, and that grow with the count, can take the center far past the peak. Long pauses can hold it still, and so can a regular empty interval, such as one in every 8, 9 or 12. Make an interval long enough to take in a pause and the work between two.
8. **A second climber on the same work and timer is load in the wave's rhythm, and turns over with it.** One whose workers added nothing followed the other to 1,000. Steer one pool at a time, or make one climber's interval several times as long as the other's.
9. **A queue that's often idle and sometimes stalls can get the opposite of the true finding,** since the stalls are counted and the quiet intervals aren't. One lost workers that it needed, and its worst backlog grew from 5,000 to 173,000. Report the least backlog that you saw, counting the moment before the interval's work arrived.
10. **A hard limit, such as a deadlock above 20 workers, is tried again and again,** at a cost each time, since it looks like an outage. Nothing rescues a pool that starts beyond one, collapses with no move just before, or doesn't recover at once when its old count returns. Keep both bounds within the limits that you know of.
11. **A cut below the count that a pool needs can stop it for good.** A pool that needed 20 workers was cut to 10, and from then on ran only 9 and 11. A deep cut just after a move can also make that move look costly. Set `min_workers` to what the pool needs, or make a new `Climber` when the cut is over.
12. **Rounding can pass for a response** if work comes in whole jobs but is counted in a smaller unit, such as bytes, or if `completed` is near 2^56. Count whole jobs, or use a larger unit.
13. **A drift can raise a pool that's slow to resize, if every third interval is left out for any reason.** Those may be idle, or may report another count. One whose workers added nothing went from 50 to 266. A noiseless slow pool whose resizes cost a little both ways can look the same. Make an interval long enough that each advice is applied at once.
14. **The wave seldom runs the center itself,** so it gets little from a peak that's one count wide. If you know of such a count, run it without a climber.
15. **A maximum that moves the wave's high side at every report stops all findings** while it does so. Change it less often.

## What's proved and what's tested
**The proofs stop at the measurement.** They say what's done with a finding and its confidence, and not that either is right about your pool. So it isn't proved that the center finds the peak, or that noise, drift or background load never raises it. [NOTES.md](NOTES.md) has the rules in full.

### Proved
These hold for every history of reports and changes of the maximum.
- The advice is from your minimum to the full count, which is never above your latest maximum. Without `shed_after`, it's the full count. Outside a doubt, that's one wobble from the center, unless a bound or half of the center comes first.
- `Climber.new` refuses just the settings that are out of range, and no call panics.
- An unapplied interval changes nothing. An idle one never raises the advice or moves the center, and nothing is learned from it.
- The confidence is from 0 to 1, and the center rises only when it's above one half. The reason says which way the center moved, though `rise_undone` leaves a center that was already cut that far.
- A clear measurement is always a finding, unless it comes with `rise_undone` or `fall_in_doubt`. The third like finding in a row moves the center, and so does each one after it, unless a bound is in the way. The only other moves take one back.
- A move is at most half of the center, or one worker, though `fall_undone` can go further. `no_gain` never goes below the wave's low side.
- A costly rise gets `rise_undone` at the 32nd counted interval after it, a costly fall gets `fall_in_doubt`, and nothing else gets either.
- A doubt lasts until the next finding, and one for more workers takes the center back as far as the maximum allows. Of any four counted intervals in a doubt, with no change between them, one runs at least the old center, or else the old wave's low side, as far as the maximum allows.
- A new maximum is refused just when it's below the minimum, and then changes nothing. It never raises the center, lowers it only to that maximum, and keeps the measurements, the findings and any doubt.
- Workers are shed and given back just as [the rules above](#shedding-spare-workers) and NOTES.md say. The counted intervals get exactly the advice that they'd get by themselves without `shed_after`, though shedding can change which ones are counted.

### Only tested
- What a measurement finds, and that the confidence tells a response from noise. The margins are checked against Student's t, so chance can still imitate a response, but rarely.
- That the center finds and follows the peak, on simulated pools with noise, drift, pauses, deadlocks, queues and background load. Bursts on a timer are tested only in pools that apply their advice at once.
- That a steady drift, or a cost within a resize's first interval, isn't taken for a response, and that a late response isn't taken for `no_gain`.
- When each count gets its turn in a doubt, and that a doubt gets the pool back to work.
- Which unclear measurements break a row of findings, and when the reason is `confirming`, `at_maximum` or `at_minimum`.
- The wave's rhythm, and the length of each move within its limit.
- What shedding saves and costs.

`stet prove` checks the proofs, and `stet test` runs the tests. The files in tests/ are named for the rules that they check.
