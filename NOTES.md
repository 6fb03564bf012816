# Notes

## Open questions about the spec
- Should the center climb through a resize cost that outweighs the response? Today it stays where it is, as in a pool that completes `100w`, and 40% less after adding workers. Going by the intervals after no resize would climb there. But it would also drive a pool to its maximum if its pauses fall between those intervals, which rule 5 forbids.

## Rules that must always hold
1. I'm never told to run fewer workers than my minimum, or more than the maximum that I have now.
2. An interval with no backlog never raises the advice, and never moves the center, then or later. Without `shed_after` it changes nothing.
3. An interval in which I didn't run the recommended count changes nothing, even if it was also idle, or ran the full count.
4. The center never rises while the response is lost in noise, which is when the confidence is one half or less. It doesn't even do so to take a fall back, and it never rises for a steady drift alone, however long a change of count takes. The one exception for a drift is a slow pool that's idle after every second counted interval, which can't be told from a prompt one. README.md gives that limit.
5. When the response is clear, the center goes to the count with the most throughput, and follows it when the workload changes or drifts. Throughput is total work over total time, however the time is spread over the intervals. The center follows what workers add to that, and not what a resize costs within its first interval.
6. A rise that costs more than half of my throughput is taken back after 32 counted intervals, whatever else they showed. Rules 1 to 4 hold meanwhile, so a center that was cut to where it stood, or below, stays there.
7. After a fall that costs more than half of my throughput, a count that worked is really run again, and I get my old center back as soon as that count, or the old center, is clearly better. Rules 1 to 4 hold throughout the doubt, so both go only as far as my maximum allows at the time. The first finding ends a doubt, even if the maximum kept those counts out of reach.
8. The advice is always from my minimum to the full count, which is what the wave advises. It's lower only with `shed_after`.
9. When work has waited for three applied intervals in a row, I'm advised the full count.
10. Shedding never changes what's learned. The counted intervals of any history get exactly the advice that they'd get by themselves, with the same changes of the maximum and without `shed_after`. Idle and `restored` intervals aren't counted.
11. A change of the maximum that's refused, or that gives the maximum that I already have, changes nothing.
12. A change of the maximum never raises the center.
13. `no_gain` never takes the center below the wave's low side.

## Other rules that a user would notice
- A row of `shed_after` idle intervals starts again even at the minimum, where it sheds nothing. That shows only if a raised maximum then lifts the advice.
- Except to take a move back, or for a cut, the center moves only after three like findings in a row, so a first move or a turn takes at least 96 intervals. Along a slope it can then move every 32.
- A measurement that's lost in noise isn't a finding, and doesn't break the row unless it leans the opposite way to `more_is_better` or `fewer_is_better`. The row then starts over. So does any row when all the intervals show a clear response, but the settled ones lean the other way.
- The allowance for a drift works both ways, so a drift alone doesn't give `fewer_is_better` either. A drifting plateau can still be shrunk by `no_gain`.
- `no_gain` needs throughput that doesn't follow the wave's rhythm, even late. So a pool whose response is one interval late keeps its workers, and so does one with a clear background load in that rhythm.
- One move is at least one worker, and at most half of the center. A center of 1 can rise to 2, and `fall_undone` can double the center, or do more after a cut.
- The wave's low side cuts a `no_gain` short as a bound does. The next move's length goes by the whole stride.
- Taking a rise or a fall back counts as a turn, so each new try goes at most half as far as that move really went, down to half a wobble or one worker.
- With `rise_undone` or `fall_in_doubt`, the confidence is still that of the latest measurement, which has no say in it.
- A doubt's trial can put the wave's high side at or below the center. If the fall was so short that the old low side is still on the wave, the old high side gets its trials too.
- The wave turns over after `fall_undone`, as after any finding, and not after `rise_undone` or `fall_in_doubt`.
- The wave goes on while the response is lost in noise, so the count still wobbles above the center. A bound cuts the wave short on that side.
- An idle pool is shrunk only with `shed_after`. Either way, what was measured before still counts when the backlog returns.
- `shed` and `restored` come with the center and the confidence as they stood.
- Advice that's never applied is repeated forever, so `max_workers` must be a count that the pool can reach. With `shed_after`, so must every count down to `min_workers`.
- Background load with the wave's own period of four intervals can't make a row of findings by itself, and holds the center still if it's stronger than the response. But it can give a row its next finding, so one that begins during a climb or a descent can move the center once more. If intervals are left out now and then, it can occasionally move the center at other times.
