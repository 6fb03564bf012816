# Notes

## Open questions about the spec
There are none.

## Rules that must always hold
README.md explains the words that these use.

1. The advice is always from my minimum to the full count, which is what the wave advises, and that's never above the maximum that I have now. The advice is below the full count only with `shed_after`.
2. An interval with no backlog never raises the advice, and never moves the center, then or later. Without `shed_after` it changes nothing. With it, the counted intervals of any history still get exactly the advice that they'd get by themselves, with the same changes of the maximum and without `shed_after`.
3. An interval in which I didn't run the recommended count changes nothing, even if it was also idle, or ran the full count.
4. The center never rises while the response is lost in noise, which is when the confidence is one half or less. It doesn't even do so to take a fall back, and it never rises for a steady drift alone, however long a change of count takes. [README.md's limits](README.md#limits) give the cases in which a drift, or something else, passes for a clear response.
5. When the response is clear, the center goes to the count with the most throughput, and follows it when the workload changes or drifts. Throughput is total work over total time, however the time is spread over the intervals. The center follows what workers add to that, and not what a resize costs within its first interval. A cost that outweighs the response holds the center still. [README.md's limits](README.md#limits) give the cases in which the center doesn't get to that count.
6. A rise that costs more than half of my throughput is taken back after 32 counted intervals, whatever else they showed. A center that was cut to where it stood, or below, stays there.
7. After a fall that costs more than half of my throughput, a count that worked is really run again, and I get my old center back as soon as that count, or the old center, is clearly better. Both go only as far as my maximum allows at the time. The first finding ends a doubt, even if the maximum kept those counts out of reach.
8. When work has waited for three applied intervals in a row, I'm advised the full count.
9. A change of the maximum never raises the center. One that's refused, or that gives the maximum that I already have, changes nothing.
10. `no_gain` never takes the center below the wave's low side.

## Other rules that a user would notice
- A row of `shed_after` idle intervals starts again even at the minimum, where it sheds nothing. That shows only if a raised maximum then lifts the advice.
- A measurement that's lost in noise doesn't break a row of findings, unless it leans the opposite way to `more_is_better` or `fewer_is_better`. The row then starts over. So does any row when all the intervals show a clear response, but the settled ones lean the other way.
- The allowance for a drift works both ways, so a drift alone doesn't give `fewer_is_better` either. A drifting plateau can still be shrunk by `no_gain`.
- `no_gain` needs throughput that doesn't follow the wave's rhythm, even late. So a pool whose response is one interval late keeps its workers, and so does one with a clear background load in that rhythm.
- One move is at least one worker. The wave's low side cuts a `no_gain` short as a bound does, and the next move's length goes by the whole stride.
- Taking a rise or a fall back counts as a turn, so each new try goes at most half as far as that move really went, down to half a wobble or one worker.
- With `rise_undone` or `fall_in_doubt`, the confidence is still that of the latest measurement, which has no say in it.
- A doubt's trial can put the wave's high side at or below the center. If the fall was so short that the old low side is still on the wave, the old high side gets its trials too.
- The wave turns over after `fall_undone`, as after any finding, and not after `rise_undone` or `fall_in_doubt`.
- The wave goes on while the response is lost in noise, so the count still wobbles above the center.
