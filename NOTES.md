# Notes

## Open questions about the spec
There are none.

## Rules that must always hold
README.md explains the words that these use.

1. The advice is always from my minimum to the full count, which is what the wave advises, and that's never above the maximum that I have now. The advice is below the full count only with `shed_after`.
2. An interval with no backlog never raises the advice, and never moves the center, then or later. Without `shed_after` it changes nothing. With it, the counted intervals of any history still get exactly the advice that they'd get by themselves, with the same changes of the maximum and without `shed_after`.
3. An interval in which I didn't run the recommended count changes nothing, even if it was also idle, or ran the full count.
4. The center never rises while the response is lost in noise, which is when the confidence is one half or less. It doesn't even do so to take a fall back, and it never rises for a steady drift alone, however long a change of count takes. [README.md's limits](README.md#limits) give the cases in which a drift, or something else, passes for a clear response.
5. When the response is clear, the center goes to the count with the most throughput, and follows it when the workload changes or drifts. Throughput is total work over total time, however the time is spread over the intervals. The center follows what workers add to that, and not what a resize costs within its first interval. A cost that outweighs the response holds the center still. [README.md's limits](README.md#limits) give the cases in which the center doesn't get to that count.
6. A rise that costs more than half of my throughput is taken back after 32 counted intervals, whatever else they showed. A center that was cut to where it stood, or below, stays there.
7. After a fall that costs more than half of my throughput, a count that worked is really run again, and I get my old center back as soon as that count, or the old center, is clearly better. Both go only as far as my maximum allows at the time. The first finding ends a doubt, even if the maximum kept those counts out of reach.
8. When work has waited for three applied intervals in a row, I'm advised the full count.
9. A change of the maximum never raises the center. One that's refused, or that gives the maximum that I already have, changes nothing.
10. `no_gain` never takes the center below the wave's low side.

## Other rules that a user would notice
### The wave and the measurements
- The wave goes on while the response is lost in noise, so the count still wobbles above the center.
- A measurement goes by up to the last 512 counted intervals. After each finding the wave turns over, and measuring starts afresh. It turns over after `fall_undone` too, but not after `rise_undone` or `fall_in_doubt`.
- An interval that's both idle and unapplied is `not_applied`. While the maximum equals the minimum, one with a backlog gets `no_room`, and isn't counted.
- An interval is **settled** if it ran the same count as the counted interval before it. A response is believed only if the settled intervals show it by themselves, and all the intervals together show it too. So a resize goes unseen if it follows an interval that was left out.
- A response has to beat whatever part of a drift could have come while the count changed, as well as the noise. That's at most the drift in one cycle of the wave, and it's all of that if every measured cycle had a cut or a `no_room` interval. This works both ways, so a drift alone doesn't give `fewer_is_better` either, but a drifting plateau can still get `no_gain`.
- `no_gain` needs 512 counted intervals for each finding, and throughput that doesn't follow the wave's rhythm, even late. So a pool whose response is one interval late keeps its workers, and so does one with a clear background load in that rhythm.
- A measurement that's lost in noise doesn't break a row of findings, unless it leans the opposite way to `more_is_better` or `fewer_is_better`. The row then starts over. So does any row when all the intervals show a clear response, but the settled ones lean the other way.
- Background load with a period of exactly four intervals can't make a row of findings by itself, unless intervals are left out now and then.

### Moves
- One move is at least one worker. The wave's low side cuts a `no_gain` short as a bound does, and the next move's length goes by the whole stride.
- Going back counts as a turn, so each new try goes at most half as far as that move really went, down to half a wobble or one worker.
- `rise_undone`, `fall_in_doubt` and `fall_undone` forget all findings and measurements, so the next move needs three new findings. With the first two, the confidence is still that of the latest measurement, which has no say in them.

### Doubts
- In a doubt the wave's high side is the old center, if that's higher than usual. The two counts that really ran before the fall take turns for a **trial**, the lower first. If the fall was so short that the old low side is still on the wave, the old high side gets its trials too.
- A trial puts its count on the high side for the last five of a measurement's 32 intervals, even if it's at or below the center. If it does better than the count that was there, it stays, and that count waits for a trial of its own.
- A doubt's first 32 intervals have a trial only if the high side is doing worse than the low side. Later ones have a trial unless it's doing more than twice as well.
- `fall_undone` needs no confirming, and goes to the old center whichever count was on the high side. Any other finding that ends a doubt is the first of a new row, and so is one for more workers while the center is at the maximum.

### The maximum
- A change isn't a report or a move. It neither adds to a row nor breaks one, and the comparison after a move carries on. One that moves the wave can put a finding off by 32 intervals.
- If the maximum is raised during a doubt, the old counts are tried again, and one finding for more takes the center all the way back, even from a cut.
- A shed advice stays while it's below the new full count. Otherwise the advice is the full count, and nothing is left to give back.

### Shedding
- The tenth that's shed and the quarter that's given back are each rounded down, and at least one worker.
- An interval with a backlog breaks a row of idle ones, and an idle one breaks a row of `restored` ones.
- A row of `shed_after` idle intervals starts again even at the minimum, where it sheds nothing and gets `no_backlog`. That shows only if a raised maximum then lifts the advice.
- `shed` and `restored` come with the confidence as it stood. The wave, the comparison after a move and any doubt wait for the next counted interval.
