# Notes

## Open questions about the spec
1. **Must a drift be told from a response when the pool also goes idle in the wave's own rhythm?** Today it isn't always, which falls short of rule 4. Take a pool whose throughput ignores its workers and grows by 10 in each interval, which needs two intervals to add workers, and which is idle for one just after the first counted interval at each new count. In 1,024 counted intervals the center goes from 50 to 182. Those intervals are exactly what a prompt pool reports with a real slope and twice the drift, and rules 2 and 3 forbid looking at the others. The alternative is never to climb a slope that's weaker than a cycle's drift, in any pool.

## Rules that must always hold
1. I'm never told to run fewer workers than my minimum, or more than my maximum.
2. An interval with no backlog never gets me more workers, then or later.
3. An interval in which I didn't run the recommended count changes nothing, even if it was also idle.
4. The center never rises while the response is lost in noise, which is when the confidence is one half or less. It doesn't even do so to take a fall back, and it never rises for a steady drift alone, however long a change of count takes.
5. When the response is clear, the center goes to the count with the most throughput, and follows it when the workload changes or drifts.
6. A rise that costs more than half of my throughput is taken back after 32 counted intervals, whatever else they showed. Rules 1 to 3 hold meanwhile.
7. After a fall that costs more than half of my throughput, the count that worked is tried again, and I get it back as soon as it's clearly better. Rules 1 to 4 hold throughout the doubt.

## Other rules that a user would notice
- Except to take a move back, the center moves only after three like findings in a row, so a first move or a turn takes at least 96 intervals. Along a slope it can then move every 32.
- A measurement that's lost in noise isn't a finding, and doesn't break the row unless it leans the opposite way to `more_is_better` or `fewer_is_better`. The row then starts over.
- The allowance for a drift works both ways, so a drift alone doesn't give `fewer_is_better` either. A drifting plateau can still be shrunk by `no_gain`.
- `no_gain` needs throughput that doesn't follow the wave's rhythm, even late. So a pool whose response is one interval late keeps its workers, and so does one with a clear background load in that rhythm.
- One move is at least one worker, and at most half of the center. A center of 1 can rise to 2, and `fall_undone` can double the center.
- Taking a rise or a fall back counts as a turn, so each new try goes at most half as far as that move really went, down to half a wobble or one worker.
- With `rise_undone` or `fall_in_doubt`, the confidence is still that of the latest measurement, which has no say in it.
- The wave turns over after `fall_undone`, as after any finding, and not after `rise_undone` or `fall_in_doubt`.
- The wave goes on while the response is lost in noise, so the count still wobbles above the center. A bound cuts the wave short on that side.
- An idle pool isn't shrunk. Its advice stays as it was, and what was measured before still counts when the backlog returns.
- Advice that's never applied is repeated forever, so `max_workers` must be a count that the pool can reach.
- Background load with the wave's own period of four intervals holds the center still if it's stronger than the response. Another interval length gets around that. If intervals are left out now and then, such a load can occasionally move the center.
