# Notes

## Open questions about the spec
- **When is a response "lost in noise"?** No measurement can tell for certain, since noise can look like a response by chance. Here it's lost unless it beats the neighboring rhythms by a margin that chance seldom reaches.
- **An idle interval in which the advice wasn't applied** falls under two rules. It's left out, so the earlier advice stands, even if that is more workers than the pool has.

## Rules that must always hold
1. I'm never told to run fewer workers than my minimum, or more than my maximum.
2. An interval with no backlog never gets me more workers, then or later.
3. An interval in which I didn't run the recommended count changes nothing.
4. The center never rises while the response is lost in noise.
5. When the response is clear, the center goes to the count with the most throughput, and follows it when the workload changes.

## Other rules that a user would notice
- The center moves only after three like findings in a row, so a first move or a turn takes at least 96 intervals. Along a slope it can then move every 32.
- One move is at least one worker, and at most half of the center.
- The wave goes on while the response is lost in noise, so the count still wobbles above the center. A bound cuts the wave short on that side.
- An idle pool isn't shrunk. Its advice stays as it was, and what was measured before still counts when the backlog returns.
- Advice that's never applied is repeated forever, so `max_workers` must be a count that the pool can reach.
- Background load with the wave's own period of four intervals holds the center still if it's stronger than the response. Another interval length gets around that.
