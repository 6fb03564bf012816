# Reviews

## 2027-01-07, at 5733520
Tried through a caller in another project: the README's three examples and its figures for 5% noise; timers with periods of 3 to 60, in prompt and slow pools; drift with unapplied, idle and uneven intervals; correlated, skewed and sparse noise; cuts throughout a round, after a move and in a doubt; 500 histories with shedding and random changes, each of which ended near its known peak; and the largest counts and reports. Nothing panicked or was slow.

In the cases below the bounds are 1 and 1,000, the start is 50, every interval has a backlog, and `t` counts all intervals from 0. A pool with a delay of three runs and reports its old count for three intervals after its advice changes.

### Bugs, worst first
**1. A timer with twice or three times the wave's period drives a slow pool to its maximum.**
- Input: a delay of three at each change, so the wave's period is ten. Each interval completes 700 if `t % 20 < 4`, and otherwise 1,000, whatever the count.
- Right answer: the center never passes 50. Workers add nothing, and README.md says of this very pool, "Of the periods from 3 to 30, only that one raises the center". Its advice, to give the wave another period than the timers have, was followed.
- Seen: `more_is_better` at the 1,455th report, and a center of 1,000 by the 20,000th, also with 5% noise. With the dip at `(t + 8) % 30 < 4` it reached 668. Periods of 40 and 60 raised it too, by less. A pool at its peak, `1000w / (1 + w²/2500)` less 30% when `(t + 2) % 20 < 4`, was moved from 50 to 79.

**2. A drift alone raises a slow pool that's never idle.**
- Input: a delay of three to add workers, and none to drop them. Each interval completes `10,000 + 10t`, whatever the count. When `t % 3 == 0` a worker is being recycled, so the pool reports one fewer than it otherwise would.
- Right answer: the center never passes 50. Rule 4 in NOTES.md allows "one exception", and README.md "one pattern": a pool that's *idle* after every second counted interval. Rule 3 may leave no cure but to name this one too.
- Seen: `more_is_better` with a confidence of 0.75 at the 219th report, and a center of 266 at the 3,000th. `40,000 - 10t` does the same, with the delay on dropping.

**3. Constant throughput passes for a response when `completed` is near its limit.** This needs about 2^55 units in an interval, so few users could meet it.
- Input: intervals last 3 s when the count is above the center, and otherwise 1 s. Each completes exactly 12,009,599,006,321,321 a second, which keeps within the README's 2^56.
- Right answer: the center never passes 50, since throughput is the same at every count.
- Seen: `more_is_better` with a confidence of 0.69 at the 96th report and every 32nd after it, and a center of 75 at the 384th.

### For the owner to decide
These follow the rules as they're written, but could hurt a user.
- **One short cut can stop a pool for good.** A pool completes 100 a worker with 20 or more, and otherwise nothing. Its maximum was set to 10, and at once back to 1,000. After 100,000 intervals the center was still 10, and nothing had been completed. A fall would have been doubted, but a cut isn't, and README.md says only that the center "has to climb again".
- **A cut in a doubt can lose the count that worked** (the open question in NOTES.md). After 96 intervals of `10,000 - 100w`, a pool completes 5,000 with 50 workers or more, and otherwise 500. With no cut, it's back at 50 just 32 intervals after `fall_in_doubt`. With a maximum of 48 for 512 intervals it never came back, and sank to 1.
- **A cut just after a good fall undoes that fall.** On `1000w / (1 + w²/1600)`, from a start of 400, the center fell from 280 to 140. A maximum of 3 for the next 32 intervals gave `fall_in_doubt`. After the raise, one finding took the center from 3 to 280, where it gets 28% of the best throughput.
- **A limit is tried forever.** A pool that completes 100 a worker, but nothing above 20, did no work in 2,528 of 20,000 intervals, from a start of 10. From a start of 50 it never did any.
- **A slow pool runs away in its wave's own rhythm.** With delays of three, a swell of 30% and period ten took the center from its peak of 50 to 239, or to 9, depending on the phase. A drift with every third interval idle took it to 266.
- **A drift that resets at random can raise a slow pool a little.** With a delay of three to add, throughput that grew by 10 an interval, and fell back with a chance of 1 in 60, raised the center in 3 of 10 runs of 20,000 intervals, to 54 at most.
- **Load with a period of four holds a prompt pool still.** It kept a center at 10 when the peak was at 50. In a doubt it kept one at 45, when only 50 or more did any work.
- **Late or smoothed throughput sinks the center.** With the peak at 40, a lag of two intervals took it from 30 to 1 in 544 intervals, and a moving average of four in 8,704.
- **A count that the pool can't reach ends all learning.** A pool that could run only 52 was advised 55, with `not_applied`, for all but one of 5,000 intervals.
