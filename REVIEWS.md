# Reviews

## 2027-01-07, at 5733520
Tried through a caller in another project: the README's three examples and its figures for 5% noise; timers with periods of 3 to 60, in prompt and slow pools; drift with unapplied, idle and uneven intervals; correlated, skewed and sparse noise; cuts throughout a round, after a move and in a doubt; 500 histories with shedding and random changes, each of which ended near its known peak; and the largest counts and reports. Nothing panicked or was slow.

In the cases below the bounds are 1 and 1,000, the start is 50, every interval has a backlog, and `t` counts all intervals from 0. A pool with a delay of three runs and reports its old count for three intervals after its advice changes.

### Bugs, worst first
**1. A timer with twice or three times the wave's period drives a slow pool to its maximum.**
- Input: a delay of three at each change, so the wave's period is ten. Each interval completes 700 if `t % 20 < 4`, and otherwise 1,000, whatever the count.
- Right answer: the center never passes 50. Workers add nothing, and README.md says of this very pool, "Of the periods from 3 to 30, only that one raises the center". Its advice, to give the wave another period than the timers have, was followed.
- Seen: `more_is_better` at the 1,455th report, and a center of 1,000 by the 20,000th, also with 5% noise. With the dip at `(t + 8) % 30 < 4` it reached 668. Periods of 40 and 60 raised it too, by less. A pool at its peak, `1000w / (1 + w²/2500)` less 30% when `(t + 2) % 20 < 4`, was moved from 50 to 79.

**2. A drift alone raises a slow pool that's never idle.**
- Input: a delay of three to add workers, and none to drop them. Each interval completes `10,000 + 10t`, whatever the count. When `t % 3 == 0` a worker is being recycled, so the pool reports one fewer than it otherwise would.
- Right answer: the center never passes 50. Rule 4 in NOTES.md allows "one exception", and README.md "one pattern": a pool that's *idle* after every second counted interval. Rule 3 may leave no cure but to name this one too.
- Seen: `more_is_better` with a confidence of 0.75 at the 219th report, and a center of 266 at the 3,000th. `40,000 - 10t` does the same, with the delay on dropping.

**3. Constant throughput passes for a response when `completed` is near its limit.** This needs about 2^55 units in an interval, so few users could meet it.
- Input: intervals last 3 s when the count is above the center, and otherwise 1 s. Each completes exactly 12,009,599,006,321,321 a second, which keeps within the README's 2^56.
- Right answer: the center never passes 50, since throughput is the same at every count.
- Seen: `more_is_better` with a confidence of 0.69 at the 96th report and every 32nd after it, and a center of 75 at the 384th.

### For the owner to decide
These follow the rules as they're written, but could hurt a user.
- **One short cut can stop a pool for good.** A pool completes 100 a worker with 20 or more, and otherwise nothing. Its maximum was set to 10, and at once back to 1,000. After 100,000 intervals the center was still 10, and nothing had been completed. A fall would have been doubted, but a cut isn't, and README.md says only that the center "has to climb again".
- **A cut in a doubt can lose the count that worked** (the open question in NOTES.md). After 96 intervals of `10,000 - 100w`, a pool completes 5,000 with 50 workers or more, and otherwise 500. With no cut, it's back at 50 just 32 intervals after `fall_in_doubt`. With a maximum of 48 for 512 intervals it never came back, and sank to 1.
- **A cut just after a good fall undoes that fall.** On `1000w / (1 + w²/1600)`, from a start of 400, the center fell from 280 to 140. A maximum of 3 for the next 32 intervals gave `fall_in_doubt`. After the raise, one finding took the center from 3 to 280, where it gets 28% of the best throughput.
- **A limit is tried forever.** A pool that completes 100 a worker, but nothing above 20, did no work in 2,528 of 20,000 intervals, from a start of 10. From a start of 50 it never did any.
- **A slow pool runs away in its wave's own rhythm.** With delays of three, a swell of 30% and period ten took the center from its peak of 50 to 239, or to 9, depending on the phase. A drift with every third interval idle took it to 266.
- **A drift that resets at random can raise a slow pool a little.** With a delay of three to add, throughput that grew by 10 an interval, and fell back with a chance of 1 in 60, raised the center in 3 of 10 runs of 20,000 intervals, to 54 at most.
- **Load with a period of four holds a prompt pool still.** It kept a center at 10 when the peak was at 50. In a doubt it kept one at 45, when only 50 or more did any work.
- **Late or smoothed throughput sinks the center.** With the peak at 40, a lag of two intervals took it from 30 to 1 in 544 intervals, and a moving average of four in 8,704.
- **A count that the pool can't reach ends all learning.** A pool that could run only 52 was advised 55, with `not_applied`, for all but one of 5,000 intervals.

## 2027-01-07, at fe1c86e
Tried through a caller in another project, where the review above didn't look: intervals whose length depends on the count; resizes that cost work; real queues with stalls; pools that work only between two limits; throughput in steps; the same work in other units; timers with periods from 1.1 to 70, in hundredths; and two climbers at once. Nothing panicked, and 20 million reports ran in 14 MB.

Unless a case says otherwise, the bounds are 1 and 1,000, the start is 50, every interval runs its advice and has a backlog, and `t` counts intervals from 0. The rules are those of NOTES.md. "The hill" is `1000w / (1 + w²/2500)`, which peaks at 50 workers.

### Bugs, worst first
**1. Pauses that lengthen an interval drive the center away from the peak.**
- Input: each interval completes `100w` in 1 s. When `t % 5 == 0` the process also pauses, as for garbage collection, so that interval's `length` is `1 + w²/500` seconds.
- Right answer: the center stays near 50, where total work over total time peaks (rule 5). It does stay there if the same pause is spread over all five intervals.
- Seen: `more_is_better` with a confidence of 0.96 at the 1,536th report, and a center of 1,000 at the 6,144th. It stayed, with 10% of the best throughput. Pauses at random, with 5% noise, took it to 1,000 too.

**2. A resize that costs some work passes for a response.**
- Input: each interval completes 10,000, whatever the count. One that ran fewer workers than the last completes 9,500, since stopping workers takes a moment.
- Right answer: the center never passes 50, since workers add nothing. This is neither of the "two things" that README.md says can mislead it: nothing is late, and there's no background load.
- Seen: `more_is_better` with a confidence of 0.98 at the 128th report, and a center of 1,000 at the 1,312th. With 5% noise it took 13,952. On the hill, a cost of 40% took it to 1,000 too. The same cost on *adding* workers sank a pool that completes `100w` from 50 to 8.

**3. A doubt may never run a count that worked, so a fall stops the pool for good.**
- Input: a start of 70. The pool completes `100w` with 68 to 77 workers, and otherwise nothing. It does work at both 70 and 77 before the fall.
- Right answer: by rule 7, "the count that worked is tried again".
- Seen: the center fell from 77 to 74 at the 192nd report, and the 224th gave `fall_in_doubt`. Only 67 and 81 were advised after that, and nothing was completed in the rest of 100,000 intervals.
- The range needn't be narrow. With `wobble_percent` 50, a start of 40 and a pool that works from 35 to 100, it ended up running only 34 and 102. Or start at 400 with `100,000 - 100w`, and from `t = 160` let only 200 to 270 work. It had run 252 just before its last fall, but ended up running only 155 and 280.

**4. A queue that's often idle, and stalls now and then, gives the opposite of the true finding.**
- Input: a start of 60. In each interval 5,000 jobs arrive, and the pool does up to `100w`, or none when `t % 11 == 0`. The backlog is what's left at the end.
- Right answer: never `fewer_is_better`, since each worker adds as much as the last (rule 5). With an endless backlog, the same pool's first move is up.
- Seen: `fewer_is_better` with a confidence of 0.86 at the 762nd report, to 54, which can't keep up. The backlog had never passed 5,000, and grew to 173,000. With 2% noise it grew to 235,000.
- It also raises a pool that's past its peak. On the hill from 90, with 20,000 arriving and half the capacity when `t % 11 == 0`, the 1,053rd report gave `more_is_better`, to 99. The worst backlog went from 8,826 to 681,234.

**5. A constant rate drives the center to its maximum, if work is counted in a unit smaller than a job.**
- Input: a rate limit lets through 2.626 batches an interval, of 1,000 bytes each. So `completed` is `1000 * ((t + 1) * 2626 / 1000 - t * 2626 / 1000)`, in whole-number division, whatever the count.
- Right answer: the center never passes 50. It doesn't when the same work is counted in batches, and README.md allows "any unit".
- Seen: `more_is_better` at the 2,752nd report, and a center of 1,000 by the 20,000th. Of the rates from 2.000 to 2.999, nine raised it with batches of 10 or of 1,000. Counted in batches, only 2.249 did, to 55.

**6. A timer with about half of the wave's period drives a prompt pool to its maximum.**
- Input: intervals last 100 s, and a job runs for the first 100 s of every 197. Each interval completes 10,000, less 30 for each second that the job ran in it, whatever the count.
- Right answer: the center never passes 50. Both of README.md's cures were followed: the timer has another period than the wave, and every advice is applied at once.
- Seen: a rise at the 192nd report, and a center of 1,000 by the 20,000th. It reached 669 with 0.1% noise, and didn't rise with 1%. A job of 30 s in every 409, which is near the wave's period, took it to 1,000, or to 173 with 1% noise. NOTES.md says that load in that rhythm holds the center still, unless intervals are left out.

**7. A steady drift alone raises the center, if the timer catches up after a slow change.** This needs almost no noise, so few users could meet it.
- Input: reports are due on each whole second. One for an interval that added workers comes 0.5 s late, so its `length` is 1.5 s, and the next one's is 0.5 s. At `s` seconds, the pool completes `1,000,000 + 100s` a second, whatever the count.
- Right answer: the center never passes 50, "however long a change of count takes" (rule 4). It doesn't if the timer stays late.
- Seen: `more_is_better` with a confidence of 0.65 at the 128th report, and a center of 759 by the 3,000th.

### For the owner to decide
These follow the rules as they're written, but could hurt a user.
- **`no_gain` can step off the best plateau, and never come back.** With 64 equal shards, throughput is `64,000 / ceil(64 / w)`. From 100, the center went to 90, 72, 58 and on to about 35, where it gets half of what it started with. Losing half or less isn't doubted. Of the starts from 71 to 170, 16 ended so. With `wobble_percent` 5, 63 did, and the worst kept a quarter.
- **Two climbers on one timer mislead each other.** Two stages of a pipeline each had one, and both completed 100 for each worker of the second. The first stage's workers add nothing, but its center went from 50 to 1,000 in 384 intervals. If its climber began 32 intervals later, it went to 1. README.md doesn't say that another climber is load in the wave's rhythm, and one that turns over with it.
- **Timers with other periods than four can hold a prompt pool still.** On the hill from 10, one empty interval in every 8, 9 or 12 kept the center at 10 for 20,000 intervals, with 38% of the best throughput.
- **Very short intervals can stop all learning.** One of 10 µs in every 30, among intervals of 1 s, kept that center at 10 too. One of 1 ms did no harm.
- **The center's own count is hardly ever run.** A pool that completes 2,000 with two workers, and otherwise 1,000, ended with its center at 2. But it ran 2 in only 3% of its intervals, and so got 52% of the best throughput.
