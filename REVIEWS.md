# Reviews

## 2027-01-07, at 50a4c54
**No bug found.**

### What I tried
All through programs that add the package as README.md shows.
- 10,000 random streams (800,000 steps) against an exact model in fractions, written for this review. They mixed decimals, ties, gaps, bad readings, bursts, `relearn()` and new, repeated and refused levels, under each kind of setting. Every alarm, total, baseline and list agreed, and so did `search_with_gaps`.
- The ends of the ranges: readings and levels of ±1e100, a smallest shift of 1e-100, and the largest Int as the longest burst and the count for false alarms. Nothing panicked or overflowed.
- Warm-ups of a million tied, sorted, rising then falling, and random readings, and a million changes of level. Each took under a second.
- A million steady readings under six settings. None raised more false alarms than were asked for.
- Releasing a `must not panic` program that makes every call on a detector, and `stet prove deps` there. Both passed.

### For the owner to decide
These follow the written rules, but could hurt a user. The worst is first. Unless one says otherwise, the jars are 500 g with a noise of 2 g, the smallest shift is 2, and other settings have their defaults.

1. **A level that keeps changing turns the detector off, even for empty jars.** With a distance of 20 and `:keep_baseline`, give a target that rises by 0.001 g before each jar. Then 1,000 jars that are 6 g over raise no alarm, and neither do 1,000 empty ones. A new level every third jar is enough to have a lasting jump set aside. A level that differs only by rounding, as 0.1 + 0.2 does from 0.3, counts as new too. README.md warns that this "can hide a shift", but the ticket says "as often as I like", and rule 12 says that a lasting jump is never set aside. Should evidence outlast a small change of level? This bears on the first open question in NOTES.md.
2. **A large jump's new level is often far short of the truth.** It's the mean since the total was last zero (rule 5), which takes in ordinary readings from before the jump. With a warm-up of 499, 501, 499, 501 and a limit fixed at 5, the readings 498.5, 499, 498.5, 250 give a new level of 436.5. For a fall to 250 g, 47% of 396 alarms gave about half of the fall or less, and 19% did with a distance of 20. README.md's advice says only that a shift "tends to be overestimated". Accepting such a fall by `set_level(alarm.new_level())` led to further alarms in 51 of 60 trials, and up to 7 alarms in all. Should the estimate, or the advice, change?
3. **With the default `:relearn`, a changeover within 100 jars of an alarm can't be given its level.** The call is refused, as the ticket asks, and a filler set to 253 g is then learned as normal. If the changeover falls in the middle of that warm-up, as with 50 jars of 500 g and 50 of 250 g, none is set aside even with a distance of 20. The level is then 375 and the limit 78,000, and the next alarm came 631 jars later. A later `set_level` keeps that limit. Should a level be allowed when there's an earlier noise to use?
4. **A search doesn't say what it never watched.** 100 jars of 500 g, 20 of 504 g and 50 empty ones give just one alarm, up to 504.5. The empty jars fall in the second warm-up. `TooShort` only covers the first.
5. **Readings of twelve digits can misdate a shift.** With a smallest shift of 0.002, a warm-up of 2 and a limit fixed at 0.005, take 100000000 plus 0.049, 0.049, 0.051, 0.049, 0.050 and 0.058. The start is given as 2, where exact arithmetic gives 5. NOTES.md names this limit of the margin, and nothing warns of it at run time. At 10000000, all 50 such cases were right.

Two more limits are as README.md says, and the owner has accepted them. With a distance of 20, three empty jars in every four are listed but raise no alarm. Without the setting, one empty jar in a warm-up hid a rise of 2 g for all of 2,000 jars.
