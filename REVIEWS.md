# Reviews

## 2027-01-07, at 50a4c54
**No bug found.**

### What I tried
All through programs that add the package as README.md shows.
- 10,000 random streams (800,000 steps) against an exact model in fractions, written for this review. They mixed decimals, ties, gaps, bad readings, bursts, `relearn()` and new, repeated and refused levels, under each kind of setting. Every alarm, total, baseline and list agreed, and so did `search_with_gaps`.
- The ends of the ranges: readings and levels of ±1e100, a smallest shift of 1e-100, and the largest Int as the longest burst and the count for false alarms. Nothing panicked or overflowed.
- Warm-ups of a million tied, sorted, rising then falling, and random readings, and a million changes of level. Each took under a second.
- A million steady readings under six settings. None raised more false alarms than were asked for.
- Releasing a `must not panic` program that makes every call on a detector, and `stet prove deps` there. Both passed.

### For the owner to decide
These follow the written rules, but could hurt a user. The worst is first. Unless one says otherwise, the jars are 500 g with a noise of 2 g, the smallest shift is 2, and other settings have their defaults.

1. **A level that keeps changing turns the detector off, even for empty jars.** With a distance of 20 and `:keep_baseline`, give a target that rises by 0.001 g before each jar. Then 1,000 jars that are 6 g over raise no alarm, and neither do 1,000 empty ones. A new level every third jar is enough to have a lasting jump set aside. A level that differs only by rounding, as 0.1 + 0.2 does from 0.3, counts as new too. README.md warns that this "can hide a shift", but the ticket says "as often as I like", and rule 12 says that a lasting jump is never set aside. Should evidence outlast a small change of level? This bears on the first open question in NOTES.md.
2. **A large jump's new level is often far short of the truth.** It's the mean since the total was last zero (rule 5), which takes in ordinary readings from before the jump. With a warm-up of 499, 501, 499, 501 and a limit fixed at 5, the readings 498.5, 499, 498.5, 250 give a new level of 436.5. For a fall to 250 g, 47% of 396 alarms gave about half of the fall or less, and 19% did with a distance of 20. README.md's advice says only that a shift "tends to be overestimated". Accepting such a fall by `set_level(alarm.new_level())` led to further alarms in 51 of 60 trials, and up to 7 alarms in all. Should the estimate, or the advice, change?
3. **With the default `:relearn`, a changeover within 100 jars of an alarm can't be given its level.** The call is refused, as the ticket asks, and a filler set to 253 g is then learned as normal. If the changeover falls in the middle of that warm-up, as with 50 jars of 500 g and 50 of 250 g, none is set aside even with a distance of 20. The level is then 375 and the limit 78,000, and the next alarm came 631 jars later. A later `set_level` keeps that limit. Should a level be allowed when there's an earlier noise to use?
4. **A search doesn't say what it never watched.** 100 jars of 500 g, 20 of 504 g and 50 empty ones give just one alarm, up to 504.5. The empty jars fall in the second warm-up. `TooShort` only covers the first.
5. **Readings of twelve digits can misdate a shift.** With a smallest shift of 0.002, a warm-up of 2 and a limit fixed at 0.005, take 100000000 plus 0.049, 0.049, 0.051, 0.049, 0.050 and 0.058. The start is given as 2, where exact arithmetic gives 5. NOTES.md names this limit of the margin, and nothing warns of it at run time. At 10000000, all 50 such cases were right.

Two more limits are as README.md says, and the owner has accepted them. With a distance of 20, three empty jars in every four are listed but raise no alarm. Without the setting, one empty jar in a warm-up hid a rise of 2 g for all of 2,000 jars.

## 2027-01-07, at b835513
**No bug found.** This review looked where the one above didn't.

### What I tried
- Other callers. `stet add` passed in a package, a server and a web page. `must not panic` programs that search in a loop or a closure, or keep a map of detectors, were released. So was a library that wraps a search, for Python and JavaScript. The Python one gave the right answers, and the package's 106 tests pass as JavaScript.
- 20,000 random series with many ties, in five other units from 1e-90 to 1e90, mirrored, and cut short. The alarms kept their positions. Only mirroring changed any, and only for a warm-up of even length with `wild`, where README.md says that the median is the lower middle reading.
- Creeps of 0.001 to 1 g a jar, jumps of about the distance with a fifth of the readings missing, and jumps during a warm-up. All went as README.md says, and its figures for a spoiled or a short warm-up were about right.
- Ten million readings, with a longest burst of up to ten million, or an alarm every few readings. Each search took under a second.
- The commit before `set_level`, on two million readings. The answers' checksums were the same, and today's code was no slower.

### For the owner to decide
These follow the written rules, but could hurt a user. The worst is first, and the jars and settings are as above.

1. **Accepting a shift as README.md shows usually brings more alarms, even for a small shift.** The alarm's new level comes from just a few readings, so its error is reported as another shift. With `:keep_baseline`, the advised warm-up of 400, and `set_level(alarm.new_level())` at each alarm, one rise that lasted 1,000 jars gave several alarms in 33% of 2,000 trials for 2 g, 71% for 6 g and 83% for 10 g. With `:relearn` it was under 2%. A program that accepts every alarm had 17,083 false ones in 100 million steady jars, where it asked for at most 10,000, and 2,758 came without accepting. Should the advice warn of this, or suggest a level from more readings?
2. **A coarse scale raises many false alarms.** Take a scale that shows whole grams, a noise of 0.2 g and a smallest shift of 0.5. A million steady jars raised 2,854 alarms, where at most 100 were asked for, and the same jars unrounded raised 3. After a warm-up of 100 readings of 500, a single 501 is an alarm, though NOTES.md says that such a warm-up doesn't make the detector hair-trigger. README.md warns of skew and cycles, but not of rounding. Should it ask for a smallest shift of more than one step of the scale?
3. **A restart loses the baseline.** A program can't save a `Detector` as JSON, or make one from a `Baseline`, and a new one refuses `set_level`. A new detector on a filler that had moved to 503 g learned that as normal, and raised no alarm in 2,000 jars. The only way round is to keep the readings and add them again, which README.md doesn't mention. Should a detector be able to start from a known baseline?
4. **A refused reading puts later positions out of step.** README.md advises logarithms for response times, and says that positions index your own list. But the logarithm of 0 ms is refused, and takes no position. With a smallest shift of 0.5 and a warm-up of 4, add the logarithms of 10, 11, 10, 11, 0, 10, 0, 11, 40, and carry on after each refusal. The second refusal names reading 5, which is at index 6, and the alarm names 6, which is at index 8. A search of that series fails outright. The cure, to add `none` in its place, is only in NOTES.md. Should README.md give it?
5. **Rare false alarms need a longer warm-up than README.md advises.** With `:false_alarm_every(1_000_000)` and the advised 100, 5% of 20,000 series had one in their first 10,000 jars, where that rate suggests 1%. With 100 million it was 0.8%, against 0.01%. The long-run average was within the one in a million, so this hurts a user with many short series. Should the advised warm-up grow with the count?

The long tail is as README.md says. With responses of 100 ms, a noise and a smallest shift of 10, and a distance of 100, one in twenty began to take 2 s. In 931 of 1,000 trials, no alarm came in the next 1,000 responses.
