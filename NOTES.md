# Notes

## Rules that always hold
1. I get no alarm during a warm-up, and it takes exactly as many readings as I asked for, unless a level ends it (rule 10).
2. My baseline doesn't move while evidence accumulates, so a drift can't hide itself.
3. I get an alarm exactly when the upward or the downward total crosses the limit. Its start is exactly the first counted reading after that side's total was last zero.
4. An alarm's new level is the reading that raised it, or the mean of the burst that it has just made a real jump, if that would have crossed the limit by itself. Otherwise it's the mean of the counted readings since its start. Its shift is the new level less the old, and points the way that it names.
5. A missing reading adds no evidence, and takes none away.
6. Settings that are in range are never refused. A reading or a level that isn't a usable number always is, and a refusal changes nothing.
7. Every number that's accepted after a warm-up is counted once, listed once as set aside, or still held. Unless I give the setting for wild readings, every one counts.
8. After a warm-up, the readings that are set aside give me exactly the alarms that I'd get if they had all been missing. That's about all of them together, and not each by itself.
9. While my baseline stays the same, a lasting jump is never set aside: a burst that's longer than the longest to ignore counts in full. A short burst on the other side is set aside, and doesn't end that jump. But a new level every few readings can hide even a jump.
10. A usable level is refused only during the first warm-up, or one that I asked for. One that's within a tenth of the smallest shift of the baseline's changes no later alarm. Any other is a new level, as is any that ends a warm-up that an alarm began. A new level is taken exactly, with the last baseline's noise and limit, and drops the evidence so far.
11. A search of a whole series gives me every alarm that I'd get by adding its readings one by one. If it lists what's set aside, that's every position that those steps set aside, and then any that are still held.
12. A detector doesn't grow with the stream. It stores at most a warm-up's readings, or those that are held.
13. I can add the package to a new program as README.md shows, with nothing reported as not proved, and no caveat on its claims. That program can begin with `must not panic`, call any search, and be released. My own claim that a search never panics is proved without assuming anything of the package.

## Other rules
- The limit that's worked out is noise² ÷ smallest_shift × ln(2 × count), where noise is the warm-up's sample standard deviation. It's never less than smallest_shift. So after a warm-up with no noise, one reading raises an alarm by itself if it's off by more than 1.5 × smallest_shift, which can be a single step of a coarse scale.
- The margin for rounding (README.md) is enough while level ÷ smallest_shift × the run's length is under about a billion. Past that, decimals that cancel on paper can leave a total above zero, and then the run goes on.
- A noise below about 1e-154 loses digits, and can be given as 0, since its square is too small for an F64. That changes no limit.
- smallest_shift is from 1e-100 to 1e100, a fixed limit is above 0 and at most 1e100, and the distance for wild readings is from smallest_shift to 1e100. With the bound on readings, that keeps the arithmetic from overflowing. The count for `:false_alarm_every` and the longest burst are at least 1, and warm_up is at least 2. None of those has an upper limit.
- Neither the readings that raised an alarm nor the warm-up's own readings count toward what comes next: a new warm-up begins with the reading after the alarm, and the totals with the reading after the warm-up.
- A series isn't too short if it has a number after its first warm-up, even one that's set aside.
