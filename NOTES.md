# Notes

## Open questions
None.

## Rules that always hold
1. I get no alarm during warm-up, and the warm-up ends after exactly as many readings as I asked for, unless an alarm began it and I give a level first.
2. My baseline doesn't move while evidence accumulates, so a drift can't hide itself.
3. I get an alarm exactly when the upward or the downward total crosses the limit.
4. An alarm's start is exactly the first counted reading after that side's total was last zero.
5. An alarm's new level is the reading that raised it, or the mean of the burst that it has just made a real jump, if that would have crossed the limit by itself. Otherwise it's the mean of the counted readings since its start. Its shift is the new level less the old, and points the way that it names.
6. A missing reading adds no evidence, and takes none away.
7. A reading that isn't a usable number is refused, and can't spoil the detector.
8. A search of a whole series gives me every alarm that I'd get by adding its readings one by one. If it lists what's set aside, that's every position that those steps set aside, and then any that are still held.
9. Settings that are in range are never refused.
10. After a warm-up, the readings that are set aside give me exactly the alarms that I'd get if they had all been missing. That's about all of them together, and not each by itself.
11. Every number that's accepted after a warm-up is counted once, listed once as set aside, or still held.
12. While my baseline stays the same, a lasting jump is never set aside: a burst that's longer than the longest to ignore counts in full. A short burst on the other side is set aside, and doesn't end that jump. But if I change the level by more than a tenth of the smallest shift every few readings, that can hide even a jump.
13. Unless I give the setting for wild readings, every reading counts.
14. A detector doesn't grow with the stream. It stores at most a warm-up's readings, or those that are held.
15. I can add the package to a new program as README.md shows, and nothing is reported as not proved.
16. My program can begin with `must not panic`, call any search, and be released.
17. My own claim that a search never panics is proved without assuming anything of the package, and the package's claims have no caveat.
18. A level that's within a tenth of the smallest shift of the baseline's is accepted, and changes no later alarm. Any other level that's accepted, which includes any that ends a warm-up, is taken exactly, with the last baseline's noise and limit, and drops the evidence so far.
19. A usable level is refused only during the first warm-up, or one that I asked for. A level that's refused changes nothing.
20. If I never give a level, that call makes no difference to any answer, and nothing is slower for it.

## Other rules
- The limit that's worked out is noise² ÷ smallest_shift × ln(2 × count), where noise is the warm-up's sample standard deviation. It's never less than smallest_shift. So after a warm-up with no noise, one reading raises an alarm by itself if it's off by more than 1.5 × smallest_shift, which can be a single step of a coarse scale.
- A total that's just at the limit hasn't crossed it.
- The margin for rounding (README.md) is enough while level ÷ smallest_shift × the run's length is under about a billion. Past that, decimals that cancel on paper can leave a total above zero, and then the run goes on.
- A noise below about 1e-154 loses digits, and can be given as 0, since its square is too small for an F64. That changes no limit.
- A refused reading takes no position. To keep positions in step with your own list, add `none` in its place.
- smallest_shift is from 1e-100 to 1e100, and a fixed limit is above 0 and at most 1e100. With the bound on readings, that keeps the arithmetic from overflowing. The count for `:false_alarm_every` is at least 1, and warm_up is at least 2. Neither has an upper limit.
- Neither the readings that raised an alarm nor the warm-up's own readings count toward what comes next: a new warm-up begins with the reading after the alarm, and the totals with the reading after the warm-up.
- The distance for wild readings is from smallest_shift to 1e100. The longest burst is at least 1, and has no upper limit.
- A missing reading is a step that sets nothing aside, so it empties the list of what the last step set aside. A refused one leaves that list as it was.
- A level that's accepted is a step too, even if the baseline already had it. A refused one leaves that list as it was.
- A series isn't too short if it has a number after its first warm-up, even one that's set aside.
