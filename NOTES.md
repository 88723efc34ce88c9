# Notes

## Open questions
- **Should a warm-up leave out wild readings?** SPEC.md doesn't say, so every reading counts. One wild reading, or the tail of a burst that has just raised an alarm, can then leave the detector deaf to small shifts, with no warning (README.md). The alternative is a median or a trimmed mean, which would have to store the warm-up's readings, and would put the level too low for skewed ones such as response times.
- **What happens after an alarm?** SPEC.md doesn't say. By default a new warm-up learns the new level, so that each shift is reported once. The cost is that a further shift during that warm-up is learned as normal. A setting keeps the old baseline instead, and then the alarm repeats for as long as the shift lasts.
- **Where does the limit come from?** The user supplies only the smallest shift, so by default the limit is worked out from the noise that the warm-up saw. A setting can fix it instead. The formula takes the baseline as exact, so after a short warm-up `:keep_baseline` gives more false alarms than were asked for (README.md). Should the limit be raised to allow for that? Shifts would then be found later.

## Rules that always hold
1. I get no alarm during warm-up, and the warm-up ends after exactly as many readings as I asked for.
2. My baseline doesn't move while evidence accumulates, so a drift can't hide itself.
3. I get an alarm exactly when the upward or the downward total crosses the limit.
4. An alarm's start is exactly the first reading after that side's total was last zero.
5. An alarm's new level is the mean of the readings since its start, and its shift points the way that it names.
6. A missing reading adds no evidence, and takes none away.
7. A reading that isn't a usable number is refused, and can't spoil the detector.
8. A search of a whole series gives me every alarm that I'd get by adding its readings one by one.
9. Settings that are in range are never refused.

## Other rules
- The limit that's worked out is noise² ÷ smallest_shift × ln(2 × count), where noise is the warm-up's sample standard deviation. It's never less than smallest_shift, so a warm-up with no noise doesn't make the detector hair-trigger.
- A total that's just at the limit hasn't crossed it.
- The margin for rounding (README.md) is enough while level ÷ smallest_shift × the run's length is under about a billion. Past that, decimals that cancel on paper can leave a total above zero, and then the run goes on.
- A noise below about 1e-154 loses digits, and can be given as 0, since its square is too small for an F64. That changes no limit.
- A refused reading takes no position. To keep positions in step with your own list, add `none` in its place.
- smallest_shift is from 1e-100 to 1e100, and a fixed limit is above 0 and at most 1e100. With the bound on readings, that keeps the arithmetic from overflowing. The count for `:false_alarm_every` is at least 1, and warm_up is at least 2. Neither has an upper limit.
- Neither the readings that raised an alarm nor the warm-up's own readings count toward what comes next: a new warm-up begins with the reading after the alarm, and the totals with the reading after the warm-up.
