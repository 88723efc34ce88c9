# Notes

## Open questions
- **What happens after an alarm?** SPEC.md doesn't say. By default a new warm-up learns the new level, so that each shift is reported once. The cost is that a further shift during that warm-up is learned as normal. A setting keeps the old baseline instead, and then the alarm repeats for as long as the shift lasts.
- **Where does the limit come from?** The user supplies only the smallest shift, so by default the limit is worked out from the noise that the warm-up saw. A setting can fix it instead.

## Rules that always hold
1. I get no alarm during warm-up, and the warm-up ends after exactly as many readings as I asked for.
2. My baseline doesn't move while evidence accumulates, so a drift can't hide itself.
3. I get an alarm exactly when the upward or the downward total crosses the limit.
4. An alarm's start is exactly the first reading after that side's total was last zero.
5. An alarm's new level is the mean of the readings since its start, and its shift points the way that it names.
6. A missing reading adds no evidence, and takes none away.
7. A reading that isn't a usable number is refused, and can't spoil the detector.
