# cusum
A two-sided cumulative sum (CUSUM) detector. It learns a baseline, notices small lasting shifts that hide in the noise, and estimates when each began and how large it is.

Add it to your program with `stet add PATH/TO/THIS/FOLDER local/cusum`, and then:

```stet
import local/cusum { Detector, Settings }

fn main() {
  // This warm-up is short to keep the example small. Real data wants a longer one.
  var detector = Detector.new(Settings { smallest_shift: 2.0, warm_up: 4 })

  weights: List<F64?> = [499.0, 501.0, 500.0, 500.0, 500.5, 502.0, none, 503.0, 502.5]
  for weight in weights {
    if detector.add(weight) is some(alarm) {
      Console.print("{alarm.direction} to {alarm.new_level()} since reading {alarm.start}")
    }
  }
}
```

This prints `up to 502.5 since reading 5`. demo/main.stet is a longer example, with real noise.

## How it works
The warm-up's mean becomes the baseline's level, which is then frozen. Each later reading's deviation is added to an upward total and subtracted from a downward one. Both forgive half the smallest shift on each reading, and neither goes below zero. When one goes above the limit, you get an `Alarm`:

| Part | What it says |
|-|-|
| `direction` | `:up` or `:down` |
| `start` | The position of the first reading after that side's total was last zero |
| `position` | The position of the reading that raised the alarm |
| `old_level` | The baseline's level |
| `new_level()`, or `mean` | The mean of the readings from `start` to `position` |
| `shift` | The new level less the old |

A total that's within a millionth of `smallest_shift` of zero is zero, and one that's as near the limit hasn't crossed it. That margin is for rounding: as floats, 500.1 − 500.0 is a little more than 0.1.

Positions start at 0 and count missing readings, so they index your own list of times or serial numbers.

| Call | What it does |
|-|-|
| `Detector.new(settings)` | Starts a warm-up, or fails with `BadSetting` |
| `add(reading)` | Takes a number, or `none` for a missing one, and returns an alarm or `none`. It fails with `BadReading` for a NaN, or a number beyond ±1e100 |
| `baseline()` | The level, the noise and the limit, or `none` during a warm-up |
| `total(direction)` | The evidence so far, for a chart |
| `warm_up_left()` | How many more readings the warm-up needs |
| `relearn()` | Starts a new warm-up, as after a machine has been adjusted |
| `find_shifts(readings, settings)` | Returns all the alarms for a list of numbers. It also fails with `TooShort` if the first warm-up takes them all |
| `find_shifts_with_gaps(readings, settings)` | The same, for a list in which some are `none` |

A detector stores no readings, and each one takes constant time.

## Settings
| Setting | Default | Meaning |
|-|-|-|
| `smallest_shift` | | The smallest change worth noticing, in the units of your readings |
| `warm_up` | `100` | How many readings the baseline is learned from. At least 2 |
| `limit` | `:false_alarm_every(10_000)` | Works out the limit from the warm-up's noise, aiming for at least that many steady readings between false alarms, on average. `:fixed(x)` sets it in the units of your readings |
| `after_alarm` | `:relearn` | Starts a new warm-up, so that a shift is reported once. A further shift during that warm-up can go unreported. `:keep_baseline` only zeroes the totals, so the alarm repeats while the shift lasts |

With the defaults, a shift as large as the noise's standard deviation is typically found in 18 readings, and dated to within 2.

- **Give a small shift a long warm-up,** of about 100 × (noise ÷ smallest_shift)² steady readings, and at least 100. With fewer, the error in the baseline can look like a shift.
- **With `:keep_baseline`, make it four times as long,** since a false alarm doesn't replace an unlucky baseline. With the default warm-up, and a smallest shift of a quarter of the noise, there are about five times as many false alarms as were asked for.
- **Keep wild readings out of a warm-up.** They're learned as noise, and raise the limit until the next warm-up. With the defaults, one that's off by 20 times the noise makes a shift take ten times as long to find, and one that's off by 100 times can hide it for good. A short burst does the same, since its first reading raises an alarm and the rest fall in the new warm-up. So look at `baseline()` after each warm-up, and call `relearn()` if its noise is too high.
- **The rate of false alarms assumes independent, normal noise.** Skewed readings, such as raw response times, or ones with a daily cycle, raise more. One wild reading can cross the limit by itself. Feed in logarithms or the medians of batches, or fix a higher limit.
- **A shift's size tends to be overestimated,** typically by a tenth or a fifth, since a run that happens to be high crosses first. The next baseline is a better measure.

## What's proved
These hold for any settings and any readings. Arithmetic is in floating point.

- `Detector.new` accepts exactly the settings that are in range (NOTES.md), and a refusal names one that isn't.
- No alarm is raised during a warm-up, which takes exactly `warm_up` readings that aren't missing.
- The baseline's level and noise come from all of that warm-up's readings and no others. Its limit is the fixed one, or else the one that the formula in NOTES.md gives.
- The baseline changes only by `relearn()`, or at an alarm with `after_alarm: :relearn`.
- After the warm-up, the totals start at zero and follow the rule above. An alarm is raised exactly when one goes above the limit by more than the margin, and names that side. Both are then zero.
- An alarm's start is exactly the first reading after that side's total was last zero, whatever came before.
- An alarm's shift and new level are averaged over all the readings since its start and no others, however long the run is.
- An alarm is raised only by a reading on the side of the baseline that it names, and its `shift` is never zero or of the opposite sign.
- A missing reading raises no alarm, and changes nothing but the position.
- A reading is refused exactly when it's NaN or beyond ±1e100, and then nothing changes. No reading makes `add` panic.
- The two `find_shifts` calls return every alarm that a new detector raises for the series, in order. Each run begins and ends at a reading that isn't missing, and no two overlap. They never panic or hang. They fail for a bad setting, or else at the first bad reading, or else for a series that's all warm-up, and for nothing else.

The claims about one call are in cusum.stet, those about many in proved.stet, and those about a whole series in src/plain.stet.

### Where the proofs stop
- **Rounding is bounded only for modest numbers.** The baseline's level and an alarm's `new_level()` are proved to be within 0.001 of their readings' sum divided by their count. That's for a warm-up or a run of up to 100,000 positions, whose readings are within a million of zero. The same goes for `old_level + shift`, if the old level and `smallest_shift` are that small too. The bound says little if the readings are themselves as small as 0.001. For other numbers, and for the noise, the steps of the calculation are proved, and its accuracy is only tested.
- **Positions are Ints.** A detector that has taken 2⁶³ − 1 readings panics at the next. That's checked at run time.

### What's only tested
- That the noise is the sample standard deviation, and that the levels are accurate for tiny and huge readings.
- That the margin is enough for decimal readings, of up to seven digits, to raise the alarms that exact arithmetic would.
- That no total, level, noise, limit or shift overflows or becomes NaN. The prover can't follow the rounding of numbers as large as 1e100.
- The rate of false alarms, how soon and how well a shift is found, and the advice on warm-ups.
- The default settings, and the failures' messages.

The tests use worked examples (cusum.tests), an exact model (tests/model.tests), and seeded noise and extreme numbers (tests/noise.tests).
