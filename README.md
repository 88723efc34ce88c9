# cusum
A two-sided cumulative sum (CUSUM) detector. It learns a baseline, notices small lasting shifts that hide in the noise, and estimates when each began and how large it is.

Add it to your program with `stet add PATH/TO/THIS/FOLDER local/cusum`, and then:

```stet
import local/cusum { Detector, Settings }

fn main() {
  // This warm-up is short to keep the example small. Real data wants a longer one.
  var detector = Detector.new(Settings { smallest_shift: 2.0, warm_up: 4 })

  weights: List<F64?> = [499.0, 501.0, 500.0, 500.0, 500.5, 502.0, none, 503.0, 502.5]
  for weight in weights {
    if detector.add(weight) is some(alarm) {
      Console.print("{alarm.direction} to {alarm.new_level()} since reading {alarm.start}")
    }
  }
}
```

This prints `up to 502.5 since reading 5`. demo/main.stet is a longer example, with real noise.

## Wild readings
By default every reading counts, so one empty jar raises an alarm, or spoils a warm-up. The `wild` setting sets such readings aside and lists them, and still reports a real jump:

```stet
import local/cusum { Settings, Wild, search }

fn main() {
  settings = Settings { smallest_shift: 2.0, warm_up: 5, wild: Wild { distance: 20.0 } }
  weights = [499.0, 0.0, 501.0, 500.0, 500.0, 0.0, 500.0, 530.0, 530.0, 530.0, 530.0]

  found = search(weights, settings)
  Console.print("set aside {found.set_aside}")
  for alarm in found.alarms {
    Console.print("{alarm.direction} to {alarm.new_level()} since reading {alarm.start}")
  }
}
```

This prints `set aside [1, 5]`, and then `up to 530 since reading 7`. If you add readings one by one, look at `detector.set_aside` after each.

A reading is *far* from a number if it's more than `distance` from it, by over the margin for rounding.

- **A warm-up** takes `warm_up` readings, wild or not. At its end, it sets aside those that are far from its median (the lower middle one, for an even count), and learns from the rest. If half or more are far, or it never finishes, it sets none aside.
- **After a warm-up,** a *burst* is readings in a row that are far from the baseline's level, on one side. Missing and refused readings neither lengthen nor end it. Up to `longest_burst` of them (3 by default) are held, and change no total. They're set aside if any other reading comes next, or `relearn()`, a new level, or the end of a series.
- **A longer burst is a real jump.** All its readings count, at their own positions, and the totals are compared with the limit after the last. So its alarm comes up to `longest_burst` readings late, but has the usual start. Its later readings count at once, until one counts that isn't far on that side, or there's a new warm-up or a new level. A short burst on the other side is set aside, and doesn't end the jump.

**Choose a distance that no ordinary reading reaches:** at least five times the noise, and well above the small shifts that you want found. Keep it below the wild readings that you've seen, since a nearer one counts in full. For jars of 500 g, give or take 2 g, 20 g does well. A distance as small as the noise sets many ordinary readings aside, and raises too many false alarms.

The setting has its limits, so keep an eye on how many are set aside:
- **Wild readings that alternate with ordinary ones are listed, but raise no alarm,** however long that goes on. So are short bursts that alternate between the two sides.
- **A long tail that's set aside isn't watched.** If slow responses get slower or more common, but stay in short bursts, there's no alarm.
- **A jump during a warm-up** can be learned as normal, as it can without the setting. If it comes in the second half, its first readings are set aside, and it's dated from the end of the warm-up.

## A new level
When you already know the new level, as at a changeover from 500 g jars to 250 g ones, `set_level` gives it to the baseline. There's no warm-up, so the very next reading is watched:

```stet
import local/cusum { Detector, Settings }

fn main() {
  var detector = Detector.new(Settings { smallest_shift: 2.0, warm_up: 4, limit: :fixed(5.0) })
  for weight in [499.0, 501.0, 499.0, 501.0] { _ = detector.add(weight) }

  // The line changes over, but the filler is set to 253 g by mistake.
  detector.set_level(250.0)
  for weight in [253.0, 253.0, 253.0] {
    if detector.add(weight) is some(alarm) {
      Console.print("from {alarm.old_level} to {alarm.new_level()} since reading {alarm.start}")
    }
  }
}
```

This prints `from 250 to 253 since reading 4`.

- **The noise and the limit stay as they were.** If the noise has changed too, call `relearn()` instead. The next warm-up learns its own level, as usual.
- **The evidence starts again,** since it was against the old level. Both totals are zero, a real jump is over, and any readings that are held are set aside and listed in `set_aside`.
- **A level within a tenth of `smallest_shift` of the baseline's isn't a new one,** give or take the margin for rounding. It's accepted, but the baseline keeps its own level, and the totals, the held readings and a jump all carry on. So you can give your target before every reading, even if it creeps: the baseline catches up, and the evidence starts again, only when it's more than a tenth behind.
- **Larger changes every few readings can hide a shift, and even a jump,** since each one drops the evidence.
- **A level ends a warm-up that an alarm began.** Its readings are forgotten, and not listed. The baseline has exactly your level, however near the old one, with the noise and the limit from before the alarm. So a program that gives its target before every reading never relearns, and its alarm repeats while the shift lasts.
- **A level is refused during the first warm-up, or one that `relearn()` began.**

**To accept a shift, start a warm-up.** The default `after_alarm: :relearn` does that for you, and with `:keep_baseline` you call `relearn()`. Don't give `alarm.new_level()` as the level. It's a rough estimate from a few readings, so its error is often reported as another shift. With a noise and a smallest shift of 2 g, and a warm-up of 400, one rise of 6 g then gave several alarms in over half of the trials, against about 2% with a warm-up.

## How it works
The warm-up's mean becomes the baseline's level, which is then frozen unless you give a new one. Each later reading's deviation is added to an upward total and subtracted from a downward one. Both forgive half the smallest shift on each reading, and neither goes below zero. When one goes above the limit, you get an `Alarm`:

| Part | What it says |
|-|-|
| `direction` | `:up` or `:down` |
| `start` | The position of the first counted reading after that side's total was last zero |
| `position` | The position of the reading that raised the alarm |
| `old_level` | The baseline's level |
| `new_level()`, or `mean` | A rough estimate of the new level, as below |
| `shift` | The new level less the old |

If the reading that raised the alarm would have crossed the limit by itself, from a total of zero, the new level is that reading. If it has just made its burst a real jump, the whole burst is tried in that way instead, and gives its mean. Otherwise the new level is the mean of the counted readings from `start` to `position`.

A total that's within a millionth of `smallest_shift` of zero is zero, and one that's as near the limit hasn't crossed it. That margin is for rounding: as floats, 500.1 − 500.0 is a little more than 0.1.

Positions start at 0 and count missing readings, so they index your own list of times or serial numbers.

| Call | What it does |
|-|-|
| `Detector.new(settings)` | Starts a warm-up, or fails with `BadSetting` |
| `add(reading)` | Takes a number, or `none` for a missing one, and returns an alarm or `none`. It fails with `BadReading` for a NaN, or a number beyond ±1e100 |
| `baseline()` | The level, the noise and the limit, or `none` during a warm-up |
| `total(direction)` | The evidence so far, for a chart |
| `warm_up_left()` | How many more readings the warm-up needs |
| `relearn()` | Starts a new warm-up, as after a machine has been adjusted |
| `set_level(level)` | Gives the baseline that level, unless its own is within a tenth of `smallest_shift`. It takes no position and raises no alarm. It fails with a `LevelRefusal`: `:bad_level` for a NaN or a number beyond ±1e100, or else `:no_baseline` during a warm-up that no alarm began |
| `set_aside` | A field with the positions that the last step set aside, in order. A step is a reading that's accepted, even a missing one, a level that's accepted, or `relearn()` |
| `find_shifts(readings, settings)` | Returns all the alarms for a list of numbers. It also fails with `TooShort` if the first warm-up takes them all |
| `find_shifts_with_gaps(readings, settings)` | The same, for a list in which some are `none` |
| `search(readings, settings)`, `search_with_gaps(readings, settings)` | The same two searches, but they return `Findings`, with the `alarms` and all the positions that were `set_aside`, in order |

Without the `wild` setting, a detector stores no readings, and each one takes constant time. With it, a detector stores a warm-up's readings, which it sorts at the end, or the positions of those that are held. It doesn't grow with the stream, and a warm-up of a million readings takes well under a second.

## Settings
| Setting | Default | Meaning |
|-|-|-|
| `smallest_shift` | | The smallest change worth noticing, in the units of your readings |
| `warm_up` | `100` | How many readings the baseline is learned from. At least 2 |
| `limit` | `:false_alarm_every(10_000)` | Works out the limit from the warm-up's noise, aiming for at least that many steady readings between false alarms, on average. `:fixed(x)` sets it in the units of your readings |
| `after_alarm` | `:relearn` | Starts a new warm-up, so that a shift is reported once. A further shift during that warm-up can go unreported. `:keep_baseline` only zeroes the totals, so the alarm repeats while the shift lasts |
| `wild` | `none` | `Wild { distance, longest_burst }` sets wild readings aside, as above. The distance is from `smallest_shift` to 1e100, and the longest burst is at least 1 |

With the defaults, a shift as large as the noise's standard deviation is typically found in 18 readings, and dated to within 2.

- **Give a small shift a long warm-up,** of about 100 × (noise ÷ smallest_shift)² steady readings, and at least 100. With fewer, the error in the baseline can look like a shift.
- **With `:keep_baseline`, make it four times as long,** since a false alarm doesn't replace an unlucky baseline. With the default warm-up, and a smallest shift of a quarter of the noise, there are about five times as many false alarms as were asked for.
- **Keep wild readings out of a warm-up.** They're learned as noise, and raise the limit until the next warm-up. With the defaults, one that's off by 20 times the noise makes a shift take ten times as long to find, and one that's off by 100 times can hide it for good. A short burst does the same, since its first reading raises an alarm and the rest fall in the new warm-up. So use the `wild` setting, or look at `baseline()` after each warm-up, and call `relearn()` if its noise is too high.
- **Make the smallest shift at least two steps of your scale,** as in 2 g for one that shows whole grams. A coarse scale can hide the noise from a warm-up, and then one step looks like a shift. With whole grams, a noise of 0.2 g and a smallest shift of 0.5, there are about 25 times as many false alarms as were asked for.
- **The rate of false alarms assumes independent, normal noise.** Skewed readings, such as raw response times, or ones with a daily cycle, raise more. One wild reading can cross the limit by itself. Feed in logarithms or the medians of batches, or fix a higher limit.
- **A small shift's size tends to be overestimated,** typically by a tenth or a fifth, since a run that happens to be high crosses first. The next baseline is a better measure.
- **A jump that's too small to cross the limit by itself can be understated,** since its mean can take in ordinary readings from before it.

## What's proved
These hold for any settings, any readings and any levels that you give. Arithmetic is in floating point. A reading is *counted* when it's added to the totals, and an alarm's *run* is the counted readings from its `start` to its `position`.

**Settings and readings**
- `Detector.new` accepts exactly the settings that are in range (NOTES.md), and a refusal names one that isn't.
- A reading is refused exactly when it's NaN or beyond ±1e100, and then nothing changes. No reading makes `add` panic.
- A missing reading takes a position and empties `set_aside`. It raises no alarm, and changes nothing else.
- Between calls, a detector holds at most `longest_burst` readings of a burst, and stores fewer than `warm_up` of a warm-up.

**The baseline**
- No alarm is raised during a warm-up, which takes exactly `warm_up` readings that aren't missing, unless a level ends it early.
- A warm-up sets aside and lists just the readings that "Wild readings" says. The level and the noise come from all the rest of its readings, and no others. The limit is the fixed one, or else the one that the formula in NOTES.md gives.
- The baseline changes only by `relearn()` or `set_level`, or at an alarm with `after_alarm: :relearn`.

**Alarms**
- After a warm-up, the totals start at zero and follow the rule in "How it works". An alarm is raised exactly when one goes above the limit by more than the margin, and names that side. Both totals are then zero.
- An alarm's start is exactly the first counted reading after that side's total was last zero, whatever came before.
- An alarm's shift and new level come from just the readings that "How it works" says: the last reading or its burst, if that crosses the limit by itself, and otherwise the whole run. A single reading that's enough by itself is the new level exactly. That doesn't make an estimate right, since it may rest on one noisy reading, or take in ordinary ones.
- The reading that raises an alarm is on the side of the baseline that the alarm names. The `shift` is never zero, or of the opposite sign.

**Giving a level**
- A level that's within a tenth of `smallest_shift` of the baseline's, plus the margin, only empties `set_aside`. It changes no later alarm, whatever steps follow.
- Any other level that's accepted is a new one. The baseline has exactly that level, with the last baseline's noise and limit, so no warm-up is left. The position and the settings don't change.
- A new level zeroes both totals, ends a real jump, and sets aside just the readings that were held.
- A level is refused with `:bad_level` exactly when it's NaN or beyond ±1e100. Any other is refused with `:no_baseline` exactly when the first warm-up is under way, or one that `relearn()` began. A refusal changes nothing, and no level makes `set_level` panic.

**Wild readings, after a warm-up**
- Readings are held, set aside and counted as a jump exactly as "Wild readings" says. One that's held changes no total and raises no alarm. Without the `wild` setting, none is held or set aside.
- Every number that's accepted is counted once, listed once as set aside, or still held.
- If all the readings that are set aside had been missing, the alarms would be exactly the same.
- A burst that's longer than `longest_burst` counts in full, until there's a new level or a new warm-up. Past either of those, a real jump can be set aside: see "Where the proofs stop".

**Searches**
- All four return every alarm that a new detector would raise for the series, in order. Each alarm's start and position are readings that aren't missing, and no two runs overlap.
- `search` and `search_with_gaps` also list every position that the detector would set aside or be left holding, once and in order.
- A search fails for a bad setting, or else at the first bad reading, or else if the first warm-up takes the whole series, and for nothing else. It never panics or hangs.

The claims about one call are in cusum.stet, those about many in proved.stet, and those about a whole series in src/plain.stet.

### Where the proofs stop
- **A lasting jump is only sure to count while the baseline stays the same.** With the `wild` setting, if you give a new level at least once every `longest_burst` readings, a jump of any size or length is set aside, with no alarm. And with `:relearn`, what's left of a jump after its alarm goes into the new warm-up, which may set it aside or learn it as normal.
- **Rounding is bounded only for modest numbers.** A learned level and an alarm's `new_level()` are proved to be within 0.001 of their readings' sum divided by their count. That's for a warm-up, a burst or a run of up to 100,000 positions, whose readings are within a million of zero. The same goes for `old_level + shift`, if the old level and `smallest_shift` are that small too. The bound says little if the readings are themselves as small as 0.001. For other numbers, and for the noise, the steps of the calculation are proved, and its accuracy is only tested.
- **Positions are Ints.** A detector that has taken 2⁶³ − 1 readings panics at the next. That's checked at run time.

### What an importing program can rely on
- **Adding the package passes,** and so does `stet prove deps`, with no caveat.
- **A program that begins with `must not panic` can call all four searches,** with any readings and settings. A function of yours that searches can `claim never panics`, and that's proved without assuming anything of the package.
- **To call `add` in such a program or function,** Stet has to rule out the last position. Call it from a small function of your own that begins with `require detector.position < Int.max_value()`, and test the position before you call that.

test/importer.sh adds the package to a new program that mustn't panic, and releases it. slow/importer.sh also runs `stet prove deps` there.

### What's only tested
- That the noise is the sample standard deviation, and that the levels are accurate for tiny and huge readings.
- That a burst's total by itself, which is proved to be the plain sum of its evidence, is what a total that began at zero would be.
- That the margin is enough for decimal readings, of up to seven digits, to raise the alarms and set aside the readings that exact arithmetic would.
- That no total, level, noise, limit or shift overflows or becomes NaN. The prover can't follow the rounding of numbers as large as 1e100.
- The rate of false alarms, how soon and how well a shift is found, and the advice on warm-ups, the distance, a coarse scale and accepting a shift.
- How long a large warm-up or burst takes.
- The default settings, and the failures' messages.

The tests use worked examples (cusum.tests, tests/wild.tests, tests/level.tests and tests/estimate.tests), an exact model (tests/model.tests), seeded noise and extreme numbers (tests/noise.tests), and three million readings (test/largest.stet).
