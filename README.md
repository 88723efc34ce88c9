# cusum
This package notices when a stream of measurements, such as fill weights or response times, has moved by a small, lasting amount that hides in the noise. It tells you which way the readings moved, when that began, and about how far. The method is a two-sided cumulative sum (CUSUM).

## Watching for a shift
Add the package to your program with `stet add PATH/TO/THIS/FOLDER local/cusum`. Tell a detector the smallest shift worth noticing, and give it each reading, or `none` for a missing one:

```stet
import local/cusum { Detector, Settings }

fn main() {
  // It learns what's normal from the first four readings. Real data wants a hundred or more.
  var detector = Detector.new(Settings { smallest_shift: 2.0, warm_up: 4 })

  weights: List<F64?> = [499.0, 501.0, 500.0, 500.0, 500.5, 502.0, none, 503.0, 502.5]
  for weight in weights {
    if detector.add(weight) is some(alarm) {
      Console.print("{alarm.direction} to {alarm.new_level()} since reading {alarm.start}")
    }
  }
}
```

This prints `up to 502.5 since reading 5`. If you already have the whole series, `find_shifts(readings, settings)` returns all its alarms at once. There's a longer example, with real noise, in demo/main.stet.

## How it works
Each reading has a *position*. Positions start at 0 and count missing readings, so they index your own list of times or serial numbers.

A detector begins with a *warm-up*, which raises no alarm. From those readings it learns a *baseline*: their mean is its *level*, their standard deviation is its *noise*, and it has a *limit* that's worked out from the noise. The baseline is then frozen, so a slow drift can't hide.

Each later reading is *counted*: its difference from the level is added to an upward *total*, and subtracted from a downward one. Both totals forgive half the smallest shift on each reading, and neither goes below zero. The readings that a total has counted since it was last zero are its *run*. When a total goes above the limit, both start again from zero, and you get an `Alarm`:

| Part | What it says |
|-|-|
| `direction` | The total that crossed, `:up` or `:down` |
| `start` | The position of the run's first reading, where the shift likely began |
| `position` | The position of the reading that raised the alarm |
| `old_level` | The baseline's level |
| `new_level()`, or `mean` | The mean of the run, or just its last reading if that would have crossed the limit by itself |
| `shift` | The new level less the old |

Floats round, so that 500.1 − 500.0 is a little more than 0.1. Every comparison with zero, the limit or a distance therefore allows a *margin* of a millionth of the smallest shift. A total that's that near zero is zero, and one that's that near the limit hasn't crossed it.

## Settings and calls
| Setting | Default | Meaning |
|-|-|-|
| `smallest_shift` | | The smallest change worth noticing, in the units of your readings |
| `warm_up` | `100` | How many readings a baseline is learned from, not counting missing ones |
| `limit` | `:false_alarm_every(10_000)` | Aims for at least that many steady readings between false alarms, on average. `:fixed(x)` gives the limit in the units of your readings |
| `after_alarm` | `:relearn` | Starts a new warm-up, so that a shift is reported once. With `:keep_baseline`, the alarm repeats while the shift lasts |
| `wild` | `none` | Ignores *wild* readings, which are strays such as an empty jar (see "Wild readings") |

NOTES.md has their ranges. With the defaults, a shift as large as the noise is typically found in 18 readings, and dated to within 2.

| Call | What it does |
|-|-|
| `Detector.new(settings)` | Starts a warm-up, or fails with `BadSetting` |
| `add(reading)` | Returns an alarm or `none`. It fails with `BadReading` for NaN or a number beyond ±1e100, which aren't *usable* |
| `baseline()` | Returns the level, the noise and the limit, or `none` during a warm-up |
| `total(direction)` | Returns that total, as for a chart |
| `warm_up_left()` | Says how many more readings the warm-up needs |
| `relearn()` | Starts a new warm-up, as after a machine has been adjusted |
| `set_level(level)` | Moves the baseline without a warm-up (see "Giving a level") |
| `find_shifts(readings, settings)` | Searches a list of numbers, and returns its alarms. It also fails with `TooShort` if the first warm-up takes them all |
| `search(readings, settings)` | Does the same, but returns `Findings`, with the `alarms` and the positions of the ignored readings in `set_aside` |
| `find_shifts_with_gaps`, `search_with_gaps` | Do the same for a list in which some readings are `none` |

A detector doesn't grow with the stream. Without the `wild` setting, it stores no readings, and each takes constant time.

## Advice and limits
**The warm-up**
- **Give a small shift a long warm-up,** of about 100 × (noise ÷ smallest_shift)² steady readings, and at least 100. With fewer, the error in the baseline can look like a shift.
- **With `:keep_baseline`, make it four times as long,** since a false alarm doesn't replace an unlucky baseline. With a warm-up of 100, and a smallest shift of a quarter of the noise, there are about five times as many false alarms as were asked for.
- **Rare false alarms want a longer warm-up too.** At one in a million, about 5% of series of 10,000 readings had one with a warm-up of 100, and 0.5% with 400.
- **Keep wild readings out of it,** since they're learned as noise and raise the limit. With the defaults, one that's off by 20 times the noise makes a shift take ten times as long to find, and one that's off by 100 times can hide it for good. A few in a row do that later too, since the first raises an alarm and the rest fall in the new warm-up. Use the `wild` setting, or call `relearn()` if a new baseline's noise is too high.
- **A warm-up isn't watched,** so a shift during one can be learned as normal. A search doesn't say which readings fell in a later warm-up.
- **A detector can't be saved, or started from a known baseline.** A program that restarts needs a new warm-up.

**The readings**
- **A refused reading takes no position, so add `none` in its place.** The logarithm of 0 ms is one such reading.
- **The rate of false alarms assumes independent, normal noise.** Skewed readings, such as raw response times, or ones with a daily cycle, raise more. Feed in logarithms or the medians of batches, or fix a higher limit.
- **Make the smallest shift at least two steps of your scale,** as in 2 g for one that shows whole grams. A coarse scale can hide the noise, and then one step looks like a shift. With whole grams, a noise of 0.2 g and a smallest shift of 0.5, there are about 25 times as many false alarms as were asked for.
- **Readings of twelve digits can misdate a shift,** since their rounding can exceed the margin.

**After an alarm**
- **Its new level is a rough estimate.** A small shift tends to be overestimated by a tenth or a fifth, since a run that happens to be high crosses first. A sudden one that can't cross the limit in one reading can be understated, since its run can begin with ordinary readings.
- **To accept a shift, start a warm-up,** as `:relearn` and `relearn()` do. Don't give `alarm.new_level()` to `set_level`, since its error is often reported as another shift. With a noise and a smallest shift of 2 g, and a warm-up of 400, one rise of 6 g then gave several alarms in over half of the trials, against about 2% with a warm-up.

## Wild readings
By default every reading counts, so one empty jar raises an alarm, or spoils a warm-up. The `wild` setting *sets aside* such readings, which means that it lists them and doesn't use them:

```stet
import local/cusum { Settings, Wild, search }

fn main() {
  settings = Settings { smallest_shift: 2.0, warm_up: 5, wild: Wild { distance: 20.0 } }
  weights = [499.0, 0.0, 501.0, 500.0, 500.0, 0.0, 500.0, 530.0, 530.0, 530.0, 530.0]

  found = search(weights, settings)
  Console.print("set aside {found.set_aside}")
  for alarm in found.alarms {
    Console.print("{alarm.direction} to {alarm.new_level()} since reading {alarm.start}")
  }
}
```

This prints `set aside [1, 5]`, and then `up to 530 since reading 7`. If you add readings one by one, `detector.set_aside` has the positions that the last accepted reading or level, or `relearn()`, set aside.

A reading is *far* from a number if it's more than `distance` from it.

- **A warm-up** stores its `warm_up` readings, wild or not. At its end, it sets aside those that are far from its median (the lower middle one, for an even count), and learns from the rest. If half or more are far, or it never finishes, it sets none aside.
- **After a warm-up,** a *burst* is readings in a row that are far from the baseline's level, on one side. Missing and refused readings neither lengthen nor end it. Up to `longest_burst` of them (3 by default) are *held*, and change no total. They're set aside if any other reading comes next, or if a warm-up begins, `set_level` moves the baseline, or the series ends.
- **A longer burst is a *real jump*.** All its readings count, at their own positions, and the totals are compared with the limit after the last, so its alarm comes up to `longest_burst` readings late. If the burst would have crossed the limit by itself, its mean is the alarm's new level.
- **A jump's later readings count at once,** until one counts that isn't far on that side, or a warm-up begins, or `set_level` moves the baseline. A short burst on the other side is set aside, and doesn't end the jump.

**Choose a distance that no ordinary reading reaches:** at least five times the noise, and well above the shifts that you want found. Keep it below the wild readings that you've seen, since a nearer one counts in full. For jars of 500 g, give or take 2 g, 20 g does well. A distance as small as the noise sets many ordinary readings aside, and raises too many false alarms.

Keep an eye on how many are set aside, since the setting has limits:
- **Short bursts raise no alarm, however often they come,** whether between ordinary readings or on alternate sides. So slow responses can get slower or more common unnoticed.
- **A jump in the second half of a warm-up** has its first readings set aside, and is dated from the warm-up's end. The rest of a jump that raised an alarm can also be set aside by the next warm-up, or learned as normal.

## Giving a level
When you already know the new level, as at a changeover from 500 g jars to 250 g ones, give it to `set_level`. The very next reading is watched:

```stet
import local/cusum { Detector, Settings }

fn main() {
  var detector = Detector.new(Settings { smallest_shift: 2.0, warm_up: 4, limit: :fixed(5.0) })
  for weight in [499.0, 501.0, 499.0, 501.0] { _ = detector.add(weight) }

  // The line changes over, but the filler is set to 253 g by mistake.
  detector.set_level(250.0)
  for weight in [253.0, 253.0, 253.0] {
    if detector.add(weight) is some(alarm) {
      Console.print("from {alarm.old_level} to {alarm.new_level()} since reading {alarm.start}")
    }
  }
}
```

This prints `from 250 to 253 since reading 4`. A level takes no position, and raises no alarm.

- **A new level keeps the noise and the limit, and starts again.** Both totals are zero, a real jump is over, and any held readings are set aside. If the noise has changed too, call `relearn()` instead.
- **A *near* level, within a tenth of `smallest_shift` of the baseline's, isn't a new one,** give or take the margin. It's accepted, but the baseline keeps its own level, and the totals, held readings and a jump all carry on. So you can give your target before every reading, even if it creeps.
- **New levels every few readings can hide a shift.** If they come at least once every `longest_burst` readings, they can have a jump of any size or length set aside.
- **Any level ends a warm-up that an alarm began,** and is a new level for the baseline from before that alarm. The warm-up's readings are forgotten, and not listed. So a program that gives its target before every reading never relearns, and its alarm repeats while the shift lasts.
- **A refusal is a `LevelRefusal`.** It's `:bad_level` for a number that isn't usable, or else `:no_baseline` during the first warm-up or one that `relearn()` began.

## What's proved
These hold for any settings, readings and levels, with arithmetic in floating point.

- **Refusals.** Settings, readings and levels are refused exactly as described, and a refusal changes nothing. A `BadSetting` names a setting that's out of range. No input makes `Detector.new`, `add` or `set_level` panic.
- **Missing readings.** One takes a position and empties `set_aside`. It raises no alarm, and changes nothing else.
- **The warm-up.** It raises no alarm, and takes exactly `warm_up` readings unless you end it early. It lists just the wild readings, and the level and the noise come from all the rest. The limit is the fixed one, or else follows the formula in NOTES.md.
- **The baseline.** It changes only by `relearn()` or `set_level`, or at an alarm with `:relearn`.
- **Alarms.** The totals, when an alarm is raised, its direction and its start are exactly as "How it works" says. Its shift and new level come from just the readings described, and a single reading that's enough by itself is the new level exactly. Its shift, and the reading that raised it, are on the side that it names.
- **Bursts.** After a warm-up, readings are held, set aside and counted exactly as "Wild readings" says. Every accepted number is counted once, listed once, or still held, and without the `wild` setting all are counted. If all those that were set aside had been missing, the alarms would be the same. A real jump counts in full for as long as the baseline stays the same.
- **Levels.** A new level is taken exactly, with the effects that "Giving a level" lists. A near one changes no later alarm.
- **Memory.** Between calls, a detector holds at most `longest_burst` readings of a burst, and stores fewer than `warm_up` of a warm-up.
- **Searches.** All four return every alarm that a new detector would raise, in order, and no two runs overlap. `Findings` lists every position that it would set aside or be left holding, once and in order. A search fails for a bad setting, or else at the first bad reading, or else for being too short, and for nothing else. It never panics or hangs.

The claims about one call are in cusum.stet, with their terms in terms/. Those about many calls are in proved.stet, and those about a whole series are in src/plain.stet.

### Where the proofs stop
- **Rounding is bounded only for modest numbers.** A learned level and an alarm's `new_level()` are proved to be within 0.001 of their readings' sum divided by their count. That's for up to 100,000 positions, with readings within a million of zero. The same goes for `old_level + shift`, if the old level and `smallest_shift` are that small too. The bound says little if the readings are themselves as small as 0.001.
- **Positions are Ints.** A detector that has taken 2⁶³ − 1 readings panics at the next. That's checked at run time.

### What's only tested
- The noise is the sample standard deviation, and levels are accurate for tiny and huge readings. Only the steps of those calculations are proved.
- The plain sum that a burst is tried by is what a total that began at zero would be.
- The margin is enough for decimal readings of up to seven digits to give the answers that exact arithmetic would.
- No total, level, noise, limit or shift overflows or becomes NaN.
- What this page says of false alarms, and of how soon and how well a shift is found, comes from trials, as does its advice.
- The defaults and the failures' messages are tested, and so is the speed of a warm-up or a burst of a million readings.

The tests are in cusum.tests, tests/ and test/. They include an exact model, in tests/model.tests.

### In a program that mustn't panic
Adding the package passes with no caveat, and so does `stet prove deps`. A program that begins with `must not panic` can call all four searches, and a function of yours that searches can `claim never panics` without assuming anything of the package. test/importer.sh and slow/importer.sh check that.

To call `add` there, Stet has to rule out the last position. Call it from a small function of your own that begins with `require detector.position < Int.max_value()`, and test the position before you call that.
