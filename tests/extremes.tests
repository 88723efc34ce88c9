// Tries huge and tiny numbers, and small differences between large ones.
import cusum { AfterAlarm, Detector, Direction, Limit, Settings, Wild, find_shifts }
import random
import ./helpers { baseline_of, limit_after }

// A baseline's accuracy

test "small noise isn't lost on a large level" {
  var detector = Detector.new(Settings { smallest_shift: 1.0, warm_up: 3 })
  for offset in [-2.0, 2.0, 0.0] { _ = detector.add(1e15 + offset) }
  expect detector.baseline()?.level == 1e15 and detector.baseline()?.noise == 2.0
}

test "the later readings of a warm-up aren't lost on a large level" {
  (level, half) = each((1e15, 50), (1e12, 50_000))
  var detector = Detector.new(Settings { smallest_shift: 1.0, warm_up: 2 * half })
  for value in List.filled(half, level) + List.filled(half, level + 2.0) { _ = detector.add(value) }

  baseline = baseline_of(detector)
  expect baseline.level == level + 1.0
  expect baseline.noise.is_near((F64(2 * half) / F64(2 * half - 1)).sqrt(), 1e-12)
}

test "a warm-up of any length learns the mean and the noise of all its readings, at any scale" {
  var rng = random.new(4)
  count = each(2, 5, 100, 1001, 100_000)
  scale = each(1e-90, 1.0, -1e6, 1e90)

  // The level climbs, so a mean that favored the early or the late readings would be off.
  readings = List.filled_by(count, i => scale * (F64(i) / F64(count) + rng.normal()))
  mean = readings.sum() / F64(count)
  deviation = (readings.sum(value => (value - mean) * (value - mean)) / F64(count - 1)).sqrt()

  // An abandoned warm-up has to leave nothing behind.
  var detector = Detector.new(Settings { smallest_shift: 1.0, warm_up: count })
  _ = detector.add(1e100)
  detector.relearn()
  for value in readings {
    expect detector.baseline() is none
    expect detector.add(none) is none and detector.add(value) is none
  }

  baseline = baseline_of(detector)
  expect baseline.level.is_near(mean, 1e-12 * scale.abs())
  expect baseline.noise.is_near(deviation, 1e-12 * scale.abs())
}

// Floats hold every whole number up to 2^53, so adding 2^power to a small one loses nothing.
type Power = Int where 0 <= it <= 52
type WarmUpLength = Int where 2 <= it <= 2000

test "raising every reading raises the baseline's level by as much, and leaves its noise alone" (
  seed: u32,
  power: Power,
  count: WarmUpLength,
) {
  var rng = random.new(seed)
  readings = List.filled_by(count, _ => F64(rng.below(13) - 6))
  mean = readings.sum() / F64(count)
  deviation = (readings.sum(value => (value - mean) * (value - mean)) / F64(count - 1)).sqrt()

  raise = each(1.0, -1.0).ldexp(power)
  var detector = Detector.new(Settings { smallest_shift: 1.0, warm_up: count })
  for value in readings { _ = detector.add(raise + value) }

  baseline = baseline_of(detector)
  expect (baseline.level - raise).is_near(mean, F64.epsilon() * raise.abs() + 1e-12)
  expect baseline.noise.is_near(deviation, 1e-12)
}

// A new level's accuracy

test "a gradual shift's new level is the mean of the readings since its start, at any scale" {
  var rng = random.new(3)
  scale = each(1e-90, 0.001, 1.0, -1e6, 1e90)

  // The level wanders, and the limit is high, so the runs are long and of many lengths.
  readings =
    List.filled_by(100_000, i => scale * (500.0 + (F64(i) / 3000.0).sin() + 2.0 * rng.normal()))
  settings = Settings {
    smallest_shift: 0.25 * scale.abs(),
    limit: :fixed(300.0 * scale.abs()),
    after_alarm: each(AfterAlarm.all),
  }

  alarms = find_shifts(readings, settings)
  expect Direction.all.all(
    direction => alarms.any(
      alarm => alarm.direction == direction and alarm.position - alarm.start > 1000
    )
  )

  for alarm in alarms {
    run = readings[alarm.start..=alarm.position]
    expect alarm.new_level().is_near(run.sum() / F64(run.size), 1e-10 * scale.abs())
  }
}

// Many instruments report an overload as 9.9e37.
test "a fall from a far larger level is measured to the new level's precision" {
  old_level = each(9.9e37, 1e6, 1e12, 1e18, 1e100)
  [alarm] = find_shifts([old_level, old_level, 0.3], Settings { smallest_shift: 1.0, warm_up: 2 })
    else panic("one alarm")
  expect alarm.direction == :down and alarm.new_level() == 0.3
}

type Exponent = Int where -95 <= it <= 95

test "a new level is as precise as its own readings, whatever the old level was" (
  seed: u32,
  old_exponent: Exponent,
  new_exponent: Exponent,
) {
  var rng = random.new(seed)
  old_level = F64.from_decimal(each(3, -3), old_exponent)
  scale = F64.from_decimal(1, new_exponent)
  readings = List.filled(2, old_level) + List.filled_by(100, _ => scale * (1.0 + rng.float()))

  // It takes several readings to cross this limit.
  gap = (scale - old_level).abs()
  settings = Settings { smallest_shift: gap / 10.0, warm_up: 2, limit: :fixed(10.0 * gap) }
  alarm = find_shifts(readings, settings)[0]
  run = readings[alarm.start..=alarm.position]
  expect alarm.new_level().is_near(run.sum() / F64(run.size), 1e-14 * scale)
}

test "a shift that's too small to show in the new level still has a size" {
  // Floats near this level are 2 apart.
  level = 1e16
  settings = Settings { smallest_shift: 0.25, warm_up: 2, limit: :fixed(3.0) }
  [alarm] = find_shifts([level, level, level + 2.0, level, level, level, level + 2.0], settings)
    else panic("one alarm")
  expect alarm.new_level() == level and alarm.shift.is_near(0.8, 1e-12)
}

// The margin's reach

test "readings of twelve digits can misdate a shift, as README.md warns" {
  // In exact arithmetic, the start is 5 at any level.
  (level, start) = each((10_000_000, 5), (100_000_000, 2))
  readings = [49, 49, 51, 49, 50, 58].map(part => F64.from_decimal(1000 * level + part, -3))
  settings = Settings { smallest_shift: 0.002, warm_up: 2, limit: :fixed(0.005) }
  expect find_shifts(readings, settings).map(alarm => alarm.start) == [start]
}

// Overflow and NaN

test "the largest limit that can be asked for is finite" {
  widest = [cusum.max_magnitude, -cusum.max_magnitude]
  expect limit_after(widest, cusum.min_shift, :false_alarm_every(Int.max_value())).is_finite()
}

// Most of the floats that are generated are out of range, so these make up the difference.
table Extreme   | value: F64 {
  highest       | 1e100
  lowest        | -1e100
  one           | 1.0
  just_over_one | 1.0000000000000002
  tiny          | 5e-324
  zero          | 0.0
}

type Step = extreme(Extreme) | other(F64) | miss | set_level(Extreme)

test "no accepted reading or level leads to an infinity or a NaN" (
  steps: List<Step>,
  after_alarm: AfterAlarm,
) {
  smallest_shift = each(cusum.min_shift, 1.0, cusum.max_magnitude)
  limit: Limit = each(:false_alarm_every(Int.max_value()), :fixed(5e-324))
  wild: Wild? =
    each(none, Wild { distance: smallest_shift, longest_burst: 1 }, Wild { distance: 1e100 })
  var detector = Detector.new(Settings { smallest_shift, warm_up: 3, limit, after_alarm, wild })

  for step in steps {
    reading: F64? = match step {
      :extreme(extreme) => extreme.value
      :other(value) => value
      :miss => none
      :set_level(extreme) => {
        detector.set_level(extreme.value) catch :no_baseline { expect detector.baseline() is none }
        continue
      }
    }

    if reading is some(value) and (value.is_nan() or value.abs() > 1e100) {
      expect detector.add(value) fails cusum.BadReading { .. }
    } else if detector.add(reading) is some(alarm) {
      expect alarm.new_level().is_finite() and alarm.shift.is_finite()
      expect if alarm.direction == :up { alarm.shift > 0.0 } else { alarm.shift < 0.0 }
    }

    expect Direction.all.all(direction => detector.total(direction).is_finite())
    if detector.baseline() is some(baseline) {
      expect [baseline.level, baseline.noise, baseline.limit].all(number => number.is_finite())
    }
  }
}

// A noise of NaN, as from the root of a sum that rounded below zero, would make a limit that no
// total ever crosses.
test "a warm-up of nearly equal readings doesn't leave the detector deaf" (seed: u32) {
  var rng = random.new(seed)
  level = each(1e-80, 0.1, -3.0, 1e16, 1e99)
  warm_up = each(2, 3, 500)
  readings = List.filled_by(warm_up, _ => F64.from_bits(level.bits() + u64(rng.below(3))))
  alarms =
    find_shifts(readings + [level * 2.0], Settings { smallest_shift: level.abs() / 10.0, warm_up })
  expect alarms.size == 1 and alarms[0].start == warm_up
  expect alarms[0].new_level().is_near(level * 2.0, 1e-15 * level.abs())
}
