// Tries the default settings on seeded normal noise, and on extreme numbers.
import cusum { AfterAlarm, Detector, Direction, Limit, Settings, Wild, find_shifts }
import random
import ./helpers { baseline_of }

const normal_level = 500.0
const noise = 2.0

fn noisy(edit rng: random.Rng, level: F64, count: Size) -> List<F64> {
  List.filled_by(count, _ => level + noise * rng.normal())
}

test "a warm-up of any length learns the mean and the noise of all its readings, at any scale" {
  var rng = random.new(4)
  count = each(2, 5, 100, 1001, 100_000)
  scale = each(1e-90, 1.0, -1e6, 1e90)

  // The level climbs, so a mean that favored the early or the late readings would be off.
  readings = List.filled_by(count, i => scale * (F64(i) / F64(count) + rng.normal()))
  mean = readings.sum() / F64(count)
  deviation = (readings.sum(value => (value - mean) * (value - mean)) / F64(count - 1)).sqrt()

  // An abandoned warm-up has to leave nothing behind.
  var detector = Detector.new(Settings { smallest_shift: 1.0, warm_up: count })
  _ = detector.add(1e100)
  detector.relearn()
  for value in readings {
    expect detector.baseline() is none
    expect detector.add(none) is none and detector.add(value) is none
  }

  baseline = baseline_of(detector)
  expect baseline.level.is_near(mean, 1e-12 * scale.abs())
  expect baseline.noise.is_near(deviation, 1e-12 * scale.abs())
}

// Floats hold every whole number up to 2^53, so adding 2^power to a small one loses nothing.
type Power = Int where 0 <= it <= 52
type WarmUpLength = Int where 2 <= it <= 2000

test "raising every reading raises the baseline's level by as much, and leaves its noise alone" (
  seed: u32,
  power: Power,
  count: WarmUpLength,
) {
  var rng = random.new(seed)
  readings = List.filled_by(count, _ => F64(rng.below(13) - 6))
  mean = readings.sum() / F64(count)
  deviation = (readings.sum(value => (value - mean) * (value - mean)) / F64(count - 1)).sqrt()

  raise = each(1.0, -1.0).ldexp(power)
  var detector = Detector.new(Settings { smallest_shift: 1.0, warm_up: count })
  for value in readings { _ = detector.add(raise + value) }

  baseline = baseline_of(detector)
  expect (baseline.level - raise).is_near(mean, F64.epsilon() * raise.abs() + 1e-12)
  expect baseline.noise.is_near(deviation, 1e-12)
}

test "steady readings raise no more false alarms than were asked for" {
  var rng = random.new(1)
  readings = noisy(edit rng, normal_level, 500_000)
  settings = Settings { smallest_shift: noise * each(0.5, 1.0, 2.0) }
  expect find_shifts(readings, settings).size <= readings.size / 10_000
}

test "other rates of false alarms are kept to, and the limit isn't so high that there are none" {
  var rng = random.new(5)
  readings = noisy(edit rng, normal_level, 200_000)
  count = each(10, 100, 1000)
  settings = Settings {
    smallest_shift: noise * each(1.0, 2.0),
    warm_up: 2000,
    limit: :false_alarm_every(count),
    after_alarm: :keep_baseline,
  }

  allowed = readings.size / count
  expect allowed / 50 <= find_shifts(readings, settings).size <= allowed
}

// How many alarms 300,000 steady jars raise on a scale that shows whole grams. The default settings
// ask for at most 30.
fn alarms_in_whole_grams(level: F64, spread: F64, smallest_shift: F64) -> Int {
  var rng = random.new(13)
  readings = List.filled_by(300_000, _ => (level + spread * rng.normal()).round())
  find_shifts(readings, Settings { smallest_shift }).size
}

test "a smallest shift of two steps of the scale keeps to the false alarms, as README.md advises" {
  (level, spread) = (each(500.0, 500.25, 500.5), each(0.1, 0.2, 0.3, 0.5, 1.0))
  expect alarms_in_whole_grams(level, spread, smallest_shift: 2.0) <= 30
}

test "a smallest shift of one step or less can raise too many, as README.md warns" {
  expect alarms_in_whole_grams(500.0, 0.2, smallest_shift: 0.5) > 600
  expect alarms_in_whole_grams(500.0, 0.3, smallest_shift: 1.0) > 30
}

// The rate depends on the luck of the one warm-up, so this takes the average of many detectors.
test "a kept baseline keeps to the rate of false alarms with the warm-up that README.md advises" {
  set_time_limit(120s)

  var rng = random.new(7), false_alarms = 0
  (fraction, warm_up) = each((0.5, 1600), (1.0, 400), (2.0, 400))
  settings = Settings { smallest_shift: noise * fraction, warm_up, after_alarm: :keep_baseline }
  for _ in 0..100 {
    false_alarms += find_shifts(noisy(edit rng, normal_level, warm_up + 10_000), settings).size
  }

  expect false_alarms <= 100
}

test "a quarter of the noise is found with the long warm-up that README.md advises" {
  var rng = random.new(6)
  direction = each(Direction.all)
  shift = if direction == :up { noise / 4.0 } else { -noise / 4.0 }
  for _ in 0..50 {
    readings = noisy(edit rng, normal_level, 2000) + noisy(edit rng, normal_level + shift, 2000)
    alarm = find_shifts(readings, Settings { smallest_shift: noise / 4.0, warm_up: 1600 })[0]
    expect alarm.direction == direction and alarm.position >= 2000
  }
}

test "a wild reading in a warm-up shows in the baseline's noise, and relearning gets rid of it" {
  var rng = random.new(8)
  var detector = Detector.new(Settings { smallest_shift: noise })
  _ = detector.add(normal_level + 100.0 * noise)
  for value in noisy(edit rng, normal_level, 99) { _ = detector.add(value) }
  expect detector.baseline() is some(baseline) and baseline.noise > 9.0 * noise

  detector.relearn()
  readings = noisy(edit rng, normal_level, 100) + noisy(edit rng, normal_level + noise, 100)
  expect readings.filter_map(value => detector.add(value)?.direction) == [:up]
}

// README.md advises a distance of at least five times the noise.
const advised_distance = Settings { smallest_shift: noise, wild: Wild { distance: 5.0 * noise } }

test "with the setting, empty jars neither raise an alarm nor hide a small shift" {
  var rng = random.new(9)
  var readings = noisy(edit rng, normal_level, 200) + noisy(edit rng, normal_level + noise, 100)
  empty: List<Int> = [0, 40, 41, 150, 197, 198, 199, 203]
  for at in empty { readings[at] = 0.0 }

  found = cusum.search(readings, advised_distance)
  [alarm] = found.alarms else panic("one alarm")
  expect alarm.direction == :up and 200 <= alarm.position < 250
  expect found.set_aside == empty
}

test "the advised distance sets aside hardly any normal noise, and keeps to the false alarms" {
  var rng = random.new(10)
  readings = noisy(edit rng, normal_level, 500_000)
  found = cusum.search(readings, advised_distance)
  expect found.set_aside.size <= 2 and found.alarms.size <= readings.size / 10_000
}

test "a distance as small as the noise sets ordinary readings aside, and raises false alarms" {
  var rng = random.new(11)
  readings = noisy(edit rng, normal_level, 500_000)
  found = cusum.search(readings, Settings { ..advised_distance, wild: Wild { distance: noise } })
  expect found.set_aside.size > readings.size / 4 and found.alarms.size > readings.size / 10_000
}

test "a shift the size of the noise is found, dated and measured" {
  var rng = random.new(2)
  direction = each(Direction.all)
  shift = if direction == :up { noise } else { -noise }

  var delays = List<Int>(), start_errors = List<Int>(), sizes = List<F64>()
  for _ in 0..201 {
    readings = noisy(edit rng, normal_level, 120) + noisy(edit rng, normal_level + shift, 300)
    alarm = find_shifts(readings, Settings { smallest_shift: noise })[0]
    expect alarm.direction == direction
    delays.push(alarm.position - 120)
    start_errors.push((alarm.start - 120).abs())
    sizes.push(alarm.shift / shift)
  }

  // These are medians. The size errs high, since a run that happens to be high crosses first.
  expect 14 <= delays.sorted()[100] <= 22
  expect start_errors.sorted()[100] <= 2
  expect 1.0 <= sizes.sorted()[100] <= 1.2
}

type Response = start_warm_up | give_estimate

// In how many of 200 trials one rise of 6 g raises several alarms, against a kept baseline.
fn trials_with_several_alarms(response: Response) -> Int {
  var rng = random.new(12), several = 0
  settings = Settings { smallest_shift: noise, warm_up: 400, after_alarm: :keep_baseline }
  for _ in 0..200 {
    var detector = Detector.new(settings), alarms = 0
    for value in noisy(edit rng, normal_level, 450) + noisy(edit rng, normal_level + 6.0, 1000) {
      alarm = detector.add(value) else continue
      alarms += 1
      match response {
        :start_warm_up => detector.relearn()
        :give_estimate => detector.set_level(alarm.new_level())
      }
    }

    expect alarms >= 1
    if alarms > 1 { several += 1 }
  }

  several
}

test "a shift that's accepted by a warm-up, as README.md advises, is seldom reported again" {
  expect trials_with_several_alarms(:start_warm_up) <= 8
}

test "an alarm's estimate is too rough to give as the level, as README.md warns" {
  expect trials_with_several_alarms(:give_estimate) > 100
}

type JumpSize = Int where 40 <= it <= 500

test "a large jump's new level is among its own readings, whatever noise came before" (
  seed: u32,
  size: JumpSize,
  direction: Direction,
) {
  var rng = random.new(seed)
  level = normal_level + F64(if direction == :up { size } else { -size })
  jump = noisy(edit rng, level, 4)

  // Only the jump can cross this limit, but the noise often leaves a total above zero.
  settings = Settings {
    ..advised_distance,
    limit: :fixed(25.0),
    wild: each(none, advised_distance.wild),
  }

  alarms =
    find_shifts(List.filled(100, normal_level) + noisy(edit rng, normal_level, 3) + jump, settings)
  expect alarms.size == 1 and alarms[0].direction == direction
  expect jump.any(value => value <= alarms[0].new_level())
  expect jump.any(value => value >= alarms[0].new_level())
}

test "a gradual shift's new level is the mean of the readings since its start, at any scale" {
  var rng = random.new(3)
  scale = each(1e-90, 0.001, 1.0, -1e6, 1e90)

  // The level wanders, and the limit is high, so the runs are long and of many lengths.
  readings = List.filled_by(
    100_000,
    i => scale * (normal_level + (F64(i) / 3000.0).sin() + noise * rng.normal()),
  )
  settings = Settings {
    smallest_shift: 0.25 * scale.abs(),
    limit: :fixed(300.0 * scale.abs()),
    after_alarm: each(AfterAlarm.all),
  }

  alarms = find_shifts(readings, settings)
  expect Direction.all.all(
    direction => alarms.any(
      alarm => alarm.direction == direction and alarm.position - alarm.start > 1000
    )
  )

  for alarm in alarms {
    run = readings[alarm.start..=alarm.position]
    expect alarm.new_level().is_near(run.sum() / F64(run.size), 1e-10 * scale.abs())
  }
}

// Most of the floats that are generated are out of range, so these make up the difference.
table Extreme   | value: F64 {
  highest       | 1e100
  lowest        | -1e100
  one           | 1.0
  just_over_one | 1.0000000000000002
  tiny          | 5e-324
  zero          | 0.0
}

type Step = extreme(Extreme) | other(F64) | miss | set_level(Extreme)

test "no accepted reading or level leads to an infinity or a NaN" (
  steps: List<Step>,
  after_alarm: AfterAlarm,
) {
  smallest_shift = each(cusum.min_shift, 1.0, cusum.max_magnitude)
  limit: Limit = each(:false_alarm_every(Int.max_value()), :fixed(5e-324))
  wild: Wild? =
    each(none, Wild { distance: smallest_shift, longest_burst: 1 }, Wild { distance: 1e100 })
  var detector = Detector.new(Settings { smallest_shift, warm_up: 3, limit, after_alarm, wild })

  for step in steps {
    reading: F64? = match step {
      :extreme(extreme) => extreme.value
      :other(value) => value
      :miss => none
      :set_level(extreme) => {
        detector.set_level(extreme.value) catch :no_baseline { expect detector.baseline() is none }
        continue
      }
    }

    if reading is some(value) and (value.is_nan() or value.abs() > 1e100) {
      expect detector.add(value) fails cusum.BadReading { .. }
    } else if detector.add(reading) is some(alarm) {
      expect alarm.new_level().is_finite() and alarm.shift.is_finite()
      expect if alarm.direction == :up { alarm.shift > 0.0 } else { alarm.shift < 0.0 }
    }

    expect Direction.all.all(direction => detector.total(direction).is_finite())
    if detector.baseline() is some(baseline) {
      expect [baseline.level, baseline.noise, baseline.limit].all(number => number.is_finite())
    }
  }
}

// A noise of NaN, as from the root of a sum that rounded below zero, would make a limit that no
// total ever crosses.
test "a warm-up of nearly equal readings doesn't leave the detector deaf" (seed: u32) {
  var rng = random.new(seed)
  level = each(1e-80, 0.1, -3.0, 1e16, 1e99)
  warm_up = each(2, 3, 500)
  readings = List.filled_by(warm_up, _ => F64.from_bits(level.bits() + u64(rng.below(3))))
  alarms =
    find_shifts(readings + [level * 2.0], Settings { smallest_shift: level.abs() / 10.0, warm_up })
  expect alarms.size == 1 and alarms[0].start == warm_up
  expect alarms[0].new_level().is_near(level * 2.0, 1e-15 * level.abs())
}

// Many instruments report an overload as 9.9e37.
test "a fall from a far larger level is measured to the new level's precision" {
  old_level = each(9.9e37, 1e6, 1e12, 1e18, 1e100)
  [alarm] = find_shifts([old_level, old_level, 0.3], Settings { smallest_shift: 1.0, warm_up: 2 })
    else panic("one alarm")
  expect alarm.direction == :down and alarm.new_level() == 0.3
}

type Exponent = Int where -95 <= it <= 95

test "a new level is as precise as its own readings, whatever the old level was" (
  seed: u32,
  old_exponent: Exponent,
  new_exponent: Exponent,
) {
  var rng = random.new(seed)
  old_level = F64.from_decimal(each(3, -3), old_exponent)
  scale = F64.from_decimal(1, new_exponent)
  readings = List.filled(2, old_level) + List.filled_by(100, _ => scale * (1.0 + rng.float()))

  // It takes several readings to cross this limit.
  gap = (scale - old_level).abs()
  settings = Settings { smallest_shift: gap / 10.0, warm_up: 2, limit: :fixed(10.0 * gap) }
  alarm = find_shifts(readings, settings)[0]
  run = readings[alarm.start..=alarm.position]
  expect alarm.new_level().is_near(run.sum() / F64(run.size), 1e-14 * scale)
}
