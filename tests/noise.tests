// Tries the rate of false alarms, and README.md's advice, on seeded normal noise.
import cusum { Detector, Direction, Settings, Wild, find_shifts }
import random

const normal_level = 500.0
const noise = 2.0

fn noisy(edit rng: random.Rng, level: F64, count: Size) -> List<F64> {
  List.filled_by(count, _ => level + noise * rng.normal())
}

// README.md advises a distance of at least five times the noise.
const advised_distance = Settings { smallest_shift: noise, wild: Wild { distance: 5.0 * noise } }

// False alarms

test "steady readings raise no more false alarms than were asked for" {
  var rng = random.new(1)
  readings = noisy(edit rng, normal_level, 500_000)
  settings = Settings { smallest_shift: noise * each(0.5, 1.0, 2.0) }
  expect find_shifts(readings, settings).size <= readings.size / 10_000
}

test "other rates of false alarms are kept to, and the limit isn't so high that there are none" {
  var rng = random.new(5)
  readings = noisy(edit rng, normal_level, 200_000)
  count = each(10, 100, 1000)
  settings = Settings {
    smallest_shift: noise * each(1.0, 2.0),
    warm_up: 2000,
    limit: :false_alarm_every(count),
    after_alarm: :keep_baseline,
  }

  allowed = readings.size / count
  expect allowed / 50 <= find_shifts(readings, settings).size <= allowed
}

// The rate depends on the luck of the one warm-up, so this takes the average of many detectors.
test "a kept baseline keeps to the rate of false alarms with the warm-up that README.md advises" {
  set_time_limit(120s)

  var rng = random.new(7), false_alarms = 0
  (fraction, warm_up) = each((0.5, 1600), (1.0, 400), (2.0, 400))
  settings = Settings { smallest_shift: noise * fraction, warm_up, after_alarm: :keep_baseline }
  for _ in 0..100 {
    false_alarms += find_shifts(noisy(edit rng, normal_level, warm_up + 10_000), settings).size
  }

  expect false_alarms <= 100
}

test "rare false alarms want a longer warm-up, as README.md warns" {
  set_time_limit(120s)

  // Of 300 series, about 5% and 0.5% have one.
  (warm_up, fewest, most) = each((100, 10, 20), (400, 0, 3))
  settings = Settings { smallest_shift: noise, warm_up, limit: :false_alarm_every(1_000_000) }
  var rng = random.new(14), with_alarm = 0
  for _ in 0..300 {
    with_alarm += Int(not find_shifts(noisy(edit rng, normal_level, 10_000), settings).is_empty())
  }

  expect fewest <= with_alarm <= most
}

// How many alarms 300,000 steady jars raise on a scale that shows whole grams. The default settings
// ask for at most 30.
fn alarms_in_whole_grams(level: F64, spread: F64, smallest_shift: F64) -> Int {
  var rng = random.new(13)
  readings = List.filled_by(300_000, _ => (level + spread * rng.normal()).round())
  find_shifts(readings, Settings { smallest_shift }).size
}

test "a smallest shift of two steps of the scale keeps to the false alarms, as README.md advises" {
  (level, spread) = (each(500.0, 500.25, 500.5), each(0.1, 0.2, 0.3, 0.5, 1.0))
  expect alarms_in_whole_grams(level, spread, smallest_shift: 2.0) <= 30
}

test "a smallest shift of one step or less can raise too many, as README.md warns" {
  expect alarms_in_whole_grams(500.0, 0.2, smallest_shift: 0.5) > 600
  expect alarms_in_whole_grams(500.0, 0.3, smallest_shift: 1.0) > 30
}

// Finding and measuring a shift

test "a shift the size of the noise is found, dated and measured" {
  var rng = random.new(2)
  direction = each(Direction.all)
  shift = if direction == :up { noise } else { -noise }

  var delays = List<Int>(), start_errors = List<Int>(), sizes = List<F64>()
  for _ in 0..201 {
    readings = noisy(edit rng, normal_level, 120) + noisy(edit rng, normal_level + shift, 300)
    alarm = find_shifts(readings, Settings { smallest_shift: noise })[0]
    expect alarm.direction == direction
    delays.push(alarm.position - 120)
    start_errors.push((alarm.start - 120).abs())
    sizes.push(alarm.shift / shift)
  }

  // These are medians. The size errs high, since a run that happens to be high crosses first.
  expect 14 <= delays.sorted()[100] <= 22
  expect start_errors.sorted()[100] <= 2
  expect 1.0 <= sizes.sorted()[100] <= 1.2
}

test "a quarter of the noise is found with the long warm-up that README.md advises" {
  var rng = random.new(6)
  direction = each(Direction.all)
  shift = if direction == :up { noise / 4.0 } else { -noise / 4.0 }
  for _ in 0..50 {
    readings = noisy(edit rng, normal_level, 2000) + noisy(edit rng, normal_level + shift, 2000)
    alarm = find_shifts(readings, Settings { smallest_shift: noise / 4.0, warm_up: 1600 })[0]
    expect alarm.direction == direction and alarm.position >= 2000
  }
}

type JumpSize = Int where 40 <= it <= 500

test "a large jump's new level is among its own readings, whatever noise came before" (
  seed: u32,
  size: JumpSize,
  direction: Direction,
) {
  var rng = random.new(seed)
  level = normal_level + F64(if direction == :up { size } else { -size })
  jump = noisy(edit rng, level, 4)

  // Only the jump can cross this limit, but the noise often leaves a total above zero.
  settings = Settings {
    ..advised_distance,
    limit: :fixed(25.0),
    wild: each(none, advised_distance.wild),
  }

  alarms =
    find_shifts(List.filled(100, normal_level) + noisy(edit rng, normal_level, 3) + jump, settings)
  expect alarms.size == 1 and alarms[0].direction == direction
  expect jump.any(value => value <= alarms[0].new_level())
  expect jump.any(value => value >= alarms[0].new_level())
}

// Accepting a shift

type Response = start_warm_up | give_estimate

// In how many of 200 trials one rise of 6 g raises several alarms, against a kept baseline.
fn trials_with_several_alarms(response: Response) -> Int {
  var rng = random.new(12), several = 0
  settings = Settings { smallest_shift: noise, warm_up: 400, after_alarm: :keep_baseline }
  for _ in 0..200 {
    var detector = Detector.new(settings), alarms = 0
    for value in noisy(edit rng, normal_level, 450) + noisy(edit rng, normal_level + 6.0, 1000) {
      alarm = detector.add(value) else continue
      alarms += 1
      match response {
        :start_warm_up => detector.relearn()
        :give_estimate => detector.set_level(alarm.new_level())
      }
    }

    expect alarms >= 1
    if alarms > 1 { several += 1 }
  }

  several
}

test "a shift that's accepted by a warm-up, as README.md advises, is seldom reported again" {
  expect trials_with_several_alarms(:start_warm_up) <= 8
}

test "an alarm's estimate is too rough to give as the level, as README.md warns" {
  expect trials_with_several_alarms(:give_estimate) > 100
}

// Wild readings

test "a wild reading in a warm-up shows in the baseline's noise, and relearning gets rid of it" {
  var rng = random.new(8)
  var detector = Detector.new(Settings { smallest_shift: noise })
  _ = detector.add(normal_level + 100.0 * noise)
  for value in noisy(edit rng, normal_level, 99) { _ = detector.add(value) }
  expect detector.baseline() is some(baseline) and baseline.noise > 9.0 * noise

  detector.relearn()
  readings = noisy(edit rng, normal_level, 100) + noisy(edit rng, normal_level + noise, 100)
  expect readings.filter_map(value => detector.add(value)?.direction) == [:up]
}

test "with the setting, empty jars neither raise an alarm nor hide a small shift" {
  var rng = random.new(9)
  var readings = noisy(edit rng, normal_level, 200) + noisy(edit rng, normal_level + noise, 100)
  empty: List<Int> = [0, 40, 41, 150, 197, 198, 199, 203]
  for at in empty { readings[at] = 0.0 }

  found = cusum.search(readings, advised_distance)
  [alarm] = found.alarms else panic("one alarm")
  expect alarm.direction == :up and 200 <= alarm.position < 250
  expect found.set_aside == empty
}

test "the advised distance sets aside hardly any normal noise, and keeps to the false alarms" {
  var rng = random.new(10)
  readings = noisy(edit rng, normal_level, 500_000)
  found = cusum.search(readings, advised_distance)
  expect found.set_aside.size <= 2 and found.alarms.size <= readings.size / 10_000
}

test "a distance as small as the noise sets ordinary readings aside, and raises false alarms" {
  var rng = random.new(11)
  readings = noisy(edit rng, normal_level, 500_000)
  found = cusum.search(readings, Settings { ..advised_distance, wild: Wild { distance: noise } })
  expect found.set_aside.size > readings.size / 4 and found.alarms.size > readings.size / 10_000
}
