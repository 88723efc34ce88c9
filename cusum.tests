// Worked examples of a detector and a search, with every reading counted.
import ./tests/helpers { baseline_of, feed, jars, kept, limit_after, moved, steady, warmed_up }

// A total forgives 1 of each deviation, and has to go above 4. The warm-up takes positions 0 and 1.
const brief = Settings { smallest_shift: 2.0, warm_up: 2, limit: :fixed(4.0) }

// Settings and refused readings

test "the defaults are the ones that README.md gives" {
  defaults = Settings { smallest_shift: 1.0 }
  expect defaults.warm_up == 100 and defaults.limit == :false_alarm_every(10_000)
  expect defaults.after_alarm == :relearn
}

test "good settings are accepted, to the ends of their ranges" {
  settings = Settings {
    smallest_shift: each(1e-100, 1.0, 1e100),
    warm_up: each(2, 1001, 1_000_000, Int.max_value()),
    limit: each(
      :false_alarm_every(1),
      :false_alarm_every(Int.max_value()),
      :fixed(5e-324),
      :fixed(1e100),
    ),
  }

  detector = Detector.new(settings)
  expect detector.settings == settings and detector.warm_up_left() == settings.warm_up
}

test "a bad limit is refused" {
  limit: Limit = each(
    :false_alarm_every(0),
    :false_alarm_every(-1),
    :fixed(0.0),
    :fixed(-1.0),
    :fixed(1e101),
    :fixed(F64.nan()),
  )
  expect Detector.new(Settings { smallest_shift: 1.0, limit }) fails :limit
}

test "a bad setting is refused" {
  smallest_shift = each(0.0, -1.0, 1e-101, 1e101, F64.nan(), F64.infinity())
  expect Detector.new(Settings { smallest_shift }) fails :smallest_shift
  expect Detector.new(Settings {
    smallest_shift: 1.0,
    warm_up: each(1, 0, -1, Int.min_value()),
  }) fails :warm_up
}

test "a bad reading is refused, and changes nothing" {
  var detector = Detector.new(Settings { smallest_shift: 1.0, warm_up: 2 })
  count = each(0, 1, 2, 3, 1000)
  for _ in 0..count { _ = detector.add(10.0) }

  before = copy detector
  bad = each(F64.nan(), F64.infinity(), -F64.infinity(), 1e101, -1e101)
  expect detector.add(bad) fails BadReading { position: count }
  expect detector == before
}

test "a gap in place of a refused reading keeps later positions in step" {
  var detector = warmed_up(jars)
  expect detector.add(each(F64.nan(), (0.0).ln())) fails BadReading { position: 4 }
  expect feed(edit detector, [none, 503.0, 503.0, 503.0]).alarms == [moved(5, 7, to: 503.0)]
}

test "the very ends of the range are accepted, and the next numbers aren't" {
  var detector = Detector.new(Settings { smallest_shift: 1.0, warm_up: 2 })
  edge = each(1e100, -1e100)
  expect detector.add(F64.from_bits(edge.bits() + 1)) fails BadReading { position: 0 }
  expect feed(edit detector, [edge, edge]).alarms.is_empty()
  expect detector.baseline()?.level == edge
}

test "a failure says what would be accepted" {
  expect "{BadSetting.smallest_shift}" == "smallest_shift must be from 1e-100 to 1e+100"
  expect "{BadSetting.warm_up}" == "warm_up must be at least 2, since one reading shows no noise"
  expect "{BadSetting.limit}" == "limit must be above 0, and a fixed one can't be over 1e+100"
  expect "{BadReading { position: 7 }}" == "reading 7 must be a number from -1e+100 to 1e+100"
}

// The warm-up and the limit

test "the warm-up learns the mean and the noise of the readings that aren't missing" {
  var detector = Detector.new(Settings { smallest_shift: 1.0, warm_up: 3 })
  _ = detector.add(8.0)
  _ = detector.add(none)
  _ = detector.add(12.0)
  expect detector.baseline() is none and detector.warm_up_left() == 1

  _ = detector.add(10.0)
  expect detector.baseline()?.level == 10.0 and detector.baseline()?.noise == 2.0
  expect detector.warm_up_left() == 0 and detector.position == 4
}

test "no reading of the warm-up raises an alarm, or counts as evidence" {
  var detector = Detector.new(Settings { smallest_shift: 2.0, warm_up: 4, limit: :fixed(4.0) })
  expect feed(edit detector, [0.0, 0.0, -1000.0, 1000.0]).alarms.is_empty()
  expect detector.total(:up) == 0.0 and detector.total(:down) == 0.0
}

test "the limit grows with the noise, and with the wait between false alarms" {
  // These are noise² / smallest_shift * ln(2 * count), from a calculator.
  expect limit_after([8.0, 10.0, 12.0], 2.0, :false_alarm_every(10_000)).is_near(19.806975, 1e-6)
  expect limit_after([6.0, 10.0, 14.0], 2.0, :false_alarm_every(10_000)).is_near(79.227900, 1e-6)
  expect limit_after([8.0, 10.0, 12.0], 2.0, :false_alarm_every(50)).is_near(9.210340, 1e-6)
  expect limit_after([6.0, 10.0, 14.0], 2.0, :false_alarm_every(1)).is_near(5.545177, 1e-6)
  expect limit_after([-100.0, 0.0, 100.0], 2.0, :false_alarm_every(1_000_000_000))
    .is_near(107_082.065088, 1e-6)
}

test "after a warm-up with little or no noise, the limit is the smallest shift" {
  expect limit_after([0.1, 0.1, 0.1], 2.0, :false_alarm_every(10_000)) == 2.0
  expect limit_after([0.1, 0.2, 0.3], 2.0, :false_alarm_every(10_000)) == 2.0
}

test "after a warm-up with no noise, one reading is an alarm beyond 1.5 times the smallest shift" {
  (value, alarms) = each((503.0, 0), (503.1, 1))
  expect find_shifts([500.0, 500.0, value], Settings { smallest_shift: 2.0, warm_up: 2 }).size
    == alarms
}

test "a fixed limit is used as it's given" {
  limit = each(5e-324, 0.5, 1e100)
  expect limit_after([8.0, 10.0, 12.0], 2.0, :fixed(limit)) == limit
}

// Totals and alarms

test "the example in README.md finds the shift that it says" {
  var detector = Detector.new(Settings { smallest_shift: 2.0, warm_up: 4 })
  alarms =
    feed(edit detector, [499.0, 501.0, 500.0, 500.0, 500.5, 502.0, none, 503.0, 502.5]).alarms
  expect alarms.map(alarm => "{alarm.direction} to {alarm.new_level()} since reading {alarm.start}")
    == ["up to 502.5 since reading 5"]
}

test "a rise is dated from the first reading after the total was last zero" {
  var detector = warmed_up(kept(brief), level: 10.0)

  // The upward total goes 2, 0, 2, 1, 3, 6.
  alarms = feed(edit detector, [13.0, 9.0, 13.0, 10.0, 13.0, 14.0]).alarms
  expect alarms == [moved(4, 7, from: 10.0, to: 12.5)]
  expect alarms[0].new_level() == 12.5
  expect detector.total(:up) == 0.0
}

test "a fall is the mirror of a rise" {
  var detector = warmed_up(kept(brief), level: 10.0)
  alarms = feed(edit detector, [7.0, 11.0, 7.0, 10.0, 7.0, 6.0]).alarms
  expect alarms == [moved(4, 7, from: 10.0, to: 7.5)]
  expect alarms[0].new_level() == 7.5
}

test "a total that only reaches the limit hasn't crossed it" {
  var detector = warmed_up(kept(brief), level: 10.0)
  expect detector.add(15.0) is none and detector.total(:up) == 4.0
  expect detector.add(5.0) is none and detector.total(:down) == 4.0
}

test "a deviation of half the smallest shift is forgiven forever" {
  var detector = warmed_up(kept(brief), level: 10.0)
  value = each(9.0, 11.0)
  for _ in 0..1000 { expect detector.add(value) is none }
  expect detector.total(:up) == 0.0 and detector.total(:down) == 0.0
}

test "a missing reading takes a position, but is no start and no part of the new level" {
  var detector = warmed_up(kept(brief), level: 10.0)
  alarms = feed(edit detector, [none, 13.0, none, none, 14.0]).alarms
  expect alarms == [moved(3, 6, from: 10.0, to: 13.5)]
}

test "a very slow drift can't hide" {
  var detector = warmed_up(kept(brief), level: 10.0)
  alarms = feed(edit detector, List.filled_by(1200, i => some(10.0 + F64(i) / 1024.0))).alarms
  expect alarms[0].direction == :up and alarms[0].old_level == 10.0

  // The 1,026th reading is the first that's more than 1 too high, and 1 + 2 + … + 91 > 4 * 1024.
  expect alarms[0].start == 2 + 1025 and alarms[0].position == 2 + 1025 + 90
}

test "the new level of a long run is the mean of all its readings" {
  pairs = each(101, 1000, 500_000)
  (direction, sign) = each((Direction.up, 1.0), (Direction.down, -1.0))

  // Each pair of readings adds 2 to the total, which crosses the limit at the very last one.
  settings = Settings { smallest_shift: 2.0, warm_up: 2, limit: :fixed(2.0 * F64(pairs) - 0.25) }
  var detector = Detector.new(settings)
  for _ in 0..2 { _ = detector.add(-5000.0) }

  var alarms = List<Alarm>()
  for _ in 0..pairs {
    alarms += feed(edit detector, [-5000.0 + sign * 1.5, none, -5000.0 + sign * 2.5]).alarms
  }

  expect alarms == [
    Alarm {
      direction,
      start: 2,
      position: 1 + 3 * pairs,
      old_level: -5000.0,
      shift: sign * 2.0,
      mean: -5000.0 + sign * 2.0,
    },
  ]
  expect alarms[0].new_level() == -5000.0 + sign * 2.0
}

// The margin for rounding

test "a total that's zero in the user's decimals starts no run" {
  // As floats, 500.1 - 500.0 is a little more than the 0.1 that's forgiven.
  weights = List.filled(100, 500.0) + List.filled(1000, 500.1) + [500.4]
  [alarm] = find_shifts(weights, Settings { smallest_shift: 0.2 }) else panic("one alarm")
  expect alarm.start == 1100 and alarm.new_level() == 500.4
}

test "a total that only reaches the limit in the user's decimals hasn't crossed it" {
  settings = Settings { smallest_shift: 0.2, warm_up: 2, limit: :fixed(0.2) }
  expect find_shifts([500.0, 500.0, each(500.3, 499.7)], settings).is_empty()
}

test "only a millionth of the smallest shift is taken for rounding" {
  (direction, sign) = each((Direction.up, 1.0), (Direction.down, -1.0))
  (excess, is_evidence) = each((1.9e-6, false), (2.1e-6, true))

  var near_zero = warmed_up(kept(brief), level: 10.0)
  var near_limit = warmed_up(kept(brief), level: 10.0)
  _ = near_zero.add(10.0 + sign * (1.0 + excess))
  expect (near_zero.total(direction) > 0.0) == is_evidence
  expect (near_limit.add(10.0 + sign * (5.0 + excess)) is not none) == is_evidence
}

// After an alarm

test "after relearning, a shift is reported once, and the next is measured from its level" {
  var detector = warmed_up(brief, level: 10.0)
  expect feed(edit detector, [14.0, 14.0, 14.0, 14.0, 14.0, 14.0, 10.0, 10.0]).alarms
    == [moved(2, 3, from: 10.0, to: 14.0), moved(8, 9, from: 14.0, to: 10.0)]
}

test "against a kept baseline, the alarm repeats until the shift is over" {
  var detector = warmed_up(kept(brief), level: 10.0)
  expect feed(edit detector, [14.0, 14.0, 14.0, 14.0, 10.0, 10.0, 10.0]).alarms
    == [moved(2, 3, from: 10.0, to: 14.0), moved(4, 5, from: 10.0, to: 14.0)]
}

test "relearn forgets everything but the position" {
  var detector = warmed_up(kept(brief), level: 10.0)
  _ = detector.add(14.0)
  detector.relearn()
  expect detector.baseline() is none and detector.warm_up_left() == 2
  expect detector.total(:up) == 0.0 and detector.position == 3

  expect feed(edit detector, [50.0, 52.0]).alarms.is_empty()
  expect detector.baseline()?.level == 51.0
}

// Searches

test "a whole series can be searched at once" {
  settings = Settings { smallest_shift: 2.0, warm_up: 2 }
  expect find_shifts([10.0, 10.0, 10.0, 12.0, 12.0, 12.0, 12.0], settings)
    == [moved(3, 5, from: 10.0, to: 12.0)]

  expect find_shifts_with_gaps([10.0, none, 10.0, 8.0, none, 8.0, 8.0], settings)
    == [moved(3, 6, from: 10.0, to: 8.0)]
}

test "a search returns every alarm, in order" {
  readings = [0.0, 0.0, 6.0, 6.0, 6.0, 0.0, 0.0, 0.0, -4.0, -4.0]
  expected = [
    moved(2, 2, from: 0.0, to: 6.0),
    moved(5, 5, from: 6.0, to: 0.0),
    moved(8, 9, from: 0.0, to: -4.0),
  ]

  expect find_shifts(readings, brief) == expected
  expect find_shifts_with_gaps(readings.map(value => some(value)) + [none], brief) == expected
}

test "a search fails at a bad setting, or at the first bad reading" {
  expect find_shifts([], Settings { smallest_shift: 0.0 }) fails BadSetting.smallest_shift
  expect find_shifts([1.0, F64.nan(), 1e200], Settings { smallest_shift: 1.0 }) fails BadReading {
    position: 1,
  }
}

test "a series that's all warm-up isn't called steady" {
  settings = Settings { smallest_shift: 1.0, warm_up: 2 }
  expect find_shifts([], settings) fails TooShort { readings: 0, warm_up: 2 }
  expect find_shifts_with_gaps([1.0, 1.0, none], settings) fails TooShort {
    readings: 2,
    warm_up: 2,
  }

  expect find_shifts([1.0, 1.0, 1.0], settings).is_empty()
  expect "{TooShort { readings: 80, warm_up: 100 }}"
    == "the series has 80 readings, and warm_up takes 100"
}

test "a series that ends in a later warm-up isn't too short, but a bad reading there fails it" {
  readings = steady(jars) + [510.0, 0.0, 0.0]
  expect search(readings, jars) == Findings { alarms: [moved(4, 4, to: 510.0)], set_aside: [] }
  expect search(readings + [F64.infinity()], jars) fails BadReading { position: 7 }
}
