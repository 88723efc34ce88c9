// Worked examples of the setting for wild readings.
import cusum { Alarm, BadSetting, Detector, Findings, Settings, Wild }
import ./helpers { Seen, baseline_of, feed, ignoring_two, kept, moved, steady, warmed_up }

// This warm-up has one middle reading. A steady one takes positions 0 to 4.
const odd_warm_up = Settings { ..ignoring_two, warm_up: 5 }

// The setting

test "the setting is off by default, and its longest burst is 3" {
  expect Settings { smallest_shift: 1.0 }.wild is none
  expect Wild { distance: 20.0 }.longest_burst == 3
}

test "a distance and a longest burst are accepted to the ends of their ranges" {
  wild = Wild { distance: each(2.0, 1e100), longest_burst: each(1, Int.max_value()) }
  settings = Settings { ..odd_warm_up, wild, warm_up: each(2, Int.max_value()) }
  expect Detector.new(settings).settings == settings
}

test "a bad distance is refused" {
  distance = each(1.9, 0.0, -20.0, 1e101, F64.nan(), F64.infinity())
  expect Detector.new(Settings { ..odd_warm_up, wild: Wild { distance } }) fails :distance
  expect "{BadSetting.distance}" == "wild.distance must be from smallest_shift to 1e+100"
}

test "a bad longest burst is refused" {
  wild = Wild { distance: 20.0, longest_burst: each(0, -1, Int.min_value()) }
  expect Detector.new(Settings { ..odd_warm_up, wild }) fails :longest_burst
  expect "{BadSetting.longest_burst}" == "wild.longest_burst must be at least 1"
}

test "without the setting, a wild reading raises an alarm and isn't set aside" {
  var detector = warmed_up(Settings { ..odd_warm_up, wild: none })
  expect feed(edit detector, [0.0]) == Seen { alarms: [moved(5, 5, to: 0.0)] }
}

test "the example of wild readings in README.md finds what it says" {
  settings = Settings { smallest_shift: 2.0, warm_up: 5, wild: Wild { distance: 20.0 } }
  weights = [499.0, 0.0, 501.0, 500.0, 500.0, 0.0, 500.0, 530.0, 530.0, 530.0, 530.0]
  found = cusum.search(weights, settings)
  expect "{found.set_aside}" == "[1, 5]" and found.alarms == [moved(7, 10, to: 530.0)]
}

// During a warm-up

test "a warm-up sets aside its wild readings, and learns from the rest" {
  var detector = Detector.new(odd_warm_up)
  expect feed(edit detector, [499.0, 0.0, 501.0, 500.0, 9000.0]) == Seen { listed: [(4, [1, 4])] }
  expect detector.baseline()?.level == 500.0 and detector.baseline()?.noise == 1.0
  expect feed(edit detector, [503.0, 503.0, 503.0]) == Seen { alarms: [moved(5, 7, to: 503.0)] }
}

test "the median of an even count is the lower middle reading" {
  var detector = Detector.new(ignoring_two)
  expect feed(edit detector, [480.0, 500.0, 505.0, 521.0]) == Seen { listed: [(3, [3])] }
  expect detector.baseline()?.level == 495.0
}

test "a warm-up sets none aside if half or more are far" {
  var half = Detector.new(ignoring_two), more = Detector.new(odd_warm_up)
  expect feed(edit half, [100.0, 500.0, 100.0, 500.0]) == Seen {}
  expect feed(edit more, [100.0, 500.0, 900.0, 500.0, 0.0]) == Seen {}
  expect half.baseline()?.level == 300.0 and more.baseline()?.level == 400.0
}

test "the limit comes from the rest of a warm-up, however wild the first reading was" {
  var detector = Detector.new(Settings { ..ignoring_two, limit: :false_alarm_every(10_000) })
  readings: List<F64?> = [none, each(9.9e37, -1e100), 8.0, none, 10.0, 12.0]
  expect feed(edit detector, readings) == Seen { listed: [(5, [1])] }

  baseline = baseline_of(detector)
  expect baseline.level == 10.0 and baseline.noise == 2.0
  expect baseline.limit.is_near(19.806975, 1e-6)
}

test "an unfinished warm-up sets none aside, and leaves nothing for the next" {
  var detector = Detector.new(odd_warm_up)
  expect feed(edit detector, [499.0, 0.0, 501.0, 500.0]) == Seen {}
  detector.relearn()
  expect detector.set_aside.is_empty()
  expect feed(edit detector, [7.0, 7.0, 500.0, 7.0, 7.0]) == Seen { listed: [(8, [6])] }
  expect detector.baseline()?.level == 7.0
}

test "the list outlasts a refused reading, but not a missing one or a request to relearn" {
  var detector = Detector.new(odd_warm_up)
  _ = feed(edit detector, [499.0, 0.0, 501.0, 500.0, 500.0])
  expect detector.add(F64.nan()) fails cusum.BadReading { position: 5 }
  expect detector.set_aside == [1]

  if each(true, false) { _ = detector.add(none) } else { detector.relearn() }
  expect detector.set_aside.is_empty()
}

test "a jump late in a warm-up is reported from the warm-up's end" {
  readings = [499.0, 501.0, 500.0, 530.0, 530.0, 530.0, 530.0, 530.0]
  expect cusum.search(readings, odd_warm_up)
    == Findings { alarms: [moved(5, 7, to: 530.0)], set_aside: [3, 4] }
}

// Short bursts

test "a short burst inside a run is set aside, and changes no total" {
  var detector = warmed_up(odd_warm_up)
  readings: List<F64?> = [503.0, 0.0, none, 0.0]
  for reading in readings {
    expect feed(edit detector, [reading]) == Seen {}
    expect detector.total(:up) == 2.0 and detector.total(:down) == 0.0
  }

  expect feed(edit detector, [503.0, 503.0])
    == Seen { alarms: [moved(5, 10, to: 503.0)], listed: [(9, [6, 8])] }
}

test "a far reading on the other side begins a new burst, and one at the distance isn't far" {
  var detector = warmed_up(odd_warm_up)
  expect feed(edit detector, [530.0, 530.0, 470.0, 470.0, 500.0, 520.0])
    == Seen { alarms: [moved(10, 10, to: 520.0)], listed: [(7, [5, 6]), (9, [7, 8])] }
}

test "a reading is far only if it's beyond the distance by a millionth of the smallest shift" {
  (excess, is_far) = each((1.9e-6, false), (2.1e-6, true))
  value = 500.0 + each(1.0, -1.0) * (20.0 + excess)
  var watching = warmed_up(odd_warm_up), learning = Detector.new(odd_warm_up)
  expect (watching.add(value) is none) == is_far
  expect feed(edit learning, [500.0, value, 500.0, 500.0, 500.0]).listed.size == Int(is_far)
}

test "a reading that ends a burst and raises an alarm still lists the burst" {
  var detector = warmed_up(odd_warm_up)
  expect feed(edit detector, [0.0, 510.0])
    == Seen { alarms: [moved(6, 6, to: 510.0)], listed: [(6, [5])] }
}

test "a refused reading neither lengthens nor ends a burst" {
  var detector = warmed_up(odd_warm_up)
  for _ in 0..2 {
    expect detector.add(530.0) is none
    before = copy detector
    expect detector.add(1e101) fails cusum.BadReading { .. }
    expect detector == before
  }

  expect detector.add(530.0) == moved(5, 7, to: 530.0)
}

test "wild readings that alternate with ordinary ones are listed, but raise no alarm" {
  readings = steady(odd_warm_up) + [530.0, 500.0, 530.0, 500.0, 530.0, 500.0, 530.0]
  expect cusum.search(readings, odd_warm_up) == Findings { alarms: [], set_aside: [5, 7, 9, 11] }
}

test "short bursts that alternate between the sides are all set aside" {
  readings = steady(odd_warm_up) + [530.0, 530.0, 470.0, 530.0, 500.0]
  expect cusum.search(readings, odd_warm_up) == Findings { alarms: [], set_aside: [5, 6, 7, 8] }
}

// Real jumps

test "a longer burst is a real jump, and all of it counts" {
  // Only with the first reading does the burst cross the higher limit.
  (limit, to) = each((5.0, 530.0), (87.0, 523.0))
  var detector = warmed_up(Settings { ..odd_warm_up, limit: :fixed(limit) })
  expect feed(edit detector, [502.0, 530.0, none, 530.0, 530.0])
    == Seen { alarms: [moved(5, 9, to: to)] }
}

test "a jump that hasn't crossed the limit yet shows in the total" {
  var detector = warmed_up(Settings { ..odd_warm_up, limit: :fixed(100.0) })
  for total in [0.0, 0.0, 87.0] {
    expect detector.add(530.0) is none and detector.total(:up) == total
  }

  expect feed(edit detector, [530.0]) == Seen { alarms: [moved(5, 8, to: 530.0)] }
}

test "against a kept baseline, the rest of a jump counts at once" {
  var detector = warmed_up(kept(odd_warm_up))
  expect feed(edit detector, [530.0, 530.0, 530.0, 530.0, 500.0, 530.0])
    == Seen { alarms: [moved(5, 7, to: 530.0), moved(8, 8, to: 530.0)] }

  detector.relearn()
  expect detector.set_aside == [10]
  detector.relearn()
  expect detector.set_aside.is_empty()
}

test "a wild reading in a real jump gives the alarms that a missing one would" {
  settings = each(kept(odd_warm_up), Settings { ..odd_warm_up, limit: :fixed(100.0) })
  var wild = warmed_up(settings), missing = warmed_up(settings)
  seen = feed(edit wild, [530.0, 530.0, 530.0, 0.0, 530.0, 530.0, 530.0])
  expect seen.alarms == feed(edit missing, [530.0, 530.0, 530.0, none, 530.0, 530.0, 530.0]).alarms
  expect seen.alarms.any(alarm => alarm.position == 9) and seen.listed == [(9, [8])]
}

test "a short burst on the other side is set aside, and doesn't end a jump" {
  readings = [499.0, 501.0, 499.0, 501.0, 500.0, 530.0, 530.0, 530.0, 0.0, 530.0]
  expect cusum.search(readings, kept(odd_warm_up))
    == Findings { alarms: [moved(5, 7, to: 530.0), moved(9, 9, to: 530.0)], set_aside: [8] }
}

test "a jump to the other side ends a jump" {
  var detector = warmed_up(kept(odd_warm_up))
  seen = feed(edit detector, [530.0, 530.0, 530.0, 470.0, 470.0, 470.0, 530.0, 500.0])
  expect seen.alarms.map(alarm => (alarm.start, alarm.position)) == [(5, 7), (8, 10)]
  expect seen.listed == [(12, [11])]
}

test "a new warm-up ends a jump" {
  var detector = warmed_up(odd_warm_up)
  expect feed(edit detector, List.filled(8, some(530.0))).alarms == [moved(5, 7, to: 530.0)]
  expect feed(edit detector, [560.0, 530.0]) == Seen { listed: [(14, [13])] }
}

// Searches

test "a search lists what it set aside, and what was held when the series ended" {
  readings = steady(odd_warm_up) + [530.0, 530.0, 530.0, 530.0, 500.0, 530.0]
  alarms: List<Alarm> = [moved(5, 7, to: 530.0), moved(8, 8, to: 530.0)]
  expect cusum.search(readings, kept(odd_warm_up)) == Findings { alarms, set_aside: [10] }
  expect cusum.find_shifts(readings, kept(odd_warm_up)) == alarms
}

test "a search with gaps lists warm-ups and bursts in order, but not an unfinished warm-up" {
  readings: List<F64?> = [
    499.0,
    0.0,
    none,
    501.0,
    500.0,
    500.0,
    0.0,
    none,
    503.0,
    503.0,
    503.0,
    503.0,
    0.0,
    503.0,
  ]
  alarms: List<Alarm> = [moved(8, 10, to: 503.0)]
  expect cusum.search_with_gaps(readings, odd_warm_up) == Findings { alarms, set_aside: [1, 6] }
  expect cusum.find_shifts_with_gaps(readings, odd_warm_up) == alarms
}

test "a series is too short only if the warm-up takes all of it" {
  expect cusum.search(steady(odd_warm_up), odd_warm_up) fails cusum.TooShort {
    readings: 5,
    warm_up: 5,
  }

  expect cusum.search(steady(odd_warm_up) + [0.0], odd_warm_up)
    == Findings { alarms: [], set_aside: [5] }
}
