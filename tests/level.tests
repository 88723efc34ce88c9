// Worked examples of giving the baseline a new level.
import cusum { Alarm, Baseline, Detector, LevelRefusal, Settings }
import ./helpers {
  Seen, baseline_of, feed, ignoring_three, ignoring_two, jars, kept, moved, warmed_up,
}

// It has just raised an alarm at position 6, which began a warm-up unless the baseline is kept.
fn after_alarm(settings: Settings = jars) -> Detector {
  var detector = warmed_up(settings)
  expect feed(edit detector, [503.0, 503.0, 503.0]).alarms == [moved(4, 6, to: 503.0)]
  detector
}

// A new level

test "a changeover keeps the noise and the limit, and needs no warm-up" {
  var detector = warmed_up(jars)
  _ = detector.add(500.0)
  detector.set_level(250.0)

  baseline = baseline_of(detector)
  expect baseline.level == 250.0 and baseline.noise.is_near(1.1547, 5e-5) and baseline.limit == 5.0
  expect detector.warm_up_left() == 0 and detector.position == 5 and detector.settings == jars
  expect feed(edit detector, [250.0, 251.0, 249.0]) == Seen {}
}

test "a filler that was set wrong is caught, and the next warm-up learns its own level" {
  var detector = warmed_up(jars)
  detector.set_level(250.0)
  expect feed(edit detector, [253.0, 253.0, 253.0]).alarms == [moved(4, 6, from: 250.0, to: 253.0)]

  expect detector.warm_up_left() == 4
  expect feed(edit detector, [252.0, 254.0, 252.0, 254.0]) == Seen {}
  expect baseline_of(detector).level == 253.0
}

test "a shift whose exact level is given isn't reported again, and the next is measured from it" {
  var detector = warmed_up(kept(jars))
  expect feed(edit detector, [503.0, 503.0, 503.0]).alarms == [moved(4, 6, to: 503.0)]

  detector.set_level(503.0)
  expect feed(edit detector, [503.0, 503.0, 507.0, 507.0]).alarms
    == [moved(9, 10, from: 503.0, to: 507.0)]
}

test "a limit that was worked out stays, even by way of the largest level" {
  var detector = warmed_up(Settings { smallest_shift: 2.0, warm_up: 4 })
  learned = baseline_of(detector)
  expect learned.noise.is_near(1.1547, 5e-5) and learned.limit.is_near(6.6023, 5e-5)

  for level in [each(1e100, -1e100), -40.0] {
    detector.set_level(level)
    expect detector.baseline() == Baseline { ..learned, level }
  }

  expect feed(edit detector, [-45.0, none, -45.0]).alarms == [moved(4, 6, from: -40.0, to: -45.0)]
}

test "a new level is taken exactly, to the last bit" {
  var detector = warmed_up(jars)
  level = each(250.00000000000003, 5e-324, 0.0, -0.0)
  detector.set_level(level)
  expect baseline_of(detector).level.bits() == level.bits()
}

test "evidence against the old level is no part of an alarm against the new one" {
  var detector = warmed_up(jars)
  sign = each(1.0, -1.0)
  (before, after) = (500.0 + sign * 3.0, 250.0 + sign * 3.0)
  expect feed(edit detector, [before, before]) == Seen {}

  detector.set_level(250.0)
  expect detector.total(:up) == 0.0 and detector.total(:down) == 0.0
  expect feed(edit detector, [after, after, after]).alarms == [moved(6, 8, from: 250.0, to: after)]
}

test "a stray jar of the old size is far from the new level" {
  var detector = warmed_up(ignoring_three)
  detector.set_level(250.0)
  expect feed(edit detector, [250.0, 500.0, 250.0]) == Seen { listed: [(6, [5])] }
}

test "a new level sets aside the readings that are held, and lists them once" {
  var detector = warmed_up(kept(ignoring_two))
  expect feed(edit detector, [530.0, none, 530.0]) == Seen {}
  detector.set_level(250.0)
  expect detector.set_aside == [4, 6]

  // This is far on the same side, but begins a burst of its own.
  expect feed(edit detector, [530.0]) == Seen {}
  detector.set_level(260.0)
  expect detector.set_aside == [7]
  detector.set_level(each(260.0, 270.0))
  expect detector.set_aside.is_empty()
}

test "a new level ends a jump" {
  var detector = warmed_up(kept(ignoring_two))
  expect feed(edit detector, [530.0, 530.0, 530.0]).alarms == [moved(4, 6, to: 530.0)]

  // The line is known to have changed over to 530 g.
  detector.set_level(530.0)
  expect feed(edit detector, [560.0, 530.0]) == Seen { listed: [(8, [7])] }
}

test "a new level every few readings hides even a jump, as README.md warns" {
  var detector = warmed_up(kept(ignoring_two))
  for level in [500.3, 500.0, 500.3, 500.0] {
    expect feed(edit detector, [0.0, 0.0]) == Seen {}
    detector.set_level(level)
    expect detector.set_aside == [detector.position - 2, detector.position - 1]
  }
}

// A level near the baseline's

test "a level is new only if it's beyond a tenth of the smallest shift by a millionth of it" {
  var detector = warmed_up(jars)
  (excess, is_new) = each((-0.2, false), (1.9e-6, false), (2.1e-6, true))
  level = 500.0 + each(1.0, -1.0) * (0.2 + excess)
  detector.set_level(level)
  expect baseline_of(detector).level == if is_new { level } else { 500.0 }
}

test "a level that's just a tenth of the smallest shift away keeps the evidence" {
  var detector = warmed_up(jars)
  _ = feed(edit detector, [503.0, 503.0])
  detector.set_level(500.2)
  expect feed(edit detector, [503.0]).alarms == [moved(4, 6, to: 503.0)]
}

test "a level is compared with the baseline's, and not with the last one that was given" {
  var detector = warmed_up(jars)
  _ = feed(edit detector, [503.0, 503.0])
  detector.set_level(500.15)
  expect baseline_of(detector).level == 500.0 and detector.total(:up) == 4.0

  detector.set_level(500.3)
  expect baseline_of(detector).level == 500.3
  expect detector.total(:up) == 0.0 and detector.total(:down) == 0.0
}

test "giving the same level before every reading hides neither a small shift nor a jump" {
  var told = warmed_up(kept(ignoring_two))
  var left_alone = warmed_up(kept(ignoring_two))
  var alarms = List<Alarm>()
  for value in [503.0, 503.0, 503.0, 530.0, 530.0, 530.0, 530.0, 0.0, 500.0] {
    told.set_level(500.0)
    seen = feed(edit told, [value])
    expect seen == feed(edit left_alone, [value])
    alarms += seen.alarms
  }

  expect alarms.map(alarm => (alarm.start, alarm.position)) == [(4, 6), (7, 9), (10, 10)]
}

test "giving 0 and -0 by turns doesn't hide a shift" {
  var detector = warmed_up(jars, level: 0.0), alarms = List<Alarm>()
  for level in [0.0, -0.0, 0.0] {
    detector.set_level(level)
    alarms += feed(edit detector, [3.0]).alarms
  }

  expect alarms == [moved(4, 6, from: 0.0, to: 3.0)]
}

test "a target that creeps doesn't hide empty jars" {
  var detector = warmed_up(ignoring_three)
  var alarms = List<Alarm>()
  for level in [500.001, 500.002, 500.003, 500.004] {
    detector.set_level(level)
    expect detector.set_aside.is_empty()
    seen = feed(edit detector, [0.0])
    expect seen.listed.is_empty()
    alarms += seen.alarms
  }

  expect alarms == [moved(4, 7, to: 0.0)]
}

test "a target that creeps a long way moves the baseline, and still doesn't hide empty jars" {
  var detector = warmed_up(kept(ignoring_two)), alarms = List<Alarm>()
  for jar in 1..=1000 {
    detector.set_level(500.0 + 0.001 * F64(jar))
    expect detector.set_aside.is_empty()
    alarms += feed(edit detector, [0.0]).alarms
  }

  // Each of the five levels holds two jars before their jump is real, and the rest raise alarms.
  expect alarms.size == 990 and baseline_of(detector).level.is_near(500.804, 1e-9)
}

test "a near level just after an alarm leaves a kept baseline alone" {
  var detector = after_alarm(kept(jars))
  detector.set_level(500.1)
  expect baseline_of(detector).level == 500.0
  expect feed(edit detector, [503.0, 503.0, 503.0]).alarms == [moved(7, 9, to: 503.0)]
}

test "a downward jump outlasts a near level, but not a new one" {
  var detector = warmed_up(Settings { ..ignoring_three, limit: :fixed(200.0) })
  expect feed(edit detector, [502.0, 502.0, 470.0, 470.0, 470.0]) == Seen {}
  expect detector.total(:up) == 2.0 and detector.total(:down) == 0.0
  expect feed(edit detector, [470.0]) == Seen {}
  expect detector.total(:up) == 0.0 and detector.total(:down) == 116.0

  detector.set_level(499.9)
  expect detector.set_aside.is_empty() and feed(edit detector, [470.0]) == Seen {}
  expect detector.total(:down) == 145.0

  // This time the reading is held.
  detector.set_level(499.0)
  expect detector.set_aside.is_empty() and feed(edit detector, [470.0]) == Seen {}
  expect detector.total(:up) == 0.0 and detector.total(:down) == 0.0
}

// A level during a warm-up that an alarm began

test "a changeover soon after an alarm ends the warm-up, with the noise and limit from before" {
  var detector = warmed_up(Settings { smallest_shift: 2.0, warm_up: 4 })
  learned = baseline_of(detector)
  expect learned.noise.is_near(1.1547, 5e-5) and learned.limit.is_near(6.6023, 5e-5)
  expect feed(edit detector, [504.0, 504.0, 504.0]).alarms == [moved(4, 6, to: 504.0)]

  expect feed(edit detector, [510.0, 490.0]) == Seen {}
  detector.set_level(250.0)
  expect detector.baseline() == Baseline { ..learned, level: 250.0 }
  expect detector.warm_up_left() == 0 and detector.set_aside.is_empty()
  expect feed(edit detector, [254.0, 254.0, 254.0]).alarms == [moved(9, 11, from: 250.0, to: 254.0)]
}

test "a warm-up that an alarm began takes any good level exactly, however near the old one" {
  var detector = after_alarm()
  expect detector.set_level(F64.nan()) fails :bad_level
  expect detector.warm_up_left() == 4

  detector.set_level(500.1)
  expect baseline_of(detector).level == 500.1
}

test "a level that's near one that ended a warm-up keeps the evidence" {
  var detector = after_alarm()
  detector.set_level(500.1)
  expect feed(edit detector, [503.1]) == Seen {}
  detector.set_level(500.0)
  expect baseline_of(detector).level == 500.1 and detector.total(:up) == 2.0
  expect feed(edit detector, [503.1, 503.1]).alarms == [moved(7, 9, from: 500.1, to: 503.1)]
}

test "a level that ends a warm-up doesn't bring back the jump" {
  var detector = warmed_up(ignoring_three)
  expect feed(edit detector, [530.0, 530.0, 530.0, 530.0]).alarms == [moved(4, 7, to: 530.0)]
  detector.set_level(500.0)
  expect feed(edit detector, [530.0, 500.0]) == Seen { listed: [(9, [8])] }
}

test "a level is taken again once a warm-up that was asked for is over" {
  var detector = warmed_up(Settings { smallest_shift: 2.0, warm_up: 4 })
  detector.relearn()
  expect feed(edit detector, [248.0, 252.0, 248.0, 252.0, 300.0]).alarms
    == [moved(8, 8, from: 250.0, to: 300.0)]

  detector.set_level(500.0)
  baseline = baseline_of(detector)
  expect baseline.level == 500.0
  expect baseline.noise.is_near(2.3094, 5e-5) and baseline.limit.is_near(26.4093, 5e-5)
  expect feed(edit detector, [515.0, 515.0]).alarms == [moved(9, 10, to: 515.0)]
}

test "a warm-up that's ended early lists nothing, not even what its alarm set aside" {
  var detector = warmed_up(ignoring_two)
  expect feed(edit detector, [0.0, 510.0])
    == Seen { alarms: [moved(5, 5, to: 510.0)], listed: [(5, [4])] }

  forgotten: List<F64?> = each([], [510.0, 0.0, 510.0])
  _ = feed(edit detector, forgotten)
  detector.set_level(250.0)
  expect detector.set_aside.is_empty()
  expect feed(edit detector, [250.0, 250.0, 250.0, 250.0]) == Seen {}
}

test "a level gets the noise and the limit of the latest baseline, and not of an earlier one" {
  var detector = warmed_up(Settings { smallest_shift: 2.0, warm_up: 4 })
  expect detector.add(510.0) is not none
  _ = feed(edit detector, [501.0, 505.0, 501.0, 505.0])
  latest = baseline_of(detector)
  expect latest.noise.is_near(2.3094, 5e-5) and detector.add(600.0) is not none

  detector.set_level(250.0)
  expect detector.baseline() == Baseline { ..latest, level: 250.0 }
}

test "a program that gives its target before every reading never relearns" {
  var detector = warmed_up(jars), alarms = List<Alarm>()
  for _ in 0..9 {
    detector.set_level(500.0)
    alarms += feed(edit detector, [503.0]).alarms
  }

  expect alarms == [4, 7, 10].map(start => moved(start, start + 2, to: 503.0))
}

// Refusals

test "a level is refused during the first warm-up, which carries on" {
  var detector = Detector.new(jars)
  _ = feed(edit detector, [499.0, 501.0])
  expect detector.set_level(250.0) fails :no_baseline
  expect detector.set_level(F64.nan()) fails :bad_level

  expect detector.warm_up_left() == 2
  _ = feed(edit detector, [499.0, 501.0])
  expect baseline_of(detector).level == 500.0
}

test "a warm-up that was asked for refuses a level, even just after an alarm" {
  var detector = after_alarm()
  detector.relearn()
  expect detector.set_level(250.0) fails :no_baseline
}

test "a bad level is refused" {
  var detector = warmed_up(jars)
  just_over = F64.from_bits(cusum.max_magnitude.bits() + 1)
  bad = each(F64.nan(), F64.infinity(), -F64.infinity(), -1e101, just_over, -just_over)
  expect detector.set_level(bad) fails :bad_level
  expect baseline_of(detector).level == 500.0 and detector.position == 4
}

test "a refusal leaves the totals, the held readings and the list of what was set aside" {
  var watching = warmed_up(kept(ignoring_two))
  _ = feed(edit watching, [503.0, 0.0, 530.0])
  before = copy watching
  expect watching.set_level(F64.nan()) fails :bad_level
  expect watching == before and watching.set_aside == [5]

  watching.relearn()
  expect watching.set_level(250.0) fails :no_baseline
  expect watching.set_aside == [6]
}

test "each refusal has a plain message" {
  expect "{LevelRefusal.bad_level}" == "the level must be a number from -1e+100 to 1e+100"
  expect "{LevelRefusal.no_baseline}"
    == "the level can't be set during a warm-up, since there's no baseline yet"
}
