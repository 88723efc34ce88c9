// What the whole-series calls have to return. They're proved against these plain versions, so
// don't share code between the two: one slip would then change both.
part of cusum

// Every alarm that a new detector raises when it's given the readings one by one, and every
// position that it sets aside or is left holding.
fn plain_search_with_gaps(readings: [F64?], settings: Settings) -> Findings
    fails BadSetting | BadReading | TooShort {
  // The other claims, and the comparison with the real calls, only cover calls that return.
  claim never panics
  claim terminates

  // A series that can be searched is never refused, and no other gets a list of alarms.
  claim succeeds
    == (settings.are_good()
      and readings.all(is_usable)
      and readings.count(reading => reading is not none) > settings.warm_up)

  // A failure points at what's wrong: a bad setting, or else the first bad reading, or else the
  // size.
  claim if fails problem {
    match problem {
      BadSetting(setting) => not settings.is_good(setting)
      BadReading(bad) => settings.are_good()
        and 0 <= bad.position < readings.size
        and readings[..bad.position].all(is_usable)
        and not is_usable(readings[bad.position])
      TooShort(short) => settings.are_good()
        and readings.all(is_usable)
        and short.readings == readings.count(reading => reading is not none)
        and short.warm_up == settings.warm_up
    }
  }

  // An alarm can be looked up in the series, and no reading is blamed for two alarms.
  claim if succeeds { are_apart(result.alarms, readings) }

  // So can what was set aside, and none is listed twice. Without the setting, there's none.
  claim if succeeds { are_numbers_in_order(result.set_aside, readings) }
  claim if succeeds and settings.wild is none { result.set_aside.is_empty() }

  var detector = Detector.new(settings), alarms = List<Alarm>(), set_aside = List<Int>()
  for at, reading in readings {
    invariant detector.position == at
    invariant every alarm in alarms { alarm.position < at }

    // A run that's under way began after the last alarm, so an alarm for it keeps them apart.
    invariant are_apart(alarms, readings)
    invariant every direction: Direction {
      begins_after(alarms, detector, direction, with_held: false, readings[..at])
    }

    invariant every direction: Direction {
      begins_after(alarms, detector, direction, with_held: true, readings[..at])
    }

    invariant if settings.wild is none { set_aside.is_empty() }
    invariant are_numbers_in_order(set_aside + detector.held(), readings[..at])
    invariant are_numbers_in_order(set_aside + positions_of(detector.stored()), readings[..at])

    spec before = detector
    if detector.add_safely(reading) is some(alarm) { alarms.push(alarm) }
    proof if reading is some(value) and before.baseline() is none and settings.wild is not none {
      all = before.stored() + [Reading { position: at, value }]
      prove positions_of(all) == positions_of(before.stored()) + [at]
      if detector.baseline() is not none {
        sifting_keeps_order(detector, all, set_aside, readings[..at + 1])
      }
    }

    if not detector.set_aside.is_empty() { set_aside.extend(detector.set_aside) }
  }

  detector.relearn()
  set_aside.extend(detector.set_aside)

  count = readings.count(reading => reading is not none)
  if count <= settings.warm_up { fail TooShort { readings: count, warm_up: settings.warm_up } }
  Findings { alarms, set_aside }
}

// Both versions call add_safely, so this shows that it does just what the public add does. The
// claim goes this way round since add can panic, which would leave the comparison with a caveat.
fn Detector.plain_add(edit self, reading: F64?) -> Alarm? fails BadReading {
  require @position < Int.max_value()

  claim same as Detector.add_safely

  @add(reading)
}

fn plain_search(readings: [F64], settings: Settings) -> Findings
    fails BadSetting | BadReading | TooShort {
  plain_search_with_gaps(readings.map(value => some(value)), settings)
}

fn plain_find_shifts_with_gaps(readings: [F64?], settings: Settings) -> List<Alarm>
    fails BadSetting | BadReading | TooShort {
  plain_search_with_gaps(readings, settings).alarms
}

fn plain_find_shifts(readings: [F64], settings: Settings) -> List<Alarm>
    fails BadSetting | BadReading | TooShort {
  plain_search(readings, settings).alarms
}

// Each alarm's run begins and ends at a reading that isn't missing, and comes after the last one's.
spec fn are_apart(alarms: [Alarm], readings: [F64?]) -> Bool {
  every i, alarm in alarms {
    0 <= alarm.start <= alarm.position < readings.size
      and readings[alarm.start] is not none
      and readings[alarm.position] is not none
      and (i == 0 or alarms[i - 1].position < alarm.start)
  }
}

spec fn begins_after(
  alarms: [Alarm],
  detector: Detector,
  direction: Direction,
  with_held: Bool,
  readings: [F64?],
) -> Bool {
  start = detector.run_start(direction, with_held)
  if detector.run_total(direction, with_held) > 0.0 {
    0 <= start < readings.size
      and readings[start] is not none
      and every alarm in alarms { alarm.position < start }
  }
}

// Each position has a reading that isn't missing, and comes after the one before.
internal spec fn are_numbers_in_order(positions: [Int], readings: [F64?]) -> Bool {
  every j, position in positions {
    0 <= position < readings.size
      and readings[position] is not none
      and every i in 0..j { positions[i] < position }
  }
}
