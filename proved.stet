// Laws about many calls, each stated on a function that makes them:
//
// - history: whatever the steps, each alarm's start and estimate are right, and no reading is lost.
// - with_blanks: readings that are set aside give the alarms that missing ones would.
// - after_near_level: a level that's near the baseline's changes no later alarm.
// - changeover: a level leaves the line watched, whatever alarms came before.
// - lasting_jump: a burst that's too long to ignore counts in full.
// - learned_from: a baseline comes from its warm-up's readings, but for the wild ones.
//
// Their terms are defined in terms/, and the lemmas behind them are in proofs/. The package's users
// can't import this file.
import ./cusum {
  Alarm, Baseline, Detector, Direction, Reading, Settings, are_numbers_in_order, is_usable,
  max_list_size, median_of, sift,
}
import ./src/mean { Mean }
import ./src/tally { Tally }
import ./src/warm_up { WarmUp }

part terms/history, terms/readings
part proofs/learning, proofs/missing, proofs/rounding, proofs/runs

pub type Step = add(F64?) | relearn | set_level(F64)

pub data History {
  // What the caller gave, and got back, at each position.
  readings: List<F64?>,
  alarms: List<Alarm?>,
  // The positions that were listed as set aside after a warm-up, and then any that are still held.
  uncounted: List<Int>,
  entries: ProofOnly<List<Entry>>,
}

// Takes any steps with a new detector, and records what happens to one side.
pub fn history(settings: Settings, steps: [Step], direction: Direction) -> History {
  // The start is exactly the first counted reading after that side's total was last zero.
  claim if succeeds { starts_are_exact(result.entries, direction) }

  // The shift and the new level are means over all the readings that `measured` gives, and no
  // others.
  claim if succeeds { every_estimate(result.entries, settings, direction, is_mean) }

  // So they're what a user would get by adding up those readings and dividing.
  claim if succeeds {
    every_estimate(result.entries, settings, direction, is_near_mean)
  }

  // Each number is counted once, or else listed once or still held.
  claim if succeeds {
    accounts_for(result.entries, result.readings, result.alarms, result.uncounted)
      and are_numbers_in_order(result.uncounted, result.readings)
  }

  claim if succeeds and settings.wild is none { result.uncounted.is_empty() }

  // Only bad settings make this fail, and only a refused reading is left out.
  claim succeeds == settings.are_good()
  claim if succeeds { result.entries.size == steps.count(takes_a_position) }

  var detector = Detector.new(settings)
  var readings = List<F64?>(), alarms = List<Alarm?>(), listed = List<Int>()

  // The second list is the same as the first, except that any held readings have counted.
  spec var entries: [Entry] = []
  spec var if_real: [Entry] = []
  for at, step in steps {
    invariant entries.size
      == if_real.size
      == detector.position
      == steps[..at].count(takes_a_position)
    invariant explains(entries, detector, direction, with_held: false)
    invariant explains(if_real, detector, direction, with_held: true)
    invariant explains_held(if_real, detector, direction)
    invariant accounts_for(entries, readings, alarms, listed + detector.held())
    invariant accounts_for(if_real, readings, alarms, listed)
    invariant are_numbers_in_order(listed + detector.held(), readings)
    invariant if settings.wild is none { listed.is_empty() }

    spec before = detector
    match step {
      :add(reading) => {
        is_watching = detector.baseline() is not none
        alarm = detector.add(reading) catch _ { continue }
        spec with_held = before.lengthens_burst(reading)
        spec is_held = before.holds(reading)
        spec earlier = if with_held or reading is none { if_real } else { entries }

        proof if reading is some(value) {
          lengthening_a_burst(earlier, before, value, alarm, direction, with_held)
          counting_a_reading(earlier, before, detector, value, alarm, direction, with_held, is_held)
        } else {
          skipping_a_position(if_real, before, detector, direction, true)
        }

        proof if is_held or reading is none {
          skipping_a_position(entries, before, detector, direction, false)
        }

        spec if_real =
          earlier + [entry_for(before, reading, alarm, direction, with_held or reading is none)]
        spec entries = if is_held or reading is none {
          entries + [entry_for(before, none, none, direction, false)]
        } else {
          if_real
        }

        readings.push(reading)
        alarms.push(alarm)
        if is_watching { listed.extend(detector.set_aside) }
      }
      :relearn => {
        detector.relearn()
        listed.extend(detector.set_aside)
        spec if_real = entries
      }
      :set_level(level) => {
        detector.set_level(level) catch _ { continue }
        listed.extend(detector.set_aside)
        spec if_real = if detector.held().is_empty() { entries } else { if_real }
      }
    }
  }

  proof estimates_are_near(entries, settings, direction)
  detector.relearn()
  History { readings, alarms, uncounted: listed + detector.set_aside, entries: proof_only(entries) }
}

pub data Comparison {
  alarms: List<Alarm?>,
  alarms_if_missing: List<Alarm?>,
  // The positions that the first detector set aside after a warm-up, or was left holding.
  set_aside: List<Int>,
}

// Takes the same steps with two new detectors, but gives the second none at the blanked positions.
pub fn with_blanks(settings: Settings, steps: [Step], blanked: [Int]) -> Comparison {
  // If those are the ones that are set aside, the two raise exactly the same alarms.
  claim if succeeds
      and every p in 0..result.alarms.size { blanked.has(p) == result.set_aside.has(p) } {
    identical(result.alarms, result.alarms_if_missing)
  }

  claim succeeds == settings.are_good()
  claim if succeeds { result.alarms.size == steps.count(takes_a_position) }

  var wild = Detector.new(settings), missing = Detector.new(settings)
  var alarms = List<Alarm?>(), alarms_if_missing = List<Alarm?>(), listed = List<Int>()
  for at, step in steps {
    invariant alarms.size
      == wild.position
      == missing.position
      == steps[..at].count(takes_a_position)
    invariant identical(wild.settings, missing.settings)
    invariant lists_before_held(listed, wild)
    invariant if may_be_blanked(blanked, listed, wild) {
      identical(alarms, alarms_if_missing) and shadows(missing, wild, blanked)
    }

    spec before = wild
    spec earlier = listed
    match step {
      :add(reading) => {
        if reading is some(value) and not (value.abs() <= 1e100) { continue }

        is_watching = wild.baseline() is not none
        (alarm, alarm_if_missing) = if blanked.has(wild.position) {
          (wild.add(reading), missing.add(none))
        } else {
          add_to_both(edit wild, edit missing, reading)
        }

        alarms.push(alarm)
        alarms_if_missing.push(alarm_if_missing)
        if is_watching { listed.extend(wild.set_aside) }
      }
      :relearn => {
        wild.relearn()
        missing.relearn()
        listed.extend(wild.set_aside)
      }
      :set_level(level) => {
        missing.set_level(level) catch _ {}
        wild.set_level(level) catch _ { continue }
        listed.extend(wild.set_aside)
      }
    }

    prove if may_be_blanked(blanked, listed, wild) { may_be_blanked(blanked, earlier, before) }
  }

  wild.relearn()
  Comparison { alarms, alarms_if_missing, set_aside: listed + wild.set_aside }
}

// Takes the same steps with two copies of a detector, whatever it has seen before, but first gives
// one of them a level that's near its baseline's. Returns the alarms of each.
pub fn after_near_level(
  detector: Detector,
  level: F64,
  steps: [Step],
) -> (List<Alarm?>, List<Alarm?>) {
  proved require detector.has_level_near(level)

  // That level changes no later alarm.
  claim identical(result.0, result.1)
  claim result.0.size == steps.size

  var told = copy detector, left_alone = copy detector
  told.set_level(level) catch _ {}

  var alarms = List<Alarm?>(), alarms_if_left_alone = List<Alarm?>()
  for step in steps {
    invariant told.is_like(left_alone) and identical(alarms, alarms_if_left_alone)

    alarms.push(take_step(edit told, step))
    alarms_if_left_alone.push(take_step(edit left_alone, step))
  }

  (alarms, alarms_if_left_alone)
}

// Takes any steps with a new detector, and then gives it a level. Returns the last baseline that
// the caller saw, unless they've asked for a warm-up since, and the baseline that they're left
// with.
pub fn changeover(settings: Settings, steps: [Step], level: F64) -> (Baseline?, Baseline?) {
  proved require is_usable(level)

  // Whatever alarms there were, the next reading is watched, with that baseline's noise and limit.
  // Only the first warm-up, or one that the caller asked for, carries on.
  claim succeeds == settings.are_good()
  claim if succeeds {
    if result.0 is some(last) {
      result.1 is some(now)
        and identical(now.noise, last.noise)
        and identical(now.limit, last.limit)
    } else {
      result.1 is none
    }
  }

  var detector = Detector.new(settings)
  var last_seen: Baseline? = none
  for step in steps {
    invariant identical(last_seen, detector.last_baseline())

    _ = take_step(edit detector, step)
    last_seen = if step is :relearn { none } else { detector.baseline() else last_seen }
  }

  detector.set_level(level) catch _ {}
  (last_seen, detector.baseline())
}

// Gives a detector far readings on one side, whatever it has seen before, until they or its
// baseline come to an end. Returns the positions that they set aside.
pub fn lasting_jump(edit detector: Detector, readings: [F64?], side: Direction) -> List<Int> {
  spec before = old detector
  proved require every reading in readings {
    reading is none or (is_usable(reading) and before.side_of(reading) == side)
  }

  proved require before.settings.wild is some(wild) and reading_count(readings) > wild.longest_burst

  // None of the jump is set aside or left held, so all of it counts.
  claim succeeds
  claim if succeeds {
    detector.held().is_empty() and every p in result { before.held().has(p) }
  }

  var set_aside = List<Int>()
  for at, reading in readings {
    invariant identical(detector.settings, before.settings)
      and identical(detector.baseline(), before.baseline())
    invariant if reading_count(readings[..at]) == 0 {
      detector.held() == before.held()
    } else if detector.held_side() is none {
      detector.jump() == side
    } else {
      detector.held_side() == side and detector.held().size >= reading_count(readings[..at])
    }

    alarm = detector.add(reading)
    set_aside.extend(detector.set_aside)
    if alarm is not none and detector.baseline() is none { break }
  }

  set_aside
}

// Gives a detector the readings of one warm-up, whether that's its first or a later one. Returns
// the baseline, and the positions that were set aside.
pub fn learned_from(edit detector: Detector, readings: [F64?]) -> (Baseline?, List<Int>) {
  proved require detector.is_starting_warm_up()
  proved require reading_count(readings) == detector.settings.warm_up

  spec settings = old detector.settings
  spec first = old detector.position
  spec values = values_of(readings)
  spec median = median_of(values)
  spec rest = without_wild(readings, values, median, settings)

  claim succeeds == readings.all(is_usable)

  // Just the wild readings are listed, in order.
  claim if succeeds {
    result.1 == wild_positions(placed(readings, first), values, median, settings)
  }

  // The baseline comes from all of the rest, each with the same weight, and from no others.
  claim if succeeds {
    result.0 is some(baseline)
      and identical(baseline.level, mean_of(rest))
      and identical(
        baseline.noise,
        (squared_deviations(rest) / F64(reading_count(rest) - 1)).sqrt(),
      )
  }

  // Without the setting, the rest is all of them.
  claim if succeeds and settings.wild is none { result.1.is_empty() and identical(rest, readings) }

  // So its level is what a user would get by adding them up and dividing.
  claim if succeeds and result.0 is some(baseline) and are_modest(rest) {
    (baseline.level - plain_mean(rest)).abs() <= 0.001
  }

  proof if are_modest(rest) and reading_count(rest) > 0 { mean_is_near_plain_mean(rest) }

  var set_aside = List<Int>()
  for at, reading in readings {
    invariant identical(detector.settings, settings) and detector.position == first + at
    invariant detector.warm_up_left() == settings.warm_up - reading_count(readings[..at])
    invariant if settings.wild is none or detector.baseline() is none {
      set_aside.is_empty() and detector_matches(detector, readings[..at], settings.warm_up)
    }

    invariant if settings.wild is not none and detector.baseline() is none {
      identical(detector.stored(), placed(readings[..at], first))
    }

    invariant if settings.wild is not none
        and detector.baseline() is not none
        and first + readings.size <= Int.max_value() {
      detector_matches(detector, rest, reading_count(rest))
        and reading_count(rest) >= 2
        and set_aside == wild_positions(placed(readings, first), values, median, settings)
    }

    spec before = detector
    _ = detector.add(reading)
    set_aside.extend(detector.set_aside)

    proof if settings.wild is not none
        and before.baseline() is none
        and detector.baseline() is not none
        and first + readings.size <= Int.max_value() {
      gaps_place_nothing(readings, at + 1, first)
      sifting_leaves_the_rest(detector, readings, first)
    }
  }

  (detector.baseline(), set_aside)
}

// Takes a step, and carries on if it's refused.
fn take_step(edit detector: Detector, step: Step) -> Alarm? {
  match step {
    :add(reading) => return detector.add(reading) catch _ { none }
    :relearn => detector.relearn()
    :set_level(level) => detector.set_level(level) catch _ {}
  }

  none
}
