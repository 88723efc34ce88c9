// Laws about many calls, each stated on a function that makes them. The package's users can't
// import this file.
import ./cusum {
  Alarm, Baseline, Detector, Direction, Reading, Settings, are_numbers_in_order, is_usable,
  median_of, sift,
}
import ./src/mean { Mean }
import ./src/tally { Tally }
import ./src/warm_up { WarmUp }

part proofs/missing, proofs/rounding, proofs/runs, proofs/sifting

pub type Step = add(F64?) | relearn | set_level(F64)

// One position, with one side's total just before it. Its reading is none if it's still held, or
// was set aside after a warm-up.
pub data Entry {
  total_before: F64,
  reading: F64?,
  alarm: Alarm?,
  // The position of the first reading that was held with this one, or else this one's own.
  since: Int,
  // The baseline's limit, or 0 during a warm-up.
  limit: F64,
}

pub data History {
  // What the caller gave, and got back, at each position.
  readings: List<F64?>,
  alarms: List<Alarm?>,
  // The positions that were listed as set aside after a warm-up, and then any that are still held.
  uncounted: List<Int>,
  entries: ProofOnly<List<Entry>>,
}

// Takes any steps with a new detector, and records what happens to one side.
pub fn history(settings: Settings, steps: [Step], direction: Direction) -> History {
  // The start is exactly the first counted reading after that side's total was last zero.
  claim if succeeds { starts_are_exact(result.entries, direction) }

  // The shift and the new level are means over all the readings that `measured` gives, and no
  // others.
  claim if succeeds { estimates_are_means(result.entries, settings, direction) }

  // So they're what a user would get by adding up those readings and dividing.
  claim if succeeds { estimates_are_accurate(result.entries, settings, direction) }

  // Each number is counted once, or else listed once or still held.
  claim if succeeds {
    accounts_for(result.entries, result.readings, result.alarms, result.uncounted)
      and are_numbers_in_order(result.uncounted, result.readings)
  }

  claim if succeeds and settings.wild is none { result.uncounted.is_empty() }

  // Only bad settings make this fail, and only a refused reading is left out.
  claim succeeds == settings.are_good()
  claim if succeeds { result.entries.size == steps.count(takes_a_position) }

  var detector = Detector.new(settings)
  var readings = List<F64?>(), alarms = List<Alarm?>(), listed = List<Int>()

  // The second list is the same as the first, except that any held readings have counted.
  spec var entries: [Entry] = []
  spec var if_real: [Entry] = []
  for at, step in steps {
    invariant entries.size
      == if_real.size
      == detector.position
      == steps[..at].count(takes_a_position)
    invariant explains(entries, detector, direction, with_held: false)
    invariant explains(if_real, detector, direction, with_held: true)
    invariant explains_held(if_real, detector, direction)
    invariant accounts_for(entries, readings, alarms, listed + detector.held())
    invariant accounts_for(if_real, readings, alarms, listed)
    invariant are_numbers_in_order(listed + detector.held(), readings)
    invariant if settings.wild is none { listed.is_empty() }

    spec before = detector
    match step {
      :add(reading) => {
        is_watching = detector.baseline() is not none
        alarm = detector.add(reading) catch _ { continue }
        spec with_held = before.lengthens_burst(reading)
        spec is_held = before.holds(reading)
        spec earlier = if with_held or reading is none { if_real } else { entries }

        proof if reading is some(value) {
          lengthening_a_burst(earlier, before, value, alarm, direction, with_held)
          counting_a_reading(earlier, before, detector, value, alarm, direction, with_held, is_held)
        } else {
          skipping_a_position(if_real, before, detector, direction, true)
        }

        proof if is_held or reading is none {
          skipping_a_position(entries, before, detector, direction, false)
        }

        spec if_real =
          earlier + [entry_for(before, reading, alarm, direction, with_held or reading is none)]
        spec entries = if is_held or reading is none {
          entries + [entry_for(before, none, none, direction, false)]
        } else {
          if_real
        }

        readings.push(reading)
        alarms.push(alarm)
        if is_watching { listed.extend(detector.set_aside) }
      }
      :relearn => {
        detector.relearn()
        listed.extend(detector.set_aside)
        spec if_real = entries
      }
      :set_level(level) => {
        detector.set_level(level) catch _ { continue }
        listed.extend(detector.set_aside)
        spec if_real = if detector.held().is_empty() { entries } else { if_real }
      }
    }
  }

  proof estimates_are_near(entries, settings, direction)
  detector.relearn()
  History { readings, alarms, uncounted: listed + detector.set_aside, entries: proof_only(entries) }
}

// The entry for the detector's next position.
spec fn entry_for(
  detector: Detector,
  reading: F64?,
  alarm: Alarm?,
  direction: Direction,
  with_held: Bool,
) -> Entry {
  Entry {
    total_before: detector.run_total(direction, with_held),
    reading,
    alarm,
    since: held_since(detector, with_held),
    limit: detector.baseline()?.limit else 0.0,
  }
}

spec fn held_since(detector: Detector, with_held: Bool) -> Int {
  if with_held and detector.held().first() is some(first) { first } else { detector.position }
}

// The entries have the real alarms, and the real readings but for those at the uncounted positions.
pub spec fn accounts_for(
  entries: [Entry],
  readings: [F64?],
  alarms: [Alarm?],
  uncounted: [Int],
) -> Bool {
  entries.size == readings.size == alarms.size and every position, entry in entries {
    identical(entry.alarm, alarms[position])
      and identical(entry.reading, if uncounted.has(position) { none } else { readings[position] })
  }
}

pub spec fn takes_a_position(step: Step) -> Bool { step is :add(reading) and is_usable(reading) }

pub spec fn starts_are_exact(entries: [Entry], direction: Direction) -> Bool {
  every position, entry in entries {
    if entry.alarm is some(alarm) and alarm.direction == direction {
      alarm.position == position and follows_last_zero(entries, alarm.start, position)
    }
  }
}

// There's a reading at start, which found the total at zero, and no later one up to last did.
pub spec fn follows_last_zero(entries: [Entry], start: Int, last: Int) -> Bool {
  0 <= start <= last < entries.size
    and entries[start].reading is not none
    and entries[start].total_before == 0.0
    and every i in start + 1..=last { entries[i].total_before > 0.0 }
}

// The readings that an alarm's estimate has to come from. That's the one that raised it, with any
// that it released, if they cross the limit by themselves. Otherwise it's all since its start.
pub spec fn measured(entries: [Entry], position: Int, alarm: Alarm, settings: Settings) -> [F64?] {
  require 0 <= alarm.start <= position < entries.size, 0 <= entries[position].since <= position

  latest = readings_of(entries)[entries[position].since..=position]
  total = evidence(latest, alarm.old_level, settings.smallest_shift / 2.0, alarm.direction)
  if settings.crosses(total, entries[position].limit) {
    latest
  } else {
    readings_of(entries)[alarm.start..=position]
  }
}

pub spec fn estimates_are_means(
  entries: [Entry],
  settings: Settings,
  direction: Direction,
) -> Bool {
  every position, entry in entries {
    if entry.alarm is some(alarm) and alarm.direction == direction {
      0 <= alarm.start <= position
        and 0 <= entry.since <= position
        and is_mean(alarm, measured(entries, position, alarm, settings), settings)
    }
  }
}

pub spec fn estimates_are_accurate(
  entries: [Entry],
  settings: Settings,
  direction: Direction,
) -> Bool {
  every position, entry in entries {
    if entry.alarm is some(alarm) and alarm.direction == direction {
      0 <= alarm.start <= position
        and 0 <= entry.since <= position
        and is_near_mean(alarm, measured(entries, position, alarm, settings), settings)
    }
  }
}

pub spec fn is_mean(alarm: Alarm, readings: [F64?], settings: Settings) -> Bool {
  readings.size <= Int.max_value()
    and reading_count(readings) > 0
    and identical(alarm.new_level(), mean_of(readings))
    and is_mean_deviation(alarm, readings, settings.smallest_shift / 2.0)
}

pub spec fn is_near_mean(alarm: Alarm, run: [F64?], settings: Settings) -> Bool {
  if are_modest(run) {
    (alarm.new_level() - plain_mean(run)).abs() <= 0.001
      and if alarm.old_level.abs() <= 1e6 and settings.smallest_shift <= 1e6 {
        (alarm.old_level + alarm.shift - plain_mean(run)).abs() <= 0.001
      }
  }
}

// The allowance comes off each deviation before they're added up, and goes back on their mean. That
// changes nothing but the rounding.
pub spec fn is_mean_deviation(alarm: Alarm, run: [F64?], allowance: F64) -> Bool {
  size =
    allowance + evidence(run, alarm.old_level, allowance, alarm.direction) / F64(reading_count(run))
  identical(alarm.shift, if alarm.direction == :up { size } else { -size })
}

pub spec fn readings_of(entries: [Entry]) -> [F64?] { entries.map(entry => entry.reading) }

pub spec fn reading_count(readings: [F64?]) -> Int {
  readings.count(reading => reading is not none)
}

// The sum of each reading's deviation in that direction, less the allowance.
pub spec fn evidence(run: [F64?], level: F64, allowance: F64, direction: Direction) -> F64 {
  last = run.last() else return 0.0
  earlier = evidence(run[..run.size - 1], level, allowance, direction)
  value = last else return earlier
  deviation = if direction == :up { value - level } else { -(value - level) }
  earlier + (deviation - allowance)
}

pub data Comparison {
  alarms: List<Alarm?>,
  alarms_if_missing: List<Alarm?>,
  // The positions that the first detector set aside after a warm-up, or was left holding.
  set_aside: List<Int>,
}

// Takes the same steps with two new detectors, but gives the second none at the blanked positions.
pub fn with_blanks(settings: Settings, steps: [Step], blanked: [Int]) -> Comparison {
  // If those are the ones that are set aside, the two raise exactly the same alarms.
  claim if succeeds
      and every p in 0..result.alarms.size { blanked.has(p) == result.set_aside.has(p) } {
    identical(result.alarms, result.alarms_if_missing)
  }

  claim succeeds == settings.are_good()
  claim if succeeds { result.alarms.size == steps.count(takes_a_position) }

  var wild = Detector.new(settings), missing = Detector.new(settings)
  var alarms = List<Alarm?>(), alarms_if_missing = List<Alarm?>(), listed = List<Int>()
  for at, step in steps {
    invariant alarms.size
      == wild.position
      == missing.position
      == steps[..at].count(takes_a_position)
    invariant identical(wild.settings, missing.settings)
    invariant lists_before_held(listed, wild)
    invariant if may_be_blanked(blanked, listed, wild) {
      identical(alarms, alarms_if_missing) and shadows(missing, wild, blanked)
    }

    spec before = wild
    spec earlier = listed
    match step {
      :add(reading) => {
        if reading is some(value) and not (value.abs() <= 1e100) { continue }

        is_watching = wild.baseline() is not none
        (alarm, alarm_if_missing) = if blanked.has(wild.position) {
          (wild.add(reading), missing.add(none))
        } else {
          add_to_both(edit wild, edit missing, reading)
        }

        alarms.push(alarm)
        alarms_if_missing.push(alarm_if_missing)
        if is_watching { listed.extend(wild.set_aside) }
      }
      :relearn => {
        wild.relearn()
        missing.relearn()
        listed.extend(wild.set_aside)
      }
      :set_level(level) => {
        missing.set_level(level) catch _ {}
        wild.set_level(level) catch _ { continue }
        listed.extend(wild.set_aside)
      }
    }

    prove if may_be_blanked(blanked, listed, wild) { may_be_blanked(blanked, earlier, before) }
  }

  wild.relearn()
  Comparison { alarms, alarms_if_missing, set_aside: listed + wild.set_aside }
}

// Takes the same steps with two copies of a detector, whatever it has seen before, but first gives
// one of them a level that's near its baseline's. Returns the alarms of each.
pub fn after_near_level(
  detector: Detector,
  level: F64,
  steps: [Step],
) -> (List<Alarm?>, List<Alarm?>) {
  proved require detector.has_level_near(level)

  // That level changes no later alarm.
  claim identical(result.0, result.1)
  claim result.0.size == steps.size

  var told = copy detector, left_alone = copy detector
  told.set_level(level) catch _ {}

  var alarms = List<Alarm?>(), alarms_if_left_alone = List<Alarm?>()
  for step in steps {
    invariant told.is_like(left_alone) and identical(alarms, alarms_if_left_alone)

    alarms.push(follow(edit told, step))
    alarms_if_left_alone.push(follow(edit left_alone, step))
  }

  (alarms, alarms_if_left_alone)
}

// Takes any steps with a new detector, and then gives it a level. Returns the last baseline that
// the caller saw, unless they've asked for a warm-up since, and the baseline that they're left
// with.
pub fn changeover(settings: Settings, steps: [Step], level: F64) -> (Baseline?, Baseline?) {
  proved require is_usable(level)

  // Whatever alarms there were, the next reading is watched, with that baseline's noise and limit.
  // Only the first warm-up, or one that the caller asked for, carries on.
  claim succeeds == settings.are_good()
  claim if succeeds {
    if result.0 is some(last) {
      result.1 is some(now)
        and identical(now.noise, last.noise)
        and identical(now.limit, last.limit)
    } else {
      result.1 is none
    }
  }

  var detector = Detector.new(settings)
  var last_seen: Baseline? = none
  for step in steps {
    invariant identical(last_seen, detector.last_baseline())

    _ = follow(edit detector, step)
    last_seen = if step is :relearn { none } else { detector.baseline() else last_seen }
  }

  detector.set_level(level) catch _ {}
  (last_seen, detector.baseline())
}

// Takes a step, and carries on if it's refused.
fn follow(edit detector: Detector, step: Step) -> Alarm? {
  match step {
    :add(reading) => return detector.add(reading) catch _ { none }
    :relearn => detector.relearn()
    :set_level(level) => detector.set_level(level) catch _ {}
  }

  none
}

// Gives a detector far readings on one side, whatever it has seen before, until they or its
// baseline come to an end. Returns the positions that they set aside.
pub fn lasting_jump(edit detector: Detector, readings: [F64?], side: Direction) -> List<Int> {
  spec before = old detector
  proved require every reading in readings {
    reading is none or (is_usable(reading) and before.side_of(reading) == side)
  }

  proved require before.settings.wild is some(wild) and reading_count(readings) > wild.longest_burst

  // None of the jump is set aside or left held, so all of it counts.
  claim succeeds
  claim if succeeds {
    detector.held().is_empty() and every p in result { before.held().has(p) }
  }

  var set_aside = List<Int>()
  for at, reading in readings {
    invariant identical(detector.settings, before.settings)
      and identical(detector.baseline(), before.baseline())
    invariant if reading_count(readings[..at]) == 0 {
      detector.held() == before.held()
    } else if detector.held_side() is none {
      detector.jump() == side
    } else {
      detector.held_side() == side and detector.held().size >= reading_count(readings[..at])
    }

    alarm = detector.add(reading)
    set_aside.extend(detector.set_aside)
    if alarm is not none and detector.baseline() is none { break }
  }

  set_aside
}

// Gives a detector the readings of one warm-up, whether that's its first or a later one. Returns
// the baseline, and the positions that were set aside.
pub fn learned_from(edit detector: Detector, readings: [F64?]) -> (Baseline?, List<Int>) {
  proved require detector.is_starting_warm_up()
  proved require reading_count(readings) == detector.settings.warm_up

  spec settings = old detector.settings
  spec first = old detector.position
  spec values = values_of(readings)
  spec median = median_of(values)
  spec rest = without_wild(readings, values, median, settings)

  claim succeeds == readings.all(is_usable)

  // Just the wild readings are listed, in order.
  claim if succeeds {
    result.1 == wild_positions(placed(readings, first), values, median, settings)
  }

  // The baseline comes from all of the rest, each with the same weight, and from no others.
  claim if succeeds {
    result.0 is some(baseline)
      and identical(baseline.level, mean_of(rest))
      and identical(
        baseline.noise,
        (squared_deviations(rest) / F64(reading_count(rest) - 1)).sqrt(),
      )
  }

  // Without the setting, the rest is all of them.
  claim if succeeds and settings.wild is none { result.1.is_empty() and identical(rest, readings) }

  // So its level is what a user would get by adding them up and dividing.
  claim if succeeds and result.0 is some(baseline) and are_modest(rest) {
    (baseline.level - plain_mean(rest)).abs() <= 0.001
  }

  proof if are_modest(rest) and reading_count(rest) > 0 { mean_is_near_plain_mean(rest) }

  var set_aside = List<Int>()
  for at, reading in readings {
    invariant identical(detector.settings, settings) and detector.position == first + at
    invariant detector.warm_up_left() == settings.warm_up - reading_count(readings[..at])
    invariant if settings.wild is none or detector.baseline() is none {
      set_aside.is_empty() and has_learned(detector, readings[..at], settings.warm_up)
    }

    invariant if settings.wild is not none and detector.baseline() is none {
      identical(detector.stored(), placed(readings[..at], first))
    }

    invariant if settings.wild is not none
        and detector.baseline() is not none
        and first + readings.size <= Int.max_value() {
      has_learned(detector, rest, reading_count(rest))
        and reading_count(rest) >= 2
        and set_aside == wild_positions(placed(readings, first), values, median, settings)
    }

    spec before = detector
    _ = detector.add(reading)
    set_aside.extend(detector.set_aside)

    proof if settings.wild is not none
        and before.baseline() is none
        and detector.baseline() is not none
        and first + readings.size <= Int.max_value() {
      gaps_place_nothing(readings, at + 1, first)
      sifting_leaves_the_rest(detector, readings, first)
    }
  }

  (detector.baseline(), set_aside)
}

spec fn wild_positions(
  readings: [Reading],
  values: [F64],
  median: F64,
  settings: Settings,
) -> [Int] {
  readings
    .filter(reading => settings.sets_aside(reading.value, values, median))
    .map(reading => reading.position)
}

spec fn values_of(readings: [F64?]) -> [F64] { readings.filter_map(reading => reading) }

// The readings that aren't missing, each with its position.
spec fn placed(readings: [F64?], first: Int) -> [Reading] {
  last = readings.last() else return []
  earlier = placed(readings[..readings.size - 1], first)
  value = last else return earlier
  if not (0 <= first + readings.size - 1 <= Int.max_value()) { return earlier }
  earlier + [Reading { position: first + readings.size - 1, value }]
}

// The readings, with none in place of each that the warm-up sets aside.
pub spec fn without_wild(
  readings: [F64?],
  values: [F64],
  median: F64,
  settings: Settings,
) -> [F64?] {
  readings.map(reading => if reading is some(value) and settings.sets_aside(value, values, median) {
    none
  } else {
    reading
  })
}

// The running mean has taken just these readings.
spec fn is_mean_of(mean: Mean, readings: [F64?]) -> Bool {
  mean.count == reading_count(readings)
    and identical(mean.first, first_of(readings))
    and identical(mean.offsets, offsets(readings))
}

// This is exact but for rounding.
pub spec fn mean_of(readings: [F64?]) -> F64 {
  require readings.size <= Int.max_value()

  first_of(readings) + offsets(readings) / F64(reading_count(readings))
}

// The first reading that isn't missing, or 0 if there's none.
pub spec fn first_of(readings: [F64?]) -> F64 {
  last = readings.last() else return 0.0
  earlier = readings[..readings.size - 1]
  if last is some(value) and reading_count(earlier) == 0 { value } else { first_of(earlier) }
}

// The sum of how far each reading is above the first.
pub spec fn offsets(readings: [F64?]) -> F64 {
  last = readings.last() else return 0.0
  earlier = offsets(readings[..readings.size - 1])
  if last is some(value) { earlier + (value - first_of(readings)) } else { earlier }
}

// Welford's recurrence, which is exact but for rounding.
pub spec fn squared_deviations(readings: [F64?]) -> F64 {
  require readings.size <= Int.max_value()

  last = readings.last() else return 0.0
  earlier = readings[..readings.size - 1]
  value = last else return squared_deviations(earlier)
  if reading_count(earlier) == 0 { return 0.0 }

  count = F64(reading_count(earlier))
  deviation = value - first_of(earlier) - offsets(earlier) / count
  squared_deviations(earlier) + deviation * deviation * count / (count + 1.0)
}

// The prover needs a range for each number in order to follow its rounding.
pub spec fn are_modest(readings: [F64?]) -> Bool {
  readings.size <= 100_000 and every reading in readings {
    if reading is some(value) { value.abs() <= 1e6 }
  }
}

pub spec fn plain_mean(readings: [F64?]) -> F64 {
  require are_modest(readings)

  plain_sum(readings) / F64(reading_count(readings))
}

pub spec fn plain_sum(readings: [F64?]) -> F64 {
  last = readings.last() else return 0.0
  earlier = plain_sum(readings[..readings.size - 1])
  if last is some(value) { earlier + value } else { earlier }
}
