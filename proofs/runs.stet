// Why a side's run, and each alarm so far, still match the history after one more position.
part of proved

// The entries account for the alarms so far, and for the run that's under way.
spec fn explains(
  entries: [Entry],
  detector: Detector,
  direction: Direction,
  with_held: Bool,
) -> Bool {
  entries.size <= Int.max_value()
    and starts_are_exact(entries, direction)
    and estimates_are_means(entries, detector.settings, direction)
    and if detector.run_total(direction, with_held) > 0.0
        and detector.baseline() is some(baseline) {
          start = detector.run_start(direction, with_held)
          follows_last_zero(entries, start, entries.size - 1)
            and is_run(
              readings_of(entries)[start..],
              detector,
              baseline.level,
              direction,
              with_held,
            )
        }
}

spec fn is_run(
  run: [F64?],
  detector: Detector,
  level: F64,
  direction: Direction,
  with_held: Bool,
) -> Bool {
  detector.run_length(direction, with_held) == reading_count(run)
    and detector.has_run(direction, first_of(run), offsets(run), with_held)
    and identical(
      detector.run_total(direction, with_held),
      evidence(run, level, detector.settings.smallest_shift / 2.0, direction),
    )
}

// The entries account for what the readings that are held on this side come to by themselves.
spec fn explains_held(entries: [Entry], detector: Detector, direction: Direction) -> Bool {
  if detector.held_side() == direction {
    since = held_since(detector, true)
    0 <= since <= entries.size
      and is_stretch(readings_of(entries)[since..], detector.alone(true), detector, direction)
  }
}

spec fn is_stretch(
  readings: [F64?],
  stretch: Stretch,
  detector: Detector,
  direction: Direction,
) -> Bool {
  detector.baseline() is some(baseline)
    and stretch.readings.count == reading_count(readings)
    and identical(stretch.readings.first, first_of(readings))
    and identical(stretch.readings.offsets, offsets(readings))
    and identical(
      stretch.total,
      evidence(readings, baseline.level, detector.settings.smallest_shift / 2.0, direction),
    )
}

// These entries end with a reading, and from the first that it's held with they're its stretch.
spec fn ends_with_stretch(
  entries: [Entry],
  before: Detector,
  value: F64,
  direction: Direction,
  with_held: Bool,
) -> Bool {
  since = held_since(before, with_held)
  if not (0 <= since < entries.size) { return false }

  baseline = before.baseline() else return false
  latest = readings_of(entries)[since..]
  earlier = before.alone(with_held).readings
  reading_count(latest) == earlier.count + 1
    and identical(first_of(latest), earlier.first_with(value))
    and identical(offsets(latest), earlier.offsets_with(value))
    and identical(
      evidence(latest, baseline.level, before.settings.smallest_shift / 2.0, direction),
      before.total_alone_with(value, direction, with_held),
    )
}

proof fn lengthening_a_stretch(
  entries: [Entry],
  before: Detector,
  value: F64,
  alarm: Alarm?,
  direction: Direction,
  with_held: Bool,
) {
  require entries.size == before.position
  require if with_held { explains_held(entries, before, direction) }

  spec entry = entry_for(before, value, alarm, direction, with_held)
  claim if before.baseline() is not none and (not with_held or before.held_side() == direction) {
    ends_with_stretch(entries + [entry], before, value, direction, with_held)
  }

  if before.baseline() is not none and (not with_held or before.held_side() == direction) {
    since = held_since(before, with_held)
    earlier = readings_of(entries)[since..]
    prove identical(readings_of(entries + [entry])[since..], earlier + [some(value)])
  }
}

proof fn skipping_a_position(
  entries: [Entry],
  before: Detector,
  after: Detector,
  direction: Direction,
  with_held: Bool,
) {
  require explains(entries, before, direction, with_held), entries.size < Int.max_value()
  require identical(after.settings, before.settings), identical(after.baseline(), before.baseline())
  require identical(after.side(direction, with_held), before.side(direction, with_held))

  spec entry = entry_for(before, none, none, direction, with_held)
  claim explains(entries + [entry], after, direction, with_held)

  earlier_alarms_stay(entries, entry, before.settings, direction)
}

proof fn counting_a_reading(
  entries: [Entry],
  before: Detector,
  after: Detector,
  value: F64,
  alarm: Alarm?,
  direction: Direction,
  with_held: Bool,
  is_held: Bool,
) {
  spec run = before.side(direction, with_held).run
  spec total = before.total_with(value, direction, with_held)
  spec entry = entry_for(before, value, alarm, direction, with_held)

  require explains(entries, before, direction, with_held),
    entries.size == before.position < Int.max_value()
  require identical(after.settings, before.settings), run.count < Int.max_value()
  require if after.run_total(direction, is_held) > 0.0 {
    identical(after.baseline(), before.baseline())
      and identical(after.run_total(direction, is_held), total)
      and after.run_start(direction, is_held) == before.run_start(direction, with_held)
      and after.run_length(direction, is_held) == run.count + 1
      and after.has_run(direction, run.first_with(value), run.offsets_with(value), is_held)
  }

  require if alarm is some(raised) and raised.direction == direction {
    before.baseline() is some(baseline)
      and total > 0.0
      and identical(raised.old_level, baseline.level)
      and raised.start == before.run_start(direction, with_held)
      and raised.position == before.position
      and before.estimates(raised, value, with_held)
      and ends_with_stretch(entries + [entry], before, value, direction, with_held)
  }

  claim explains(entries + [entry], after, direction, is_held)

  earlier_alarms_stay(entries, entry, before.settings, direction)
  start = before.run_start(direction, with_held)
  earlier = readings_of(entries)[start..]
  longer = readings_of(entries + [entry])[start..]
  prove identical(longer, earlier + [some(value)])
  if before.baseline() is some(baseline) {
    // The totals agree with the entries before this one, even if the run starts only here.
    prove is_run(earlier, before, baseline.level, direction, with_held)
    prove reading_count(longer) == run.count + 1
    prove identical(offsets(longer), run.offsets_with(value))
    prove if total > 0.0 {
      identical(
        total,
        evidence(longer, baseline.level, before.settings.smallest_shift / 2.0, direction),
      )
    }
  }
}

proof fn earlier_alarms_stay(
  entries: [Entry],
  entry: Entry,
  settings: Settings,
  direction: Direction,
) {
  require entries.size < Int.max_value()
  require starts_are_exact(entries, direction), estimates_are_means(entries, settings, direction)

  claim identical(readings_of(entries + [entry]), readings_of(entries) + [entry.reading])
  claim every position in 0..entries.size {
    if entries[position].alarm is some(alarm) and alarm.direction == direction {
      follows_last_zero(entries + [entry], alarm.start, position)
        and identical(
          measured(entries + [entry], position, alarm, settings),
          measured(entries, position, alarm, settings),
        )
    }
  }
}
