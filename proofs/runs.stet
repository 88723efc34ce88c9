// Why a side's run, and each alarm so far, still match the history after one more position.
part of proved

// The entry for the detector's next position.
spec fn entry_for(
  detector: Detector,
  reading: F64?,
  alarm: Alarm?,
  direction: Direction,
  with_held: Bool,
) -> Entry {
  Entry {
    total_before: detector.run_total(direction, with_held),
    reading,
    alarm,
    since: held_since(detector, with_held),
    limit: detector.baseline()?.limit else 0.0,
  }
}

spec fn held_since(detector: Detector, with_held: Bool) -> Int {
  if with_held and detector.held().first() is some(first) { first } else { detector.position }
}

// The entries account for the alarms so far, and for the run that's under way.
spec fn explains(
  entries: [Entry],
  detector: Detector,
  direction: Direction,
  with_held: Bool,
) -> Bool {
  entries.size <= Int.max_value()
    and starts_are_exact(entries, direction)
    and every_estimate(entries, detector.settings, direction, is_mean)
    and if detector.run_total(direction, with_held) > 0.0 {
      start = detector.run_start(direction, with_held)
      follows_last_zero(entries, start, entries.size - 1)
        and is_tally_since(
          detector.side(direction, with_held).run,
          entries,
          start,
          detector,
          direction,
        )
    }
}

// The entries account for what the readings that are held on this side come to by themselves.
spec fn explains_held(entries: [Entry], detector: Detector, direction: Direction) -> Bool {
  if detector.held_side() == direction {
    is_tally_since(
      detector.burst_tally(true),
      entries,
      held_since(detector, true),
      detector,
      direction,
    )
  }
}

// The running mean has taken just these readings.
spec fn is_mean_of(mean: Mean, readings: [F64?]) -> Bool {
  mean.count == reading_count(readings)
    and identical(mean.first, first_of(readings))
    and identical(mean.offsets, offsets(readings))
}

// The tally has just the readings from that position on, against the detector's baseline.
spec fn is_tally_since(
  tally: Tally,
  entries: [Entry],
  since: Int,
  detector: Detector,
  direction: Direction,
) -> Bool {
  if not (0 <= since <= entries.size) { return false }

  baseline = detector.baseline() else return false
  readings = readings_of(entries)[since..]
  is_mean_of(tally.mean, readings)
    and identical(
      tally.total,
      evidence(readings, baseline.level, detector.settings.smallest_shift / 2.0, direction),
    )
}

proof fn tallying_a_reading(
  tally: Tally,
  entries: [Entry],
  entry: Entry,
  value: F64,
  since: Int,
  detector: Detector,
  direction: Direction,
) {
  require identical(entry.reading, some(value)), tally.mean.count < Int.max_value()
  require is_tally_since(tally, entries, since, detector, direction)

  spec longer = tally.plus(value, detector.evidence_of(value, direction))
  claim is_tally_since(longer, entries + [entry], since, detector, direction)
}

// Without `with_held`, the reading is a burst of one.
proof fn lengthening_a_burst(
  entries: [Entry],
  before: Detector,
  value: F64,
  alarm: Alarm?,
  direction: Direction,
  with_held: Bool,
) {
  require entries.size == before.position
  require if with_held { explains_held(entries, before, direction) }

  spec entry = entry_for(before, value, alarm, direction, with_held)
  spec tally = before.burst_tally(with_held)
  spec is_on_side =
    before.baseline() is not none and (not with_held or before.held_side() == direction)
  claim if is_on_side {
    longer = tally.plus(value, before.evidence_of(value, direction))
    is_tally_since(longer, entries + [entry], entry.since, before, direction)
  }
}

proof fn skipping_a_position(
  entries: [Entry],
  before: Detector,
  after: Detector,
  direction: Direction,
  with_held: Bool,
) {
  require explains(entries, before, direction, with_held), entries.size < Int.max_value()
  require identical(after.settings, before.settings), identical(after.baseline(), before.baseline())
  require identical(after.side(direction, with_held), before.side(direction, with_held))

  spec entry = entry_for(before, none, none, direction, with_held)
  claim explains(entries + [entry], after, direction, with_held)

  earlier_alarms_stay(entries, entry, before.settings, direction)
}

proof fn counting_a_reading(
  entries: [Entry],
  before: Detector,
  after: Detector,
  value: F64,
  alarm: Alarm?,
  direction: Direction,
  with_held: Bool,
  is_held: Bool,
) {
  spec run = before.side(direction, with_held).run
  spec added = before.evidence_of(value, direction)
  spec entry = entry_for(before, value, alarm, direction, with_held)

  require explains(entries, before, direction, with_held),
    entries.size == before.position < Int.max_value()
  require identical(after.settings, before.settings),
    before.run_length(direction, with_held) < Int.max_value()
  require if after.run_total(direction, is_held) > 0.0 {
    identical(after.baseline(), before.baseline())
      and after.run_start(direction, is_held) == before.run_start(direction, with_held)
      and identical(after.side(direction, is_held).run, run.plus(value, added))
  }

  require if alarm is some(raised) and raised.direction == direction {
    before.baseline() is some(baseline)
      and before.total_with(value, direction, with_held) > 0.0
      and identical(raised.old_level, baseline.level)
      and raised.start == before.run_start(direction, with_held)
      and raised.position == before.position
      and before.estimates(raised, value, with_held)
      and is_tally_since(
        before.burst_tally(with_held).plus(value, added),
        entries + [entry],
        entry.since,
        before,
        direction,
      )
  }

  claim explains(entries + [entry], after, direction, is_held)

  earlier_alarms_stay(entries, entry, before.settings, direction)
  start = before.run_start(direction, with_held)
  if before.baseline() is not none {
    tallying_a_reading(run, entries, entry, value, start, before, direction)
  }
}

proof fn earlier_alarms_stay(
  entries: [Entry],
  entry: Entry,
  settings: Settings,
  direction: Direction,
) {
  require entries.size < Int.max_value()
  require starts_are_exact(entries, direction),
    every_estimate(entries, settings, direction, is_mean)

  claim identical(readings_of(entries + [entry]), readings_of(entries) + [entry.reading])
  claim every position in 0..entries.size {
    if entries[position].alarm is some(alarm) and alarm.direction == direction {
      follows_last_zero(entries + [entry], alarm.start, position)
        and identical(
          measured(entries + [entry], position, alarm, settings),
          measured(entries, position, alarm, settings),
        )
    }
  }
}
