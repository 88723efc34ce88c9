// Why a side's run, and each alarm so far, still match the history after one more position.
part of proved

// The entries account for the alarms so far, and for the run that's under way.
spec fn explains(
  entries: [Entry],
  detector: Detector,
  direction: Direction,
  with_held: Bool,
) -> Bool {
  entries.size <= Int.max_value()
    and starts_are_exact(entries, direction)
    and estimates_are_means(entries, detector.settings, direction)
    and if detector.run_total(direction, with_held) > 0.0
        and detector.baseline() is some(baseline) {
          start = detector.run_start(direction, with_held)
          follows_last_zero(entries, start, entries.size - 1)
            and is_run(
              readings_of(entries)[start..],
              detector,
              baseline.level,
              direction,
              with_held,
            )
        }
}

spec fn is_run(
  run: [F64?],
  detector: Detector,
  level: F64,
  direction: Direction,
  with_held: Bool,
) -> Bool {
  detector.run_length(direction, with_held) == reading_count(run)
    and detector.has_run(direction, first_of(run), offsets(run), with_held)
    and identical(
      detector.run_total(direction, with_held),
      evidence(run, level, detector.settings.smallest_shift / 2.0, direction),
    )
}

proof fn skipping_a_position(
  entries: [Entry],
  before: Detector,
  after: Detector,
  direction: Direction,
  with_held: Bool,
) {
  require explains(entries, before, direction, with_held), entries.size < Int.max_value()
  require identical(after.settings, before.settings), identical(after.baseline(), before.baseline())
  require identical(after.side(direction, with_held), before.side(direction, with_held))

  spec entry = Entry {
    total_before: before.run_total(direction, with_held),
    reading: none,
    alarm: none,
  }

  claim explains(entries + [entry], after, direction, with_held)

  earlier_alarms_stay(entries, entry, before.settings, direction)
}

proof fn counting_a_reading(
  entries: [Entry],
  before: Detector,
  after: Detector,
  value: F64,
  alarm: Alarm?,
  direction: Direction,
  with_held: Bool,
  is_held: Bool,
) {
  spec run = before.side(direction, with_held).run
  spec total = before.total_with(value, direction, with_held)
  spec size = before.settings.smallest_shift / 2.0 + total / F64(run.count + 1)

  require explains(entries, before, direction, with_held),
    entries.size == before.position < Int.max_value()
  require identical(after.settings, before.settings), run.count < Int.max_value()
  require if after.run_total(direction, is_held) > 0.0 {
    identical(after.baseline(), before.baseline())
      and identical(after.run_total(direction, is_held), total)
      and after.run_start(direction, is_held) == before.run_start(direction, with_held)
      and after.run_length(direction, is_held) == run.count + 1
      and after.has_run(direction, run.first_with(value), run.offsets_with(value), is_held)
  }

  require if alarm is some(raised) and raised.direction == direction {
    before.baseline() is some(baseline)
      and total > 0.0
      and identical(raised.old_level, baseline.level)
      and raised.start == before.run_start(direction, with_held)
      and raised.position == before.position
      and identical(raised.shift, if direction == :up { size } else { -size })
      and identical(
        raised.mean,
        run.first_with(value) + run.offsets_with(value) / F64(run.count + 1),
      )
  }

  spec entry = Entry { total_before: before.run_total(direction, with_held), reading: value, alarm }
  claim explains(entries + [entry], after, direction, is_held)

  earlier_alarms_stay(entries, entry, before.settings, direction)
  start = before.run_start(direction, with_held)
  earlier = readings_of(entries)[start..]
  longer = readings_of(entries + [entry])[start..]
  prove identical(longer, earlier + [some(value)])
  if before.baseline() is some(baseline) {
    // The totals agree with the entries before this one, even if the run starts only here.
    prove is_run(earlier, before, baseline.level, direction, with_held)
    prove reading_count(longer) == run.count + 1
    prove identical(offsets(longer), run.offsets_with(value))
    prove if total > 0.0 {
      identical(
        total,
        evidence(longer, baseline.level, before.settings.smallest_shift / 2.0, direction),
      )
    }
  }
}

proof fn earlier_alarms_stay(
  entries: [Entry],
  entry: Entry,
  settings: Settings,
  direction: Direction,
) {
  require entries.size < Int.max_value()
  require starts_are_exact(entries, direction), estimates_are_means(entries, settings, direction)

  claim identical(readings_of(entries + [entry]), readings_of(entries) + [entry.reading])
  claim every position in 0..entries.size {
    if entries[position].alarm is some(alarm) and alarm.direction == direction {
      follows_last_zero(entries + [entry], alarm.start, position)
        and identical(
          readings_of(entries + [entry])[alarm.start..=position],
          readings_of(entries)[alarm.start..=position],
        )
    }
  }
}
