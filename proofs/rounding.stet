// Why the detector's running sums come to an ordinary mean. Each reading adds a bounded rounding
// error, so the error of a sum grows with the count, and that of a mean doesn't.
part of proved

proof fn mean_is_near_plain_mean(readings: [F64?]) {
  require are_modest(readings), reading_count(readings) > 0

  claim (mean_of(readings) - plain_mean(readings)).abs() <= 0.001

  offsets_stay_near_sum(readings)
}

proof fn alarm_is_near_plain_mean(alarm: Alarm, run: [F64?], settings: Settings) {
  require settings.are_good(), is_mean(alarm, run, settings)

  claim is_near_mean(alarm, run, settings)

  if are_modest(run) { mean_is_near_plain_mean(run) }
  if are_modest(run) and alarm.old_level.abs() <= 1e6 and settings.smallest_shift <= 1e6 {
    total_stays_near_sum(run, alarm.old_level, settings.smallest_shift / 2.0, alarm.direction)
  }
}

proof fn offsets_stay_near_sum(readings: [F64?]) {
  require are_modest(readings)

  claim offsets_match_sum(
    first_of(readings),
    offsets(readings),
    plain_sum(readings),
    reading_count(readings),
  )

  if readings.last() is some(last) {
    earlier = readings[..readings.size - 1]
    offsets_stay_near_sum(earlier)
    if last is some(value) {
      offsets_step(
        first_of(readings),
        offsets(earlier),
        plain_sum(earlier),
        reading_count(earlier),
        value,
      )
    }
  }
}

// The sum of the offsets, with the first reading put back for each, is near the plain sum.
spec fn offsets_match_sum(first: F64, offset_sum: F64, sum: F64, count: Int) -> Bool {
  0 <= count <= 100_000
    and first.abs() <= 1e6
    and offset_sum.abs() <= F64(count) * 2.1e6
    and sum.abs() <= F64(count) * 1.1e6
    and (F64(count) * first + offset_sum - sum).abs() <= F64(count) * 0.0005
}

proof fn offsets_step(first: F64, offset_sum: F64, sum: F64, count: Int, value: F64) {
  require count < 100_000, value.abs() <= 1e6, offsets_match_sum(first, offset_sum, sum, count)

  claim offsets_match_sum(first, offset_sum + (value - first), sum + value, count + 1)
}

proof fn total_stays_near_sum(run: [F64?], level: F64, allowance: F64, direction: Direction) {
  require are_modest(run), level.abs() <= 1e6, 0.0 <= allowance <= 1e6

  claim total_matches_sum(
    evidence(run, level, allowance, direction),
    plain_sum(run),
    reading_count(run),
    level,
    allowance,
    direction,
  )

  if run.last() is some(last) {
    earlier = run[..run.size - 1]
    total_stays_near_sum(earlier, level, allowance, direction)
    if last is some(value) {
      total_step(
        evidence(earlier, level, allowance, direction),
        plain_sum(earlier),
        reading_count(earlier),
        value,
        level,
        allowance,
        direction,
      )
    }
  }
}

// The total, with the level and the allowance put back for each reading, is near the plain sum.
spec fn total_matches_sum(
  total: F64,
  sum: F64,
  count: Int,
  level: F64,
  allowance: F64,
  direction: Direction,
) -> Bool {
  0 <= count <= 100_000
    and total.abs() <= F64(count) * 3.1e6
    and sum.abs() <= F64(count) * 1.1e6
    and match direction {
      :up => (F64(count) * (level + allowance) + total - sum).abs() <= F64(count) * 0.0005
      :down => (F64(count) * (level - allowance) - total - sum).abs() <= F64(count) * 0.0005
    }
}

proof fn total_step(
  total: F64,
  sum: F64,
  count: Int,
  value: F64,
  level: F64,
  allowance: F64,
  direction: Direction,
) {
  require count < 100_000, value.abs() <= 1e6, level.abs() <= 1e6, 0.0 <= allowance <= 1e6
  require total_matches_sum(total, sum, count, level, allowance, direction)

  spec deviation = if direction == :up { value - level } else { -(value - level) }
  claim total_matches_sum(
    total + (deviation - allowance),
    sum + value,
    count + 1,
    level,
    allowance,
    direction,
  )
}

proof fn estimates_are_near(entries: [Entry], settings: Settings, direction: Direction) {
  require settings.are_good(), entries.size <= Int.max_value()
  require starts_are_exact(entries, direction),
    every_estimate(entries, settings, direction, is_mean)

  claim every_estimate(entries, settings, direction, is_near_mean)

  prove every position, entry in entries {
    if entry.alarm is some(alarm) and alarm.direction == direction {
      is_near_mean(alarm, measured(entries, position, alarm, settings), settings)
    }
  } by {
    if entry.alarm is some(alarm) and alarm.direction == direction {
      alarm_is_near_plain_mean(alarm, measured(entries, position, alarm, settings), settings)
    }
  }
}
