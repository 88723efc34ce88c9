// What the laws say about a detector's history. Its spec functions are never compiled.
part of proved

// One position, with one side's total just before it. Its reading is none if it's still held, or
// was set aside after a warm-up.
pub data Entry {
  total_before: F64,
  reading: F64?,
  alarm: Alarm?,
  // The position of the first reading that was held with this one, or else this one's own.
  since: Int,
  // The baseline's limit, or 0 during a warm-up.
  limit: F64,
}

pub spec fn takes_a_position(step: Step) -> Bool { step is :add(reading) and is_usable(reading) }

pub spec fn readings_of(entries: [Entry]) -> [F64?] { entries.map(entry => entry.reading) }

// The entries have the real alarms, and the real readings but for those at the uncounted positions.
pub spec fn accounts_for(
  entries: [Entry],
  readings: [F64?],
  alarms: [Alarm?],
  uncounted: [Int],
) -> Bool {
  entries.size == readings.size == alarms.size and every position, entry in entries {
    identical(entry.alarm, alarms[position])
      and identical(entry.reading, if uncounted.has(position) { none } else { readings[position] })
  }
}

// Starts

pub spec fn starts_are_exact(entries: [Entry], direction: Direction) -> Bool {
  every position, entry in entries {
    if entry.alarm is some(alarm) and alarm.direction == direction {
      alarm.position == position and follows_last_zero(entries, alarm.start, position)
    }
  }
}

// There's a reading at start, which found the total at zero, and no later one up to last did.
pub spec fn follows_last_zero(entries: [Entry], start: Int, last: Int) -> Bool {
  0 <= start <= last < entries.size
    and entries[start].reading is not none
    and entries[start].total_before == 0.0
    and every i in start + 1..=last { entries[i].total_before > 0.0 }
}

// Estimates

// The readings that an alarm's estimate has to come from. That's the one that raised it, with any
// that it released, if they cross the limit by themselves. Otherwise it's all since its start.
pub spec fn measured(entries: [Entry], position: Int, alarm: Alarm, settings: Settings) -> [F64?] {
  require 0 <= alarm.start <= position < entries.size, 0 <= entries[position].since <= position

  latest = readings_of(entries)[entries[position].since..=position]
  total = evidence(latest, alarm.old_level, settings.smallest_shift / 2.0, alarm.direction)
  if settings.crosses(total, entries[position].limit) {
    latest
  } else {
    readings_of(entries)[alarm.start..=position]
  }
}

// Each alarm in that direction passes the check, given the readings that it was measured from.
pub spec fn every_estimate(
  entries: [Entry],
  settings: Settings,
  direction: Direction,
  passes: fn(Alarm, [F64?], Settings) -> Bool,
) -> Bool {
  every position, entry in entries {
    if entry.alarm is some(alarm) and alarm.direction == direction {
      0 <= alarm.start <= position
        and 0 <= entry.since <= position
        and passes(alarm, measured(entries, position, alarm, settings), settings)
    }
  }
}

pub spec fn is_mean(alarm: Alarm, readings: [F64?], settings: Settings) -> Bool {
  readings.size <= Int.max_value()
    and reading_count(readings) > 0
    and identical(alarm.new_level(), mean_of(readings))
    and is_mean_deviation(alarm, readings, settings.smallest_shift / 2.0)
}

pub spec fn is_near_mean(alarm: Alarm, run: [F64?], settings: Settings) -> Bool {
  if are_modest(run) {
    (alarm.new_level() - plain_mean(run)).abs() <= 0.001
      and if alarm.old_level.abs() <= 1e6 and settings.smallest_shift <= 1e6 {
        (alarm.old_level + alarm.shift - plain_mean(run)).abs() <= 0.001
      }
  }
}

// The allowance comes off each deviation before they're added up, and goes back on their mean. That
// changes nothing but the rounding.
pub spec fn is_mean_deviation(alarm: Alarm, run: [F64?], allowance: F64) -> Bool {
  size =
    allowance + evidence(run, alarm.old_level, allowance, alarm.direction) / F64(reading_count(run))
  identical(alarm.shift, if alarm.direction == :up { size } else { -size })
}
