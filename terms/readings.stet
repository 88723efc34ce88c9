// What the laws say about a list of readings. These definitions are never compiled.
part of proved

pub spec fn reading_count(readings: [F64?]) -> Int {
  readings.count(reading => reading is not none)
}

spec fn values_of(readings: [F64?]) -> [F64] { readings.filter_map(reading => reading) }

// The readings that aren't missing, each with its position.
spec fn placed(readings: [F64?], first: Int) -> [Reading] {
  last = readings.last() else return []
  earlier = placed(readings[..readings.size - 1], first)
  value = last else return earlier
  if not (0 <= first + readings.size - 1 <= Int.max_value()) { return earlier }
  earlier + [Reading { position: first + readings.size - 1, value }]
}

// A warm-up's wild readings

spec fn wild_positions(
  readings: [Reading],
  values: [F64],
  median: F64,
  settings: Settings,
) -> [Int] {
  readings
    .filter(reading => settings.sets_aside(reading.value, values, median))
    .map(reading => reading.position)
}

// The readings, with none in place of each that the warm-up sets aside.
pub spec fn without_wild(
  readings: [F64?],
  values: [F64],
  median: F64,
  settings: Settings,
) -> [F64?] {
  readings.map(reading => if reading is some(value) and settings.sets_aside(value, values, median) {
    none
  } else {
    reading
  })
}

// The detector's sums, in the order that it works them out

// The sum of each reading's deviation in that direction, less the allowance.
pub spec fn evidence(run: [F64?], level: F64, allowance: F64, direction: Direction) -> F64 {
  last = run.last() else return 0.0
  earlier = evidence(run[..run.size - 1], level, allowance, direction)
  value = last else return earlier
  deviation = if direction == :up { value - level } else { -(value - level) }
  earlier + (deviation - allowance)
}

// This is exact but for rounding.
pub spec fn mean_of(readings: [F64?]) -> F64 {
  require readings.size <= Int.max_value()

  first_of(readings) + offsets(readings) / F64(reading_count(readings))
}

// The first reading that isn't missing, or 0 if there's none.
pub spec fn first_of(readings: [F64?]) -> F64 {
  last = readings.last() else return 0.0
  earlier = readings[..readings.size - 1]
  if last is some(value) and reading_count(earlier) == 0 { value } else { first_of(earlier) }
}

// The sum of how far each reading is above the first.
pub spec fn offsets(readings: [F64?]) -> F64 {
  last = readings.last() else return 0.0
  earlier = offsets(readings[..readings.size - 1])
  if last is some(value) { earlier + (value - first_of(readings)) } else { earlier }
}

// Welford's recurrence, which is exact but for rounding.
pub spec fn squared_deviations(readings: [F64?]) -> F64 {
  require readings.size <= Int.max_value()

  last = readings.last() else return 0.0
  earlier = readings[..readings.size - 1]
  value = last else return squared_deviations(earlier)
  if reading_count(earlier) == 0 { return 0.0 }

  count = F64(reading_count(earlier))
  deviation = value - first_of(earlier) - offsets(earlier) / count
  squared_deviations(earlier) + deviation * deviation * count / (count + 1.0)
}

// The sums that a user would work out

// The prover needs a range for each number in order to follow its rounding.
pub spec fn are_modest(readings: [F64?]) -> Bool {
  readings.size <= 100_000 and every reading in readings {
    if reading is some(value) { value.abs() <= 1e6 }
  }
}

pub spec fn plain_mean(readings: [F64?]) -> F64 {
  require are_modest(readings)

  plain_sum(readings) / F64(reading_count(readings))
}

pub spec fn plain_sum(readings: [F64?]) -> F64 {
  last = readings.last() else return 0.0
  earlier = plain_sum(readings[..readings.size - 1])
  if last is some(value) { earlier + value } else { earlier }
}
