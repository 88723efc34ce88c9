// Why sifting a warm-up's stored readings gives the baseline that the rest of them would have.
part of proved

// The detector's warm-up, or the baseline that it gave, has the sums of these readings.
spec fn detector_matches(detector: Detector, readings: [F64?], count: Int) -> Bool {
  require readings.size <= Int.max_value()

  detector.has_learned(first_of(readings), offsets(readings), squared_deviations(readings), count)
}

proof fn sifting_leaves_the_rest(detector: Detector, readings: [F64?], first: Int) {
  require first >= 0, first + readings.size <= Int.max_value(), readings.size <= max_list_size
  require detector.has_sifted(placed(readings, first)), reading_count(readings) >= 2

  spec settings = detector.settings
  spec values = values_of(readings)
  spec median = median_of(values)
  spec rest = without_wild(readings, values, median, settings)
  claim detector_matches(detector, rest, reading_count(rest)) and reading_count(rest) >= 2
  claim detector.set_aside == wild_positions(placed(readings, first), values, median, settings)

  values_are_placed(readings, first)
  rest_is_filtered(readings, values, median, settings)
  warm_up_of_values_matches(
    rest,
    values.filter(value => not settings.sets_aside(value, values, median)),
  )
}

proof fn values_are_placed(readings: [F64?], first: Int) {
  claim if 0 <= first and first + readings.size <= Int.max_value() {
    identical(placed(readings, first).map(reading => reading.value), values_of(readings))
  }

  claim values_of(readings).size == reading_count(readings)
}

proof fn gaps_place_nothing(readings: [F64?], end: Int, first: Int) {
  require 0 <= end <= readings.size

  claim if reading_count(readings[..end]) == reading_count(readings) {
    identical(placed(readings[..end], first), placed(readings, first))
  }
}

proof fn rest_is_filtered(readings: [F64?], values: [F64], median: F64, settings: Settings) {
  claim identical(
    values_of(without_wild(readings, values, median, settings)),
    values_of(readings).filter(value => not settings.sets_aside(value, values, median)),
  )
}

// The warm-up has taken just these readings.
spec fn warm_up_matches(warm_up: WarmUp, readings: [F64?]) -> Bool {
  require readings.size <= Int.max_value()

  is_mean_of(warm_up.mean, readings)
    and identical(warm_up.squared_deviations, squared_deviations(readings))
}

proof fn warm_up_of_values_matches(readings: [F64?], values: [F64]) {
  require readings.size <= max_list_size,
    values.size <= max_list_size,
    identical(values_of(readings), values)

  claim warm_up_matches(WarmUp.of(values), readings)

  values_are_placed(readings, 0)
  warm_up_matches_after_each_value(readings, values)
}

proof fn warm_up_matches_after_each_value(readings: [F64?], values: [F64]) {
  require readings.size <= max_list_size,
    values.size <= max_list_size,
    values_of(readings).is_prefix_of(values)

  claim warm_up_matches(WarmUp.of.given(values).after(reading_count(readings)).warm_up, readings)

  values_are_placed(readings, 0)
  if readings.last() is some(last) {
    earlier = readings[..readings.size - 1]
    warm_up_matches_after_each_value(earlier, values)
  }
}
