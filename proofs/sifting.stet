// Why `sift` is right: sorting finds a warm-up's median, one filter finds the readings that it
// keeps, and the positions that it lists are in order.
part of cusum

proof fn rank_is_index(ordered: [F64], at: Int) {
  require 0 <= at < ordered.size
  require every j in 0..ordered.size {
    every i in 0..=j { ordered[i] <= ordered[j] }
  }

  spec item = ordered[at]
  claim ordered.count(value => value < item) <= at < ordered.count(value => value <= item)
}

proof fn filter_is_sifting(readings: [Reading], median: F64, settings: Settings) {
  spec values = readings.map(reading => reading.value)
  spec margin = margin_for(settings.smallest_shift)
  spec near = values.filter(value => settings.far_side(value, median, margin) is none)
  spec rest = values.filter(value => not settings.sets_aside(value, values, median))
  spec wild = readings.filter(reading => settings.sets_aside(reading.value, values, median))
  claim if 2 * near.size <= values.size {
    identical(rest, values) and wild.is_empty()
  } else {
    identical(rest, near)
      and identical(
        wild,
        readings.filter(reading => settings.far_side(reading.value, median, margin) is not none),
      )
  }

  prove every value: F64 {
    settings.far_side(value, median, margin) == settings.side_of(value, median)
  }

  prove near.size == values.count(value => settings.side_of(value, median) is none)
  prove near.size + values.count(value => settings.side_of(value, median) is not none)
    == values.size
}

spec fn positions_of(stored: [Reading]) -> [Int] { stored.map(reading => reading.position) }

proof fn sifting_keeps_order(
  detector: Detector,
  stored: [Reading],
  earlier: [Int],
  readings: [F64?],
) {
  require detector.has_sifted(stored),
    are_numbers_in_order(earlier + positions_of(stored), readings)

  claim are_numbers_in_order(earlier + detector.set_aside, readings)

  values = stored.map(reading => reading.value)
  median = median_of(values)
  filtering_keeps_order(
    stored,
    reading => detector.settings.sets_aside(reading.value, values, median),
    earlier,
    readings,
  )
}

proof fn filtering_keeps_order(
  stored: [Reading],
  keep: fn(Reading) -> Bool,
  earlier: [Int],
  readings: [F64?],
) {
  require are_numbers_in_order(earlier + positions_of(stored), readings)

  claim are_numbers_in_order(earlier + positions_of(stored.filter(keep)), readings)

  prove every j in 0..stored.size {
    every i in 0..j { stored[i].position < stored[j].position }
  }
}
