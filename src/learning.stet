// How a warm-up becomes a baseline, and which of its readings it sets aside.
part of cusum

// A warm-up that's under way.
type Learning {
  warm_up: WarmUp,
  // Its readings so far, to sift at its end. It stays empty without the setting for wild readings.
  stored: List<Reading>,
  // If an alarm began this warm-up, that alarm's baseline, for set_level.
  before_alarm: Baseline?,
}

fn Learning.new(before_alarm: Baseline? = none) -> Learning {
  Learning { warm_up: WarmUp.new(), stored: [], before_alarm }
}

// What's true of a warm-up between calls.
spec fn Learning.fits(self, settings: Settings) -> Bool {
  @warm_up.count() < settings.warm_up
    and @stored.size == if settings.wild is none { 0 } else { @warm_up.count() }
}

fn Learning.add(edit self, reading: Reading, settings: Settings) {
  require @warm_up.count() < Int.max_value()

  @warm_up.add(reading.value)
  if settings.wild is not none { @stored.push(reading) }
}

fn Baseline.learned(warm_up: WarmUp, settings: Settings) -> Baseline {
  require warm_up.count() >= 2

  noise = warm_up.noise()
  Baseline { level: warm_up.mean.level(), noise, limit: settings.limit_for(noise) }
}

// For an even count, it's the lower of the two middle values.
internal fn median_of(values: [F64]) -> F64 {
  require values.size > 0

  claim if values.all(value => not value.is_nan()) {
    2 * values.count(value => value < result) < values.size
      and 2 * values.count(value => value <= result) >= values.size
  }

  ordered = values.sorted()
  middle = (values.size - 1) / 2
  proof if values.all(value => not value.is_nan()) { rank_is_index(ordered, middle) }
  ordered[middle]
}

// Learns from a finished warm-up's readings but for the wild ones, and returns their positions too.
internal fn sift(readings: [Reading], settings: Settings) -> (WarmUp, List<Int>) {
  require readings.size >= 2

  spec all = readings.map(reading => reading.value)
  spec middle = median_of(all)
  claim never panics
  claim terminates
  claim result.0.count() >= 2
  claim identical(
    result.0,
    WarmUp.of(all.filter(value => not settings.sets_aside(value, all, middle))),
  )
  claim result.1 == readings
    .filter(reading => settings.sets_aside(reading.value, all, middle))
    .map(reading => reading.position)

  values = readings.map(reading => reading.value)
  median = median_of(values)
  margin = margin_for(settings.smallest_shift)
  rest = values.filter(value => settings.far_side(value, median, margin) is none)
  proof filter_is_sifting(readings, median, settings)
  if 2 * rest.size <= values.size { return (WarmUp.of(values), []) }

  wild = readings.filter(reading => settings.far_side(reading.value, median, margin) is not none)
  (WarmUp.of(rest), wild.map(reading => reading.position))
}
