// Which readings the setting for wild readings sets aside.
part of cusum

// The side of `from` that a reading is far on, if it's far. Without the setting, none is.
fn Settings.far_side(self, value: F64, from: F64) -> Direction? {
  wild = try @wild
  reach = wild.distance + margin_for(@smallest_shift)
  if value - from > reach { :up } else if from - value > reach { :down } else { none }
}

// A warm-up's reading, which has to be stored until the median is known.
data Reading { position: Int, value: F64 }

// Takes the wild readings out of a finished warm-up, and returns their positions.
fn sift(edit warm_up: WarmUp, readings: [Reading], settings: Settings) -> List<Int> {
  require readings.size >= 2

  values = readings.map(reading => reading.value)
  median = values.sorted()[(values.size - 1) / 2]
  rest = values.filter(value => settings.far_side(value, median) is none)
  if 2 * rest.size <= values.size { return [] }

  // Subtracting a wild reading from the sums wouldn't bring back what it had rounded away.
  warm_up = WarmUp.of(rest)
  readings
    .filter(reading => settings.far_side(reading.value, median) is not none)
    .map(reading => reading.position)
}
