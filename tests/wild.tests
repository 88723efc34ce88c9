// Worked examples of the setting for wild readings.
import cusum { BadSetting, Detector, Settings, Wild }

const jars = Settings {
  smallest_shift: 2.0,
  warm_up: 5,
  limit: :fixed(5.0),
  wild: Wild { distance: 20.0, longest_burst: 2 },
}

test "the setting is off by default, and its longest burst is 3" {
  expect Settings { smallest_shift: 1.0 }.wild is none
  expect Wild { distance: 20.0 }.longest_burst == 3
}

test "a distance and a longest burst are accepted to the ends of their ranges" {
  wild = Wild { distance: each(2.0, 1e100), longest_burst: each(1, Int.max_value()) }
  settings = Settings { ..jars, wild, warm_up: each(2, Int.max_value()) }
  expect Detector.new(settings).settings == settings
}

test "a bad distance is refused" {
  distance = each(1.9, 0.0, -20.0, 1e101, F64.nan(), F64.infinity())
  expect Detector.new(Settings { ..jars, wild: Wild { distance } }) fails :distance
  expect "{BadSetting.distance}" == "wild.distance must be from smallest_shift to 1e+100"
}

test "a bad longest burst is refused" {
  wild = Wild { distance: 20.0, longest_burst: each(0, -1, Int.min_value()) }
  expect Detector.new(Settings { ..jars, wild }) fails :longest_burst
  expect "{BadSetting.longest_burst}" == "wild.longest_burst must be at least 1"
}
