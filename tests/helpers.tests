// What the tests share: jars of 500 g, and ways to prepare a detector and see what it does.
import cusum { Alarm, Baseline, Detector, Direction, Findings, Limit, Settings, Wild }

// Every reading counts. A total forgives 1 of each deviation, and has to go above 5.
pub const jars = Settings { smallest_shift: 2.0, warm_up: 4, limit: :fixed(5.0) }

// These set aside up to three far jars in a row, and up to two.
pub const ignoring_three = Settings { ..jars, wild: Wild { distance: 20.0 } }
pub const ignoring_two = Settings { ..jars, wild: Wild { distance: 20.0, longest_burst: 2 } }

pub fn kept(settings: Settings) -> Settings { Settings { ..settings, after_alarm: :keep_baseline } }

// A warm-up that gives just this level, as 499, 501, 499, 501 do. An odd one ends with the level.
pub fn steady(settings: Settings, level: F64 = 500.0) -> List<F64> {
  var readings = List<F64>()
  for _ in 0..settings.warm_up / 2 { readings.extend([level - 1.0, level + 1.0]) }
  if settings.warm_up % 2 == 1 { readings.push(level) }
  readings
}

// A detector that has had a steady warm-up, so its next position is settings.warm_up.
pub fn warmed_up(settings: Settings, level: F64 = 500.0) -> Detector {
  var detector = Detector.new(settings)
  for value in steady(settings, level) { _ = detector.add(value) }
  detector
}

pub fn baseline_of(detector: Detector) -> Baseline {
  detector.baseline() else panic("the warm-up is over")
}

pub fn limit_after(warm_up: [F64], smallest_shift: F64, limit: Limit) -> F64 {
  var detector = Detector.new(Settings { smallest_shift, warm_up: warm_up.size, limit })
  for value in warm_up { _ = detector.add(value) }
  baseline_of(detector).limit
}

// The alarms that some readings raised, and the position of each one that set any aside, with the
// positions that it listed.
pub data Seen { alarms: List<Alarm> = [], listed: List<(Int, List<Int>)> = [] }

pub fn feed(edit detector: Detector, readings: [F64?]) -> Seen {
  var seen = Seen {}
  for reading in readings {
    position = detector.position
    if detector.add(reading) is some(alarm) { seen.alarms.push(alarm) }
    if not detector.set_aside.is_empty() { seen.listed.push((position, detector.set_aside)) }
  }

  seen
}

// What a search of the same readings should find, if none is left held.
pub fn Seen.findings(self) -> Findings {
  Findings { alarms: @alarms, set_aside: @listed.flat_map(((_, positions)) => positions) }
}

// The alarm for a move from one level to another.
pub fn moved(start: Int, position: Int, from: F64 = 500.0, to: F64) -> Alarm {
  direction: Direction = if to > from { :up } else { :down }
  Alarm { direction, start, position, old_level: from, shift: to - from, mean: to }
}
