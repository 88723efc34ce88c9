test "the warm-up learns the mean and the noise of the readings that aren't missing" {
  var detector = Detector.new(Settings { smallest_shift: 1.0, warm_up: 3 })
  detector.add(8.0)
  detector.add(none)
  detector.add(12.0)
  expect detector.baseline() is none and detector.warm_up_left() == 1

  detector.add(10.0)
  expect detector.baseline()?.level == 10.0 and detector.baseline()?.noise == 2.0
  expect detector.warm_up_left() == 0 and detector.position == 4
}

test "small noise isn't lost on a large level" {
  var detector = Detector.new(Settings { smallest_shift: 1.0, warm_up: 3 })
  for offset in [-2.0, 2.0, 0.0] { detector.add(1e15 + offset) }
  expect detector.baseline()?.level == 1e15 and detector.baseline()?.noise == 2.0
}

fn limit_after(warm_up: [F64], smallest_shift: F64, limit: Limit) -> F64 {
  var detector = Detector.new(Settings { smallest_shift, warm_up: warm_up.size, limit })
  for value in warm_up { detector.add(value) }
  detector.baseline()?.limit else panic("the warm-up is over")
}

test "the limit grows with the noise, and with the wait between false alarms" {
  // These are noise² / smallest_shift * ln(2 * count), from a calculator.
  expect limit_after([8.0, 10.0, 12.0], 2.0, :false_alarm_every(10_000)).is_near(19.806975, 1e-6)
  expect limit_after([6.0, 10.0, 14.0], 2.0, :false_alarm_every(10_000)).is_near(79.227900, 1e-6)
  expect limit_after([8.0, 10.0, 12.0], 2.0, :false_alarm_every(50)).is_near(9.210340, 1e-6)
}

test "after a warm-up with no noise, the limit is the smallest shift" {
  expect limit_after([0.1, 0.1, 0.1], 2.0, :false_alarm_every(10_000)) == 2.0
}

test "a fixed limit is used as it's given" {
  expect limit_after([8.0, 10.0, 12.0], 2.0, :fixed(0.5)) == 0.5
}

test "the largest limit that can be asked for is finite" {
  widest = [max_magnitude, -max_magnitude]
  expect limit_after(widest, min_shift, :false_alarm_every(Int.max_value())).is_finite()
}

test "a bad limit is refused" {
  limit: Limit = each(:false_alarm_every(0), :fixed(0.0), :fixed(1e101), :fixed(F64.nan()))
  expect Detector.new(Settings { smallest_shift: 1.0, limit }) fails :limit
}

test "a bad setting is refused" {
  smallest_shift = each(0.0, -1.0, 1e-101, 1e101, F64.nan(), F64.infinity())
  expect Detector.new(Settings { smallest_shift }) fails :smallest_shift
  expect Detector.new(Settings { smallest_shift: 1.0, warm_up: each(1, 0, -1) }) fails :warm_up
}

test "a bad reading is refused, and changes nothing" {
  var detector = Detector.new(Settings { smallest_shift: 1.0, warm_up: 2 })
  count = each(0..4)
  for _ in 0..count { detector.add(10.0) }

  before = copy detector
  bad = each(F64.nan(), F64.infinity(), -F64.infinity(), 1e101, -1e101)
  expect detector.add(bad) fails BadReading { position: count }
  expect detector == before
}

test "a failure says what would be accepted" {
  expect "{BadSetting.smallest_shift}" == "smallest_shift must be from 1e-100 to 1e+100"
  expect "{BadSetting.warm_up}" == "warm_up must be at least 2, since one reading shows no noise"
  expect "{BadSetting.limit}" == "limit must be above 0, and a fixed one can't be over 1e+100"
  expect "{BadReading { position: 7 }}" == "reading 7 must be a number from -1e+100 to 1e+100"
}
