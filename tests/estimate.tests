// Worked examples of an alarm's new level after a sudden jump.
import cusum { Detector, Findings, Settings }
import ./helpers { feed, ignoring_three, jars, moved, steady }

// Adds the readings one by one after a steady warm-up, and checks that a search finds the same.
fn found_both_ways(readings: [F64?], settings: Settings) -> Findings {
  var detector = Detector.new(settings)
  series = steady(settings).map(value => some(value)) + readings
  found = feed(edit detector, series).findings()
  expect cusum.search_with_gaps(series, settings) == found
  found
}

test "a sudden fall's new level leaves out the ordinary jars before it" {
  alarms = found_both_ways([498.5, 499.0, 498.5, 250.0], jars).alarms
  expect alarms == [moved(4, 7, to: 250.0)] and alarms[0].new_level() == 250.0
  expect cusum.find_shifts([499.0, 501.0, 499.0, 501.0, 498.5, 499.0, 498.5, 250.0], jars) == alarms
}

test "a reading is the new level only if it crosses the limit by itself" {
  expect found_both_ways([502.0, 507.0], jars).alarms == [moved(4, 5, to: 507.0)]
  expect found_both_ways([502.0, 506.0], jars).alarms == [moved(4, 5, to: 504.0)]
}

test "a sudden fall that's held at first has its burst's mean" {
  expect found_both_ways([498.0, 249.0, 251.0, none, 248.0, 252.0], ignoring_three)
    == Findings { alarms: [moved(4, 9, to: 250.0)], set_aside: [] }
}

test "a reading has to cross the limit by a millionth of the smallest shift to be the new level" {
  (excess, is_enough) = each((1.9e-6, false), (2.1e-6, true))
  sign = each(1.0, -1.0)
  (first, last) = (500.0 + sign * 2.0, 500.0 + sign * (6.0 + excess))
  [alarm] = found_both_ways([first, last], jars).alarms else panic("one alarm")
  expect alarm.new_level().is_near(if is_enough { last } else { (first + last) / 2.0 }, 1e-9)
}

test "a burst that's set aside is no part of the new level" {
  expect found_both_ways([502.0, 530.0, 530.0, 510.0], ignoring_three)
    == Findings { alarms: [moved(4, 7, to: 510.0)], set_aside: [5, 6] }
  expect found_both_ways([502.0, 0.0, 530.0, 532.0, 534.0, 536.0], ignoring_three)
    == Findings { alarms: [moved(4, 9, to: 533.0)], set_aside: [5] }
}

test "a later reading of a real jump is tried by itself, and not with its burst" {
  settings = Settings { ..ignoring_three, limit: :fixed(120.0) }
  burst: List<F64?> = [506.0, 525.0, 525.0, 525.0, 525.0]
  expect found_both_ways(burst + [some(700.0)], settings).alarms == [moved(4, 9, to: 700.0)]
  expect found_both_ways(burst + [some(544.0)], settings).alarms == [moved(4, 9, to: 525.0)]
}

test "a smaller jump can still be understated, as README.md warns" {
  expect found_both_ways([501.5, 501.5, 501.5, 505.5], jars).alarms == [moved(4, 7, to: 502.5)]
}
