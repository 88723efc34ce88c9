// Compares the package with a slow model that's written from SPEC.md. The model keeps every reading
// and every total, and works in exact integers.
import cusum { AfterAlarm, Alarm, Detector, Direction, Settings, TooShort }
import random

// With small whole readings and a warm-up of 2, every total is a multiple of a half. So floats are
// exact too, and totals often land just on zero or on the limit.
type Reading = Int where -6 <= it <= 6
type Small = Int where 1 <= it <= 8
type Step = read(Reading) | miss | relearn

data Expected { direction: Direction, start: Int, position: Int, old_level: F64, new_level: F64 }

// The lists have an item for each position, and the totals count halves.
type Model {
  smallest_shift: Int,
  limit: Int,
  after_alarm: AfterAlarm,
  warm_up: List<Int> = [],
  readings: List<Int?> = [],
  ups: List<Int> = [],
  downs: List<Int> = [],
}

fn Model.add(edit self, reading: Int?) -> Expected? {
  var up = @ups.last() else 0, down = @downs.last() else 0
  if reading is some(value) {
    if @warm_up.size < 2 {
      @warm_up.push(value)
    } else {
      up = max(0, up + 2 * value - @warm_up.sum() - @smallest_shift)
      down = max(0, down + @warm_up.sum() - 2 * value - @smallest_shift)
    }
  }

  @readings.push(reading)
  @ups.push(up)
  @downs.push(down)
  if max(up, down) <= 2 * @limit { return none }

  direction: Direction = if up > down { :up } else { :down }
  totals = if direction == :up { @ups } else { @downs }
  start = 1 + (totals.find_last_where(total => total == 0) else panic("a warm-up's totals are 0"))
  run = @readings[start..].filter_map(each => each)
  old_level = F64(@warm_up.sum()) / 2.0
  new_level = F64(run.sum()) / F64(run.size)

  @zero_totals()
  if @after_alarm == :relearn { @warm_up.clear() }
  Expected { direction, start, position: @readings.size - 1, old_level, new_level }
}

fn Model.settings(self) -> Settings {
  Settings {
    smallest_shift: F64(@smallest_shift),
    warm_up: 2,
    limit: :fixed(F64(@limit)),
    after_alarm: @after_alarm,
  }
}

fn Model.zero_totals(edit self) {
  if @readings.is_empty() { return }
  @ups[@ups.size - 1] = 0
  @downs[@downs.size - 1] = 0
}

fn compare(steps: [Step], smallest_shift: Int, limit: Int, after_alarm: AfterAlarm) {
  var model = Model { smallest_shift, limit, after_alarm }
  var detector = Detector.new(model.settings())
  for step in steps {
    match step {
      :read(value) => add_to_both(edit detector, edit model, value)
      :miss => add_to_both(edit detector, edit model, none)
      :relearn => {
        detector.relearn()
        model.warm_up.clear()
        model.zero_totals()
      }
    }

    expect detector.position == model.readings.size
    expect detector.warm_up_left() == 2 - model.warm_up.size
    expect detector.total(:up) == F64(model.ups.last() else 0) / 2.0
    expect detector.total(:down) == F64(model.downs.last() else 0) / 2.0
    level: F64? = if model.warm_up.size == 2 { F64(model.warm_up.sum()) / 2.0 } else { none }
    expect detector.baseline()?.level == level
  }
}

fn add_to_both(edit detector: Detector, edit model: Model, reading: Int?) {
  actual = detector.add(reading.map(value => F64(value)))
  expected = model.add(reading)
  expect (actual is none) == (expected is none)
  if actual is some(alarm) and expected is some(wanted) { expect_alarm(alarm, wanted) }
}

fn expect_alarm(alarm: Alarm, wanted: Expected) {
  expect alarm.direction == wanted.direction and alarm.start == wanted.start
  expect alarm.position == wanted.position and alarm.old_level == wanted.old_level
  expect alarm.new_level().is_near(wanted.new_level, 1e-12)
}

fn expect_alarms(alarms: [Alarm], wanted: [Expected]) {
  expect alarms.size == wanted.size
  for i, alarm in alarms { expect_alarm(alarm, wanted[i]) }
}

// Searches the series with its gaps, and again without them. Returns how many alarms it has.
fn compare_searches(readings: [Reading?], take model: Model) -> Int {
  settings = model.settings()
  present = readings.filter_map(reading => reading)
  with_gaps = readings.map(reading => reading.map(value => F64(value)))
  without_gaps = present.map(value => F64(value))
  if present.size <= 2 {
    expect cusum.find_shifts_with_gaps(with_gaps, settings) fails TooShort {
      readings: present.size,
      warm_up: 2,
    }

    expect cusum.find_shifts(without_gaps, settings) fails TooShort {
      readings: present.size,
      warm_up: 2,
    }

    return 0
  }

  var gapless_model = copy model
  wanted = readings.filter_map(reading => model.add(reading))
  expect_alarms(cusum.find_shifts_with_gaps(with_gaps, settings), wanted)
  expect_alarms(
    cusum.find_shifts(without_gaps, settings),
    present.filter_map(value => gapless_model.add(value)),
  )
  wanted.size
}

test "the detector agrees with the model" (
  steps: List<Step>,
  smallest_shift: Small,
  limit: Small,
  after_alarm: AfterAlarm,
) {
  compare(steps, smallest_shift, limit, after_alarm)
}

test "they agree on every short series of a few values" {
  choices: List<Step> = [:read(-3), :read(0), :read(2), :read(3), :miss]
  after_alarm = each(AfterAlarm.all)
  for code in 0..5.pow(6) {
    steps = List.filled_by(6, digit => choices[code / 5.pow(digit) % 5])
    compare([:read(0)] + steps, smallest_shift: 2, limit: 2, after_alarm)
  }
}

test "a search finds the model's alarms" (
  readings: List<Reading?>,
  smallest_shift: Small,
  limit: Small,
  after_alarm: AfterAlarm,
) {
  _ = compare_searches(readings, Model { smallest_shift, limit, after_alarm })
}

test "a search of a long series finds all of the model's alarms" {
  var rng = random.new(1)
  readings =
    List.filled_by(20_000, _ => if rng.chance(0.1) { none } else { Reading.of(rng.below(13) - 6) })
  model = Model { smallest_shift: 2, limit: 5, after_alarm: each(AfterAlarm.all) }
  expect compare_searches(readings, model) > 1000
}

// A level of up to seven digits, counted in the last decimal place.
type Level = Int where -9_999_999 <= it <= 9_999_999
type Places = Int where 1 <= it <= 12

// Few decimals are exact as floats, so here a total that's just on zero or on the limit is off by a
// rounding error. That mustn't change an alarm.
test "readings with decimal places raise the model's alarms" (
  readings: List<Reading?>,
  level: Level,
  places: Places,
  smallest_shift: Small,
  limit: Small,
  after_alarm: AfterAlarm,
) {
  var model = Model { smallest_shift, limit, after_alarm }
  var detector = Detector.new(Settings {
    ..model.settings(),
    smallest_shift: F64.from_decimal(smallest_shift, -places),
    limit: :fixed(F64.from_decimal(limit, -places)),
  })

  for reading in readings {
    actual = detector.add(reading.map(value => F64.from_decimal(level + value, -places)))
    expected = model.add(reading)
    expect actual?.direction == expected?.direction and actual?.start == expected?.start
    expect (detector.total(:up) == 0.0) == (model.ups.last() == 0)
    expect (detector.total(:down) == 0.0) == (model.downs.last() == 0)
  }
}
