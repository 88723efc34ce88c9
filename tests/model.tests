// Compares the package with a slow model that's written from SPEC.md. The model keeps every reading
// and every total, and works in exact integers.
import cusum { AfterAlarm, Detector, Direction, Settings }

// With small whole readings and a warm-up of 2, every total is a multiple of a half. So floats are
// exact too, and totals often land just on zero or on the limit.
type Reading = Int where -6 <= it <= 6
type Small = Int where 1 <= it <= 8
type Step = read(Reading) | miss | relearn

data Expected { direction: Direction, start: Int, new_level: F64 }

// The lists have an item for each position, and the totals count halves.
type Model {
  smallest_shift: Int,
  limit: Int,
  after_alarm: AfterAlarm,
  warm_up: List<Int> = [],
  readings: List<Int?> = [],
  ups: List<Int> = [],
  downs: List<Int> = [],
}

fn Model.add(edit self, reading: Int?) -> Expected? {
  var up = @ups.last() else 0, down = @downs.last() else 0
  if reading is some(value) {
    if @warm_up.size < 2 {
      @warm_up.push(value)
    } else {
      up = max(0, up + 2 * value - @warm_up.sum() - @smallest_shift)
      down = max(0, down + @warm_up.sum() - 2 * value - @smallest_shift)
    }
  }

  @readings.push(reading)
  @ups.push(up)
  @downs.push(down)
  if max(up, down) <= 2 * @limit { return none }

  direction: Direction = if up > down { :up } else { :down }
  totals = if direction == :up { @ups } else { @downs }
  start = 1 + (totals.find_last_where(total => total == 0) else panic("a warm-up's totals are 0"))
  run = @readings[start..].filter_map(each => each)

  @zero_totals()
  if @after_alarm == :relearn { @warm_up.clear() }
  Expected { direction, start, new_level: F64(run.sum()) / F64(run.size) }
}

fn Model.zero_totals(edit self) {
  if @readings.is_empty() { return }
  @ups[@ups.size - 1] = 0
  @downs[@downs.size - 1] = 0
}

fn compare(steps: [Step], smallest_shift: Int, limit: Int, after_alarm: AfterAlarm) {
  var model = Model { smallest_shift, limit, after_alarm }
  var detector = Detector.new(Settings {
    smallest_shift: F64(smallest_shift),
    warm_up: 2,
    limit: :fixed(F64(limit)),
    after_alarm,
  })

  for step in steps {
    match step {
      :read(value) => add_to_both(edit detector, edit model, value)
      :miss => add_to_both(edit detector, edit model, none)
      :relearn => {
        detector.relearn()
        model.warm_up.clear()
        model.zero_totals()
      }
    }

    expect detector.position == model.readings.size
    expect detector.warm_up_left() == 2 - model.warm_up.size
    expect detector.total(:up) == F64(model.ups.last() else 0) / 2.0
    expect detector.total(:down) == F64(model.downs.last() else 0) / 2.0
    level: F64? = if model.warm_up.size == 2 { F64(model.warm_up.sum()) / 2.0 } else { none }
    expect detector.baseline()?.level == level
  }
}

fn add_to_both(edit detector: Detector, edit model: Model, reading: Int?) {
  old_level = detector.baseline()?.level
  actual = detector.add(reading.map(value => F64(value)))
  expected = model.add(reading)
  expect actual?.direction == expected?.direction and actual?.start == expected?.start

  if actual is some(alarm) and expected is some(wanted) {
    expect alarm.position == model.readings.size - 1 and old_level == alarm.old_level
    expect alarm.new_level().is_near(wanted.new_level, 1e-12)
  }
}

test "the detector agrees with the model" (
  steps: List<Step>,
  smallest_shift: Small,
  limit: Small,
  after_alarm: AfterAlarm,
) {
  compare(steps, smallest_shift, limit, after_alarm)
}

test "they agree on every short series of a few values" {
  choices: List<Step> = [:read(-3), :read(0), :read(2), :read(3), :miss]
  after_alarm = each(AfterAlarm.all)
  for code in 0..5.pow(6) {
    steps = List.filled_by(6, digit => choices[code / 5.pow(digit) % 5])
    compare([:read(0)] + steps, smallest_shift: 2, limit: 2, after_alarm)
  }
}
