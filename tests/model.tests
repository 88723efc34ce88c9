// Compares the package with a slow model that's written from SPEC.md, README.md and NOTES.md. The
// model keeps every reading and every total, and works in exact integers.
import cusum { AfterAlarm, Alarm, Detector, Direction, Findings, Settings, TooShort, Wild }
import random

// With small whole readings and a warm-up of 2, every total is a multiple of a half. So floats are
// exact too, and totals often land just on zero or on the limit.
type Reading = Int where -6 <= it <= 6
type Small = Int where 1 <= it <= 8
type Step = read(Reading) | miss | relearn | set_level(Reading)

data Expected { direction: Direction, start: Int, position: Int, old_level: F64, new_level: F64 }

data Placed { position: Int, value: Int }
data WildRule { distance: Int, longest_burst: Int }

type Model {
  smallest_shift: Int,
  limit: Int,
  after_alarm: AfterAlarm,
  warm_up_size: Int = 2,
  wild: WildRule? = none,
  warm_up: List<Placed> = [],
  // The readings that the baseline came from, or just the level that was given. It's empty during a
  // warm-up.
  learned: List<Int> = [],
  // Whether the latest warm-up was begun by an alarm.
  follows_alarm: Bool = false,
  // The first position that was compared with the baseline's level.
  level_since: Int = 0,
  held: List<Placed> = [],
  set_aside: List<Int> = [],
  // These have an item for each position. A reading is none unless it has counted toward the
  // totals, which are in parts of a unit.
  readings: List<Int?> = [],
  ups: List<Int> = [],
  downs: List<Int> = [],
}

fn Model.parts(self) -> Int { 2 * max(@learned.size, 1) }

fn Model.deviation(self, value: Int) -> Int { @parts() * value - 2 * @learned.sum() }

fn Model.warm_up_left(self) -> Int {
  if @learned.is_empty() { @warm_up_size - @warm_up.size } else { 0 }
}

fn Model.level(self) -> F64? {
  if @learned.is_empty() { none } else { F64(@learned.sum()) / F64(@learned.size) }
}

// This is 1 for a reading that's far above the level, -1 for one far below, and otherwise 0.
fn Model.side(self, value: Int) -> Int {
  is_far = @wild is some(wild) and @deviation(value).abs() > @parts() * wild.distance
  if is_far { @deviation(value).sign() } else { 0 }
}

fn Model.learn(edit self) {
  values = @warm_up.map(each => each.value)
  median = values.filter(value => 2 * values.count(each => each <= value) >= values.size).min()
    else panic("the highest reading passes")
  far = @warm_up.filter(each => @wild is some(wild) and (each.value - median).abs() > wild.distance)
  if 2 * far.size < values.size { @set_aside = far.map(each => each.position) }
  @learned = @warm_up.filter(each => not @set_aside.has(each.position)).map(each => each.value)
  @level_since = @readings.size
}

fn Model.is_in_jump(self, side: Int) -> Bool {
  compared = @readings[@level_since..]
  compared.last_where(each => each is not none) is some(some(last)) and @side(last) == side
}

fn Model.set_held_aside(edit self) {
  @set_aside = @held.map(each => each.position)
  @held.clear()
}

// Puts the held readings in their places, and works out the totals again from the first of them.
fn Model.count_held(edit self) {
  for each in @held { @readings[each.position] = each.value }

  allowance = @parts() * @smallest_shift / 2
  for at in @held[0].position..@readings.size {
    (@ups[at], @downs[at]) = (@ups[at - 1], @downs[at - 1])
    if @readings[at] is some(value) {
      @ups[at] = max(0, @ups[at] + @deviation(value) - allowance)
      @downs[at] = max(0, @downs[at] - @deviation(value) - allowance)
    }
  }

  @held.clear()
}

fn Model.total_from_zero(self, values: [Int], direction: Direction) -> Int {
  sign = if direction == :up { 1 } else { -1 }
  var total = 0
  for value in values {
    total = max(0, total + sign * @deviation(value) - @parts() * @smallest_shift / 2)
  }

  total
}

fn Model.add(edit self, reading: Int?) -> Expected? {
  position = @readings.size
  @set_aside.clear()
  @readings.push(none)
  @ups.push(@ups.last() else 0)
  @downs.push(@downs.last() else 0)
  value = try reading
  if @learned.is_empty() {
    @warm_up.push(Placed { position, value })
    if @warm_up.size == @warm_up_size { @learn() }
    return none
  }

  side = @side(value)
  if @held.any(each => @side(each.value) != side) { @set_held_aside() }
  @held.push(Placed { position, value })
  is_short = @wild is some(wild) and @held.size <= wild.longest_burst
  if side != 0 and is_short and not @is_in_jump(side) { return none }

  // This is the reading, or the whole burst that it has just made a real jump.
  latest = @held.map(each => each.value)
  @count_held()
  (up, down) = (@ups[position], @downs[position])
  if max(up, down) <= @parts() * @limit { return none }

  direction: Direction = if up > down { :up } else { :down }
  totals = if direction == :up { @ups } else { @downs }
  start = 1 + (totals.find_last_where(total => total == 0) else panic("a warm-up's totals are 0"))
  run = @readings[start..].filter_map(each => each)
  old_level = @level() else panic("the warm-up is over")
  measured = if @total_from_zero(latest, direction) > @parts() * @limit { latest } else { run }
  new_level = F64(measured.sum()) / F64(measured.size)

  @zero_totals()
  if @after_alarm == :relearn { (@warm_up, @learned, @follows_alarm) = ([], [], true) }
  Expected { direction, start, position, old_level, new_level }
}

fn Model.relearn(edit self) {
  @set_held_aside()
  @zero_totals()
  (@warm_up, @learned, @follows_alarm) = ([], [], false)
}

// Returns false if the level is refused.
fn Model.set_level(edit self, level: Int) -> Bool {
  if @learned.is_empty() and not @follows_alarm { return false }

  @set_aside.clear()
  if @learned.is_empty() or 10 * @deviation(level).abs() > @parts() * @smallest_shift {
    @set_held_aside()
    @zero_totals()
    (@warm_up, @learned, @level_since) = ([], [level], @readings.size)
  }

  true
}

// Only a warm-up of 2 is sure to give a level that a float holds exactly.
fn Model.tolerance(self) -> F64 {
  if @warm_up_size == 2 { 0.0 } else { 1e-11 }
}

fn Model.settings(self) -> Settings {
  Settings {
    smallest_shift: F64(@smallest_shift),
    warm_up: @warm_up_size,
    limit: :fixed(F64(@limit)),
    after_alarm: @after_alarm,
    wild: @wild.map(wild => Wild {
      distance: F64(wild.distance),
      longest_burst: wild.longest_burst,
    }),
  }
}

fn Model.zero_totals(edit self) {
  if @readings.is_empty() { return }
  @ups[@ups.size - 1] = 0
  @downs[@downs.size - 1] = 0
}

fn compare(steps: [Step], take model: Model) {
  var detector = Detector.new(model.settings())
  for step in steps {
    match step {
      :read(value) => add_to_both(edit detector, edit model, value)
      :miss => add_to_both(edit detector, edit model, none)
      :relearn => {
        detector.relearn()
        model.relearn()
      }
      :set_level(level) => if model.set_level(level) {
        detector.set_level(F64(level))
      } else {
        expect detector.set_level(F64(level)) fails :no_baseline
      }
    }

    expect detector.position == model.readings.size
    expect detector.warm_up_left() == model.warm_up_left()
    expect detector.set_aside == model.set_aside

    (parts, tolerance) = (F64(model.parts()), model.tolerance())
    expect detector.total(:up).is_near(F64(model.ups.last() else 0) / parts, tolerance)
    expect detector.total(:down).is_near(F64(model.downs.last() else 0) / parts, tolerance)
    expect (detector.baseline() is none) == (model.level() is none)
    if detector.baseline() is some(baseline) and model.level() is some(level) {
      expect baseline.level.is_near(level, tolerance)
    }
  }
}

// Compares the two on the opening steps followed by each sequence of six of the choices.
fn compare_every_short_series(opening: [Step], choices: [Step], model: Model) {
  for code in 0..choices.size.pow(6) {
    steps = List.filled_by(6, digit => choices[code / choices.size.pow(digit) % choices.size])
    compare(opening + steps, model)
  }
}

fn add_to_both(edit detector: Detector, edit model: Model, reading: Int?) {
  actual = detector.add(reading.map(value => F64(value)))
  expected = model.add(reading)
  expect (actual is none) == (expected is none)
  if actual is some(alarm) and expected is some(wanted) {
    expect_alarm(alarm, wanted, model.tolerance())
  }
}

fn expect_alarm(alarm: Alarm, wanted: Expected, tolerance: F64) {
  expect alarm.direction == wanted.direction and alarm.start == wanted.start
  expect alarm.position == wanted.position and alarm.old_level.is_near(wanted.old_level, tolerance)
  expect alarm.new_level().is_near(wanted.new_level, 1e-12)
  expect alarm.shift.is_near(wanted.new_level - wanted.old_level, 1e-12)
}

fn expect_findings(found: Findings, readings: [Reading?], take model: Model) {
  var wanted = List<Expected>(), set_aside = List<Int>()
  for reading in readings {
    if model.add(reading) is some(alarm) { wanted.push(alarm) }
    set_aside += model.set_aside
  }

  expect found.set_aside == set_aside + model.held.map(each => each.position)
  expect found.alarms.size == wanted.size
  for i, alarm in found.alarms { expect_alarm(alarm, wanted[i], model.tolerance()) }
}

// Searches the series with its gaps, and again without them. Returns how many alarms it has.
fn compare_searches(readings: [Reading?], model: Model) -> Int {
  settings = model.settings()
  present = readings.filter_map(reading => reading)
  with_gaps = readings.map(reading => reading.map(value => F64(value)))
  without_gaps = present.map(value => F64(value))
  if present.size <= model.warm_up_size {
    (size, needed) = (present.size, model.warm_up_size)
    expect cusum.find_shifts_with_gaps(with_gaps, settings) fails TooShort {
      readings: size,
      warm_up: needed,
    }

    expect cusum.find_shifts(without_gaps, settings) fails TooShort {
      readings: size,
      warm_up: needed,
    }

    expect cusum.search_with_gaps(with_gaps, settings) fails TooShort {
      readings: size,
      warm_up: needed,
    }

    expect cusum.search(without_gaps, settings) fails TooShort { readings: size, warm_up: needed }
    return 0
  }

  found = cusum.search_with_gaps(with_gaps, settings)
  expect_findings(found, readings, model)
  expect cusum.find_shifts_with_gaps(with_gaps, settings) == found.alarms

  gapless = cusum.search(without_gaps, settings)
  expect_findings(gapless, present.map(value => some(value)), model)
  expect cusum.find_shifts(without_gaps, settings) == gapless.alarms
  found.alarms.size
}

test "the detector agrees with the model" (
  steps: List<Step>,
  smallest_shift: Small,
  limit: Small,
  after_alarm: AfterAlarm,
) {
  compare(steps, Model { smallest_shift, limit, after_alarm })
}

test "they agree on every short series of a few values" {
  choices: List<Step> = [:read(-3), :read(0), :read(2), :read(3), :miss]
  model = Model { smallest_shift: 2, limit: 2, after_alarm: each(AfterAlarm.all) }
  compare_every_short_series([:read(0)], choices, model)
}

test "a search finds the model's alarms" (
  readings: List<Reading?>,
  smallest_shift: Small,
  limit: Small,
  after_alarm: AfterAlarm,
) {
  _ = compare_searches(readings, Model { smallest_shift, limit, after_alarm })
}

test "a search of a long series finds all of the model's alarms" {
  var rng = random.new(1)
  readings =
    List.filled_by(20_000, _ => if rng.chance(0.1) { none } else { Reading.of(rng.below(13) - 6) })
  model = Model { smallest_shift: 2, limit: 5, after_alarm: each(AfterAlarm.all) }
  expect compare_searches(readings, model) > 1000
}

// A level of up to seven digits, counted in the last decimal place.
type Level = Int where -9_999_999 <= it <= 9_999_999
type Places = Int where 1 <= it <= 12

// Few decimals are exact as floats, so here a total that's just on zero or on the limit is off by a
// rounding error. That mustn't change an alarm.
test "readings with decimal places raise the model's alarms" (
  readings: List<Reading?>,
  level: Level,
  places: Places,
  smallest_shift: Small,
  limit: Small,
  after_alarm: AfterAlarm,
) {
  var model = Model { smallest_shift, limit, after_alarm }
  var detector = Detector.new(Settings {
    ..model.settings(),
    smallest_shift: F64.from_decimal(smallest_shift, -places),
    limit: :fixed(F64.from_decimal(limit, -places)),
  })

  for reading in readings {
    actual = detector.add(reading.map(value => F64.from_decimal(level + value, -places)))
    expected = model.add(reading)
    expect actual?.direction == expected?.direction and actual?.start == expected?.start
    expect (detector.total(:up) == 0.0) == (model.ups.last() == 0)
    expect (detector.total(:down) == 0.0) == (model.downs.last() == 0)
  }
}

type Few = Int where 1 <= it <= 3
type WarmUpSize = Int where 2 <= it <= 7

data WildCase {
  smallest_shift: Few,
  extra_distance: Few,
  longest_burst: Few,
  warm_up_size: WarmUpSize,
  limit: Small,
  after_alarm: AfterAlarm,
}

fn WildCase.model(self) -> Model {
  Model {
    smallest_shift: @smallest_shift,
    limit: @limit * @limit,
    after_alarm: @after_alarm,
    warm_up_size: @warm_up_size,
    wild: WildRule {
      distance: @smallest_shift + @extra_distance - 1,
      longest_burst: @longest_burst,
    },
  }
}

test "with wild readings, the detector agrees with the model" (steps: List<Step>, case: WildCase) {
  compare(steps, case.model())
}

test "with wild readings, they agree on every short series of a few values" {
  choices: List<Step> = [:read(-4), :read(3), :read(4), :miss, :relearn]
  model = Model {
    smallest_shift: 2,
    limit: 6,
    after_alarm: each(AfterAlarm.all),
    wild: WildRule { distance: 3, longest_burst: each(1, 2) },
  }

  compare_every_short_series([:read(0), :read(0)], choices, model)
}

test "with new levels, they agree on every short series of a few steps" {
  choices: List<Step> = [:read(-4), :read(3), :read(5), :set_level(0), :set_level(1)]
  model = Model {
    smallest_shift: 2,
    limit: 6,
    after_alarm: each(AfterAlarm.all),
    wild: each(none, WildRule { distance: 3, longest_burst: 1 }),
  }

  compare_every_short_series([:read(0), :read(0)], choices, model)
}

// Values tend to repeat, so that there are bursts of many lengths.
fn bursty(seed: u32) -> List<Reading?> {
  var rng = random.new(seed), value = 0
  List.filled_by(200, _ => {
    if rng.chance(0.5) { value = rng.below(13) - 6 }
    if rng.chance(0.1) { none } else { Reading.of(value) }
  })
}

test "a search finds the model's alarms, and sets aside what it does" (seed: u32, case: WildCase) {
  _ = compare_searches(bursty(seed), case.model())
}

// This checks the detector against itself, since the model shares the rule for bursts.
test "readings that are set aside after a warm-up give the alarms that missing ones would" (
  seed: u32,
  case: WildCase,
) {
  settings = case.model().settings()
  readings = bursty(seed).map(reading => reading.map(value => F64(value)))
  found = cusum.search_with_gaps(readings, settings)

  var wild = Detector.new(settings), missing = Detector.new(settings)
  for at, reading in readings {
    is_blanked = wild.baseline() is not none and found.set_aside.has(at)
    expect wild.add(reading) == missing.add(if is_blanked { none } else { reading })
    expect Direction.all.all(direction => wild.total(direction) == missing.total(direction))
  }
}

test "readings with decimal places are set aside as the model's are" (
  seed: u32,
  case: WildCase,
  level: Level,
  places: Places,
) {
  var model = case.model()
  wild = model.wild else panic("a case has the setting")
  var detector = Detector.new(Settings {
    ..model.settings(),
    smallest_shift: F64.from_decimal(model.smallest_shift, -places),
    limit: :fixed(F64.from_decimal(model.limit, -places)),
    wild: Wild {
      distance: F64.from_decimal(wild.distance, -places),
      longest_burst: wild.longest_burst,
    },
  })

  for reading in bursty(seed) {
    actual = detector.add(reading.map(value => F64.from_decimal(level + value, -places)))
    expected = model.add(reading)
    expect actual?.direction == expected?.direction and actual?.start == expected?.start
    expect detector.set_aside == model.set_aside
  }
}

// In thousandths of the smallest shift.
type Nudge = Int where -100 <= it <= 100

// This checks the detector against itself, since the model shares the rule for near levels.
test "levels within a tenth of the smallest shift of the baseline's change no alarm" (
  seed: u32,
  case: WildCase,
  nudges: [Nudge; 7],
) {
  settings = case.model().settings()
  var told = Detector.new(settings), left_alone = Detector.new(settings)
  for at, value in bursty(seed) {
    if told.baseline() is some(baseline) {
      told.set_level(baseline.level + settings.smallest_shift * F64(nudges[at % 7]) / 1000.0)
    }

    reading = value.map(whole => F64(whole))
    expect told.add(reading) == left_alone.add(reading)
    expect told.set_aside == left_alone.set_aside and told.baseline() == left_alone.baseline()
  }
}
