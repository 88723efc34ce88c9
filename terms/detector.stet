// What the claims say about a detector. These definitions repeat the code's rules on purpose, so
// don't share one between the two: one slip would then change both. They're never compiled.
part of cusum

// The warm-up and the baseline

pub spec fn Detector.is_starting_warm_up(self) -> Bool {
  @baseline() is none and @warm_up_left() == @settings.warm_up
}

// The baseline, or during a warm-up that an alarm began, the one from before that alarm.
pub spec fn Detector.last_baseline(self) -> Baseline? {
  match @phase {
    :warming_up(learning) => learning.before_alarm
    :watching(screen) => screen.watch.baseline
  }
}

// There's a baseline, and its level is within a tenth of the smallest shift of this one.
pub spec fn Detector.has_level_near(self, level: F64) -> Bool {
  @baseline() is some(baseline)
    and (level - baseline.level).abs()
      <= @settings.smallest_shift / 10.0 + @settings.smallest_shift / 1e6
}

// The readings that the warm-up under way has stored.
internal spec fn Detector.stored(self) -> [Reading] {
  if @phase is :warming_up(learning) { learning.stored } else { [] }
}

// Stet's limit on the size of a list. A proof's lists have no limit, so one has to be within this
// before it's passed to real code, such as `sift`. It rules out no input that a program could give.
internal const max_list_size = 1 << 48

// The baseline and the list of what was set aside are what sifting these readings gives.
internal spec fn Detector.has_sifted(self, readings: [Reading]) -> Bool {
  if not (2 <= readings.size <= max_list_size) { return false }

  (rest, wild) = sift(readings, @settings)
  @set_aside == wild
    and @has_learned(rest.mean.first, rest.mean.offsets, rest.squared_deviations, rest.count())
}

// The warm-up that's under way, or the one that gave the baseline, has this first reading, this sum
// of offsets from it, and this sum of squared deviations. A baseline came from `count` readings.
pub spec fn Detector.has_learned(
  self,
  first: F64,
  offsets: F64,
  squared_deviations: F64,
  count: Int,
) -> Bool {
  match @phase {
    :warming_up(Learning { warm_up, .. }) => identical(warm_up.mean.first, first)
      and identical(warm_up.mean.offsets, offsets)
      and identical(warm_up.squared_deviations, squared_deviations)
    :watching(screen) => identical(screen.watch.baseline.level, first + offsets / F64(count))
      and identical(screen.watch.baseline.noise, (squared_deviations / F64(count - 1)).sqrt())
  }
}

// Bursts and jumps

// The side of the baseline's level that a reading is far on. It's none for a missing reading, and
// during a warm-up.
pub spec fn Detector.side_of(self, reading: F64?) -> Direction? {
  if reading is some(value) and @baseline() is some(baseline) {
    @settings.side_of(value, baseline.level)
  } else {
    none
  }
}

// The positions of the readings that are held.
pub spec fn Detector.held(self) -> [Int] {
  if @phase is :watching(screen) and screen.burst is some(burst) { burst.held } else { [] }
}

// The side that they're on, if there are any.
pub spec fn Detector.held_side(self) -> Direction? {
  if @phase is :watching(screen) and screen.burst is some(burst) { burst.direction } else { none }
}

// The side of the real jump that's under way, if any.
pub spec fn Detector.jump(self) -> Direction? {
  if @phase is :watching(screen) { screen.watch.jump } else { none }
}

pub spec fn Detector.lengthens_burst(self, reading: F64?) -> Bool {
  @side_of(reading) is some(side) and @held_side() == side
}

// A far reading is held unless it goes on with a real jump, or makes its burst one.
pub spec fn Detector.holds(self, reading: F64?) -> Bool {
  @settings.wild is some(wild)
    and @side_of(reading) is some(side)
    and @jump() != side
    and (not @lengthens_burst(reading) or @held().size < wild.longest_burst)
}

// Totals and runs

// One side's evidence. With `with_held`, here and below, it's as if the held readings had counted.
internal spec fn Detector.side(self, direction: Direction, with_held: Bool) -> Side {
  :watching(screen) = @phase else return Side.new()
  watch = if with_held and screen.burst is some(burst) { burst.if_real } else { screen.watch }
  if direction == :up { watch.up } else { watch.down }
}

pub spec fn Detector.run_total(self, direction: Direction, with_held: Bool) -> F64 {
  claim with_held or identical(result, @total(direction))

  @side(direction, with_held).run.total
}

// A reading's deviation in that direction, less half the smallest shift.
pub spec fn Detector.evidence_of(self, value: F64, direction: Direction) -> F64 {
  baseline = @baseline() else return 0.0
  deviation = if direction == :up { value - baseline.level } else { -(value - baseline.level) }
  deviation - @settings.smallest_shift / 2.0
}

// A side's total with one more reading: its evidence is added, and the total is zero unless that
// leaves more than a millionth of the smallest shift.
pub spec fn Detector.total_with(self, value: F64, direction: Direction, with_held: Bool) -> F64 {
  if @baseline() is none { return 0.0 }

  total = @run_total(direction, with_held) + @evidence_of(value, direction)
  if total > @settings.smallest_shift / 1e6 { total } else { 0.0 }
}

// Where a side's run began, or the next position if its total is zero.
pub spec fn Detector.run_start(self, direction: Direction, with_held: Bool) -> Int {
  side = @side(direction, with_held)
  if side.run.total > 0.0 { side.start } else { @position }
}

// How many readings a side's run has counted.
pub spec fn Detector.run_length(self, direction: Direction, with_held: Bool) -> Int {
  @side(direction, with_held).run.mean.count
}

// Estimates

// The readings that are held, taken by themselves. Without `with_held`, there are none.
internal spec fn Detector.burst_tally(self, with_held: Bool) -> Tally {
  if with_held and @phase is :watching(screen) and screen.burst is some(burst) {
    burst.tally
  } else {
    Tally.new()
  }
}

// The alarm has the shift and the new level that it should, if this reading raises it.
internal spec fn Detector.estimates(self, alarm: Alarm, value: F64, with_held: Bool) -> Bool {
  // So nothing that came earlier waters down a single reading that's enough by itself. This is true
  // of add's alarms too, but as a claim on add it would keep an importer waiting much longer.
  claim if result and is_usable(value) and not with_held {
    @baseline() is some(baseline)
      and if @settings.crosses(@evidence_of(value, alarm.direction), baseline.limit) {
        alarm.mean == value
      }
  }

  baseline = @baseline() else return false
  evidence = @evidence_of(value, alarm.direction)
  earlier = if @settings.crosses(@burst_tally(with_held).total + evidence, baseline.limit) {
    @burst_tally(with_held)
  } else {
    @side(alarm.direction, with_held).run
  }

  if earlier.mean.count == Int.max_value() { return false }

  measured = earlier.plus(value, evidence)
  count = F64(measured.mean.count)
  size = @settings.smallest_shift / 2.0 + measured.total / count
  identical(alarm.shift, if alarm.direction == :up { size } else { -size })
    and identical(alarm.mean, measured.mean.first + measured.mean.offsets / count)
}

// Comparing two detectors

// The two have the same baseline, totals, runs and jump, whatever each is holding.
pub spec fn Detector.watches_like(self, other: Detector) -> Bool {
  @phase is :watching(screen)
    and other.phase is :watching(others)
    and identical(screen.watch, others.watch)
}

// The two are in the same state, but for what their last steps set aside.
internal spec fn Detector.is_like(self, other: Detector) -> Bool {
  identical(@settings, other.settings)
    and @position == other.position
    and identical(@phase, other.phase)
}
