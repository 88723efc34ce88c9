// The two totals, when they raise an alarm, and what that alarm estimates.
part of cusum

internal data Reading { position: Int, value: F64 }

// The evidence against one baseline.
type Watch {
  baseline: Baseline,
  up: Side,
  down: Side,
  // The side of the real jump that's under way, if the last counted reading was part of one.
  jump: Direction?,
}

fn Watch.new(baseline: Baseline, jump: Direction? = none) -> Watch {
  Watch { baseline, up: Side.new(), down: Side.new(), jump }
}

// Both runs can count another reading. Callers pass this `require` on, for the reason at Mean.add.
fn Watch.has_room(self) -> Bool {
  @up.run.count() < Int.max_value() and @down.run.count() < Int.max_value()
}

fn Watch.side(self, direction: Direction) -> Side {
  if direction == :up { @up } else { @down }
}

// What a reading adds to one side's total.
fn Watch.evidence(self, value: F64, direction: Direction, leeway: Leeway) -> F64 {
  deviation = value - @baseline.level
  (if direction == :up { deviation } else { -deviation }) - leeway.allowance
}

// Adds a reading to the totals, without comparing them with the limit.
fn Watch.count(edit self, reading: Reading, leeway: Leeway) {
  require @has_room()

  Reading { position, value } = reading
  @up.add(value, @evidence(value, :up, leeway), position, leeway.margin)
  @down.add(value, @evidence(value, :down, leeway), position, leeway.margin)
}

// Adds a reading to the totals, and returns an alarm if either is then over the limit.
// `burst_tally` has the readings that were held, if this one has just made them a real jump, and is
// otherwise empty. It's inline for speed.
inline fn Watch.add(edit self, reading: Reading, burst_tally: Tally, leeway: Leeway) -> Alarm? {
  require @has_room(), burst_tally.count() < Int.max_value()
  proved require not (@baseline.limit < 0.0)

  // A reading can only take its own side's total over the limit.
  claim if result is some(alarm) {
    match alarm.direction {
      :up => reading.value > @baseline.level or @is_over_limit(old @up.run.total, leeway)
      :down => reading.value < @baseline.level or @is_over_limit(old @down.run.total, leeway)
    }
  }

  @count(reading, leeway)
  direction = try @side_over_limit(leeway)
  @alarm(direction, reading, burst_tally, leeway)
}

// One reading, or one burst, can raise only one of the totals, so they can't both cross.
fn Watch.side_over_limit(self, leeway: Leeway) -> Direction? {
  if @is_over_limit(@up.run.total, leeway) { return :up }
  if @is_over_limit(@down.run.total, leeway) { :down } else { none }
}

fn Watch.is_over_limit(self, total: F64, leeway: Leeway) -> Bool {
  total > @baseline.limit + leeway.margin
}

// The alarm for a reading that has just taken that side's total over the limit.
fn Watch.alarm(
  self,
  direction: Direction,
  reading: Reading,
  burst_tally: Tally,
  leeway: Leeway,
) -> Alarm {
  require burst_tally.count() < Int.max_value(), @side(direction).run.count() > 0
  proved require not (@baseline.limit < 0.0)

  claim if direction == :up { result.shift > 0.0 } else { result.shift < 0.0 }

  // A run can begin with ordinary readings, which would water down a sudden jump.
  var measured = burst_tally
  measured.add(reading.value, @evidence(reading.value, direction, leeway))
  if not @is_over_limit(measured.total, leeway) { measured = @side(direction).run }

  size = leeway.allowance + mean_evidence(measured.total, measured.count())
  Alarm {
    direction,
    start: @side(direction).start,
    position: reading.position,
    old_level: @baseline.level,
    shift: if direction == :up { size } else { -size },
    mean: measured.mean.level(),
  }
}

// A total that hasn't been raised back to zero is the sum of its readings' evidence.
fn mean_evidence(total: F64, count: Int) -> F64 {
  require count > 0

  claim if total >= 0.0 { result >= 0.0 }

  total / F64(count)
}
