// The two totals, when they raise an alarm, and what that alarm estimates.
part of cusum

// The evidence against one baseline.
type Watch {
  baseline: Baseline,
  up: Side,
  down: Side,
  // The side of the real jump that's under way, if the last counted reading was part of one.
  jump: Direction?,
}

fn Watch.new(baseline: Baseline, jump: Direction? = none) -> Watch {
  Watch { baseline, up: Side.new(), down: Side.new(), jump }
}

// Both runs can count another reading.
fn Watch.has_room(self) -> Bool {
  @up.run.count() < Int.max_value() and @down.run.count() < Int.max_value()
}

fn Watch.side(self, direction: Direction) -> Side {
  if direction == :up { @up } else { @down }
}

// What a reading adds to one side's total.
fn Watch.evidence(self, value: F64, direction: Direction, smallest_shift: F64) -> F64 {
  deviation = value - @baseline.level
  (if direction == :up { deviation } else { -deviation }) - allowance_for(smallest_shift)
}

// Adds a reading to the totals, without comparing them with the limit.
fn Watch.count(edit self, value: F64, position: Int, smallest_shift: F64) {
  require @has_room()
  proved require smallest_shift >= min_shift

  margin = margin_for(smallest_shift)
  @up.add(value, @evidence(value, :up, smallest_shift), position, margin)
  @down.add(value, @evidence(value, :down, smallest_shift), position, margin)
}

// Adds a reading to the totals, and returns the side that's then over the limit, if either is.
fn Watch.add(edit self, value: F64, position: Int, smallest_shift: F64) -> Direction? {
  require @has_room()
  proved require smallest_shift >= min_shift, not (@baseline.limit < 0.0)

  // A reading can only take its own side's total over the limit.
  claim if result == :up {
    value > @baseline.level or @is_over_limit(old @up.run.total, smallest_shift)
  }

  claim if result == :down {
    value < @baseline.level or @is_over_limit(old @down.run.total, smallest_shift)
  }

  proof halving_keeps_order(min_shift, smallest_shift)
  @count(value, position, smallest_shift)

  // One reading, or one burst, can raise only one of the totals, so they can't both cross.
  if @is_over_limit(@up.run.total, smallest_shift) { return :up }
  if @is_over_limit(@down.run.total, smallest_shift) { :down } else { none }
}

fn Watch.is_over_limit(self, total: F64, smallest_shift: F64) -> Bool {
  total > @baseline.limit + margin_for(smallest_shift)
}

// The shift and the new level, for a reading that has just taken that side's total over the limit.
// `burst_tally` is the readings that were held, if this one has just made them a real jump.
fn Watch.estimate(
  self,
  direction: Direction,
  value: F64,
  burst_tally: Tally,
  smallest_shift: F64,
) -> (F64, F64) {
  require burst_tally.count() < Int.max_value(), @side(direction).run.count() > 0
  proved require smallest_shift >= min_shift, not (@baseline.limit < 0.0)

  claim if direction == :up { result.0 > 0.0 } else { result.0 < 0.0 }

  // A run can begin with ordinary readings, which would water down a sudden jump.
  var measured = burst_tally
  measured.add(value, @evidence(value, direction, smallest_shift))
  if not @is_over_limit(measured.total, smallest_shift) { measured = @side(direction).run }

  proof halving_keeps_order(min_shift, smallest_shift)
  size = allowance_for(smallest_shift) + mean_evidence(measured.total, measured.count())
  (if direction == :up { size } else { -size }, measured.mean.level())
}

// A total that hasn't been raised back to zero is the sum of its readings' evidence.
fn mean_evidence(total: F64, count: Int) -> F64 {
  require count > 0

  claim if total >= 0.0 { result >= 0.0 }

  total / F64(count)
}

// The prover can't follow rounding near 1e-100, but this shows it that half a shift isn't zero.
proof fn halving_keeps_order(low: F64, high: F64) {
  require low <= high

  claim low / 2.0 <= high / 2.0
}
