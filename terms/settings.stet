// What the claims say about inputs and settings. These definitions repeat the code's rules on
// purpose, so don't share one between the two: one slip would then change both. They're never
// compiled.
part of cusum

// A reading or a level is a number that's in range. A missing reading is usable too.
internal spec fn is_usable(number: F64?) -> Bool {
  if number is some(value) { -1e100 <= value <= 1e100 } else { true }
}

// The ranges are written out, so that a slip in Settings.problem or a constant can't move them.
pub spec fn Settings.is_good(self, setting: BadSetting) -> Bool {
  match setting {
    :smallest_shift => 1e-100 <= @smallest_shift <= 1e100
    :warm_up => @warm_up >= 2
    :limit => match @limit {
      :false_alarm_every(count) => count >= 1
      :fixed(limit) => 0.0 < limit <= 1e100
    }
    :distance => if @wild is some(wild) { @smallest_shift <= wild.distance <= 1e100 } else { true }
    :longest_burst => if @wild is some(wild) { wild.longest_burst >= 1 } else { true }
  }
}

pub spec fn Settings.are_good(self) -> Bool {
  @is_good(:smallest_shift)
    and @is_good(:warm_up)
    and @is_good(:limit)
    and @is_good(:distance)
    and @is_good(:longest_burst)
}

pub spec fn Settings.gives_limit(self, baseline: Baseline) -> Bool {
  match @limit {
    :fixed(limit) => identical(baseline.limit, limit)
    :false_alarm_every(count) => {
      bound = baseline.noise * baseline.noise / @smallest_shift * (2.0 * F64(count)).ln()
      identical(baseline.limit, max(bound, @smallest_shift))
    }
  }
}

spec fn Settings.gives_leeway(self, leeway: Leeway) -> Bool {
  identical(leeway.allowance, @smallest_shift / 2.0)
    and identical(leeway.margin, @smallest_shift / 1e6)
    and identical(leeway.same_level, @smallest_shift / 10.0 + @smallest_shift / 1e6)
}

pub spec fn Settings.crosses(self, total: F64, limit: F64) -> Bool {
  total > limit + @smallest_shift / 1e6
}

// The side of `from` that a reading is far on, if it's far.
pub spec fn Settings.side_of(self, value: F64, from: F64) -> Direction? {
  claim if @are_good() and result is some(side) {
    if side == :up { value > from } else { value < from }
  }

  wild = @wild else return none
  if value - from > wild.distance + @smallest_shift / 1e6 { return :up }
  if from - value > wild.distance + @smallest_shift / 1e6 { :down } else { none }
}

// A warm-up sets aside the readings that are far from its median, unless half or more are.
pub spec fn Settings.sets_aside(self, value: F64, warm_up: [F64], median: F64) -> Bool {
  @side_of(value, median) is not none
    and 2 * warm_up.count(each => @side_of(each, median) is not none) < warm_up.size
}
