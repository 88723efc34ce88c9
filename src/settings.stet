// The settings, their ranges, and the rules that follow from them.
part of cusum

// The detector squares readings and divides them by the smallest shift. Within these bounds, that
// can't overflow an F64.
pub const max_magnitude = 1e100
pub const min_shift = 1e-100

pub data Settings {
  // The smallest change of level that's worth noticing, in the units of the readings.
  smallest_shift: F64,
  // How many readings the baseline is learned from. Missing ones don't count.
  warm_up: Int = 100,
  limit: Limit = :false_alarm_every(10_000),
  after_alarm: AfterAlarm = :relearn,
  // Which readings to set aside. If it's none, every reading counts.
  wild: Wild? = none,
}

// How to choose the limit that a total has to cross.
pub type Limit =
  // Work it out from the warm-up's noise, aiming for at least this many steady readings between
  // false alarms, on average.
  | false_alarm_every(Int)
  // Use this one, in the units of the readings.
  | fixed(F64)

pub type AfterAlarm =
  // Start a new warm-up, so that the new level becomes normal and the shift is reported once.
  | relearn
  // Start both totals again from zero, so that the alarm repeats for as long as the shift lasts.
  | keep_baseline

pub data Wild {
  // A reading is far from a number if it's more than this from it, in the units of the readings.
  distance: F64,
  // Up to this many far readings in a row, on one side of the baseline, are set aside. More are a
  // real jump.
  longest_burst: Int = 3,
}

pub type BadSetting = smallest_shift | warm_up | limit | distance | longest_burst

BadSetting is Shown {
  fn text(self) -> Text {
    match self {
      :smallest_shift => "smallest_shift must be from {min_shift} to {max_magnitude}"
      :warm_up => "warm_up must be at least 2, since one reading shows no noise"
      :limit => "limit must be above 0, and a fixed one can't be over {max_magnitude}"
      :distance => "wild.distance must be from smallest_shift to {max_magnitude}"
      :longest_burst => "wild.longest_burst must be at least 1"
    }
  }
}

fn Settings.problem(self) -> BadSetting? {
  if not (min_shift <= @smallest_shift <= max_magnitude) { return :smallest_shift }
  if @warm_up < 2 { return :warm_up }
  match @limit {
    :false_alarm_every(count) => if count < 1 { return :limit }
    :fixed(limit) => if not (0.0 < limit <= max_magnitude) { return :limit }
  }

  wild = try @wild
  if not (@smallest_shift <= wild.distance <= max_magnitude) { return :distance }
  if wild.longest_burst < 1 { :longest_burst } else { none }
}

fn Settings.limit_for(self, noise: F64) -> F64 {
  match @limit {
    :fixed(limit) => limit
    :false_alarm_every(count) => {
      // For normal noise, total * smallest_shift / noise² is a log-likelihood ratio, which takes at
      // least e^b steady readings on average to reach b (Lorden, 1971). There are two sides, hence
      // the 2. The bound is loose, which leaves room for some of the error in a learned baseline.
      bound = noise * noise / @smallest_shift * (2.0 * F64(count)).ln()

      // After a warm-up with little or no noise, the bound alone would make an alarm of any one
      // reading that's off by more than half the smallest shift.
      max(bound, @smallest_shift)
    }
  }
}

// Few decimals are exact as floats, so a number that's just on a boundary can come out a little
// above it. Without a margin, that would keep a run going, raise an alarm, make a reading far, or
// make a level new.
fn margin_for(smallest_shift: F64) -> F64 { smallest_shift / 1e6 }

// How far a number can be off before it matters. A detector works these out once, since dividing
// for each reading makes add a tenth slower.
type Leeway {
  // This much of each deviation is forgiven.
  allowance: F64,
  margin: F64,
  // A level that's this near the baseline's is taken for the one that it already has.
  same_level: F64,
}
  claim @allowance > 0.0 and @margin >= 0.0

fn Leeway.new(smallest_shift: F64) -> Leeway {
  proved require smallest_shift >= min_shift

  proof halving_keeps_order(min_shift, smallest_shift)
  margin = margin_for(smallest_shift)
  Leeway { allowance: smallest_shift / 2.0, margin, same_level: smallest_shift / 10.0 + margin }
}

// The side of `from` that a reading is far on, if it's far. Without the setting, none is.
fn Settings.far_side(self, value: F64, from: F64, margin: F64) -> Direction? {
  // Without this, an importer takes twice as long to prove that its search never panics.
  claim if @are_good() and margin >= 0.0 and result is some(side) {
    if side == :up { value > from } else { value < from }
  }

  wild = try @wild
  reach = wild.distance + margin
  if value - from > reach { :up } else if from - value > reach { :down } else { none }
}

// The prover can't follow rounding near 1e-100, but this shows it that half a shift isn't zero.
proof fn halving_keeps_order(low: F64, high: F64) {
  require low <= high

  claim low / 2.0 <= high / 2.0
}
