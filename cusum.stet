// A two-sided cumulative sum (CUSUM) detector. It learns a baseline, notices small lasting shifts,
// and estimates when each began and how large it is.

pub module
must only panic explicitly

import ./src/warm_up { WarmUp }

// The detector squares readings and divides them by the smallest shift. Within these bounds, that
// can't overflow an F64.
pub const max_magnitude = 1e100
pub const min_shift = 1e-100

pub data Settings {
  // The smallest change of level that's worth noticing, in the units of the readings.
  smallest_shift: F64,
  // How many readings the baseline is learned from. Missing ones don't count.
  warm_up: Int = 100,
}

pub type BadSetting = smallest_shift | warm_up

BadSetting is Shown {
  fn text(self) -> Text {
    match self {
      :smallest_shift => "smallest_shift must be from {min_shift} to {max_magnitude}"
      :warm_up => "warm_up must be at least 2, since one reading shows no noise"
    }
  }
}

fn Settings.problem(self) -> BadSetting? {
  if not (min_shift <= @smallest_shift <= max_magnitude) { return :smallest_shift }
  if @warm_up < 2 { return :warm_up }
  none
}

// A reading was NaN, infinite, or further from zero than max_magnitude.
pub data BadReading { position: Int }

BadReading is Shown {
  fn text(self) -> Text {
    "reading {@position} must be a number from {-max_magnitude} to {max_magnitude}"
  }
}

// What a warm-up learned.
pub data Baseline {
  // The mean of its readings.
  level: F64,
  // Their sample standard deviation.
  noise: F64,
}

type Phase = warming_up(WarmUp) | watching(Baseline)

pub type Detector {
  pub readonly settings: Settings,
  // The position that the next reading will have. Positions start at 0, and count missing readings.
  pub readonly position: Int,
  phase: Phase,
}

pub fn Detector.new(settings: Settings) -> Detector fails BadSetting {
  if settings.problem() is some(problem) { fail problem }
  Detector { settings, position: 0, phase: :warming_up(WarmUp.new()) }
}

// Takes the next reading, or none if it's missing. A reading that's refused takes no position.
pub fn Detector.add(edit self, reading: F64?) fails BadReading {
  if reading is some(value) {
    if not (value.abs() <= max_magnitude) { fail BadReading { position: @position } }
    if edit @phase is :warming_up(warm_up) {
      warm_up.add(value)
      if warm_up.count == @settings.warm_up {
        @phase = :watching(Baseline { level: warm_up.mean, noise: warm_up.noise() })
      }
    }
  }

  @position += 1
}

// Returns none during a warm-up.
pub fn Detector.baseline(self) -> Baseline? {
  if @phase is :watching(baseline) { baseline } else { none }
}

// How many more readings the warm-up needs, which is 0 once it's over.
pub fn Detector.warm_up_left(self) -> Int {
  if @phase is :warming_up(warm_up) { @settings.warm_up - warm_up.count } else { 0 }
}
