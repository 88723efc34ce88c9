// What the calls return, and how they fail. BadSetting is with the settings.
part of cusum

// What a warm-up learned.
pub data Baseline {
  // The mean of its readings, but for any that it set aside, until set_level gives another.
  level: F64,
  // Those readings' sample standard deviation.
  noise: F64,
  // A total that goes above this raises an alarm.
  limit: F64,
}

pub type Direction = up | down

pub data Alarm {
  direction: Direction,
  // The position where the shift likely began: the first counted reading after this side's total
  // was last zero.
  start: Int,
  // The position of the reading that took the total over the limit.
  position: Int,
  // The baseline's level.
  old_level: F64,
  // How far the level is estimated to have moved, which is negative for a downward shift.
  shift: F64,
  // The estimated new level. It's old_level + shift but for rounding, which in that sum would lose
  // a small level after a large one.
  mean: F64,
}

// The estimated new level. It's the reading that raised the alarm, or the mean of the burst that it
// made a real jump, if that would have crossed the limit by itself. Otherwise it's the mean of the
// counted readings from start to position.
//
// It's too rough to give to set_level. To accept a shift, start a warm-up.
pub fn Alarm.new_level(self) -> F64 {
  claim identical(result, @mean)

  @mean
}

// A whole series' alarms, and the positions that were set aside, both in order.
pub data Findings { alarms: List<Alarm>, set_aside: List<Int> }

// A reading was NaN, infinite, or further from zero than max_magnitude.
pub data BadReading { position: Int }

BadReading is Shown {
  fn text(self) -> Text {
    "reading {@position} must be a number from {-max_magnitude} to {max_magnitude}"
  }
}

// Why set_level refused a level.
pub type LevelRefusal =
  // It was NaN, infinite, or further from zero than max_magnitude.
  | bad_level
  // It was in range, but the first warm-up is under way, or one that relearn began.
  | no_baseline

LevelRefusal is Shown {
  fn text(self) -> Text {
    match self {
      :bad_level => "the level must be a number from {-max_magnitude} to {max_magnitude}"
      :no_baseline => "the level can't be set during a warm-up, since there's no baseline yet"
    }
  }
}

// A series had no reading after its warm-up. An empty list of alarms would say that it was steady,
// when none of it was watched.
pub data TooShort { readings: Int, warm_up: Int }

TooShort is Shown {
  fn text(self) -> Text {
    "the series has {@readings.with_noun("reading", "readings")}, and warm_up takes {@warm_up}"
  }
}
